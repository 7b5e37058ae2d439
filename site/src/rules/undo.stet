// What comes back, and where, when she undoes the removal of a fact or a question.
//
// Removals can be undone in any order, so a fact's position in `facts` won't say where it belongs.
// It has a *place* instead, among all the facts that the list has ever had, and that never changes.
// `fact_gaps` has the places that are empty now. If B is removed from A, B and C, then C is at
// position 1, but still has place 2, and the one gap is 1.
part of appointment

pub data RemovedFact { fact: Fact, place: Size }

// Each gap that comes before a fact puts its place one further on.
fn place_at(position: Size, gaps: [Size]) -> Size {
  var place = position
  for gap in gaps.sorted() {
    if gap <= place { place += 1 }
  }

  place
}

fn position_at(place: Size, gaps: [Size]) -> Int { place - gaps.count(gap => gap < place) }

pub fn Appointment.remove_fact(edit self, label: Str) -> RemovedFact? {
  claim every fact in old @facts { @facts.has(fact) or fact.label == label }

  at = try @facts.find_where(fact => fact.label == label)
  place = place_at(at, @fact_gaps)
  @fact_gaps.push(place)
  RemovedFact { fact: @facts.remove(at), place }
}

// Of two facts with the same name, the newer one stands. That's the one that's further down.
pub fn Appointment.restore_fact(edit self, removed: RemovedFact) {
  // Undo never disturbs a fact that has another name.
  claim every fact in old @facts {
    @facts.has(fact) or is_same_name(fact.label, removed.fact.label)
  }

  // It may have come back already, with a question.
  if not @fact_gaps.has(removed.place) { return }
  at = position_at(removed.place, @fact_gaps)
  namesake = @facts.find_where(fact => is_same_name(fact.label, removed.fact.label))
  if namesake is some(newer) and newer >= at { return }
  @fact_gaps.retain(gap => gap != removed.place)
  @facts.insert(at, removed.fact)
  if namesake is some(older) {
    // A question may need it by that spelling.
    label = copy @facts[older].label
    @facts[at].label = label
    _ = @remove_fact(label)
  }
}

// `on_offer` has the facts whose own Undo is still on offer. This takes a step, which no other
// method may do, so it's a plain function.
pub fn restore_question(
  edit it: Appointment,
  question: Question,
  on_offer: [RemovedFact],
  now: Moment,
) {
  // The question would otherwise bring these back blank, and their own Undo would do nothing.
  for removed in on_offer {
    if question.facts.any(label => is_same_name(label, removed.fact.label)) {
      it.restore_fact(removed)
    }
  }

  // It comes back under a new id, which takes the old one's place in the order. Every id so far is
  // listed first, so that another removed question still has a place to come back to.
  new_id = it.call.next_id
  unlisted = List.filled_by(new_id, id => id).filter(id => not it.order.has(id))
  it.take_step(:save_question(question), now)
  it.order = (it.order + unlisted).map(id => if id == question.id { new_id } else { id })
}
