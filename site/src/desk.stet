// The appointments that are saved in this browser. Every change is saved as it's made.
import json
import page
import storage
import time { Date }
import ./rules/appointment { Appointment, Details, RemovedFact, Step }
import ./rules/carry_over
import ./rules/example
import ./rules/question { Fact, Question, QuestionId }
import ./now
import ./shelf

live saved = shelf.appointments()
live other_tabs = storage.watch("appointments/", on.outside_change: keep_both_versions())

// How each appointment stood before the changes that this tab has yet to save.
var last_saved = Map<Text, Appointment>()

pub live is_loading = @saved.is_loading
pub live cannot_save = @saved.has_failed or @saved.is_unavailable
pub live unreadable = @saved.unreadable

live as_saved = @saved.all.values().sorted_by(it => it.created).reversed()

// The calls that have ended by themselves, and when. Only her next step saves that, so a tab that's
// left open never writes over another's work.
live lapsed =
  Map.of(@as_saved.filter_map(it => (it.id, try it.call.line.lapsed_at(now.moment))), pair => pair)

pub fn find(id: Str) -> Appointment? {
  appointment = try @saved.all.get(id)
  if @lapsed.get(id) is some(end) { appointment.as_of(end) } else { appointment }
}

// This isn't a live value, which would be worked out again at each key of a call.
pub fn newest_first() -> List<Appointment> { @as_saved.filter_map(it => find(it.id)) }

pub fn other_versions(appointment: Appointment) -> List<Appointment> {
  @as_saved
    .filter(it => it.first_id() == appointment.first_id() and it.id != appointment.id)
    .filter_map(it => find(it.id))
}

// The id of each appointment's follow-up. If that has two versions, either leads to the other.
live follow_ups = Map.of(@as_saved.filter_map(it => (try it.follows, it.id)), pair => pair)

pub fn follow_up_of(id: Str) -> Appointment? { find(try @follow_ups.get(id)) }

// Returns the new appointment's id.
pub fn add_empty() -> Text {
  known = @as_saved.filter(it => not example.is_practice(it)).map(it => it.details)
  add(example.empty(page.uuid(), Clock.now(), known.first() else Details {}))
}

pub fn add_practice() -> Text { add(example.practice(page.uuid(), Clock.now())) }

pub fn add_follow_up(id: Str, today: Date) -> Text? {
  add(carry_over.follow_up_to(try find(id), page.uuid(), Clock.now(), today))
}

fn add(appointment: Appointment) -> Text {
  @saved.set(appointment.id, appointment)
  appointment.id
}

pub fn erase(id: Str) { @saved.remove(id) }

fn update(id: Str, change: fn(edit Appointment)) {
  if @saved.is_saved { @last_saved.clear() }
  if not @last_saved.has(id) { @last_saved[id] = @saved.all.get(id) else return }
  @saved.change(id, change)
}

// A change that couldn't be saved is tried again later, and would replace whatever another tab has
// saved since. So this tab's version becomes a copy, and it takes up the other's.
action keep_both_versions() {
  queue if running

  for id in @last_saved.keys() {
    if not @saved.has_failed { return }
    theirs = await read_from_disk(id) else continue
    ours = @saved.all.get(id) else continue
    before = @last_saved.get(id) else continue
    if theirs == before or theirs == ours { continue }
    if ours != before { _ = add(ours.copied_as(page.uuid())) }
    @saved.set(id, theirs)
    @last_saved[id] = theirs
  }
}

fn read_from_disk(id: Str) -> Appointment? {
  :found(file) = await Storage.get_file("appointments/{id}") else return none
  json.try_decode<Appointment>(try await Files.read_text(file))
}

pub fn take_step(id: Str, step: Step) {
  moment = Clock.now()
  update(id, it => it.take_step(step, moment))
}

pub fn change_details(id: Str, change: fn(edit Details)) {
  update(id, it => change(edit it.details))
}

pub fn reorder(id: Str, order: [QuestionId]) { update(id, it => it.order = copy order) }

pub fn tick(id: Str, position: Size, is_done: Bool) { update(id, it => it.tick(position, is_done)) }

pub fn add_fact(id: Str, label: Str) {
  update(id, it => _ = question.add_fact(edit it.facts, label))
}

pub fn change_fact(id: Str, label: Str, change: fn(edit Fact)) {
  update(id, it => {
    if edit it.facts.first_where(fact => fact.label == label) is some(fact) { change(edit fact) }
  })
}

pub fn remove_fact(id: Str, label: Str) -> RemovedFact? {
  var removed: RemovedFact? = none
  update(id, it => removed = it.remove_fact(label))
  removed
}

pub fn restore_fact(id: Str, removed: RemovedFact) { update(id, it => it.restore_fact(removed)) }

pub fn restore_question(id: Str, question: Question, on_offer: [RemovedFact]) {
  moment = Clock.now()
  update(id, it => appointment.restore_question(edit it, question, on_offer, moment))
}
