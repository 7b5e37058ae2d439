// The appointments that are saved in this browser. Every change is saved as it's made.
import page
import storage
import ./rules/appointment { Appointment, Details, Step }
import ./rules/example
import ./rules/question { Fact, Question, QuestionId }

live saved = storage.records<Appointment>("appointments", shows_notice: false)

pub live is_loading = @saved.is_loading
pub live cannot_save = @saved.has_failed or @saved.is_unavailable
pub live unreadable_count = @saved.unreadable.size
pub live newest_first = @saved.all.values().sorted_by(it => it.created).reversed()

pub fn find(id: Str) -> Appointment? { @saved.all.get(id) }

// Returns the new appointment's id.
pub fn add_empty() -> Text {
  known = @newest_first.map(it => it.details).filter(it => it != example.practice_details)
  add(example.empty(page.uuid(), Clock.now(), known.first() else Details {}))
}

pub fn add_practice() -> Text { add(example.practice(page.uuid(), Clock.now())) }

fn add(appointment: Appointment) -> Text {
  @saved.set(appointment.id, appointment)
  appointment.id
}

pub fn erase(id: Str) { @saved.remove(id) }

pub fn take_step(id: Str, step: Step) {
  now = Clock.now()
  @saved.change(id, it => it.take_step(step, now))
}

pub fn change_details(id: Str, change: fn(edit Details)) {
  @saved.change(id, it => change(edit it.details))
}

pub fn reorder(id: Str, order: [QuestionId]) { @saved.change(id, it => it.order = copy order) }

// A removed question comes back under a new id, in the position that it had before.
pub fn restore_question(before: Appointment, question: Question) {
  new_id = find(before.id)?.call.next_id else return
  take_step(before.id, :save_question(question))
  reorder(before.id, before.questions()
    .map(it => if it.id == question.id { new_id } else { it.id }))
}

pub fn add_fact(id: Str, label: Str) { @saved.change(id, it => _ = it.add_fact(label)) }

pub fn change_fact(id: Str, label: Str, change: fn(edit Fact)) {
  @saved.change(id, it => {
    if edit it.facts.first_where(fact => fact.label == label) is some(fact) { change(edit fact) }
  })
}

pub fn remove_fact(id: Str, label: Str) {
  @saved.change(id, it => it.facts.retain(fact => fact.label != label))
}
