// The calls of the ticket on follow-ups, for the tests of the rules and of the screens to share.
import time { Date }
import ./answer { FollowUp, FollowUpKind, Wording }
import ./appointment { Appointment, Step }
import ./carry_over { follow_up_to }
import ./example
import ./question { QuestionId }

pub fn january(day: Int) -> Date { Date.of(2027, 1, day) else panic("it's a day of January") }

pub fn morning_of(day: Int) -> Moment { january(day).start_of_day() + 9h }

pub fn dated(kind: FollowUpKind, what: Str, day: Int) -> FollowUp {
  FollowUp { kind, what, due: january(day) }
}

pub fn take_steps(edit it: Appointment, day: Int, steps: [Step]) {
  for step in steps { it.take_step(step, morning_of(day)) }
}

pub fn greet(edit it: Appointment, day: Int, name: Str, department: Str, reference: Str) {
  take_steps(edit it, day, [:dial(30), :line(:new_person), :identify(name, department, reference)])
  take_steps(edit it, day, [:finish_introduction, :record_consent(:confirmed)])
}

// These steps don't record when they were taken, so any day will do.
pub fn note(edit it: Appointment, question: QuestionId, text: Str, follow_ups: [FollowUp] = []) {
  id = it.call.answers.size
  take_steps(edit it, 1, [:take_down(question, Wording { text, follow_ups }), :save_answer(id)])
}

pub fn agree_to(edit it: Appointment, ids: [Size]) {
  for id in ids {
    take_steps(edit it, 1, [:confirm(id, it.call.answers[id].wording)])
  }
}

pub fn say_the_same(edit it: Appointment, question: QuestionId) {
  take_steps(edit it, 1, [:say_the_same(question, it.call.wordings_of(question))])
}

pub fn hang_up(edit it: Appointment, day: Int) {
  take_steps(edit it, day, [:line(:hang_up), :line(:hang_up)])
}

pub fn followed_up(it: Appointment, day: Int) -> Appointment {
  follow_up_to(it, "{it.id}-{day}", morning_of(day), january(day))
}

pub fn first_call() -> Appointment {
  var it = example.practice("first", morning_of(8))
  greet(edit it, 8, "Dev", "Claims", "AB1234")
  note(edit it, 1, "A missed form", follow_ups: [dated(:promise, "to post a new form", 13)])
  note(edit it, 2, "Yes")
  note(edit it, 3, "By post", follow_ups: [dated(:diary, "fit note runs out", 12)])
  note(edit it, 4, "One month", follow_ups: [dated(:to_do, "ask for a reconsideration", 18)])
  agree_to(edit it, [0, 2, 3])
  greet(edit it, 8, "Ola", "Payments", "ZX9")
  note(edit it, 4, "Thirteen months")
  follow_ups = [dated(:promise, "to ring back", 15), dated(:diary, "next payment", 28)]
  note(edit it, 6, "After the form is back", follow_ups: follow_ups)
  agree_to(edit it, [4, 5])
  hang_up(edit it, 8)
  it
}

// Case 4.
pub fn second_call() -> Appointment {
  var it = followed_up(first_call(), 15)
  greet(edit it, 15, "Sam", "Claims", "")
  note(edit it, 1, "It was never sent", follow_ups: [dated(:promise, "to post it today", 20)])
  take_steps(edit it, 15, [:skip(3)])
  note(edit it, 4, "Until 18 January")
  agree_to(edit it, [0, 1])
  hang_up(edit it, 15)
  it
}
