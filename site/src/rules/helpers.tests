// An adviser's steps, taken without a screen, for the tests of the rules and the screens to share.
// A `day` is one of January 2027.
import time { Date }
import ./answer { Upshot, UpshotKind, Wording }
import ./appointment { Appointment, Step }
import ./call { Call }
import ./carry_over { follow_up_to }
import ./line { Consent }
import ./question { Question, QuestionId }

pub fn january(day: Int) -> Date { Date.of(2027, 1, day) else panic("it's a day of January") }

pub fn morning_of(day: Int) -> Moment { january(day).start_of_day() + 9h }

// For a test that has no use for the day.
pub fn at(minutes: Int) -> Moment { Moment.epoch() + 1m * minutes }

pub fn dated(kind: UpshotKind, what: Str, day: Int) -> Upshot {
  Upshot { kind, what, due: january(day) }
}

pub fn take_steps(edit it: Appointment, now: Moment, steps: [Step]) {
  for step in steps { it.take_step(step, now) }
}

// Someone picks up, is introduced and has consent.
pub fn meet(edit it: Appointment, now: Moment, name: Str, department: Str, reference: Str = "") {
  take_steps(edit it, now, [:line(:new_person), :identify(name, department, reference)])
  take_steps(edit it, now, [:finish_introduction, :record_consent(:confirmed)])
}

// She dials, unless the call is under way, and meets someone that morning.
pub fn greet(edit it: Appointment, day: Int, name: Str, department: Str, reference: Str) {
  it.take_step(:dial(30), morning_of(day))
  meet(edit it, morning_of(day), name, department, reference: reference)
}

// Noting, confirming and comparing don't record when they were done, so any day will do.
const any_time = morning_of(1)

pub fn note(edit it: Appointment, question: QuestionId, text: Str, upshots: [Upshot] = []) {
  id = it.call.answers.size
  take_steps(edit it, any_time, [:take_down(question, Wording { text, upshots }), :save_answer(id)])
}

pub fn agree_to(edit it: Appointment, ids: [Size]) {
  for id in ids {
    it.take_step(:confirm(id, it.call.answers[id].wording), any_time)
  }
}

pub fn say_the_same(edit it: Appointment, question: QuestionId) {
  it.take_step(:say_the_same(question, it.call.wordings_of(question)), any_time)
}

// The first step may only lead to the read-back.
pub fn hang_up(edit it: Appointment, day: Int) {
  take_steps(edit it, morning_of(day), [:line(:hang_up), :line(:hang_up)])
}

pub fn followed_up(it: Appointment, day: Int) -> Appointment {
  follow_up_to(it, "{it.id}-{day}", morning_of(day), january(day))
}

// The rest are for a call's record by itself, with no appointment around it.
pub fn meet_someone(edit call: Call, consent: Consent) {
  call.apply(:dial, Moment.epoch())
  call.apply(:new_person, Moment.epoch())
  call.finish_introduction()
  call.record_consent(consent)
}

pub fn call_with(questions: [Question], consent: Consent) -> Call {
  var call = Call()
  for question in questions { _ = call.add_question(question) }
  meet_someone(edit call, consent)
  call
}

pub fn texts_of(call: Call) -> List<Text> { call.answers.map(answer => answer.wording.text) }
