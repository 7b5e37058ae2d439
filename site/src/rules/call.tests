import json
import ./helpers { call_with, meet_someone, texts_of }
import ./history { EarlierNote, Source }

const prepared: List<Question> = [
  Question { text: "Why did it stop?" },
  Question { text: "Where do forms go?", is_personal: false },
]

// Their ids.
const personal = 1
const general = 2

fn saying(text: Str) -> Wording { Wording { text } }

test "without consent, only a general question takes an answer" {
  var call = call_with(prepared, :refused)
  call.take_down(personal, saying("A missed form"))
  call.take_down(general, saying("Freepost"))
  expect texts_of(call) == ["Freepost"]
}

test "a half-typed answer outlasts a drop, and can be finished from memory" {
  var call = call_with(prepared, :confirmed)
  call.take_down(personal, saying("A mis"))
  call.apply(:drop, Moment.epoch())
  expect texts_of(call) == ["A mis"]
  call.reword(0, saying("A missed form"))
  expect texts_of(call) == ["A missed form"]
}

test "a second official's answer goes beside the first" {
  var call = call_with(prepared, :confirmed)
  call.take_down(personal, saying("A missed form"))
  meet_someone(edit call, :confirmed)
  call.reword(0, saying("Typed over"))
  call.take_down(personal, saying("A sanction"))
  expect texts_of(call) == ["A missed form", "A sanction"]
}

test "a read-back of other words confirms nothing" {
  var call = call_with(prepared, :confirmed)
  call.take_down(personal, saying("£50"))
  call.confirm(0, saying("£15"))
  expect call.answers[0].stage == :draft
  call.confirm(0, saying("£50"))
  expect call.answers[0].stage == :confirmed(0)
}

test "a personal answer can't be read back to someone without consent" {
  var call = call_with(prepared, :confirmed)
  call.take_down(personal, saying("£50"))
  meet_someone(edit call, :refused)
  call.confirm(0, saying("£50"))
  expect not call.answers[0].is_confirmed()
  call.record_consent(:confirmed)
  call.confirm(0, saying("£50"))
  expect call.answers[0].stage == :confirmed(1)
}

test "a correction keeps what was noted first" {
  var call = call_with(prepared, :confirmed)
  call.take_down(personal, saying("£15"))
  call.save_answer(0)
  call.begin_correction(0)
  call.reword(0, saying("£50"))
  expect texts_of(call) == ["£50"] and call.answers[0].former_wordings == [saying("£15")]
}

test "an answered question can't be removed, reworded or made general" {
  var call = call_with(prepared, :confirmed)
  call.take_down(personal, saying("A missed form"))
  call.remove_question(personal)
  call.change_question(Question { id: personal, is_personal: false, department: "Debt" })
  expected = Question { id: personal, text: "Why did it stop?", department: "Debt" }
  expect call.questions.get(personal) == expected
}

test "a question with earlier notes can be changed or removed, but not reworded or made general" (
  source: Source,
) {
  var call = call_with(prepared, :confirmed)
  earlier_notes = [EarlierNote { wording: saying("One month"), source }]
  carried = Question { text: "How long is there?", earlier_notes }
  id = call.add_question(carried)
  call.change_question(Question { id, is_personal: false, department: "Debt", is_essential: true })
  expect call.questions.get(id)
    == Question { ..carried, id, department: "Debt", is_essential: true }
  call.remove_question(id)
  expect not call.questions.has(id)
}

// Each of these is said by a new official, and she says that they're the same.
fn call_agreeing(texts: [Text]) -> Call {
  var call = call_with(prepared, :confirmed)
  for text in texts {
    meet_someone(edit call, :confirmed)
    call.take_down(personal, saying(text))
  }

  call.say_the_same(personal, texts.map(it => saying(it)))
  call
}

test "she can say that one question's answers are the same, and take it back" {
  var call = call_agreeing(["One month", "A calendar month"])
  call.take_down(general, saying("One month"))
  call.save_answer(2)
  call.take_down(general, saying("A calendar month"))
  expect call.are_the_same(personal) and not call.has_different_answers(personal)
  expect call.has_different_answers(general) and not call.are_the_same(general)
  call.say_different(general)
  expect call.are_the_same(personal)
  call.say_different(personal)
  expect call.has_different_answers(personal) and not call.are_the_same(personal)
}

test "only answers that differ can be said to be the same" {
  expect call_agreeing([]).said_the_same.is_empty()
  expect call_agreeing(["Yes"]).said_the_same.is_empty()
  expect call_agreeing(["Yes", " Yes"]).said_the_same.is_empty()
}

test "a later note or correction is different unless it reads like one that she compared" {
  (text, is_covered) = each(("Thirteen months", false), (" One  month", true))
  var call = call_agreeing(["One month", "A calendar month"])
  if each(false, true) { meet_someone(edit call, :confirmed) }
  call.take_down(personal, saying(text))
  expect call.are_the_same(personal) == is_covered
  expect call.has_different_answers(personal) != is_covered
}

test "her choice holds again once the other words go, so long as two notes are left" {
  var call = call_agreeing(["One month", "A calendar month"])
  meet_someone(edit call, :confirmed)
  call.take_down(personal, saying("Thirteen"))
  call.apply(:drop, Moment.epoch())
  call.reword(2, Wording {})
  expect call.are_the_same(personal)
  call.reword(0, Wording {})
  expect not call.are_the_same(personal) and not call.has_different_answers(personal)
}

test "a press on a screen that's out of date does nothing" {
  var call = call_agreeing(["One month", "A calendar month"])
  call.say_different(personal)
  shown = call.wordings_of(personal)
  call.take_down(personal, saying("Thirteen months"))
  before = copy call
  call.say_the_same(personal, shown)
  expect call == before
}

test "a call reads back from JSON as it was saved" {
  var call = call_agreeing(["Fifty pounds", "£50"])
  call.confirm(1, saying("£50"))
  expect json.try_decode<Call>(json.encode(call)) == call
}

test "corrections and upshots are saved under the names that browsers already have" {
  var call = call_with(prepared, :confirmed)
  call.take_down(personal, saying("£15"))
  call.begin_correction(0)
  expect json.encode(call).contains(`"earlier":[{"text":"£15","follow_ups":[]}]`)
}
