import json
import ./example
import ./helpers { at, meet, take_steps, texts_of }
import ./sheet

// The practice call, with Claims on the line and the first question answered.
fn under_way() -> Appointment {
  var it = example.practice("test", at(0))
  it.take_step(:dial(30), at(0))
  meet(edit it, at(1), "Dev", "Claims")
  take_steps(edit it, at(2), [:take_down(1, Wording { text: "A missed form" }), :save_answer(0)])
  it
}

test "her place is kept through a hold, and through a drop" {
  var it = under_way()
  take_steps(edit it, at(3), [:go_to(:question(3)), :line(:hold), :line(:same_person)])
  expect it.place == :question(3)
  take_steps(edit it, at(4), [:line(:drop), :line(:dial)])
  meet(edit it, at(5), "Dev", "Claims")
  expect it.place == :question(3)
}

test "after a long wait, she starts with what's essential" {
  var it = under_way()
  expect it.place == :question(2)
  take_steps(edit it, at(4), [:line(:drop), :line(:dial)])
  meet(edit it, at(22), "Dev", "Claims")
  expect it.place == :question(4)
}

test "running short of time doesn't swap the question that she's asking" {
  var it = under_way()
  it.take_step(:take_down(2, Wording { text: "Yes" }), at(25))
  expect it.place == :question(2)
  it.take_step(:save_answer(1), at(25))
  expect it.place == :question(4)
}

test "when time is short, each way of moving on leads to what's essential" {
  var it = under_way()
  it.take_step(:take_down(2, Wording { text: "Yes" }), at(2))
  step = each(Step.skip(2), :redirect(2, "Debt"), :go_to(:between_questions), :save_answer(1))
  it.take_step(step, at(25))
  expect it.place == :question(4)

  // Only optional questions are left here, and Payments has an essential one.
  take_steps(edit it, at(26), [:take_down(4, Wording { text: "A month" }), :save_answer(2)])
  expect it.place == :between_questions
  it.take_step(:extend(30), at(26))
  expect it.current_question()?.is_essential == false
}

test "a skipped question comes round again with the next official" {
  var it = under_way()
  take_steps(edit it, at(3), [:skip(2), :skip(3), :skip(4)])
  expect it.place == :between_questions
  meet(edit it, at(4), "Dev", "Claims")
  expect it.place == :question(2)
}

test "hanging up leads to the read-back first" {
  var it = under_way()
  it.take_step(:line(:hang_up), at(3))
  expect it.place == :read_back and it.call.line.state == :talking
  it.take_step(:line(:hang_up), at(3))
  expect it.call.line.state == :ended
}

test "a half-typed note outlasts a skip, hanging up and dialling again" {
  var it = under_way()
  it.take_step(:take_down(2, Wording { text: "Not ye" }), at(3))
  for step in [Step.skip(2), :line(:hang_up), :line(:hang_up), :dial(20)] {
    it.take_step(step, at(4))
    expect texts_of(it.call) == ["A missed form", "Not ye"]
  }

  expect it.call.line.state == :queueing
}

test "reading back one Yes doesn't confirm another" {
  var it = under_way()
  yes = Wording { text: "Yes" }
  take_steps(edit it, at(3), [
    :take_down(2, yes),
    :save_answer(1),
    :take_down(3, yes),
    :save_answer(2),
  ])
  id = each(1, 2)
  it.take_step(:confirm(id, yes), at(4))
  expect it.call.answers.filter(answer => answer.is_confirmed()).map(answer => answer.id) == [id]
}

test "each official keeps their own name and reference, however many pick up" {
  var it = example.practice("test", at(0))
  it.take_step(:dial(30), at(0))
  people = [("Dev", "Claims", "A1"), ("Pat", "Debt", "B2"), ("Sam", "Payments", "C3")]
  for (name, department, reference) in people {
    take_steps(edit it, at(1), [:line(:new_person), :identify(name, department, reference)])
    take_steps(edit it, at(1), [:line(:drop), :identify("Nobody", "", ""), :line(:dial)])
  }

  expect it.call.line.officials.map(one => "{one.name} {one.department} {one.reference}")
    == ["Dev Claims A1", "Pat Debt B2", "Sam Payments C3"]
}

test "a department or a fact keeps one spelling" {
  var it = example.practice("test", at(0))
  question = Question { text: " Why? ", department: "DEBT ", facts: ["postcode", "Rent", "rent"] }
  it.take_step(:save_question(question), at(0))
  tidied = Question { id: 7, text: "Why?", department: "Debt", facts: ["Postcode", "Rent"] }
  expect it.questions().last() == tidied
  expect it.facts.size == 6
}

test "whatever she does, her place is never a locked question" (steps: List<Step>) {
  var it = under_way()
  for minute, step in steps {
    it.take_step(step, at(minute))
    if it.call.line.is_ready() and it.place is :question(id) { expect it.call.is_unlocked(id) }
  }
}

// One word or date that couldn't be read back from storage would lose the whole appointment.
test "whatever she types and does, the appointment reads back as it was saved" (
  wording: Wording,
  steps: List<Step>,
) {
  var it = under_way()
  take_steps(edit it, at(3), [:take_down(2, wording), :begin_correction(1)])
  take_steps(edit it, at(4), steps)
  expect json.try_decode<Appointment>(json.encode(it)) == it
}

// Generated steps seldom get as far as an answer, so these are the moves of a real call.
type Move = event(Event) | greet(Bool) | note(u8) | read_back(u8) | correct(u8)

// The third question is the only general one.
fn is_open(it: Appointment, id: QuestionId) -> Bool {
  consent = it.call.line.official()?.consent
  consent == Consent.confirmed or (id == 3 and consent == Consent.refused)
}

test "the sheet agrees with a plain diary of the call" (moves: List<Move>) {
  var it = under_way()
  var said: List<Text> = ["A missed form"], read_out = List<Text>()
  for i, move in moves {
    match move {
      :event(event) => it.take_step(:line(event), at(3))
      :greet(agrees) => {
        consent = if agrees { Consent.confirmed } else { Consent.refused }
        take_steps(edit it, at(3), [
          :line(:dial),
          :line(:new_person),
          :finish_introduction,
          :record_consent(consent),
        ])
      }
      :note(number) => {
        id = Int(number % 6) + 1
        count = it.call.answers.size
        take_steps(edit it, at(3), [
          :take_down(id, Wording { text: "Note {i}" }),
          :save_answer(count),
        ])
        if is_open(it, id) { said.push("Note {i}") }
      }
      :read_back(number) => {
        answer = copy it.call.answers[Int(number) % it.call.answers.size]
        it.take_step(:confirm(answer.id, answer.wording), at(3))
        if is_open(it, answer.question) { read_out.push(answer.wording.text) }
      }
      :correct(number) => {
        id = Int(number) % it.call.answers.size
        take_steps(edit it, at(3), [
          :begin_correction(id),
          :reword(id, Wording { text: "Fix {i}" }),
          :save_answer(id),
        ])
        if it.call.answers[id].wording.text == "Fix {i}" { said.push("Fix {i}") }
      }
    }
  }

  shown = sheet.entries(it).flat_map(entry => entry.answers)
  printed = shown.flat_map(answer => sheet.superseded(answer) + [answer.wording])
  expect printed.map(wording => wording.text).sorted() == said.sorted()
  for answer in shown {
    expect answer.is_confirmed() == read_out.has(answer.wording.text)
  }
}

// Plays the moves on two copies of a call, and presses "These say the same" in only one of them.
test "once she takes it back, the appointment is as if she had never pressed it" (
  moves: List<(Move, Bool)>,
) {
  var plain = under_way()
  take_steps(edit plain, at(3), [
    :take_down(1, Wording { text: "A form was missed" }),
    :save_answer(1),
  ])
  var pressed = copy plain
  for i, (move, does_press) in moves {
    if does_press {
      for id in 1..=2 {
        pressed.take_step(:say_the_same(id, pressed.call.wordings_of(id)), at(3))
      }
    }

    count = plain.call.answers.size
    wording = Wording { text: "Note {i % 3}" }
    steps: List<Step> = match move {
      :event(event) => [:line(event)]
      :greet(_) => [
        :line(:dial), :line(:new_person), :finish_introduction, :record_consent(:confirmed),
      ]
      :note(number) => [:take_down(Int(number % 2) + 1, wording), :save_answer(count)]
      :read_back(number) => [:confirm(number % count, plain.call.answers[number % count].wording)]
      :correct(number) => [:begin_correction(number % count), :reword(number % count, wording)]
    }

    take_steps(edit plain, at(3), steps)
    take_steps(edit pressed, at(3), steps)
    var taken_back = copy pressed
    take_steps(edit taken_back, at(3), [:say_different(1), :say_different(2)])
    expect taken_back == plain
  }
}

test "a saved note that an earlier version of the page left open is still an answer" {
  var it = under_way()
  it.take_step(:begin_correction(0), at(3))
  earlier_text = json.encode(it).replace(`,"was_an_answer":true`, "")
  expect not earlier_text.contains("was_an_answer")
  expect json.try_decode<Appointment>(earlier_text)?.unanswered_count() == 5
}

test "a call that's left for six hours is just as if she had hung up then" (steps: List<Step>) {
  var it = under_way()
  take_steps(edit it, at(3), [:line(:hold), :line(:same_person)] + steps)
  expect it.as_of(at(363) - 1ms) == it
  if it.call.line.state == :ended { return }
  var hung_up = copy it
  for _ in 0..2 { hung_up.change_line(:hang_up, at(363)) }
  expect it.as_of(at(363)) == hung_up and it.as_of(at(10_000)) == hung_up
}

test "typing, consent and added time don't put off the end of a call, but a hold does" {
  var it = under_way()
  take_steps(edit it, at(360), [
    :take_down(2, Wording { text: "Yes" }),
    :record_consent(:confirmed),
  ])
  take_steps(edit it, at(360), [:extend(30), :line(:same_person)])
  expect it.as_of(at(361)).call.line.state == :ended
  it.take_step(:line(:hold), at(360))
  expect [719, 720].map(minute => it.as_of(at(minute)).call.line.state) == [:on_hold, :ended]
}
