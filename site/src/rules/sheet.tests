import time { Date }
import ./answer { differ }
import ./example
import ./helpers { agree_to, greet, morning_of, note, say_the_same, take_steps }

fn promising(id: Size, what: Str, due: Str) -> Answer {
  upshots = [Upshot { kind: :promise, what, due: Date.parse(due) }, Upshot { kind: :promise }]
  Answer { id, question: 1, official: 0, wording: Wording { upshots } }
}

test "promises are in order of date, with the undated last and the blank left out" {
  answers = [
    promising(0, "undated", ""),
    promising(1, "far off", "9999-12-31"),
    promising(2, "soon", "2027-03-05"),
    promising(3, "same day", "2027-03-05"),
  ]
  listed = reminders(answers, :promise).map(reminder => reminder.upshot.what)
  expect listed == ["soon", "same day", "far off", "undated"]
  expect reminders(answers, :to_do).is_empty()
}

test "a correction that changed nothing leaves no trace" {
  (first, last) = (Wording { text: "£15" }, Wording { text: "£50" })
  answer = Answer {
    id: 0,
    question: 1,
    official: 0,
    wording: last,
    former_wordings: [first, first, last],
  }

  expect superseded(answer) == [first]
}

// No two of these mean the same. Each has a `gap` wherever she might type spaces.
fn replies(gap: Str, end: Str) -> List<Wording> {
  fifty = "{end}£50{gap}a week{end}"
  to_write = Upshot { kind: :promise, what: "to{gap}write{end}" }
  upshots = [
    to_write,
    Upshot { ..to_write, kind: :to_do },
    Upshot { ..to_write, what: "to{gap}ring" },
    Upshot { ..to_write, due: Date.parse("2027-03-05") },
    Upshot { ..to_write, due: Date.parse("2027-03-06") },
    Upshot { kind: :promise, what: end, due: Date.parse("2027-03-06") },
  ]
  texts: List<Text> = [fifty, "£5{gap}0 a week", "£5.0{gap}a week", "£50{gap}a month"]
  texts.map(text => Wording { text }) + upshots.map(it => Wording { text: fifty, upshots: [it] })
}

test "two wordings are a conflict or a correction just when they read differently" {
  has_empty_row = each(false, true)
  for j, typed in replies(each(" ", "  ", "\n"), each("", " ", "\n")) {
    var hurried = typed
    if has_empty_row { hurried.upshots.insert(0, Upshot { kind: :diary }) }
    for i, neat in replies(" ", "") {
      first = Answer { id: 0, question: 1, official: 0, wording: neat }
      expect differ([first, Answer { ..first, id: 1, wording: hurried }]) == (i != j)
      expect superseded(Answer { ..first, former_wordings: [hurried] }).is_empty() == (i == j)
    }
  }
}

// Official 0 says A, 1 says nothing, 2 says B and C, 3 says D, and 4's note is crossed out.
fn said_in_four_ways() -> Appointment {
  var it = example.practice("test", morning_of(8))
  for letters in ["A", "", "B C", "D", "E"] {
    greet(edit it, 8, "", "Claims", "")
    for letter in letters.words() { note(edit it, 1, letter) }
  }

  take_steps(edit it, morning_of(8), [
    :begin_correction(4),
    :reword(4, Wording {}),
    :save_answer(4),
  ])
  say_the_same(edit it, 1)
  it
}

fn printed_when_confirmed(ids: [Size]) -> Text {
  var it = said_in_four_ways()
  agree_to(edit it, ids)
  [entry] = entries(it) else panic("one question has notes")
  words = entry.answers.map(answer => answer.wording.text)
  (words + entry.also_said_by.map(position => "{position}")).join(" ")
}

test "of answers that are the same, the sheet has the last that's confirmed, or else the last" {
  expect printed_when_confirmed([]) == "D 0 2"
  expect printed_when_confirmed([0]) == "A 2 3"
  expect printed_when_confirmed([1, 0]) == "B 0 3"
  expect printed_when_confirmed([1, 2]) == "C 0 3"
}
