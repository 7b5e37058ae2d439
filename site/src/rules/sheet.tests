import time { Date }
import ./answer { differ }

fn promising(id: Size, what: Str, due: Str) -> Answer {
  follow_ups = [
    FollowUp { kind: :promise, what, due: Date.parse(due) },
    FollowUp { kind: :promise },
  ]
  Answer { id, question: 1, official: 0, wording: Wording { follow_ups } }
}

test "promises are in order of date, with the undated last and the blank left out" {
  answers = [
    promising(0, "undated", ""),
    promising(1, "far off", "9999-12-31"),
    promising(2, "soon", "2027-03-05"),
    promising(3, "same day", "2027-03-05"),
  ]
  listed = reminders(answers, :promise).map(reminder => reminder.follow_up.what)
  expect listed == ["soon", "same day", "far off", "undated"]
  expect reminders(answers, :to_do).is_empty()
}

test "a correction that changed nothing leaves no trace" {
  (first, last) = (Wording { text: "£15" }, Wording { text: "£50" })
  answer = Answer { id: 0, question: 1, official: 0, wording: last, earlier: [first, first, last] }
  expect superseded(answer) == [first]
}

// No two of these mean the same. Each has a `gap` wherever she might type spaces.
fn replies(gap: Str, end: Str) -> List<Wording> {
  fifty = "{end}£50{gap}a week{end}"
  to_write = FollowUp { kind: :promise, what: "to{gap}write{end}" }
  follow_ups = [
    to_write,
    FollowUp { ..to_write, kind: :to_do },
    FollowUp { ..to_write, what: "to{gap}ring" },
    FollowUp { ..to_write, due: Date.parse("2027-03-05") },
    FollowUp { ..to_write, due: Date.parse("2027-03-06") },
    FollowUp { kind: :promise, what: end, due: Date.parse("2027-03-06") },
  ]
  texts: List<Text> = [fifty, "£5{gap}0 a week", "£5.0{gap}a week", "£50{gap}a month"]
  texts.map(text => Wording { text })
    + follow_ups.map(it => Wording { text: fifty, follow_ups: [it] })
}

test "two wordings are a conflict or a correction just when they read differently" {
  has_empty_row = each(false, true)
  for j, typed in replies(each(" ", "  ", "\n"), each("", " ", "\n")) {
    var hurried = typed
    if has_empty_row { hurried.follow_ups.insert(0, FollowUp { kind: :diary }) }
    for i, neat in replies(" ", "") {
      first = Answer { id: 0, question: 1, official: 0, wording: neat }
      expect differ([first, Answer { ..first, id: 1, wording: hurried }]) == (i != j)
      expect superseded(Answer { ..first, earlier: [hurried] }).is_empty() == (i == j)
    }
  }
}
