import time { Date }

fn promising(id: Size, what: Str, due: Str) -> Answer {
  follow_ups = [
    FollowUp { kind: :promise, what, due: Date.parse(due) },
    FollowUp { kind: :promise },
  ]
  Answer { id, question: 1, official: 0, wording: Wording { follow_ups } }
}

test "promises are in order of date, with the undated last and the blank left out" {
  answers = [
    promising(0, "undated", ""),
    promising(1, "far off", "9999-12-31"),
    promising(2, "soon", "2027-03-05"),
    promising(3, "same day", "2027-03-05"),
  ]
  listed = reminders(answers, :promise).map(reminder => reminder.follow_up.what)
  expect listed == ["soon", "same day", "far off", "undated"]
  expect reminders(answers, :to_do).is_empty()
}

test "a correction that changed nothing leaves no trace" {
  (first, last) = (Wording { text: "£15" }, Wording { text: "£50" })
  answer = Answer { id: 0, question: 1, official: 0, wording: last, earlier: [first, first, last] }
  expect superseded(answer) == [first]
}
