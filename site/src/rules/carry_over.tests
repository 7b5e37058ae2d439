import json
import time
import ./answer { UpshotKind, Wording }
import ./helpers {
  agree_to, dated, followed_up, greet, hang_up, january, morning_of, note, say_the_same, take_steps,
}
import ./samples { first_call, second_call }
import ./titles

const chasing = "What has happened about this promise:"

fn summary(question: Question) -> Text {
  marks = [
    if question.is_essential { "essential" } else { "optional" },
    if question.is_personal { "personal" } else { "general" },
  ]
  "{question.text} [{question.department}] {marks.join(" ")} [{question.facts.join(", ")}]"
}

fn notes_of(question: Question) -> List<Text> {
  question.earlier_notes.map(it => {
    who = it.source.said_by
    standing = match it.source.standing {
      :confirmed(by) => "confirmed by {by.name}"
      :noted => "noted"
      :unfinished => "unfinished"
    }

    "{time.date(who.picked_up).day} {who.name} [{who.reference}] {it.wording.text}, {standing}"
  })
}

test "a promise is overdue from the day after its date" {
  expect [13, 14, 15, 16].map(day => overdue_count(first_call(), january(day))) == [0, 1, 1, 2]
}

test "an earlier promise is counted just while a follow-up would chase it again" {
  var it = followed_up(first_call(), 15)
  expect overdue_count(it, january(16)) == 2
  greet(edit it, 15, "Sam", "Claims", "")
  take_steps(edit it, morning_of(15), [:remove_question(2)])
  expect overdue_count(it, january(16)) == 1
  note(edit it, 1, "It was sent")
  expect overdue_count(it, january(16)) == 1
  agree_to(edit it, [0])
  expect overdue_count(it, january(16)) == 0
  note(edit it, 1, "It was never sent", upshots: [dated(:promise, "to post it today", 15)])
  expect overdue_count(it, january(16)) == 2
}

test "a follow-up chases each promise, and then asks what's unsettled" {
  first = first_call()
  next = followed_up(first, 15)
  expect next.details == first.details and next.facts == first.facts and next.is_practice
  expect next.follows == "first" and next.call.line == Line() and next.timer is none
  expect next.questions().map(summary) == [
    "{chasing} to post a new form? [Claims] essential personal [Date on the letter, Last payment]",
    "{chasing} to ring back? [Payments] optional personal [Last payment]",
    "{titles.address} [Claims] optional personal [Postcode]",
    "{titles.deadline} [Claims] essential personal [Date on the letter]",
    "{titles.deductions} [Debt] optional personal []",
  ]
  expect next.questions().map(notes_of) == [
    ["8 Dev [AB1234] A missed form, confirmed by Dev"],
    ["8 Ola [ZX9] After the form is back, confirmed by Ola"],
    ["8 Dev [AB1234] Yes, noted"],
    ["8 Dev [AB1234] One month, confirmed by Dev", "8 Ola [ZX9] Thirteen months, confirmed by Ola"],
    [],
  ]
}

test "a second follow-up keeps an open chase once, and the notes of both calls" {
  third = followed_up(second_call(), 22)
  expect third.questions().map(summary) == [
    "{chasing} to post it today? [Claims] essential personal [Date on the letter, Last payment]",
    "{chasing} to ring back? [Payments] essential personal [Last payment]",
    "{titles.address} [Claims] optional personal [Postcode]",
    "{titles.deductions} [Debt] optional personal []",
  ]
  expect third.questions().map(notes_of) == [
    [
      "8 Dev [AB1234] A missed form, confirmed by Dev",
      "15 Sam [] It was never sent, confirmed by Sam",
    ],
    ["8 Ola [ZX9] After the form is back, confirmed by Ola"],
    ["8 Dev [AB1234] Yes, noted"],
    [],
  ]
  expect json.try_decode<Appointment>(json.encode(third)) == third
}

test "a promise in a note that was cut off is chased, and its question is asked again" {
  var first = example.practice("first", morning_of(8))
  greet(edit first, 8, "Dev", each("", "  "), "")
  upshots = [Upshot { kind: :promise, what: "to text the address" }]
  cut_off = Wording { text: "Post it to the Freep", upshots }
  take_steps(edit first, morning_of(8), [:take_down(3, cut_off), :line(:drop), :line(:hang_up)])
  questions = followed_up(first, 15).questions()
  expect questions.map(summary)
    == ["{chasing} to text the address? [] optional personal []"] + first.questions().map(summary)
  expect notes_of(questions[3]) == ["8 Dev [] Post it to the Freep, unfinished"]
}

test "chases are in the sheet's order, and a promise with no words takes its question's" {
  var first = example.practice("first", morning_of(8))
  greet(edit first, 8, "Dev", " claims", "")
  note(edit first, 1, "", upshots: [Upshot { kind: :promise, what: " to write " }])
  note(edit first, 2, "", upshots: [Upshot { kind: :promise }, dated(:promise, " ", 20)])
  expect followed_up(first, 15).questions()[..3].map(it => "{it.text} {it.department}") == [
    "{chasing} {titles.address} Claims",
    "{chasing} to write? Claims",
    "{titles.why_stopped} Claims",
  ]
}

test "her own order is kept, and struck-through wordings stay behind" {
  var first = example.practice("first", morning_of(8))
  first.order = [5, 2, 1]
  greet(edit first, 8, "Dev", "Claims", "")
  note(edit first, 1, "£15", upshots: [dated(:promise, "to write", 9)])
  note(edit first, 2, "Yes")
  take_steps(edit first, morning_of(8), [:begin_correction(0), :reword(0, Wording { text: "£50" })])
  take_steps(edit first, morning_of(8), [
    :begin_correction(1),
    :reword(1, Wording {}),
    :save_answer(1),
  ])
  questions = followed_up(first, 15).questions()
  expect questions.map(it => it.text) == first.questions().map(it => it.text)
  expect questions[..3].map(notes_of) == [[], [], ["8 Dev [] £50, unfinished"]]
}

test "a practice call from an earlier version of the page has a practice call for a follow-up" {
  var first = first_call()
  first.is_practice = false
  expect followed_up(first, 15).is_practice
  first.details.client = "Tom"
  expect not followed_up(first, 15).is_practice
}

fn carried(it: Appointment) -> List<Text> { it.carried.map(item => item.reminder.upshot.what) }

test "every task is carried, and every date that hasn't passed" {
  (task_name, payment) = ("ask for a reconsideration", "next payment")
  expect carried(followed_up(first_call(), 12)) == [task_name, "fit note runs out", payment]
  expect carried(followed_up(first_call(), 13)) == [task_name, payment]
  expect carried(followed_up(second_call(), 28)) == [task_name, payment]
  expect carried(followed_up(second_call(), 29)) == [task_name]
}

test "carried tasks and dates join today's in order of date, the older first on a tie" {
  kind = each(UpshotKind.to_do, :diary)
  var it = example.practice("first", morning_of(1))
  for day, due in [25, 24, 25] {
    greet(edit it, day + 1, "Dev", "Claims", "")
    upshots = [Upshot { kind, what: "undated {day}" }, dated(kind, "dated {day}", due)]
    note(edit it, 1, "", upshots: upshots + [Upshot { kind }])
    if day < 2 { it = followed_up(it, day + 2) }
  }

  expected: List<Text> = ["dated 1", "dated 0", "dated 2", "undated 0", "undated 1", "undated 2"]
  expect sheet.listed(it, kind).map(row => row.upshot().what) == expected
  expect carried(followed_up(it, 4)) == expected
}

test "answers that say the same are asked about again only if none is confirmed" {
  var first = example.practice("first", morning_of(8))
  greet(edit first, 8, "Dev", "Claims", "")
  upshots = [dated(:to_do, "appeal", 18), dated(:diary, "last day", 19)]
  note(edit first, 4, "One month", upshots: upshots + [dated(:promise, "to write", 20)])
  greet(edit first, 8, "Ola", "Payments", "")
  note(edit first, 4, "A calendar month")
  say_the_same(edit first, 4)
  next = followed_up(first, 15)
  expect next.questions().size == 7
  expect notes_of(next.questions()[4])
    == ["8 Dev [] One month, noted", "8 Ola [] A calendar month, noted"]
  expect next.carried.map(it => it.reminder.had_different_answers) == [false, false]

  // The promise is chased, though its note isn't the one that's printed.
  agree_to(edit first, [1])
  questions = followed_up(first, 15).questions()
  expect questions.size == 6 and not questions.any(it => it.text.contains("deadline"))
  expect questions[0].text == "{chasing} to write?" and questions[0].earlier_notes.size == 2
}

test "two notes clash just if both have dates and not the same set of days, of whatever kind" {
  (devs, sams, do_clash) = each(
    ("18", "19", true),
    ("18", "18 19", true),
    ("18 19", "18", true),
    ("18 19", "19 18 18", false),
    ("18", "18", false),
    ("", "18", false),
    ("18", "", false),
  )
  kinds = [each(UpshotKind.to_do, :diary, :promise), each(UpshotKind.to_do, :diary, :promise)]
  var it = example.practice("first", morning_of(8))
  greet(edit it, 8, "Dev", "Claims", "")
  note(edit it, 4, "Soon")
  for i, days in [devs, sams] {
    rows = days.words().list().filter_map(day => dated(kinds[i], "appeal", try day.to_int()))
    note(edit it, 4, "Reply {i}", upshots: rows + [Upshot { kind: kinds[i], what: "undated" }])
  }

  agree_to(edit it, [0, 1, 2])
  say_the_same(edit it, 4)
  expect sheet.entries(it)[0].answers.size == if do_clash { 3 } else { 1 }
  expect followed_up(it, 15).questions().any(one => one.text.contains("deadline")) == do_clash
}

test "a warning from an earlier call stays, whatever she says of this call's answers" {
  var second = followed_up(first_call(), 15)
  greet(edit second, 15, "Sam", "Claims", "")
  for words in ["One month", "A calendar month"] { note(edit second, 4, words) }
  say_the_same(edit second, 4)
  third = followed_up(second, 22)
  expect third.carried.map(it => it.reminder.had_different_answers) == [true, false]
  expect second.call.are_the_same(4) and third.call.said_the_same.is_empty()
}

test "a promise with no words that answers a chase is chased under that chase's title" {
  var first = example.practice("first", morning_of(8))
  greet(edit first, 8, "Dev", "Claims", "")
  note(edit first, 1, "A missed form", upshots: [dated(:promise, "to pay the arrears", 13)])
  hang_up(edit first, 8)
  var second = followed_up(first, 15)
  greet(edit second, 15, "Sam", "Claims", "")
  note(edit second, 1, "Not yet", upshots: [dated(:promise, "", 25)])
  agree_to(edit second, [0])
  hang_up(edit second, 15)
  expect followed_up(second, 26).questions().map(it => it.text)
    == ["{chasing} to pay the arrears?"] + first.questions().map(it => it.text)
}

table Promised | typed: Str {
  nothing      | ""
  spaces       | "  "
  payment      | "to pay"
  letter       | " to write "
}

test "however often a promise is renewed, its chase names the last words that it was given" (
  renewals: List<Promised>,
) {
  var it = example.practice("first", morning_of(8)), subject: Text = "Why did the payments stop"
  for promised in renewals {
    greet(edit it, 8, "Dev", "Claims", "")
    note(edit it, 1, "Not yet", upshots: [dated(:promise, promised.typed, 25)])
    agree_to(edit it, [0])
    it = followed_up(it, 8)
    if not promised.typed.is_blank() { subject = promised.typed.trim() }
    expect it.questions()[0].text == "{chasing} {subject}?"
  }
}
