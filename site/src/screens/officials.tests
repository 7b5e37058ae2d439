// The days on the sheet and the Call screen of an appointment that's rung more than once.
import random
import test_tabs { BrowserTab, css }
import ../rules/answer { UpshotKind }
import ../rules/example
import ../rules/helpers { agree_to, dated, morning_of, note, say_the_same }
import ../rules/titles
import ./call/steps {
  add_row, dial, give_up, hang_up_from_read_back, hang_up_without_reading_back, meet, pick,
  read_back_and_hang_up, talking_to_dev,
}
import ./visits { clock_on, days_later, home_with }

with test_tabs
with Clock = clock_on(8, after: 1h)

fn date_on_sheet(tab: BrowserTab) -> Text { tab.texts(css(".paper dd"))[1] }

test "dialling on a later day doesn't redate an answer" {
  set_time_limit(120s)
  first = talking_to_dev()
  pick(first, titles.deadline)
  add_row(first, "To do", "appeal", "")
  steps.answer(first, "You have 14 days from today")
  read_back_and_hang_up(first, ["You have 14 days from today"])
  on_the_day = first.texts(css(".paper"))

  tab = days_later(first, 7)
  tab.click("Maureen Okafor")
  dial(tab, 30)
  give_up(tab)
  expect date_on_sheet(tab) == "8 January 2027" and tab.texts(css(".paper")) == on_the_day

  dial(tab, 30)
  meet(tab, "Sam", "Claims")
  steps.answer(tab, "A missed form")
  hang_up_without_reading_back(tab)
  expect date_on_sheet(tab) == "8 January 2027 and 15 January 2027"
  expect tab.texts(css(".to_do :is(.what, .what ~ small, .mark)"))
    == ["appeal", "From Dev in Claims on 8 January 2027, on “{titles.deadline}”", "Confirmed"]
  expect tab.texts(css(".entry :is(.words:first-child, .source, .mark)")) == [
    "A missed form", "From Sam in Claims on 15 January 2027.", "Not confirmed",
    "You have 14 days from today", "From Dev in Claims on 8 January 2027.", "Confirmed",
  ]
}

fn headings(tab: BrowserTab) -> List<Text> {
  tab.texts(css(".unfinished .eyebrow, .answer .source > :first-child"))
}

test "once the sheet gives each official's day, so does each note on the Call screen" {
  set_time_limit(120s)
  first = talking_to_dev()
  pick(first, titles.deadline)
  steps.answer(first, "You have 14 days from today")
  first.click("Finish")
  expect headings(first) == ["Dev in Claims said"]
  hang_up_from_read_back(first)

  tab = days_later(first, 7)
  tab.click("Maureen Okafor")
  dial(tab, 30)
  expect headings(tab) == ["Dev in Claims said"]
  meet(tab, "Sam", "Claims")
  steps.answer(tab, "A missed form")
  both: List<Text> = [
    "Sam in Claims on 15 January 2027 said",
    "Dev in Claims on 8 January 2027 said",
  ]
  for label in ["Finish", "On hold"] {
    tab.click(label)
    expect headings(tab) == both
  }

  tab.click("Sam is back")
  pick(tab, titles.deadline)
  expect headings(tab) == [both[1]]
  tab.type("What they said", "A mon")
  tab.click("Line dropped")

  // Sam's cut-off note is listed beside Dev's as well, since they differ.
  expect headings(tab)
    == ["Finish your note of what Sam on 15 January 2027 said"] + both + [both[0]]
}

// The hours are in no order, as when a computer's clock has been put right.
test "whenever officials pick up, the sheet has their local days, and each note says whose is which" {
  set_time_limit(120s)
  (zone, offset) = each(("Pacific/Auckland", 13), ("Pacific/Honolulu", -10))
  var rng = random.new(each(1..=6)), it = example.practice("first", morning_of(1))
  var days = List<Int>()
  for i in 0..1 + rng.below(4) {
    hour = rng.below(48)
    picked_up = morning_of(9) + 1h * hour
    it.take_step(:dial(30), picked_up)
    helpers.meet(edit it, picked_up, "P{i}", "")
    note(edit it, 1, "Reply {i}", upshots: UpshotKind.all.map(kind => dated(kind, "", 20)))
    days.push(9 + (9 + hour + offset).floor_div(24))
  }

  agree_to(edit it, [0])
  say_the_same(edit it, 1)
  it.take_step(:dial(30), morning_of(15))  // Nobody answers this one.
  tab = home_with([it], zone: zone)
  for label in ["Maureen Okafor", "Take-home sheet"] { tab.click(label) }

  listed = [8, 9, 10, 11].filter(day => days.has(day)).map(day => "{day} January 2027")
  expect date_on_sheet(tab).replace(" and ", ", ") == listed.join(", ")
  names = List.filled_by(days.size, i => if listed.size > 1 {
    "P{i} on {days[i]} January 2027"
  } else {
    "P{i}"
  })

  heard = if names.size > 1 { " Read back to {names[names.size - 1]}." } else { "" }
  expect tab.texts(css(".entry .source")) == ["From {names[0]}.{heard}"]
  expect tab.texts(css(".same")) == names[1..].map(name => "{name} said the same.")
  for kind in UpshotKind.all {
    expect tab.texts(css(".{kind.name} .what ~ small"))
      == names.map(name => "From {name}, on “{titles.why_stopped}”")
  }

  tab.click("Call")
  expect headings(tab) == names.map(name => "{name} said")
}
