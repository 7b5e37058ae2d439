import test_tabs { BrowserTab, css, open_tab }
import ../rules/example
import ../rules/helpers { dated, followed_up, greet, hang_up, morning_of, note }
import ../rules/samples { first_call, second_call }
import ../rules/titles
import ./call/steps {
  add_row, agree, answer, dial, drop_and_redial, hang_up_from_read_back, meet, pick, talking_to_dev,
}
import ./visits { clock_on, days_later, home_with, preparing_follow_up }

with test_tabs
with Clock = clock_on(15)

const the_task = "To do: ask for a reconsideration, by Monday, 18 January 2027"
const the_date = "Date to note: next payment, on Thursday, 28 January 2027"

fn listed(tab: BrowserTab) -> List<Text> { tab.texts(css(".paper .reminder .what")) }

test "the sheet has the carried tasks and dates, even once their question is removed" {
  tab = preparing_follow_up()
  expect tab.texts(css(".carried label")) == [the_task, the_date]
  tab.click("Remove {titles.deadline}")
  tab.click("Take-home sheet")

  // Removing a question moves this test to Chromium, where the styles give each row a capital.
  expect tab.texts(css(":is(.to_do, .promise, .diary) :is(h2, .when, .what, div > small, .mark)"))
    == [
      "What you need to do",
      "By Monday 18 Jan 2027",
      "Ask for a reconsideration",
      "From Dev in Claims on 8 January 2027, on “{titles.deadline}”",
      "We had different answers to this question.",
      "Confirmed on 8 January 2027",
      "Dates to remember",
      "On Thursday 28 Jan 2027",
      "Next payment",
      "From Ola in Payments on 8 January 2027, on “{titles.missed_money}”",
      "Confirmed on 8 January 2027",
    ]
}

test "a tick takes one off the sheet, until it's unticked" {
  tab = preparing_follow_up()
  sheet = open_tab(tab.address())
  sheet.click("Take-home sheet")
  tab.click(the_date)
  tab.reload()
  expect tab.is_checked(the_date) and not tab.is_checked(the_task)
  expect listed(sheet) == ["ask for a reconsideration"]
  tab.click(the_task)
  expect listed(sheet) == []
  tab.click(the_date)
  expect listed(sheet) == ["next payment"]
}

test "a task is carried again, though it's overdue, unless it's done" {
  is_done = each(false, true)
  before = home_with([first_call(), second_call()])
  before.visit("/?appointment={second_call().id}")
  if is_done { before.click(the_task) }
  tab = days_later(before, 7)
  tab.click("Prepare a follow-up")
  open: List<Text> = if is_done { [the_date] } else { [the_task, the_date] }
  expect tab.texts(css(".carried label")) == open
  tab.click("Take-home sheet")
  expect listed(tab).has("ask for a reconsideration") == not is_done
  tab.visit("/?appointment=first&section=sheet")
  expect listed(tab).first() == "ask for a reconsideration"
}

test "an earlier appointment's date doesn't clash with its follow-up's, and both are listed" {
  var first = example.practice("first", morning_of(8))
  greet(edit first, 8, "Dev", "Claims", "")
  note(edit first, 4, "One month", upshots: [dated(:to_do, "appeal", 28)])
  hang_up(edit first, 8)
  var second = followed_up(first, 15)
  greet(edit second, 15, "Sam", "Claims", "")
  note(edit second, 4, "Ten days", upshots: [dated(:to_do, "appeal", 18)])
  hang_up(edit second, 15)
  tab = home_with([second])
  tab.click("Maureen Okafor")
  expect tab.texts(css(".to_do :is(.when, .what ~ small), .differ")) == [
    "By Monday 18 Jan 2027",
    "From Sam in Claims, on “{titles.deadline}”",
    "By Thursday 28 Jan 2027",
    "From Dev in Claims on 8 January 2027, on “{titles.deadline}”",
  ]
}

// One official notes a task, the line drops, and Sam answers the same question differently.
fn be_told_two_things(tab: BrowserTab, first: Str, what: Str, date: Str, second: Str) {
  add_row(tab, "To do", what, date)
  answer(tab, first)
  drop_and_redial(tab)
  meet(tab, "Sam", "Claims")
  pick(tab, titles.why_stopped)
  answer(tab, second)
  tab.click("Finish")
  agree(tab, first)
  hang_up_from_read_back(tab)
}

test "a carried task and one of today's differ in their day, their warning and their mark"
    with Clock = clock_on(8, after: 1h) {
  set_time_limit(120s)
  first = talking_to_dev()
  be_told_two_things(first, "A missed form", "appeal", "2027-01-18", "A late form")
  tab = days_later(first, 7)
  tab.click("Prepare a follow-up")
  dial(tab, 30)
  meet(tab, "Ola", "Claims")
  be_told_two_things(tab, "A lost form", "ring back", "2027-01-20", "No form")
  expect tab.texts(css(".to_do :is(.what, .what ~ small, .mark)")) == [
    "appeal",
    "From Dev in Claims on 8 January 2027, on “{titles.why_stopped}”",
    "We had different answers to this question.",
    "Confirmed on 8 January 2027",
    "ring back",
    "From Ola in Claims, on “{titles.why_stopped}”",
    "We had different answers to this question. See below.",
    "Confirmed",
  ]
  expect tab.count(css(".to_do .mark.sure")) == 2
  expect tab.texts(css(".to_do .mark:has(svg)")) == ["Confirmed"]
}
