// A call that she leaves without pressing Finish. Dev picks up at 10:00 on 8 January.
import test_tabs { BrowserTab, css, open_tab, wait }
import /site/src/rules/titles
import ../visits { clock_on, days_later }
import ./steps {
  add_row, answer, current_question, dial, give_consent, introduce, line_status, meet,
  talking_to_dev,
}

with test_tabs
with Clock = clock_on(8, after: 1h)

fn left_mid_answer(last_press: Str?) -> BrowserTab {
  tab = talking_to_dev()
  add_row(tab, "They promised", "to post a new form", "2027-01-13")
  answer(tab, "A missed form")
  tab.type("What they said", "It is chan")
  if last_press is some(label) { tab.click(label) }
  tab
}

fn at_a_minute_to_four(tab: BrowserTab) -> BrowserTab {
  address = tab.address()
  tab.close()
  wait(6h - 1m)
  open_tab(address)
}

test "a call ends after six hours, with or without a reload" {
  set_time_limit(120s)
  (last_press, status) = each(
    (none, "Talking to Dev in Claims"),
    (some("On hold"), "On hold for Dev in Claims"),
    (some("Line dropped"), "The line dropped"),
  )
  tab = at_a_minute_to_four(left_mid_answer(last_press))
  expect line_status(tab) == status and tab.is_visible("Consent confirmed") == (last_press is none)
  wait(1m)
  for _ in 0..2 {
    expect line_status(tab) == "The call has ended" and tab.count(css(".item:enabled")) == 0
    expect not tab.is_visible("Consent confirmed") and not tab.is_visible("Dev is back")
    expect tab.value("Your note so far") == "It is chan"
    tab.reload()
  }
}

test "a week later its sheet is ready, and whoever picks up needs the introduction and consent" {
  set_time_limit(120s)
  tab = days_later(left_mid_answer(each(none, some("On hold"), some("Line dropped"))), 7)
  expect tab.texts(css(".list :is(.badge, button:not(.icon))"))
    == ["1 overdue promise", "Sheet ready", "Prepare a follow-up"]
  tab.click("Maureen Okafor")
  expect tab.texts(css(".entry :is(.words:first-child, .source, .mark)")) == [
    "A missed form",
    "From Dev in Claims.",
    "Not confirmed",
    "It is chan",
    "From Dev in Claims. Our note may be unfinished.",
    "Not confirmed",
  ]
  dial(tab, 30)
  tab.click("Someone has answered")
  introduce(tab, "Dev", "Claims")
  expect tab.count(css(".item:enabled")) == 0
  give_consent(tab)
  expect tab.count(css(".item:enabled")) == 6
}

test "it ends in every tab, and takes an open Transfer dialog with it" {
  set_time_limit(120s)
  tab = at_a_minute_to_four(left_mid_answer(none))
  home = open_tab("/")
  tab.click("Transfer")
  expect tab.is_visible("Someone new is already on") and home.is_visible("Call under way")
  wait(1m)
  expect not tab.is_visible("Someone new is already on") and home.is_visible("Sheet ready")
  tab.click("I’ve dialled")
  expect line_status(tab) == "In the queue" and home.texts(css(".badge")) == ["Call under way"]
}

test "a failed save after it has ended doesn't make a second version by itself" {
  tab = days_later(left_mid_answer(none), 7)
  for label in ["Maureen Okafor", "Call"] { tab.click(label) }
  tab.set_storage_full(true)
  tab.type("Your note so far", "It is changed")
  tab.set_storage_full(false)
  open_tab("/").click("New appointment")
  tab.click("Save note")
  tab.reload()
  expect tab.is_visible("It is changed") and open_tab("/").count(css(".list li")) == 2
}

test "a correction that's open in the read-back outlasts the call, but the read-back doesn't" {
  set_time_limit(120s)
  before = talking_to_dev()
  answer(before, "A missed form")
  for label in ["Finish", "Correct it"] { before.click(label) }
  before.type("The corrected answer", "A late form")
  tab = at_a_minute_to_four(before)
  wait(1m)
  expect line_status(tab) == "The call has ended"
  expect tab.value("The corrected answer") == "A late form"
  tab.click("Take-home sheet")
  expect tab.texts(css(".entry :is(.words, s, .source, .mark)")) == [
    "A late form",
    "A missed form",
    "From Dev in Claims. Our note may be unfinished.",
    "Not confirmed",
  ]
  dial(tab, 30)
  meet(tab, "Sam", "Claims")
  expect current_question(tab) == titles.address and not tab.is_visible("Read the answers back")
}
