// What a tick takes out of the earlier notes on the sheet, when two tasks look alike.
import test_tabs { BrowserTab, css, open_tab }
import ../rules/titles
import ./call/steps { add_row, answer, dial, give_up, hang_up_without_reading_back, talking_to_dev }
import ./visits { clock_on }

with test_tabs
with Clock = clock_on(8, after: 1h)

fn tick(tab: BrowserTab, row: Int) {
  tab.click("Prepare")
  tab.click(css(".carried > div:nth-of-type({row}) input"))
  tab.click("Take-home sheet")
}

fn notes_on_sheet(tab: BrowserTab) -> List<Text> { tab.texts(css(".still-to-ask .item p")) }

test "of two tasks with no words and the same date, only the ticked one is said to be done" {
  set_time_limit(120s)
  tab = talking_to_dev()
  for _ in 0..2 {
    add_row(tab, "To do", "", "2027-01-18")
    tab.click("Save answer")
  }

  hang_up_without_reading_back(tab)
  tab.click("Prepare a follow-up")
  (done, open) = ("This has since been done.", "To do: by Monday, 18 January 2027")
  tick(tab, 1)
  expect tab.texts(css(".to_do .what")) == [titles.address] and notes_on_sheet(tab) == [done, open]
  for row in [1, 2] { tick(tab, row) }
  expect tab.texts(css(".to_do .what")) == [titles.why_stopped]
    and notes_on_sheet(tab) == [open, done]
}

fn questions_of_tasks(tab: BrowserTab) -> List<Text> { tab.texts(css(".carried small")) }

fn from_dev(question: Str) -> Text {
  "From Dev in Claims on 8 January 2027, on “{question}” · Not confirmed"
}

test "a tick takes a task out of each copy of its own note and no other, in later follow-ups too" {
  set_time_limit(120s)
  tab = talking_to_dev()
  add_row(tab, "To do", "send it in", "")
  add_row(tab, "They promised", "to post a form", "")
  answer(tab, "A missed form")
  add_row(tab, "To do", "send it in", "")
  answer(tab, "We need the tenancy")
  hang_up_without_reading_back(tab)
  tab.click("Prepare a follow-up")
  expect questions_of_tasks(tab) == [from_dev(titles.why_stopped), from_dev(titles.address)]

  // The first note is under its promise's chase, and under its own question.
  missed: List<Text> = ["A missed form", "They promised: to post a form"]
  notes = missed + missed + ["We need the tenancy", "To do: send it in"]
  tick(tab, 1)
  expect notes_on_sheet(tab) == notes
  dial(tab, 30)
  give_up(tab)
  tab.click("Prepare a follow-up")
  expect questions_of_tasks(tab) == [from_dev(titles.address)]
  tab.click("Take-home sheet")
  expect notes_on_sheet(tab) == notes
}

// The page saved this before it recorded which note a task came from. Each of three notes has "send
// it in". She ticked one in the follow-up before, and that version marked all three as done.
const saved_before: [u8] = embed "saved_with_tasks_alike.json"

test "where the page can't tell a task's note, it stays in the notes until all like it are ticked" {
  set_time_limit(120s)
  tab = open_tab("/")
  tab.store_file("appointments/first-5-6", saved_before)
  tab.reload()
  for label in ["Maureen Okafor", "Take-home sheet"] { tab.click(label) }
  to_do = "To do: send it in"
  untouched: List<Text> = ["A missed form", to_do, "We need the tenancy", to_do, to_do]
  expect notes_on_sheet(tab) == untouched
  tick(tab, each(1, 2))
  expect notes_on_sheet(tab) == untouched and tab.count(css(".to_do .what")) == 1
  dial(tab, 30)
  give_up(tab)
  for label in ["Prepare a follow-up", "Take-home sheet"] { tab.click(label) }
  expect notes_on_sheet(tab) == untouched
  tick(tab, 1)
  expect notes_on_sheet(tab)
    == ["A missed form", "We need the tenancy", "This has since been done."]
}

test "a tick in a later follow-up leaves the one before it as it was" {
  set_time_limit(120s)
  second = talking_to_dev()
  add_row(second, "To do", "appeal", "2027-01-18")
  answer(second, "A missed form")
  hang_up_without_reading_back(second)
  second.click("Prepare a follow-up")
  dial(second, 30)
  give_up(second)
  before = second.texts(css(".paper"))

  third = open_tab(second.address())
  third.click("Prepare a follow-up")
  tick(third, 1)
  expect notes_on_sheet(third) == ["A missed form"] and not third.screen().contains("appeal")

  second.reload()
  the_task = "To do: appeal, by Monday, 18 January 2027"
  expect second.texts(css(".paper")) == before and second.texts(css(".to_do .what")) == ["appeal"]
  expect notes_on_sheet(second) == ["A missed form", the_task]
  second.click("Prepare")
  expect not second.is_checked(the_task)
}

test "of a task that its note has twice, a tick takes out the first, and the rest keep their order" {
  set_time_limit(120s)
  tab = talking_to_dev()
  add_row(tab, "To do", "send it in", "")
  add_row(tab, "Date to note", "next payment", "2027-01-12")
  tab.click("Add: To do")
  tab.type(css(".upshot:nth-of-type(3) [placeholder]"), "send it in")
  answer(tab, "A missed form")
  hang_up_without_reading_back(tab)
  tab.click("Prepare a follow-up")

  // Prepare lists both tasks, and then the date.
  the_date = "Date to note: next payment, on Tuesday, 12 January 2027"
  tick(tab, 1)
  expect notes_on_sheet(tab) == ["A missed form", the_date, "To do: send it in"]
  tick(tab, 3)
  expect notes_on_sheet(tab) == ["A missed form", "To do: send it in"]
  tick(tab, 2)
  expect notes_on_sheet(tab) == ["A missed form"]
}
