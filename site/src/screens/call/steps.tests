// What an adviser does over and over, for the page tests to share.
import test_tabs { BrowserTab, css, in_row, open_tab }

pub const personal_box = "Personal: it stays locked until there’s consent"

pub fn dial(tab: BrowserTab, minutes: Int) {
  tab.click("Call")
  tab.type("Minutes left in the appointment", "{minutes}")
  tab.click("I’ve dialled")
}

pub fn dial_practice_call(minutes: Int = 30) -> BrowserTab {
  tab = open_tab("/")
  tab.click("Try a practice call")
  dial(tab, minutes)
  tab
}

pub fn introduce(tab: BrowserTab, name: Str, department: Str) {
  tab.type("Their name", name)
  tab.click(department)
  tab.click("Next: consent")
}

pub fn give_consent(tab: BrowserTab) {
  tab.click("Permission was given, and this official accepted it")
  tab.click("Unlock personal questions")
}

pub fn meet(tab: BrowserTab, name: Str, department: Str) {
  tab.click("Someone has answered")
  introduce(tab, name, department)
  give_consent(tab)
}

// The practice call, with Dev in Claims on the line and consent confirmed.
pub fn talking_to_dev(minutes: Int = 30) -> BrowserTab {
  tab = dial_practice_call(minutes)
  meet(tab, "Dev", "Claims")
  tab
}

pub fn drop_and_redial(tab: BrowserTab) {
  tab.click("Line dropped")
  tab.click("I’ve redialled")
}

pub fn line_status(tab: BrowserTab) -> Text { tab.texts(css(".who")).join("") }

pub fn answer(tab: BrowserTab, text: Str) {
  tab.type("What they said", text)
  tab.click("Save answer")
}

pub fn current_question(tab: BrowserTab) -> Text { tab.texts(css(".asking h2")).join("") }

pub fn pick(tab: BrowserTab, question: Str) { tab.click(css(".agenda .text", text: question)) }

// Confirms the read-back of the answer that has these words.
pub fn agree(tab: BrowserTab, words: Str) { tab.click(in_row(words, "Read back, and they agree")) }

// There's a helper for each way of hanging up, so that a test fails if a prompt comes or goes.

// Finish leads to the read-back, where they agree to each answer.
pub fn read_back_and_hang_up(tab: BrowserTab, answers: [Text]) {
  tab.click("Finish")
  for words in answers { agree(tab, words) }
  tab.click("Hang up")
}

// Finish leads to the read-back, and she reads nothing there.
pub fn hang_up_without_reading_back(tab: BrowserTab) {
  tab.click("Finish")
  hang_up_from_read_back(tab)
}

// She's in the read-back already, and is warned of an answer that isn't confirmed.
pub fn hang_up_from_read_back(tab: BrowserTab) {
  for label in ["Hang up", "Hang up anyway"] { tab.click(label) }
}

// Nothing can be read back, as when nobody is on the line, so Finish leads straight to a warning.
pub fn give_up(tab: BrowserTab) {
  for label in ["Finish", "Hang up anyway"] { tab.click(label) }
}

// Adds a promise, a task or a date to the note in front of her.
pub fn add_row(tab: BrowserTab, kind: Str, what: Str, date: Str) {
  tab.click("Add: {kind}")
  tab.type(kind, what)
  tab.type("{kind}: date", date)
}

// Presses each key wherever the cursor is, and checks that it stays in the field.
pub fn type_on(tab: BrowserTab, field: Str, keys: Str) {
  for letter in keys.chars {
    tab.press(if letter == ' ' { "space" } else { "{letter}" })
    expect tab.is_focused(field)
  }
}

// The browser's date field has the month, the day and then the year.
pub fn retype_date(tab: BrowserTab, part: Int, digits: Str) {
  tab.point_at("To do: date", 18.0, tab.bounding_box("To do: date").height / 2.0)
  tab.pointer_down()
  tab.pointer_up()
  for _ in 0..part { tab.press("right") }
  type_on(tab, "To do: date", digits)
}
