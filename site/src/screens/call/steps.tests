// What an adviser does over and over, for the page tests to share.
import test_tabs { BrowserTab, css, in_row, open_tab }

pub fn dial_practice_call(minutes: Int = 30) -> BrowserTab {
  tab = open_tab("/")
  tab.click("Try a practice call")
  tab.click("Go to the call")
  tab.type("Minutes left in the appointment", "{minutes}")
  tab.click("I’ve dialled")
  tab
}

pub fn introduce(tab: BrowserTab, name: Str, department: Str) {
  tab.type("Their name", name)
  tab.click(department)
  tab.click("Next: consent")
}

pub fn give_consent(tab: BrowserTab) {
  tab.click("Permission was given, and this official accepted it")
  tab.click("Unlock personal questions")
}

pub fn meet(tab: BrowserTab, name: Str, department: Str) {
  tab.click("Someone has answered")
  introduce(tab, name, department)
  give_consent(tab)
}

// The practice call, with Dev in Claims on the line and consent confirmed.
pub fn talking_to_dev(minutes: Int = 30) -> BrowserTab {
  tab = dial_practice_call(minutes)
  meet(tab, "Dev", "Claims")
  tab
}

pub fn drop_and_redial(tab: BrowserTab) {
  tab.click("Line dropped")
  tab.click("I’ve redialled")
}

pub fn line_status(tab: BrowserTab) -> Text { tab.texts(css(".who")).join("") }

pub fn answer(tab: BrowserTab, text: Str) {
  tab.type("What they said", text)
  tab.click("Save answer")
}

pub fn current_question(tab: BrowserTab) -> Text { tab.texts(css(".asking h2")).join("") }

pub fn pick(tab: BrowserTab, question: Str) { tab.click(css(".agenda .text", text: question)) }

// Confirms the read-back of the answer that has these words.
pub fn agree(tab: BrowserTab, words: Str) { tab.click(in_row(words, "Read back, and they agree")) }

// Adds a promise, a task or a date to the note in front of her.
pub fn add_row(tab: BrowserTab, kind: Str, what: Str, date: Str) {
  tab.click("Add: {kind}")
  tab.type(kind, what)
  tab.type("{kind}: date", date)
}
