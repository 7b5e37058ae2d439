import random
import test_tabs { BrowserTab, css, open_tab, wait }
import ../rules/titles
import ./call/steps { answer, drop_and_redial, introduce, personal_box, pick, talking_to_dev }

with test_tabs

fn opened(button: Str) -> BrowserTab {
  tab = open_tab("/")
  tab.click(button)
  tab
}

fn questions(tab: BrowserTab) -> List<Text> { tab.texts(css(".question strong")) }

test "a new question is personal to begin with, and brings its facts with it" {
  tab = opened("New appointment")
  expect tab.is_visible(css(".empty"))
  tab.click("Add a question")
  tab.type("Question", "  ")
  expect tab.is_disabled("Save question")
  tab.type("Question", "Is the rent covered?")
  tab.type("Who can answer it", "Housing")
  tab.type("Facts to have ready", "Weekly rent")
  tab.press("enter")
  tab.click("Essential: it goes first when time is short")
  tab.click("Save question")
  tab.type("Weekly rent", "£120")
  tab.reload()
  expect questions(tab) == ["Is the rent covered?"]
  expect tab.texts(css(".question .badge")) == ["Essential", "Housing", "Personal"]
  expect tab.value("Weekly rent") == "£120" and tab.is_disabled("Remove Weekly rent")
}

test "an edit that's cancelled changes nothing" {
  tab = opened("Try a practice call")
  tab.click("Edit {titles.why_stopped}")
  tab.type("Question", "Why?")
  tab.click("Cancel")
  expect questions(tab).first() == titles.why_stopped
  tab.click("Edit {titles.why_stopped}")
  tab.type("Question", "Why?")
  tab.click("Save question")
  expect questions(tab).first() == "Why?" and questions(tab).size == 6
}

test "a removed question can be brought back" {
  tab = opened("Try a practice call")
  tab.click("Remove {titles.why_stopped}")
  expect questions(tab).size == 5
  tab.click("Undo")
  expect questions(tab).first() == titles.why_stopped
}

test "the next appointment has the adviser's details, and none of the last client's" {
  tab = opened("New appointment")
  tab.type("Client’s name", "Tom")
  tab.type("Your name", "Asha")
  tab.type("Postcode", "N1 1AA")
  tab.visit("/")
  tab.click("Try a practice call")
  tab.visit("/")
  tab.click("New appointment")
  expect tab.value("Your name") == "Asha"
  expect tab.value("Client’s name") == "" and tab.value("Postcode") == ""
}

test "a fact can be added once, and removed" {
  tab = opened("New appointment")
  for label in ["Claim number", "claim number "] {
    tab.type("Another fact", label)
    tab.click("Add fact")
  }

  tab.click("Remove Postcode")
  expect tab.texts(css(".fact label"))
    == ["Date of birth", "National Insurance number", "Claim number"]
}

test "the tick that makes a question personal is what locks it during the call" {
  tab = talking_to_dev()
  tab.click("Prepare")
  for question in [titles.why_stopped, titles.fit_note] {
    tab.click("Edit {question}")
    tab.click(personal_box)
    tab.click("Save question")
  }

  expect tab.texts(css(".question .badge"))[..6]
    == ["Essential", "Claims", "Claims", "Personal", "Anyone", "Personal"]
  tab.click("Go to the call")
  tab.click("Consent confirmed")
  tab.click("Go on without consent")
  expect tab.texts(css(".item:enabled .text")) == [titles.why_stopped]
}

test "a general question can be locked once its answer has turned out to be personal" {
  tab = talking_to_dev()
  pick(tab, titles.fit_note)
  answer(tab, "To the fraud team, who have her file")
  for label in ["Prepare", "Edit {titles.fit_note}", personal_box, "Save question"] {
    tab.click(label)
  }

  tab.click("Go to the call")
  drop_and_redial(tab)
  tab.click("Someone has answered")
  introduce(tab, "Pat", "Claims")
  tab.click("Go on without consent")
  tab.click("Finish")
  expect tab.count(css(".item:enabled")) == 0 and not tab.screen().contains("fraud")
}

test "a question that's answered in another tab keeps its words and its lock" {
  tab = talking_to_dev()
  other = open_tab(tab.address())
  other.click("Prepare")
  other.click("Edit {titles.why_stopped}")
  other.type("Question", "Why?")
  other.click(personal_box)
  fixed = "It has been asked, so it can’t be reworded or unlocked."
  expect not other.is_visible(fixed)
  tab.type("What they said", "A mis")
  expect other.is_visible(fixed) and other.is_disabled(personal_box)
  other.click("Save question")
  expect other.is_disabled("Remove {titles.why_stopped}")
  expect tab.texts(css(".asking :is(h2, header .badge)"))
    == ["Essential", "Claims", "Personal", titles.why_stopped]
  expect tab.value("What they said") == "A mis"
}

test "what she prepares reaches the call and the sheet, each in its own place" {
  tab = opened("New appointment")
  tab.type("Client’s name", "Tom")
  tab.type("Office to ring", "the council")
  tab.type("Its phone number", "01632 960 001")
  tab.type("Your name", "Asha")
  tab.type("Your library", "Northfield")
  tab.type("Postcode", "n1 1aa")
  tab.click("Date of birth is a security question")
  tab.click("Take-home sheet")
  expect tab.texts(css(".paper :is(h1, dt, dd)")) == [
    "Your call to the council",
    "For", "Tom", "Date", "1 March 2027",
    "Their number", "01632 960 001", "Your adviser", "Asha, Northfield",
  ]
  tab.click("Call")
  expect tab.texts(css(".stage :is(h2, .figure)")) == ["Ring the council", "01632 960 001"]
  tab.click("I’ve dialled")
  tab.click("Someone has answered")
  tab.click("Next: consent")
  expect tab.texts(css(".stage :is(dt, dd)"))
    == ["National Insurance number", "Not noted yet", "Postcode", "n1 1aa"]
}

test "undoing a removal keeps the order of the other questions" {
  tab = opened("Try a practice call")
  before = questions(tab)
  expect tab.texts(css(".question small"))[..3]
    == ["Needs: Date on the letter, Last payment", "Needs: Postcode", "Needs: Date on the letter"]
  expect not tab.is_visible(css(".empty"))
  tab.click("Remove {titles.fit_note}")
  tab.click("Undo")
  expect questions(tab) == before
}

test "a new appointment is for the latest adviser" {
  tab = open_tab("/")
  for adviser in ["Asha", "Ben"] {
    tab.click("New appointment")
    tab.type("Your name", adviser)
    wait(1m)
    tab.visit("/")
  }

  tab.click("New appointment")
  expect tab.value("Your name") == "Ben"
}

test "the practice call's made-up adviser doesn't reach a real appointment" {
  tab = opened("Try a practice call")
  tab.type("Client’s name", "Tom")
  tab.visit("/")
  tab.click("New appointment")
  expect tab.value("Your name") == "" and tab.value("Your library") == ""
}

test "whatever she changes in a practice call, the next appointment is for the real adviser" {
  tab = opened("New appointment")
  tab.type("Your name", "Asha")
  tab.type("Your library", "Northfield")
  wait(1m)
  tab.visit("/")
  tab.click("Try a practice call")
  tab.type(css(".people label:nth-child({each(1..=5)}) input"), "Test")
  tab.visit("/")
  tab.click("New appointment")
  expect tab.value("Your name") == "Asha" and tab.value("Your library") == "Northfield"
}

// Removes two questions, and then presses Undo on one of the two notices, and on the other.
fn remove_and_undo(tab: BrowserTab, first: Str, second: Str, notice: Int) {
  for question in [first, second] { tab.click("Remove {question}") }
  tab.click(css("[data-kind]:nth-child({notice}) button", text: "Undo"))
  wait(1s)
  tab.click("Undo")
}

test "undoing two removals puts both questions back where they were" {
  tab = opened("Try a practice call")
  before = questions(tab)
  remove_and_undo(tab, before[0], before[2], 2)
  expect questions(tab) == before
}

test "her own order outlasts any two removals that are undone" {
  set_time_limit(120s)
  tab = opened("Try a practice call")
  if each(false, true) {
    tab.press_in("Move {titles.why_stopped}", "space")
    for key in ["down", "space"] { tab.press(key) }
  }

  before = questions(tab)
  (first, second) = each((0, 1), (3, 1))
  remove_and_undo(tab, before[first], before[second], each(1, 2))
  expect questions(tab) == before
}

// Each fact's name, its value and whether it's marked Security.
fn facts(tab: BrowserTab) -> List<(Text, Text, Bool)> {
  tab.texts(css(".fact label")).map(
    label => (
      label,
      tab.value(label),
      tab.attribute("{label} is a security question", "aria-pressed") == "true",
    )
  )
}

fn add_fact(tab: BrowserTab, label: Str, value: Str) {
  tab.type("Another fact", label)
  tab.click("Add fact")
  tab.type(label, value)
}

fn undo(tab: BrowserTab, removed: Str) {
  notice = tab.texts(css("[data-kind]")).find_where(it => it.starts_with("{removed} removed"))
    else panic("no notice says that {removed} was removed")
  tab.click(css("[data-kind]:nth-child({notice + 1}) button", text: "Undo"))
  wait(1s)
}

test "removed facts can be brought back in either order, but not over a newer one" {
  tab = opened("Try a practice call")
  before = facts(tab)
  expect before[1] == ("National Insurance number", "QQ 12 34 56 C", true)
  removed: List<Text> = ["Date of birth", "National Insurance number"]
  for label in removed { tab.click("Remove {label}") }
  expect facts(tab) == before[2..]
  for label in each(removed, removed.reversed()) { undo(tab, label) }
  expect facts(tab) == before
  tab.click("Remove Date of birth")
  add_fact(tab, "Date of birth", "1 May 1970")
  undo(tab, "Date of birth")
  expect facts(tab) == before[1..] + [("Date of birth", "1 May 1970", false)]
}

test "whatever she removes, undoing it all in any order leaves the preparation as it was" {
  set_time_limit(120s)
  var rng = random.new(each(1..=6))
  tab = opened("Try a practice call")
  add_fact(tab, "Claim number", "C42")
  before = (facts(tab), questions(tab))

  // The postcode can't be removed until the question that needs it has gone.
  tab.click("Remove {titles.address}")
  var removed: List<Text> = [
    "Date of birth",
    "National Insurance number",
    "Postcode",
    "Claim number",
  ]
  rng.shuffle(edit removed)
  for label in removed { tab.click("Remove {label}") }
  removed.push("Question")
  rng.shuffle(edit removed)
  for label in removed { undo(tab, label) }
  tab.reload()
  expect (facts(tab), questions(tab)) == before
}

test "a question's Undo brings back just the facts that it needs, each to its own place" {
  set_time_limit(120s)
  tab = opened("Try a practice call")
  (prepared, asked) = (facts(tab), questions(tab))
  tab.click("Remove Date of birth")
  tab.reload()
  for it in [titles.address, "Postcode", "National Insurance number"] { tab.click("Remove {it}") }
  undo(tab, "Question")
  expect questions(tab) == asked and questions(tab)[1] == titles.address
  expect facts(tab) == prepared[2..] and tab.value("Postcode") == "EG4 7TL"
  undo(tab, "National Insurance number")
  expect facts(tab) == prepared[1..]
  expect tab.texts(css(".fact label"))
    == ["National Insurance number", "Postcode", "Date on the letter", "Last payment"]
}

test "once a fact's Undo has gone, a question that needs it brings it back blank" {
  tab = opened("Try a practice call")
  tab.click("Remove {titles.address}")
  tab.click("Remove Postcode")
  tab.click(css("[data-kind]:first-child [aria-label='Dismiss']"))
  wait(1s)
  undo(tab, "Question")
  expect facts(tab).last() == ("Postcode", "", false)
}

test "a double click removes one question, or one fact" {
  tab = opened("Try a practice call")
  tab.double_click("Remove {titles.why_stopped}")
  expect questions(tab).size == 5
  empty = opened("New appointment")
  empty.double_click("Remove Date of birth")
  expect empty.texts(css(".fact label")) == ["National Insurance number", "Postcode"]
}

test "a question whose only note was rubbed out can be removed" {
  tab = talking_to_dev()
  for words in ["x", ""] { tab.type("What they said", words) }
  tab.click("Prepare")
  expect tab.is_enabled("Remove {titles.why_stopped}")
  for label in ["Remove {titles.why_stopped}", "Take-home sheet"] { tab.click(label) }
  tab.reload()
  expect tab.count(css(".still-to-ask li")) == 5 and not tab.screen().contains("payments stop")
}

test "a question whose note was saved and then crossed out can't be removed" {
  tab = talking_to_dev()
  tab.type("What they said", "x")
  for label in ["Save answer", "Finish", "Correct it"] { tab.click(label) }
  tab.type("The corrected answer", "")
  for label in ["Cross it out", "Prepare"] { tab.click(label) }
  expect tab.is_disabled("Remove {titles.why_stopped}")
}

test "a question whose rubbed-out note is open in another tab takes it along, and can come back" {
  tab = talking_to_dev()
  tab.type("What they said", "x")
  tab.click("On hold")
  tab.type("Your note so far", "")
  other = open_tab(tab.address())
  for label in ["Prepare", "Remove {titles.why_stopped}"] { other.click(label) }
  expect not tab.is_visible("Your note so far")
  other.click("Undo")
  tab.click("Dev is back")
  tab.type("What they said", "A missed form")
  tab.click("Take-home sheet")
  expect tab.texts(css(".entry :is(h3, .words)")) == [titles.why_stopped, "A missed form"]
}
