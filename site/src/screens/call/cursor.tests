// Where the cursor goes, and so where her keys land.
import test_tabs { BrowserTab, css, wait }
import /site/src/rules/titles
import ./steps {
  add_row, answer, current_question, dial_practice_call, give_consent, retype_date, talking_to_dev,
  type_on,
}

with test_tabs

fn tasks_on_sheet(tab: BrowserTab) -> List<Text> {
  tab.click("Take-home sheet")
  tab.texts(css(".to_do :is(.when, .what)"))
}

test "the date of a task with no words can be retyped key by key" {
  set_time_limit(120s)
  tab = talking_to_dev()
  tab.type("What they said", "One month")
  add_row(tab, "To do", "", "2027-01-18")
  retype_date(tab, 0, "02")
  tab.click("Save answer")
  expect tasks_on_sheet(tab) == ["By Thursday 18 Feb 2027", titles.why_stopped]
  for label in ["Call", "Finish", "Correct it"] { tab.click(label) }
  retype_date(tab, 2, "2028")
  tab.click("Save note")
  expect tasks_on_sheet(tab) == ["By Friday 18 Feb 2028", titles.why_stopped]
}

// Dev has given no department, so there's nothing left to ask him.
fn between_questions() -> BrowserTab {
  tab = dial_practice_call()
  for label in ["Someone has answered", "Next: consent"] { tab.click(label) }
  give_consent(tab)
  answer(tab, "By post")
  tab.click(css("summary", text: "Their name and reference"))
  tab
}

// The note has nothing but a date, so it's blank whenever she has emptied the field that she's in.
test "no key moves the cursor, in any field of a note, wherever the note is open" {
  set_time_limit(120s)
  (way, box) = each(
    ("Call", "What they said"),
    ("Line dropped", "Your note so far"),
    ("Finish,Correct it", "The corrected answer"),
    ("Save answer,On hold,Correct it", "The corrected answer"),
  )
  tab = talking_to_dev()
  tab.click("Add: They promised")
  add_row(tab, "To do", "", "2027-01-18")
  for label in way.split(',') { tab.click(label) }
  for part, digits in ["02", "09", "2028"] { retype_date(tab, part, digits) }
  for field in [box, "They promised", "To do"] {
    tab.focus(field)
    type_on(tab, field, "a1")
    expect tab.value(field) == "a1"
    for _ in 0..2 { tab.press("backspace") }
    expect tab.is_focused(field)
  }

  expect tasks_on_sheet(tab) == ["By Wednesday 9 Feb 2028", titles.why_stopped]
}

test "no key moves the cursor from an official's details, even one that brings up a question" {
  set_time_limit(120s)
  field = each("Their name", "Their department", "Call reference, if any")
  words = each("claims team", "debt management")
  tab = between_questions()
  tab.focus(field)
  type_on(tab, field, words)
  expect tab.value(field) == words
  expect current_question(tab).is_empty() == (field != "Their department")
  tab.click("Take-home sheet")
  expect tab.texts(css(".words")) == ["By post"]
}

test "a correction that was left open never takes the cursor when it comes back into view" {
  set_time_limit(120s)
  tab = talking_to_dev()
  tab.click("Add: To do")
  answer(tab, "A missed form")
  for label in ["On hold", "Correct it", "Dev is back"] { tab.click(label) }
  tab.type("What they said", "It is chan")
  way = each("Line dropped", "On hold", "Finish", "Transfer,Not sure", "On hold,Prepare,Call")
  for label in way.split(',') { tab.click(label) }
  for letter in ["g", "e", "d"] { tab.press(letter) }
  expect tab.value("The corrected answer") == "A missed form" and tab.value("To do") == ""
}

test "a press that opens a field puts the cursor in it" {
  tab = between_questions()
  tab.click("Claims")
  expect tab.is_focused("What they said")
  tab.click("Add: To do")
  expect tab.is_focused("To do")
  for label in ["Finish", "Correct it"] { tab.click(label) }
  expect tab.is_focused("The corrected answer")
  for kind in ["They promised", "Date to note"] {
    tab.click("Add: {kind}")
    expect tab.is_focused(kind)
    tab.click(css(".upshot:nth-of-type(1) button"))
    wait(1s)
  }
}
