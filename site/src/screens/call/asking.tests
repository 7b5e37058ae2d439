import test_tabs { css, open_tab }
import /site/src/rules/titles
import ./steps {
  add_row, answer, current_question, dial_practice_call, drop_and_redial, introduce, meet, pick,
  talking_to_dev,
}

with test_tabs

test "questions come one after another, each with its own facts and an empty box" {
  tab = talking_to_dev()
  expect current_question(tab) == titles.why_stopped
  expect tab.texts(css(".asking dd")) == ["18 December", "£393.45 on 28 November"]
  expect tab.is_disabled("Save answer")
  tab.type("What they said", "A missed form")
  tab.press("ctrl+enter")
  expect current_question(tab) == titles.address
  expect tab.value("What they said") == "" and tab.is_focused("What they said")
}

test "without consent, she's led only to the general question" {
  tab = dial_practice_call()
  tab.click("Someone has answered")
  introduce(tab, "Dev", "Claims")
  tab.click("Go on without consent")
  expect current_question(tab) == titles.fit_note
  answer(tab, "By post")
  expect not tab.is_visible("What they said")
}

test "withdrawing consent locks the question that she was on" {
  tab = talking_to_dev()
  tab.click("Consent confirmed")
  tab.click("Go on without consent")
  expect current_question(tab) == titles.fit_note
}

test "a half-typed answer outlasts a hold and a reload" {
  tab = talking_to_dev()
  tab.type("What they said", "A mis")
  add_row(tab, "They promised", "to post it", "2027-03-05")
  tab.click("On hold")
  tab.reload()
  tab.click("Dev is back")
  expect tab.value("What they said") == "A mis" and tab.value("They promised") == "to post it"
  expect tab.value("They promised: date") == "2027-03-05"
}

test "an answer that a drop cut off can be cleared and retyped from memory" {
  tab = talking_to_dev()
  tab.type("What they said", "A mis")
  tab.click("Line dropped")
  expect tab.value("Your note so far") == "A mis"
  tab.type("Your note so far", "")
  tab.type("Your note so far", "A missed form")
  tab.click("Save note")
  expect not tab.is_visible("Your note so far")
}

test "the next official is asked the question that was cut off, and can't overwrite the note" {
  tab = talking_to_dev()
  tab.type("What they said", "A mis")
  drop_and_redial(tab)
  meet(tab, "Pat", "Claims")
  expect current_question(tab) == titles.why_stopped
  expect tab.texts(css(".answer .words")) == ["A mis"] and tab.value("What they said") == ""
  expect not tab.is_visible("Correct it")
}

test "removing one row leaves the other as it was" {
  tab = talking_to_dev()
  add_row(tab, "They promised", "", "2027-03-05")
  tab.click("Add: To do")
  tab.type("To do", "sign it")
  tab.press("enter")
  tab.click("Remove: They promised")
  expect tab.value("To do") == "sign it" and tab.value("To do: date") == ""
}

test "a second tab carries on from the first" {
  tab = talking_to_dev()
  other = open_tab(tab.address())
  tab.type("What they said", "A missed form")
  expect other.value("What they said") == "A missed form"
  other.click("Line dropped")
  expect tab.value("Your note so far") == "A missed form"
}

test "a question that's asked again shows what was said before, apart from what she's typing" {
  tab = talking_to_dev()
  reminder = "If you’re told something different, note it below. Both answers are kept."
  expect tab.texts(css(".asking header .badge")) == ["Essential", "Claims", "Personal"]
  tab.type("What they said", "A missed form")
  expect tab.count(css(".asking .answer")) == 0 and not tab.is_visible(reminder)
  expect not tab.is_visible("Move on")
  tab.click("Save answer")
  pick(tab, titles.why_stopped)
  tab.type("What they said", "A sanction")
  expect tab.texts(css(".asking .words")) == ["A missed form"] and tab.is_visible(reminder)
  tab.click("Move on")
  expect current_question(tab) == titles.address
}

test "a half-typed note outlasts being skipped or sent to another department" {
  tab = talking_to_dev()
  tab.type("What they said", "A mis")
  tab.click("Skip for now")
  tab.type("What they said", "Not ye")
  tab.click("Wrong department")
  expect tab.texts(css("dialog .row button")) == ["Ask Debt", "Ask Payments"]
  expect tab.is_disabled("Move the question")
  tab.click("Ask Debt")
  pick(tab, titles.why_stopped)
  expect tab.value("What they said") == "A mis"
  pick(tab, titles.address)
  expect tab.value("What they said") == "Not ye"
}

test "each row keeps its own words and date, and can be the whole answer" {
  tab = talking_to_dev()
  tab.click("Add: They promised")
  tab.click("Add: Date to note")
  expect tab.is_disabled("Save answer")
  tab.type("Date to note: date", "2027-04-01")
  tab.type("They promised", "to write")
  tab.type("Date to note", "next payment")
  add_row(tab, "To do", "sign it", "")
  expect tab.texts(css(".upshot label + label")) == ["By", "On", "By"]
  tab.click("Remove: To do")
  tab.click("Add: To do")  // This one is left blank.
  tab.click("Save answer")
  tab.click("Finish")
  expect tab.texts(css(".words"))
    == ["They promised: to write", "Date to note: next payment, on Thursday, 1 April 2027"]
}

test "every fact is to hand during a question, and a missing one says so" {
  tab = talking_to_dev()
  tab.click("Prepare")
  tab.type("Last payment", "")
  tab.click("Go to the call")
  expect tab.texts(css(".asking dd")) == ["18 December", "Not noted yet"]
  tab.click(css("summary", text: "All the facts"))
  expect tab.texts(css(".to-hand dd:not(.spelling)"))
    == ["14 March 1961", "QQ 12 34 56 C", "EG4 7TL", "18 December", "Not noted yet"]
}

test "a date that's half typed, or far off, doesn't stop the note from being kept" {
  tab = talking_to_dev()

  // One digit of a year isn't enough to make a date.
  (typed, kept) = each(("0002-03-05", ""), ("9999-12-31", "9999-12-31"))
  tab.type("What they said", "“£50” <b>\\ 🙂")
  add_row(tab, "To do", "sign it", typed)
  tab.click("Line dropped")
  tab.reload()
  expect tab.value("Your note so far") == "“£50” <b>\\ 🙂" and tab.value("To do: date") == kept
  tab.click("Take-home sheet")
  expect tab.count(css(".to_do .when")) == 1 and tab.count(css(".words")) == 2
}
