import test_tabs { css, in_row, wait }
import /site/src/rules/titles
import ./steps {
  agree, answer, drop_and_redial, give_up, meet, read_back_and_hang_up, talking_to_dev,
}

with test_tabs

test "a note can be corrected during a hold, but not once it's confirmed" {
  tab = talking_to_dev()
  answer(tab, "A mised form")
  tab.click("On hold")
  tab.click("Correct it")
  tab.type("The corrected answer", "A missed form")
  tab.click("Save note")
  tab.click("Dev is back")
  tab.click("Finish")
  agree(tab, "A missed form")
  tab.click("On hold")
  expect tab.texts(css(".notes .words")) == ["A missed form"] and not tab.is_visible("Correct it")
}

test "an answer under the wrong question can be crossed out, and the question is open again" {
  tab = talking_to_dev()
  answer(tab, "By post")
  tab.click("Line dropped")
  tab.click("Correct it")
  tab.type("The corrected answer", "")
  tab.click("Cross it out")
  tab.click("Take-home sheet")
  expect tab.texts(css("s")) == ["By post"]
  expect tab.has_text(css(".still-to-ask"), titles.why_stopped)
}

test "a second call has the time that's left, and can confirm the first call's answers" {
  tab = talking_to_dev()
  answer(tab, "A missed form")
  tab.click("Line dropped")
  give_up(tab)
  wait(2m)
  tab.click("Ring again")
  expect tab.value("Minutes left in the appointment") == "28"
  tab.click("I’ve dialled")
  meet(tab, "Pat", "Claims")
  read_back_and_hang_up(tab, ["A missed form"])
  expect tab.texts(css(".paper .mark")) == ["Confirmed"]
}

test "a reference that's given in the middle of the call reaches the sheet" {
  tab = talking_to_dev()
  tab.click(css("summary", text: "Their name and reference"))
  tab.type("Call reference, if any", "AB123")
  tab.click("Take-home sheet")
  expect tab.texts(css(".officials strong")) == ["AB123"]
}

test "during a wait, each note is shown under its own question and official, and changed alone" {
  tab = talking_to_dev()
  answer(tab, "A missed form")
  tab.type("What they said", "Not ye")
  tab.click("Skip for now")
  drop_and_redial(tab)
  meet(tab, "Pat", "Debt")
  answer(tab, "By post")
  tab.type("What they said", "To £1")
  tab.click("On hold")
  expect tab.texts(css(".unfinished :is(.eyebrow, h2)")) == [
    "Finish your note of what Dev said",
    titles.address,
    "Finish your note of what Pat said",
    titles.deductions,
  ]
  expect tab.texts(css(".notes :is(h3, .source > :first-child, .words)")) == [
    titles.why_stopped, "Dev in Claims said", "A missed form",
    titles.fit_note, "Pat in Debt said", "By post",
  ]
  tab.type(css(".unfinished + .unfinished textarea"), "To £10")
  tab.click(css(".unfinished + .unfinished button", text: "Save note"))
  expect tab.value("Your note so far") == "Not ye"
  tab.click(in_row("By post", "Correct it"))
  tab.type("The corrected answer", "Freepost")
  tab.press("ctrl+enter")
  expect tab.texts(css(".notes .words")) == ["A missed form", "Freepost", "To £10"]
}

test "a correction that's left open can't be typed in while someone else is on the line" {
  tab = talking_to_dev()
  answer(tab, "£15")
  drop_and_redial(tab)
  tab.click("Correct it")
  tab.type("The corrected answer", "£50")
  meet(tab, "Pat", "Claims")
  tab.click("Finish")
  expect tab.texts(css(".answer :is(.badge, .words)")) == ["Unfinished note", "£50"]
  expect not tab.is_visible("The corrected answer")
  tab.click("Take-home sheet")
  expect tab.texts(css(".entry :is(s, .source, .mark)"))
    == ["£15", "From Dev in Claims. Our note may be unfinished.", "Not confirmed"]
}

test "a crossed-out note says so, and neither it nor a rubbed-out one counts as an answer" {
  tab = talking_to_dev()
  answer(tab, "By post")
  tab.type("What they said", "Ye")
  tab.type("What they said", "")
  tab.click("On hold")
  expect not tab.is_visible("Crossed out.") and not tab.is_visible("Your note so far")
  tab.click("Correct it")
  tab.type("The corrected answer", "")
  tab.click("Cross it out")
  expect tab.is_visible("Crossed out.") and tab.count(css(".agenda small")) == 0
}

test "typing in a crossed-out note doesn't make it an answer until it's saved" {
  tab = talking_to_dev()
  answer(tab, "By post")
  for label in ["Line dropped", "Correct it"] { tab.click(label) }
  tab.type("The corrected answer", "")
  for label in ["Cross it out", "Correct it"] { tab.click(label) }
  tab.type("The corrected answer", "A missed f")
  expect not tab.is_visible("Answered")
  tab.click("Save note")
  expect tab.is_visible("Answered")
}
