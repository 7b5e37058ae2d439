import test_tabs { css, wait }
import ./steps { agree, answer, meet, talking_to_dev }

with test_tabs

test "a note can be corrected during a hold, but not once it's confirmed" {
  tab = talking_to_dev()
  answer(tab, "A mised form")
  tab.click("On hold")
  tab.click("Correct it")
  tab.type("The corrected answer", "A missed form")
  tab.click("Save note")
  tab.click("Dev is back")
  tab.click("Finish")
  agree(tab, "A missed form")
  tab.click("On hold")
  expect tab.texts(css(".notes .words")) == ["A missed form"] and not tab.is_visible("Correct it")
}

test "an answer under the wrong question can be crossed out, and the question is open again" {
  tab = talking_to_dev()
  answer(tab, "By post")
  tab.click("Line dropped")
  tab.click("Correct it")
  tab.type("The corrected answer", "")
  tab.click("Cross it out")
  tab.click("Take-home sheet")
  expect tab.texts(css("s")) == ["By post"]
  expect tab.has_text(css(".still-to-ask"), "Why did the payments stop?")
}

test "a second call has the time that's left, and can confirm the first call's answers" {
  tab = talking_to_dev()
  answer(tab, "A missed form")
  tab.click("Line dropped")
  tab.click("Finish")
  tab.click("Hang up anyway")
  wait(2m)
  tab.click("Ring again")
  expect tab.value("Minutes left in the appointment") == "28"
  tab.click("I’ve dialled")
  meet(tab, "Pat", "Claims")
  tab.click("Finish")
  agree(tab, "A missed form")
  tab.click("Hang up")
  expect tab.texts(css(".paper .mark")) == ["Confirmed"]
}

test "a reference that's given in the middle of the call reaches the sheet" {
  tab = talking_to_dev()
  tab.click(css("summary", text: "Their name and reference"))
  tab.type("Call reference, if any", "AB123")
  tab.click("Take-home sheet")
  expect tab.texts(css(".officials strong")) == ["AB123"]
}
