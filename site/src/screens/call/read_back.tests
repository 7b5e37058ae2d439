import test_tabs { BrowserTab, css, open_tab, wait }
import /site/src/rules/titles
import ./steps {
  add_row, agree, answer, current_question, drop_and_redial, give_consent, give_up, introduce,
  line_status, meet, pick, talking_to_dev,
}

with test_tabs

fn badges(tab: BrowserTab) -> List<Text> { tab.texts(css(".answer .badge")) }

test "finishing leads to a read-back of every answer, even one that wasn't saved" {
  tab = talking_to_dev()
  answer(tab, "A missed form")
  tab.type("What they said", "Yes")
  add_row(tab, "They promised", "to write", "2027-03-05")
  tab.click("Finish")
  expect line_status(tab) == "Talking to Dev in Claims"
  expect tab.texts(css(".words"))
    == ["A missed form", "Yes", "They promised: to write, by Friday, 5 March 2027"]
  expect tab.is_visible("2 left to read back")
  agree(tab, "A missed form")
  expect badges(tab) == ["Confirmed", "Unfinished note"] and tab.is_visible("1 left to read back")
  expect tab.texts(css(".agenda small")) == ["Note started", "Confirmed"]
  tab.click("Undo")
  expect tab.texts(css(".agenda small")) == ["Note started", "Not read back yet"]
  expect badges(tab) == ["Not read back", "Unfinished note"]
}

test "pressing Finish twice doesn't skip the read-back" {
  tab = talking_to_dev()
  answer(tab, "A missed form")
  tab.click("Finish")
  tab.click("Finish")
  expect tab.is_visible("The sheet will show 1 answer as not confirmed.")
  tab.click("Not yet")
  expect line_status(tab) == "Talking to Dev in Claims"
}

test "a corrected answer still has to be read back" {
  tab = talking_to_dev()
  answer(tab, "£15")
  tab.click("Finish")
  tab.click("Correct it")
  tab.type("The corrected answer", "£50")
  tab.click("Save note")
  expect tab.texts(css(".words")) == ["£50"] and badges(tab) == ["Not read back"]
}

test "a read-back that's cut off goes on with the next official, once there's consent" {
  tab = talking_to_dev()
  answer(tab, "A missed form")
  answer(tab, "Yes")
  tab.click("Finish")
  agree(tab, "A missed form")
  drop_and_redial(tab)
  tab.click("Someone has answered")
  introduce(tab, "Pat", "Claims")
  tab.click("Go on without consent")
  expect badges(tab) == []
    and tab.is_visible("1 personal answer can’t be read back without consent.")
  tab.click("No consent")
  give_consent(tab)
  expect badges(tab) == ["Confirmed", "Not read back"] and not tab.is_visible("Undo")
}

test "an official who disagrees with an earlier answer adds their own" {
  tab = talking_to_dev()
  answer(tab, "A missed form")
  drop_and_redial(tab)
  meet(tab, "Pat", "Claims")
  tab.click("Finish")
  tab.click("They say something different")
  answer(tab, "A sanction")
  tab.click("Finish")
  expect tab.texts(css(".words")) == ["A missed form", "A sanction"]
  expect tab.is_visible("Different answers, all kept")
}

test "a read-back is offered before a transfer" {
  tab = talking_to_dev()
  answer(tab, "A missed form")
  tab.click("Transfer")
  tab.click("Read back first")
  expect tab.is_visible("1 left to read back")
}

test "in the last three minutes, she's prompted to read back" {
  tab = talking_to_dev(minutes: 4)
  answer(tab, "A missed form")
  expect not tab.is_visible("Read back now")
  wait(61s)
  tab.click("Read back now")
  expect tab.is_visible("1 left to read back")
}

test "giving up during a hold warns of answers that weren't read back" {
  tab = talking_to_dev()
  answer(tab, "A missed form")
  tab.click("On hold")
  give_up(tab)
  expect tab.address().ends_with("section=sheet")
}

test "a slip on Finish doesn't end a call that she has queued for" {
  tab = talking_to_dev()
  tab.click("Finish")
  expect tab.is_visible("6 questions have no answer yet.")
  tab.click("Not yet")
  expect tab.is_visible("Consent confirmed")
}

test "the read-back warns of different answers only under the question that has them" {
  tab = talking_to_dev()
  answer(tab, "A missed form")
  answer(tab, "Yes")
  pick(tab, titles.address)
  answer(tab, "No")
  tab.click("Finish")
  expect tab.texts(css(".read-back :is(h3, .warning, .words)")) == [
    titles.why_stopped,
    "A missed form",
    titles.address,
    "You’ve been given different answers. All of them go on the sheet.",
    "Yes",
    "No",
  ]
}

test "each button in the read-back acts on its own answer, even when two say the same" {
  tab = talking_to_dev()
  for _ in 0..3 { answer(tab, "Yes") }
  tab.click("Finish")
  expect tab.texts(css("blockquote"))
    == ["Before we go, may I read back my notes? Please stop me if anything is wrong."]
  expect tab.texts(css(".answer button"))[..3]
    == ["Read back, and they agree", "Correct it", "Read back, and they agree"]
  second = ".read-back > div:nth-of-type(2) button"
  tab.click(css(second, text: "Read back, and they agree"))
  expect badges(tab) == ["Not read back", "Confirmed", "Not read back"]
  tab.click(css(".read-back > div:nth-of-type(1) button", text: "Read back, and they agree"))
  tab.click(css(second, text: "Undo"))
  expect badges(tab) == ["Confirmed", "Not read back", "Not read back"]
}

test "a read-back that's over isn't started again with the next official" {
  tab = talking_to_dev(minutes: 9)
  answer(tab, "A missed form")
  tab.click("Finish")
  agree(tab, "A missed form")
  drop_and_redial(tab)
  meet(tab, "Pat", "Payments")
  expect current_question(tab) == titles.missed_money
}

test "a slip on Finish doesn't end a call that she has redialled after a read-back" {
  tab = talking_to_dev()
  answer(tab, "A missed form")
  tab.click("Finish")
  agree(tab, "A missed form")
  drop_and_redial(tab)
  tab.click("Finish")
  expect tab.is_visible("5 questions have no answer yet.")
}

test "whatever the line is doing, she's told what's unasked before the call ends" {
  set_time_limit(120s)
  tab = talking_to_dev()
  answer(tab, "A missed form")
  tab.click("Finish")
  agree(tab, "A missed form")
  if each(false, true) { tab.click("Back to the questions (5 left)") }
  presses: List<Text> = [
    "On hold", "It’s someone new", "Next: consent", "Line dropped", "I’ve redialled",
    "Someone has answered", "Next: consent", "Go on without consent",
  ]
  for label in presses[..each(0..=presses.size)] { tab.click(label) }
  if tab.is_visible("Consent confirmed") and each(false, true) { tab.click("Consent confirmed") }

  is_told_already = tab.is_visible("Back to the questions (5 left)")
  tab.click("Finish")
  expect tab.is_visible("5 questions have no answer yet.") == not is_told_already
}

test "a cut-off note that's confirmed by a slip is unfinished again after Undo" {
  tab = talking_to_dev()
  tab.type("What they said", "A mis")
  drop_and_redial(tab)
  meet(tab, "Pat", "Claims")
  tab.click("Finish")
  agree(tab, "A mis")
  tab.click("Undo")
  tab.click("Take-home sheet")
  expect tab.has_text(css(".still-to-ask"), titles.why_stopped)
  expect tab.texts(css(".source")) == ["From Dev in Claims. Our note may be unfinished."]
}

// The questions in one part of the agenda.
fn listed_under(tab: BrowserTab, heading: Str) -> List<Text> {
  part = tab.texts(css(".agenda h2")).find(heading) else return []
  tab.texts(css(".agenda > div:nth-of-type({part + 1}) .text"))
}

test "a cut-off note isn't an answer just because she began to correct it" {
  tab = talking_to_dev()
  tab.type("What they said", "A missed f")
  for label in ["Finish", "Correct it", "Line dropped"] { tab.click(label) }
  expect listed_under(tab, "Waiting for Claims").first() == titles.why_stopped
  expect tab.texts(css(".agenda small")) == ["Note started"]
  tab.click("Take-home sheet")
  expect tab.texts(css(".still-to-ask li")).first()
    == "{titles.why_stopped} (ask Claims) Important."
  expect tab.texts(css(".entry :is(.words, s, .source, .mark)"))
    == ["A missed f", "From Dev in Claims. Our note may be unfinished.", "Not confirmed"]
  tab.click("Call")
  tab.click("I’ve redialled")
  meet(tab, "Sam", "Claims")
  tab.click("Back to the questions (6 left)")
  expect current_question(tab) == titles.why_stopped
}

test "a note that she has saved is still an answer while she corrects it" {
  tab = talking_to_dev()
  tab.type("What they said", "A missed f")
  for label in ["Finish", "Correct it"] { tab.click(label) }
  tab.type("The corrected answer", "A missed form")
  tab.click("Save note")
  expect listed_under(tab, "Answered") == [titles.why_stopped]
  sheet = open_tab(tab.address())
  sheet.click("Take-home sheet")
  expect not sheet.has_text(css(".still-to-ask"), titles.why_stopped)
  tab.click("Correct it")
  tab.type("The corrected answer", "A late f")
  tab.click("Line dropped")
  expect listed_under(tab, "Answered") == [titles.why_stopped]
    and not sheet.has_text(css(".still-to-ask"), titles.why_stopped)
  expect sheet.texts(css(".entry .words")) == ["A late f"]
  expect sheet.texts(css(".entry s")) == ["A missed f", "A missed form"]
}
