import test_tabs { BrowserTab, css, wait }
import /site/src/rules/titles
import ./steps {
  agree, answer, current_question, dial_practice_call, give_consent, introduce, line_status, meet,
  pick, talking_to_dev,
}

with test_tabs

// The heading, the remarks and the buttons, from top to bottom.
fn offered(tab: BrowserTab) -> List<Text> {
  tab.texts(css(".next-move :is(h2, .muted, .alert > span, button)"))
}

test "she's led through each department and its read-back, and then to hang up" {
  tab = talking_to_dev()
  for words in ["A missed form", "Yes", "By post", "A month"] { answer(tab, words) }
  expect offered(tab)
    == ["Ask to be put through to Debt", "Read back 4 answers first", "They’re transferring us"]
  tab.click("Read back 4 answers first")
  for words in ["A missed form", "Yes", "By post", "A month"] { agree(tab, words) }
  expect tab.is_visible("Nothing left to read back")
  tab.click("Back to the questions (2 left)")
  expect offered(tab) == ["Ask to be put through to Debt", "They’re transferring us"]
  tab.click("They’re transferring us")
  expect tab.texts(css(".stage .eyebrow")).first() == "Waiting for Debt"
  expect line_status(tab) == "Being transferred"
  meet(tab, "Pat", "Debt")
  answer(tab, "No")
  tab.click("Read back 1 answer first")
  tab.click("Back to the questions (1 left)")
  tab.click("They’re transferring us")
  meet(tab, "Sam", "Payments")
  answer(tab, "Friday")
  expect offered(tab) == ["Time to wrap up", "Read back 2 answers first"]
  tab.click("Read back 2 answers first")
  for words in ["No", "Friday"] { agree(tab, words) }
  tab.click("Back to the questions")
  expect offered(tab) == ["Time to wrap up", "Hang up"]
  tab.click("Hang up")
  expect tab.is_visible("Ready to print.") and not tab.is_visible("Still to ask")
}

test "trying for consent again goes through the consent step, and skips no lock" {
  tab = talking_to_dev()
  tab.click("Skip for now")
  tab.click("Consent confirmed")
  tab.click("Go on without consent")
  tab.click("Skip for now")
  expect offered(tab)[2..] == [
    "You skipped 2 questions.", "Go back and ask",
    "2 personal questions are still locked.", "Try consent again",
  ]
  tab.click("Go back and ask")
  expect current_question(tab) == titles.fit_note
  answer(tab, "By post")
  tab.click("Try consent again")
  expect tab.is_disabled("Unlock personal questions") and tab.count(css(".item:enabled")) == 0
  give_consent(tab)
  expect current_question(tab) == titles.address
}

test "when time gets short at an optional question, she's offered the transfer that's essential" {
  tab = dial_practice_call(minutes: 16)
  tab.click("Someone has answered")
  introduce(tab, "Dev", "Payments")
  tab.click("Go on without consent")
  expect tab.count(css(".nudge")) == 0
  wait(61s)
  expect tab.texts(css(".nudge span, .pace"))
    == ["Time is short: essentials first", "Time is short, and Claims has an essential question."]
  tab.click("Ask for a transfer")
  expect offered(tab) == [
    "Ask to be put through to Claims",
    "They’re transferring us",
    "Time is short, so the optional questions here can wait. To ask one anyway, pick it from the list.",
    "1 personal question is still locked.",
    "Try consent again",
  ]
}

test "a question that she tried on the wrong department, and skipped, still leads to a transfer" {
  tab = talking_to_dev(minutes: 9)
  pick(tab, titles.missed_money)
  tab.click("Skip for now")
  for words in ["A missed form", "A month"] { answer(tab, words) }
  expect offered(tab).first() == "Ask to be put through to Payments"
}
