import test_tabs { BrowserTab, css, open_tab }
import ./steps {
  agree, answer, current_question, dial_practice_call, drop_and_redial, introduce, meet, pick,
  talking_to_dev,
}

with test_tabs

// The headings and the questions under them, from top to bottom.
fn listed(tab: BrowserTab) -> List<Text> { tab.texts(css(".agenda h2, .agenda .text")) }

test "the questions are regrouped for the department that she's transferred to" {
  tab = talking_to_dev()
  answer(tab, "A missed form")
  tab.click("Skip for now")
  expect listed(tab) == [
    "For Claims",
    "Where should a fit note be sent?",
    "What is the deadline for challenging the decision?",
    "Waiting for Debt",
    "Can the monthly deductions be lowered?",
    "Waiting for Payments",
    "When will the missed money be paid?",
    "Skipped for now",
    "Is the new address on the claim?",
    "Answered",
    "Why did the payments stop?",
  ]
  tab.click("Transfer")
  tab.click("Payments")
  meet(tab, "Pat", "Payments")
  expect listed(tab) == [
    "For Payments",
    "Where should a fit note be sent?",
    "When will the missed money be paid?",
    "Waiting for Claims",
    "Is the new address on the claim?",
    "What is the deadline for challenging the decision?",
    "Waiting for Debt",
    "Can the monthly deductions be lowered?",
    "Answered",
    "Why did the payments stop?",
  ]
}

test "a personal question can't be picked from the list until there's consent" {
  tab = dial_practice_call()
  expect tab.count(css(".item:disabled")) == 6
  tab.click("Someone has answered")
  introduce(tab, "Dev", "Claims")
  tab.click("Go on without consent")
  expect tab.texts(css(".item:enabled .text")) == ["Where should a fit note be sent?"]
  expect tab.count(css("[aria-label='Locked until consent']")) == 5
  tab.click("Skip for now")
  expect tab.is_visible("3 personal questions are still locked.")
}

test "a question that belongs elsewhere is moved there, and she's led to ask for a transfer" {
  tab = dial_practice_call()
  meet(tab, "Dev", "Debt")
  tab.click("Skip for now")
  tab.click("Wrong department")
  tab.click("Ask Claims")
  expect tab.texts(css("blockquote"))
    == ["Could you put us through to Claims, please? We have 4 questions for them."]
}

test "a question that comes up during the call can be added and asked" {
  tab = talking_to_dev()
  tab.type("What they said", "A missed")
  tab.click("Add a question")
  tab.type("Question", "Which form?")
  tab.click("Save question")
  pick(tab, "Which form?")
  expect current_question(tab) == "Which form?" and tab.value("What they said") == ""
  pick(tab, "Why did the payments stop?")
  expect tab.value("What they said") == "A missed"
}

test "the order that she dragged the questions into is the order of the call" {
  tab = dial_practice_call()
  tab.click("Prepare")
  tab.press_in("Move Why did the payments stop?", "space")
  tab.press("down")
  tab.press("space")
  tab.click("Go to the call")
  meet(tab, "Dev", "Claims")
  expect current_question(tab) == "Is the new address on the claim?"
}

test "a question can be sent to a department that she hadn't planned on" {
  tab = talking_to_dev()
  tab.click("Wrong department")
  tab.type("Another department", "Reviews")
  tab.press("enter")
  expect current_question(tab) == "Is the new address on the claim?"
  tab.click("Skip for now")
  tab.click("Transfer")
  tab.click("Reviews")
  expect listed(tab)[..5] == [
    "For Reviews",
    "Why did the payments stop?",
    "Where should a fit note be sent?",
    "Waiting for Claims",
    "Is the new address on the claim?",
  ]
}

test "before she leaves a department, she's reminded of what she skipped" {
  tab = talking_to_dev()
  for _ in 0..4 { tab.click("Skip for now") }
  expect tab.is_visible("You skipped 4 questions.")
  tab.click("Go back and ask")
  expect current_question(tab) == "Why did the payments stop?"
}

test "the list marks where she is, what's essential, and which answers are confirmed" {
  tab = talking_to_dev()
  answer(tab, "A missed form")
  answer(tab, "Yes")
  expect tab.texts(css(".item[aria-current] .text")) == ["Where should a fit note be sent?"]
  expect tab.texts(css(".item:has([aria-label='Essential']) .text")) == [
    "What is the deadline for challenging the decision?",
    "When will the missed money be paid?",
    "Why did the payments stop?",
  ]
  expect tab.count(css(".item .success")) == 0
  tab.click("Finish")
  agree(tab, "Yes")
  expect tab.texts(css(".item:has(.success) .text")) == ["Is the new address on the claim?"]
}

test "the same words from two officials count as one answer in the list" {
  tab = talking_to_dev()
  tab.type("What they said", "A sanction")
  drop_and_redial(tab)
  meet(tab, "Pat", "Claims")
  answer(tab, "A sanction")
  expect tab.texts(css(".agenda small")) == ["Not read back yet"]
  tab.click("Finish")
  tab.click(css(".answer:last-child button", text: "Read back, and they agree"))
  expect tab.texts(css(".agenda small")) == ["Confirmed"] and tab.count(css(".item .success")) == 1
}

test "the list says that it's empty only when it is" {
  tab = open_tab("/")
  tab.click("New appointment")
  tab.click("Go to the call")
  expect tab.is_visible("There are no questions yet.")
  tab.click("Add a question")
  tab.type("Question", "Which form?")
  tab.click("Save question")
  expect listed(tab) == ["For anyone", "Which form?"]
  expect not tab.is_visible("There are no questions yet.")
}
