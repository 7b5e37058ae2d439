import test_tabs { BrowserTab, css, open_tab }
import /site/src/rules/titles
import ./steps {
  agree, answer, current_question, dial_practice_call, drop_and_redial, introduce, meet, pick,
  talking_to_dev,
}

with test_tabs

// The headings and the questions under them, from top to bottom.
fn listed(tab: BrowserTab) -> List<Text> { tab.texts(css(".agenda h2, .agenda .text")) }

test "the questions are regrouped for the department that she's transferred to" {
  tab = talking_to_dev()
  answer(tab, "A missed form")
  tab.click("Skip for now")
  expect listed(tab) == [
    "For Claims",
    titles.fit_note,
    titles.deadline,
    "Waiting for Debt",
    titles.deductions,
    "Waiting for Payments",
    titles.missed_money,
    "Skipped for now",
    titles.address,
    "Answered",
    titles.why_stopped,
  ]
  tab.click("Transfer")
  tab.click("Payments")
  meet(tab, "Pat", "Payments")
  expect listed(tab) == [
    "For Payments",
    titles.fit_note,
    titles.missed_money,
    "Waiting for Claims",
    titles.address,
    titles.deadline,
    "Waiting for Debt",
    titles.deductions,
    "Answered",
    titles.why_stopped,
  ]
}

test "a personal question can't be picked from the list until there's consent" {
  tab = dial_practice_call()
  expect tab.count(css(".item:disabled")) == 6
  tab.click("Someone has answered")
  introduce(tab, "Dev", "Claims")
  tab.click("Go on without consent")
  expect tab.texts(css(".item:enabled .text")) == [titles.fit_note]
  expect tab.count(css("[aria-label='Locked until consent']")) == 5
  tab.click("Skip for now")
  expect tab.is_visible("3 personal questions are still locked.")
}

test "a question that belongs elsewhere is moved there, and she's led to ask for a transfer" {
  tab = dial_practice_call()
  meet(tab, "Dev", "Debt")
  tab.click("Skip for now")
  tab.click("Wrong department")
  tab.click("Ask Claims")
  expect tab.texts(css("blockquote"))
    == ["Could you put us through to Claims, please? We have 4 questions for them."]
}

test "a question that comes up during the call can be added and asked" {
  tab = talking_to_dev()
  tab.type("What they said", "A missed")
  tab.click("Add a question")
  tab.type("Question", "Which form?")
  tab.click("Save question")
  pick(tab, "Which form?")
  expect current_question(tab) == "Which form?" and tab.value("What they said") == ""
  pick(tab, titles.why_stopped)
  expect tab.value("What they said") == "A missed"
}

test "the order that she dragged the questions into is the order of the call" {
  tab = dial_practice_call()
  tab.click("Prepare")
  tab.press_in("Move {titles.why_stopped}", "space")
  tab.press("down")
  tab.press("space")
  tab.click("Go to the call")
  meet(tab, "Dev", "Claims")
  expect current_question(tab) == titles.address
}

test "a question can be sent to a department that she hadn't planned on" {
  tab = talking_to_dev()
  tab.click("Wrong department")
  tab.type("Another department", "Reviews")
  tab.press("enter")
  expect current_question(tab) == titles.address
  tab.click("Skip for now")
  tab.click("Transfer")
  tab.click("Reviews")
  expect listed(tab)[..5]
    == ["For Reviews", titles.why_stopped, titles.fit_note, "Waiting for Claims", titles.address]
}

test "before she leaves a department, she's reminded of what she skipped" {
  tab = talking_to_dev()
  for _ in 0..4 { tab.click("Skip for now") }
  expect tab.is_visible("You skipped 4 questions.")
  tab.click("Go back and ask")
  expect current_question(tab) == titles.why_stopped
}

test "the list marks where she is, what's essential, and which answers are confirmed" {
  tab = talking_to_dev()
  answer(tab, "A missed form")
  answer(tab, "Yes")
  expect tab.texts(css(".item[aria-current] .text")) == [titles.fit_note]
  expect tab.texts(css(".item:has([aria-label='Essential']) .text"))
    == [titles.deadline, titles.missed_money, titles.why_stopped]
  expect tab.count(css(".item .success")) == 0
  tab.click("Finish")
  agree(tab, "Yes")
  expect tab.texts(css(".item:has(.success) .text")) == [titles.address]
}

test "the same words from two officials count as one answer in the list" {
  tab = talking_to_dev()
  tab.type("What they said", "A sanction")
  drop_and_redial(tab)
  meet(tab, "Pat", "Claims")
  answer(tab, "A sanction")
  expect tab.texts(css(".agenda small")) == ["Not read back yet"]
  tab.click("Finish")
  tab.click(css(".answer:last-child button", text: "Read back, and they agree"))
  expect tab.texts(css(".agenda small")) == ["Confirmed"] and tab.count(css(".item .success")) == 1
}

test "the list says that it's empty only when it is" {
  tab = open_tab("/")
  tab.click("New appointment")
  tab.click("Go to the call")
  expect tab.is_visible("There are no questions yet.")
  tab.click("Add a question")
  tab.type("Question", "Which form?")
  tab.click("Save question")
  expect listed(tab) == ["For anyone", "Which form?"]
  expect not tab.is_visible("There are no questions yet.")
}
