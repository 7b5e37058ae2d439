import test_tabs { BrowserTab, css, wait }
import /site/src/rules/titles
import ./steps { answer, current_question, dial_practice_call, give_up, meet, pick, talking_to_dev }

with test_tabs

fn figures(tab: BrowserTab) -> List<Text> { tab.texts(css(".left, .key, .pace")) }

test "the clock and its picture add up the waiting and the talking" {
  tab = dial_practice_call()
  wait(6m)
  expect tab.texts(css(".figure")) == ["6:00"]
  meet(tab, "Dev", "Claims")
  wait(3m)
  tab.click("On hold")
  wait(90s)
  tab.reload()
  expect figures(tab) == ["19:30 left", "Talking 3:00", "Waiting 7:30", "On time"]
  expect tab.texts(css(".figure")) == ["1:30"]
  expect tab.title() == "19:30 left · On hold for Dev in Claims"
  widths = [1, 2, 3].map(n => tab.attribute(css(".timeline > :nth-child({n})"), "style") else "")
  expect widths == ["width: 20%;", "width: 10%;", "width: 5%;"]
  expect tab.count(css(".timeline .waiting")) == 2
}

test "an overrun is shown, and more time can be added" {
  tab = dial_practice_call(minutes: 1)
  wait(3m)
  expect figures(tab) == ["2:00 over", "Talking 0:00", "Waiting 3:00", "Time to read back"]
  tab.click("Add 5 minutes")
  expect figures(tab).first() == "5:00 left"
}

test "when time gets short, an essential question is offered without losing what she's typing" {
  tab = talking_to_dev(minutes: 16)
  answer(tab, "A missed form")
  tab.type("What they said", "Yes, since")
  expect not tab.is_visible("Ask it now")
  wait(4m)  // Five questions and a read-back need 13 minutes, and now there are 12.
  expect current_question(tab) == titles.address
  expect tab.texts(css(".agenda .text")).first() == titles.deadline
  tab.click("Ask it now")
  expect current_question(tab) == titles.deadline
  expect tab.is_visible("Note started")

  // The optional questions for Claims now give way to the essential one for Payments.
  wait(2m)
  answer(tab, "One month")
  expect tab.is_visible("Ask to be put through to Payments")
}

test "while she waits, she sees her place and any fact that's missing" {
  tab = talking_to_dev()
  tab.click("On hold")
  expect tab.texts(css(".meanwhile strong")) == [titles.why_stopped]
  tab.click("Prepare")
  tab.type("Postcode", "")
  tab.click("Go to the call")
  expect tab.is_visible("Still to find: Postcode.")
}

test "a transfer counts as waiting, a dead line doesn't, and the clock stops with the call" {
  tab = talking_to_dev(minutes: 12)
  expect tab.attribute(css(".reserve"), "style") == "left: 75%;"
  tab.click("Transfer")
  tab.click("Not sure")
  wait(20s)
  tab.click("Line dropped")
  wait(10s)
  give_up(tab)
  wait(15s)
  tab.click("Call")
  expect figures(tab) == ["11:30 left", "Talking 0:00", "Waiting 0:20"]
}

test "she isn't hurried away from an essential question, or to a read-back of nothing" {
  tab = talking_to_dev(minutes: 2)
  expect current_question(tab) == titles.why_stopped and tab.count(css(".nudge")) == 0
  pick(tab, titles.fit_note)
  expect tab.texts(css(".nudge span"))
    == ["Time is short, and this is essential: {titles.why_stopped}"]
  tab.type("What they said", "By post")
  expect tab.texts(css(".nudge button")) == ["Read back now"]
}

test "when time is short, an essential question that she skipped is offered ahead of optional ones" {
  tab = talking_to_dev(minutes: 12)
  tab.click("Skip for now")
  answer(tab, "A month")
  pick(tab, titles.missed_money)
  answer(tab, "Friday")
  expect current_question(tab) == titles.address
  expect tab.count(css(".nudge")) == 0
  wait(2m)
  offer: List<Text> = ["Time is short, and this is essential: {titles.why_stopped}"]
  for words in ["Yes", "By post"] {
    expect tab.texts(css(".nudge span")) == offer
    answer(tab, words)
  }

  expect tab.is_visible("Ask to be put through to Debt") and tab.texts(css(".nudge span")) == offer
  tab.click("Ask it now")
  expect current_question(tab) == titles.why_stopped and tab.count(css(".nudge")) == 0
}
