import test_tabs { BrowserTab, css, open_tab }
import /site/src/rules/titles
import ./steps {
  answer, dial_practice_call, drop_and_redial, give_up, line_status, meet, talking_to_dev,
}

with test_tabs

// What the bar says, and then the buttons that can be pressed.
fn bar(tab: BrowserTab) -> List<Text> { tab.texts(css(".line-bar :is(.who, button:enabled)")) }

test "the bar says what's happening, and offers only what can happen next" {
  tab = dial_practice_call()
  expect bar(tab) == ["In the queue", "Line dropped", "Finish"]
  meet(tab, "Dev", "Claims")
  expect bar(tab) == [
    "Talking to Dev in Claims",
    "Consent confirmed",
    "On hold",
    "Transfer",
    "Line dropped",
    "Finish",
  ]
  tab.click("On hold")
  expect bar(tab) == ["On hold for Dev in Claims", "Transfer", "Line dropped", "Finish"]
  expect tab.texts(css(".meanwhile p:first-child")) == ["You had got to: {titles.why_stopped}"]
  tab.click("Transfer")
  tab.click("Debt")
  expect bar(tab) == ["Being transferred", "Line dropped", "Finish"]
  expect tab.texts(css(".meanwhile p:first-child")) == ["Have these ready"]
  meet(tab, "Pat", "Debt")
  tab.click("On hold")
  expect line_status(tab) == "On hold for Pat in Debt"
  tab.click("Line dropped")
  expect bar(tab) == ["The line dropped", "Finish"] and tab.is_visible("01632 960 412")
  give_up(tab)
  tab.click("Call")
  expect bar(tab) == ["The call has ended"] and tab.title() == "Call · Hold the Line"
  expect not tab.is_visible("Add 5 minutes") and not tab.is_visible("Have these ready")
  expect tab.is_visible("Need to ring again?")
  tab.click("See the sheet")
  expect tab.is_visible("Ready to print.")
}

test "a transfer offers the other departments, and a read-back only if there's something to read" {
  tab = talking_to_dev()
  others: List<Text> = ["Debt", "Payments", "Not sure", "Someone new is already on", "Cancel"]
  tab.click("Transfer")
  expect tab.texts(css("dialog button")) == others
  tab.click("Cancel")
  answer(tab, "A missed form")
  tab.click("Transfer")
  expect tab.texts(css("dialog button")) == ["Read back first"] + others
}

test "before the call, nothing says that it's over" {
  tab = open_tab("/")
  tab.click("New appointment")
  tab.click("Go to the call")
  expect tab.texts(css("nav [aria-current]")) == ["2 Call"]
  expect tab.texts(css(".stage :is(.eyebrow, h2, .figure, dt, .alert > span)")) == [
    "When you’re ready",
    "Ring the office",
    "Have these ready",
    "Still to find: Date of birth, National Insurance number, Postcode.",
  ]
}

test "after a hold, she's asked about the official who put her on it" {
  tab = talking_to_dev()
  drop_and_redial(tab)
  tab.click("Someone has answered")
  tab.type("Their name", "Pat")
  tab.click("On hold")
  expect line_status(tab) == "On hold for Pat" and tab.count(css(".meanwhile .alert")) == 0
  tab.click("Pat is back")
  expect tab.is_visible("Introduce yourselves") and not tab.is_visible("All the facts")
}
