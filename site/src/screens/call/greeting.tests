import test_tabs { css, open_tab }
import ./steps { dial_practice_call, drop_and_redial, introduce, line_status, meet, talking_to_dev }

with test_tabs

test "a transfer repeats the introduction and the consent step" {
  tab = talking_to_dev()
  expect line_status(tab) == "Talking to Dev in Claims" and tab.is_visible("Consent confirmed")
  tab.click("Transfer")
  tab.click("Payments")
  expect tab.is_visible("Waiting for Payments")
  tab.click("Someone has answered")
  expect tab.texts(css("blockquote")) == [
    "Hello, I’m Ruth, an adviser at Eastgate Library, and I have Maureen Okafor here with me. "
      + "We were speaking to Dev earlier. May I take your name and department?",
  ]
  expect tab.value("Their name") == "" and tab.value("Their department") == "Payments"
  tab.click("Next: consent")
  expect line_status(tab) == "Talking to Official 2 in Payments"
  expect tab.is_disabled("Unlock personal questions") and not tab.is_visible("Consent confirmed")
}

test "consent outlasts a hold only if the same person comes back" {
  tab = talking_to_dev()
  tab.click("On hold")
  tab.click("Dev is back")
  expect tab.is_visible("Consent confirmed")
  tab.click("On hold")
  tab.click("It’s someone new")
  expect tab.is_visible("Introduce yourselves") and not tab.is_visible("Consent confirmed")
}

test "a tick for one official isn't there for the next" {
  tab = dial_practice_call()
  tab.click("Someone has answered")
  introduce(tab, "Dev", "Claims")
  tab.click("Permission was given, and this official accepted it")
  tab.click("Transfer")
  tab.click("Someone new is already on")
  introduce(tab, "Pat", "Claims")
  expect tab.is_disabled("Unlock personal questions")
}

test "after a drop, the consent step has the security facts and no others" {
  tab = talking_to_dev()
  drop_and_redial(tab)
  tab.click("Someone has answered")
  introduce(tab, "Dev", "Claims")
  expect tab.texts(css(".stage dt")) == ["Date of birth", "National Insurance number", "Postcode"]
  expect tab.is_visible("Echo Golf 4 · 7 Tango Lima")
}

test "the clock won't start on a length that makes no sense" {
  tab = open_tab("/")
  tab.click("New appointment")
  tab.click("Go to the call")
  tab.type("Minutes left in the appointment", each("", "0", "soon"))
  tab.click("I’ve dialled")
  expect line_status(tab) == "Not dialled yet"
}

test "the consent step names the official who is on the line, and the people who are calling" {
  tab = talking_to_dev()
  drop_and_redial(tab)
  meet(tab, "Pat", "Debt")
  drop_and_redial(tab)
  tab.click("Someone has answered")
  expect tab.has_text(css("blockquote"), "We were speaking to Pat earlier.")
  introduce(tab, "Sam", "Payments")
  expect tab.texts(css(".stage :is(h2, figcaption, blockquote)")) == [
    "Confirm consent with Sam",
    "You say",
    "Maureen Okafor would like me to speak for them. "
      + "Shall I pass the phone over for your security questions?",
    "Maureen Okafor says",
    "I give permission for Ruth to speak for me on this call.",
  ]
}

test "an official's name, department and reference can be typed in any order" {
  tab = dial_practice_call()
  tab.click("Someone has answered")
  fields = [("Their name", "Dev"), ("Their department", "debt"), ("Call reference, if any", "AB1")]
  first = each(0..3)
  for i in 0..3 {
    (label, text) = fields[(first + i) % 3]
    tab.type(label, text)
  }

  expect tab.texts(css(".official [aria-pressed='true']")) == ["Debt"]
  tab.click("Take-home sheet")
  expect tab.texts(css(".officials li")) == ["Dev in debt, 1 Mar 2027, 09:00. Reference: AB1"]
}
