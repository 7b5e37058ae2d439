import test_tabs { BrowserTab, css, wait }
import /site/src/rules/titles
import ./steps {
  answer, current_question, drop_and_redial, give_consent, introduce, meet, read_back_and_hang_up,
  talking_to_dev,
}

with test_tabs

const devs = "Reference from Dev in Claims"

fn who_we_spoke_to(tab: BrowserTab) -> List<Text> {
  tab.click("Take-home sheet")
  people = tab.texts(css(".officials li"))
  tab.click("Call")
  people
}

test "a reference that's given just before a drop reaches the sheet, and stays with its official" {
  tab = talking_to_dev()
  answer(tab, "A missed form")
  tab.click("Line dropped")
  tab.type(devs, "AB1234")
  tab.reload()
  expect who_we_spoke_to(tab) == ["Dev in Claims, 1 Mar 2027, 09:00. Reference: AB1234"]
  tab.click("I’ve redialled")
  expect tab.is_visible(devs) and tab.value(devs) == "AB1234"
  tab.click("Someone has answered")
  expect tab.value("Call reference, if any") == "" and not tab.is_visible(devs)
  introduce(tab, "Sam", "Claims")
  expect tab.count(css(".item:enabled")) == 0 and not tab.is_visible(devs)
  give_consent(tab)
  expect current_question(tab) == titles.address and not tab.is_visible(devs)
}

test "after hanging up, each official can be given a reference, and a confirmed answer stays so" {
  tab = talking_to_dev()
  answer(tab, "A missed form")
  for label in ["Transfer", "Payments"] { tab.click(label) }
  meet(tab, "Ola", "Payments")
  read_back_and_hang_up(tab, ["A missed form"])
  tab.click("Call")
  tab.type(devs, "AB1234")
  tab.type("Reference from Ola in Payments", "ZX9")
  expect who_we_spoke_to(tab) == [
    "Dev in Claims, 1 Mar 2027, 09:00. Reference: AB1234",
    "Ola in Payments, 1 Mar 2027, 09:00. Reference: ZX9",
  ]
  tab.click("Take-home sheet")
  expect tab.texts(css(".entry :is(.words, .source, .mark)"))
    == ["A missed form", "From Dev in Claims. Read back to Ola in Payments.", "Confirmed"]
}

test "noting a reference during a hold keeps her consent and her place" {
  tab = talking_to_dev()
  tab.click("On hold")
  tab.type(devs, "AB1234")
  tab.click("Dev is back")
  expect tab.is_visible("Consent confirmed")
  expect current_question(tab) == titles.why_stopped
  tab.click(css("summary", text: "Their name and reference"))
  expect tab.value("Call reference, if any") == "AB1234"
}

fn all_but_references(tab: BrowserTab) -> List<Text> {
  screen = tab.screen()
  screen.lines().filter(line => not line.starts_with("Reference from")).map(line => "{line}")
}

test "whenever nobody is talking, any official's reference can be changed, and nothing else is" {
  set_time_limit(120s)
  tab = talking_to_dev()
  answer(tab, "A missed form")
  for name in ["Dev", ""] {
    drop_and_redial(tab)
    wait(1m)
    meet(tab, name, "Claims")
  }

  // These lead to a hold, a transfer, a drop, the queue and the end of the call.
  moves: List<List<Text>> = [
    ["On hold"],
    ["Transfer", "Not sure"],
    ["Line dropped"],
    ["I’ve redialled"],
    ["Finish", "Hang up anyway", "Call"],
  ]
  for turn, labels in moves {
    for label in labels { tab.click(label) }
    expect tab.texts(css(".references :is(label, small)")) == [
      devs, "Picked up 1 Mar 2027, 09:00",
      devs, "Picked up 1 Mar 2027, 09:01",
      "Reference from Official 3 in Claims", "Picked up 1 Mar 2027, 09:02",
    ]
    screen = all_but_references(tab)
    for row in 1..=3 {
      tab.type(css(".references li:nth-child({row}) input"), "R{turn}-{row}")
    }

    expect all_but_references(tab) == screen
    expect who_we_spoke_to(tab) == [
      "Dev in Claims, 1 Mar 2027, 09:00. Reference: R{turn}-1",
      "Dev in Claims, 1 Mar 2027, 09:01. Reference: R{turn}-2",
      "Official 3 in Claims, 1 Mar 2027, 09:02. Reference: R{turn}-3",
    ]
  }
}
