// The minutes that a second call starts with. Dev picks up the first at 10:00 on 8 January.
import test_tabs { BrowserTab, css, wait }
import ../visits { clock_on }
import ./steps { agree, answer, current_question, meet, talking_to_dev }

with test_tabs
with Clock = clock_on(8, after: 1h)

const minutes = "Minutes left in the appointment"

fn hung_up_at_ten_past() -> BrowserTab {
  tab = talking_to_dev()
  answer(tab, "A missed form")
  tab.click("Finish")
  agree(tab, "A missed form")
  wait(10m)
  for label in ["Hang up", "Call"] { tab.click(label) }
  tab
}

test "the time that she spends tidying her notes isn't put back on the clock" {
  set_time_limit(120s)
  tab = hung_up_at_ten_past()
  expect tab.value(minutes) == "20"
  wait(12m)
  expect tab.value(minutes) == "8" and tab.texts(css(".left")) == ["20:00 left"]
  tab.click("I’ve dialled")
  meet(tab, "Dev", "Claims")
  expect tab.texts(css(".left, .pace")) == ["8:00 left", "Time is short: essentials first"]
  expect current_question(tab) == "What is the deadline for challenging the decision?"
}

test "minutes that she has typed are kept, even the ones that were on offer" {
  set_time_limit(120s)
  typed = each("15", "20")
  tab = hung_up_at_ten_past()
  for text in ["", typed] { tab.type(minutes, text) }
  wait(12m)
  expect tab.value(minutes) == typed
  tab.click("I’ve dialled")
  expect tab.texts(css(".left")) == ["{typed}:00 left"]
}

test "the offer runs down to one minute, and is 30 once the time is up" {
  set_time_limit(120s)
  tab = hung_up_at_ten_past()
  wait(19m + 30s)
  expect tab.value(minutes) == "1"
  wait(30s)
  expect tab.value(minutes) == "30"
  tab.click("I’ve dialled")
  expect tab.texts(css(".left")) == ["30:00 left"]
}
