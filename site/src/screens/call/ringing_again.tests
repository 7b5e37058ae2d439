// The minutes that a second call starts with. Dev picks up the first at 10:00 on 8 January.
import random
import test_tabs { BrowserTab, css, open_tab, wait }
import /site/src/rules/titles
import ../visits { clock_on }
import ./steps {
  agree, answer, current_question, dial_practice_call, give_up, meet, talking_to_dev,
}

with test_tabs
with Clock = clock_on(8, after: 1h)

const minutes = "Minutes left in the appointment"

fn hung_up_at_ten_past() -> BrowserTab {
  tab = talking_to_dev()
  answer(tab, "A missed form")
  tab.click("Finish")
  agree(tab, "A missed form")
  wait(10m)
  for label in ["Hang up", "Call"] { tab.click(label) }
  tab
}

test "the time that she spends tidying her notes isn't put back on the clock" {
  set_time_limit(120s)
  tab = hung_up_at_ten_past()
  expect tab.value(minutes) == "20"
  wait(12m)
  expect tab.value(minutes) == "8" and tab.texts(css(".left")) == ["20:00 left"]
  tab.click("I’ve dialled")
  meet(tab, "Dev", "Claims")
  expect tab.texts(css(".left, .pace")) == ["8:00 left", "Time is short: essentials first"]
  expect current_question(tab) == titles.deadline
}

test "minutes that she has typed are kept, even the ones that were on offer" {
  set_time_limit(120s)
  typed = each("15", "20")
  tab = hung_up_at_ten_past()
  for text in ["", typed] {
    tab.type(minutes, text)
    wait(6m)
    expect tab.value(minutes) == text
  }

  tab.click("I’ve dialled")
  expect tab.texts(css(".left")) == ["{typed}:00 left"]
}

test "minutes that she has typed are forgotten once she leaves the screen" {
  set_time_limit(120s)
  tab = hung_up_at_ten_past()
  tab.type(minutes, "15")
  wait(12m)
  expect tab.value(minutes) == "15"
  for label in ["Take-home sheet", "Call"] { tab.click(label) }
  expect tab.value(minutes) == "8"
}

test "the offer runs down to one minute, and is 30 once the time is up" {
  set_time_limit(120s)
  tab = hung_up_at_ten_past()
  wait(19m + 30s)
  expect tab.value(minutes) == "1"
  wait(30s)
  expect tab.value(minutes) == "30"
  tab.click("I’ve dialled")
  expect tab.texts(css(".left")) == ["30:00 left"]
}

// The clock as a newly opened tab shows it, which is right to the second.
fn seconds_left(tab: BrowserTab) -> Int {
  fresh = open_tab(tab.address())
  shown = fresh.texts(css(".left"))[0]
  fresh.close()
  (whole, some(rest)) = shown.cut(':') else panic("the clock has a colon")
  60 * (whole.to_int() else panic("it's a number"))
    + (rest.strip_suffix(" left")?.to_int() else panic("there's time left"))
}

// The last wait ends just before the time is up, between two ticks of the page's clock.
test "however long she waits, ringing again before the time is up adds less than a minute" {
  set_time_limit(120s)
  var rng = random.new(each(1..=4)), left = 5m
  tab = dial_practice_call(minutes: 5)
  for round in 0..4 {
    give_up(tab)
    tab.click("Call")
    pause = if round < 3 {
      1ms * rng.below(left.ms() / 2)
    } else {
      left - 1ms * (1 + rng.below(999))
    }

    wait(pause)
    left -= pause
    tab.click("I’ve dialled")
    restarted = 1s * seconds_left(tab)
    expect -1s < restarted - left < 1m
    left = restarted
  }
}

test "until she types, the offer is always what a newly opened tab has" {
  set_time_limit(120s)
  var rng = random.new(each(1..=2))
  tab = dial_practice_call(minutes: 4)
  give_up(tab)
  tab.click("Call")
  if each(false, true) { tab.focus(minutes) }
  for _ in 0..8 {
    wait(1s * (20 + rng.below(50)))
    fresh = open_tab(tab.address())
    expect tab.value(minutes) == fresh.value(minutes)
    fresh.close()
  }
}
