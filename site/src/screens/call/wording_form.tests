import random
import test_tabs { BrowserTab, css, wait }
import /site/src/rules/titles
import ./steps { add_row, current_question, talking_to_dev }

with test_tabs

fn noting_a_task() -> BrowserTab {
  tab = talking_to_dev()
  add_row(tab, "To do", "appeal", "")
  tab
}

fn dates_on_sheet(tab: BrowserTab) -> List<Text> {
  tab.click("Take-home sheet")
  tab.texts(css(".when"))
}

// A browser's date field takes 05/03/27 to be in the year 0027.
test "a deadline that's typed with a short year outlasts a drop" {
  tab = noting_a_task()
  tab.type("To do: date", "0027-03-05")
  tab.click("Line dropped")
  expect dates_on_sheet(tab) == ["By Friday 5 Mar 2027"]
}

test "Ctrl+Enter, like the button, doesn't move on from a date that makes no sense" {
  tab = noting_a_task()
  tab.type("To do: date", "0202-03-05")
  if each(false, true) { tab.press("ctrl+enter") } else { tab.click("Save answer") }
  expect current_question(tab) == titles.why_stopped
}

test "however she leaves a note, the sheet has the date that she typed last, and no other" {
  set_time_limit(120s)
  (typed, printed) = each(
    ("2028-04-06", "By Thursday 6 Apr 2028"),
    ("0028-04-06", "By Thursday 6 Apr 2028"),
    ("0020-04-06", "No date given"),  // She had got half way through 2028.
    ("", "No date given"),
  )
  way = each("ctrl+enter", "reload", "Save answer", "Skip for now", "Line dropped", "Finish")
  tab = noting_a_task()
  tab.type("To do: date", "2027-03-05")
  tab.focus("To do")
  tab.type("To do: date", typed)
  match way {
    "ctrl+enter" => tab.press(way)
    "reload" => tab.reload()
    else => tab.click(way)
  }

  expect dates_on_sheet(tab) == [printed]
}

// The second click lands on whatever is then under the pointer.
fn click_twice(tab: BrowserTab, target: Str, gap: Duration) {
  tab.hover(target)
  for _ in 0..2 {
    tab.pointer_down()
    tab.pointer_up()
    wait(gap)
  }
}

test "a double click on a row's ✕ removes only that row, and two slow clicks remove two" {
  set_time_limit(120s)
  gap = each(100ms, 250ms, 2s)
  tab = talking_to_dev()
  tab.resize(1280, 1200)
  tab.type("What they said", "A missed form")
  add_row(tab, "They promised", "to post a form", "")
  add_row(tab, "To do", "appeal", "2027-02-02")
  click_twice(tab, "Remove: They promised", gap)
  for label in ["Save answer", "Take-home sheet"] { tab.click(label) }

  // This runs in Chromium, which applies the sheet's capital letter.
  expect tab.texts(css(".reminder :is(.when, .what)")).join(" ")
    == if gap == 2s { "" } else { "By Tuesday 2 Feb 2027 Appeal" }
}

// The rows are of one kind, so nothing but their place tells their buttons apart.
test "whichever rows she adds and double-clicks away, the rest keep their words and dates" {
  set_time_limit(120s)
  var rng = random.new(each(1..=2)), days = List<Int>()
  tab = talking_to_dev()
  tab.type("What they said", "A missed form")
  for label in each("Call", "Line dropped", "Finish,Correct it").split(',') { tab.click(label) }
  for day in 10..20 {
    if days.size < 3 or rng.below(3) == 0 {
      tab.click("Add: To do")
      days.push(day)
      row = ".upshot:nth-of-type({days.size})"
      tab.type(css("{row} [placeholder]"), "{day}")
      tab.type(css("{row} [type=date]"), "2027-02-{day}")
    } else {
      at = rng.below(days.size)
      tab.double_click(css(".upshot:nth-of-type({at + 1}) button"))
      _ = days.remove(at)
      wait(1s)
    }

    expect tab.count(css(".upshot")) == days.size
    for i, kept in days {
      expect tab.value(css(".upshot:nth-of-type({i + 1}) [placeholder]")) == "{kept}"
      expect tab.value(css(".upshot:nth-of-type({i + 1}) [type=date]")) == "2027-02-{kept}"
    }
  }
}

test "a half-typed date stays in its row when the row above is removed" {
  tab = noting_a_task()
  add_row(tab, "They promised", "to write", "0202-03-05")
  tab.click("Remove: To do")
  expect tab.value("They promised: date") == "0202-03-05"
}
