// Where the cursor goes, and so where her keys land.
import test_tabs { BrowserTab, css }
import ./steps {
  add_row, answer, current_question, dial_practice_call, give_consent, talking_to_dev,
}

with test_tabs

// Presses each key wherever the cursor is, and checks that it stays in the field.
fn type_on(tab: BrowserTab, field: Str, keys: Str) {
  for letter in keys.chars {
    tab.press(if letter == ' ' { "space" } else { "{letter}" })
    expect tab.is_focused(field)
  }
}

// The browser's date field has the month, the day and then the year.
fn retype_date(tab: BrowserTab, part: Int, digits: Str) {
  tab.point_at("To do: date", 18.0, tab.bounding_box("To do: date").height / 2.0)
  tab.pointer_down()
  tab.pointer_up()
  for _ in 0..part { tab.press("right") }
  type_on(tab, "To do: date", digits)
}

fn tasks_on_sheet(tab: BrowserTab) -> List<Text> {
  tab.click("Take-home sheet")
  tab.texts(css(".to_do :is(.when, .what)"))
}

test "the date of a task with no words can be retyped key by key" {
  set_time_limit(120s)
  tab = talking_to_dev()
  tab.type("What they said", "One month")
  add_row(tab, "To do", "", "2027-01-18")
  retype_date(tab, 0, "02")
  tab.click("Save answer")
  expect tasks_on_sheet(tab) == ["By Thursday 18 Feb 2027", "Why did the payments stop?"]
  for label in ["Call", "Finish", "Correct it"] { tab.click(label) }
  retype_date(tab, 2, "2028")
  tab.click("Save note")
  expect tasks_on_sheet(tab) == ["By Friday 18 Feb 2028", "Why did the payments stop?"]
}
