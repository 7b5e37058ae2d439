// Ctrl+Enter, with real keys. A browser's date field acts differently while the cursor is in it.
import test_tabs { BrowserTab, css }
import ./cursor { retype_date }
import ./steps { current_question, talking_to_dev }

with test_tabs

// The presses that open a note, its box, and its button.
fn each_place() -> (Text, Text, Text) {
  each(
    ("Call", "What they said", "Save answer"),
    ("Line dropped", "Your note so far", "Save note"),
    ("Save answer,Finish,Correct it", "The corrected answer", "Save note"),
  )
}

test "Ctrl+Enter saves a note just after a two-digit year, wherever it's typed" {
  set_time_limit(120s)
  (way, _, _) = each_place()
  tab = talking_to_dev()
  tab.type("What they said", "One month")
  for label in way.split(',') { tab.click(label) }
  tab.click("Add: To do")
  tab.type("To do", "appeal")
  retype_date(tab, 0, "020227")
  tab.press("ctrl+enter")
  expect not tab.is_visible("To do: date")
  if way == "Call" {
    expect current_question(tab) == "Is the new address on the claim?"
    expect tab.is_focused("What they said")
  }

  tab.click("Take-home sheet")
  expect tab.texts(css(".to_do :is(.when, .what)")) == ["By Tuesday 2 Feb 2027", "Appeal"]
  expect tab.texts(css(".entry .source")) == ["From Dev in Claims."]
}
