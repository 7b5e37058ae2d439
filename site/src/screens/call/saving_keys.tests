// Ctrl+Enter, with real keys. A browser's date field acts differently while the cursor is in it.
import random
import test_tabs { BrowserTab, css }
import /site/src/rules/titles
import ./steps { add_row, current_question, pick, retype_date, talking_to_dev }

with test_tabs

// Where a note can be typed: the presses that lead there, and the label of its box.
table Editor | way: Str                        | box: Str {
  asking     | "Call"                          | "What they said"
  after_drop | "Line dropped"                  | "Your note so far"
  correction | "Save answer,Finish,Correct it" | "The corrected answer"
}

// The cursor is left in the task's date.
fn typing_a_task(editor: Editor, words: Str, what: Str, date_keys: Str) -> BrowserTab {
  tab = talking_to_dev()
  tab.type("What they said", "One month")
  for label in editor.way.split(',') { tab.click(label) }
  tab.type(editor.box, words)
  add_row(tab, "To do", what, "")
  retype_date(tab, 0, date_keys)
  tab
}

test "Ctrl+Enter saves a note just after a two-digit year, wherever it's typed" {
  set_time_limit(120s)
  editor = each(Editor.asking, :after_drop, :correction)
  tab = typing_a_task(editor, "One month", "appeal", "020227")
  tab.press("ctrl+enter")
  expect not tab.is_visible("To do: date")
  if editor == :asking {
    expect current_question(tab) == titles.address
    expect tab.is_focused("What they said")
  }

  tab.click("Take-home sheet")
  expect tab.texts(css(".to_do :is(.when, .what)")) == ["By Tuesday 2 Feb 2027", "Appeal"]
  expect tab.texts(css(".entry .source")) == ["From Dev in Claims."]
}

const save_button = ".stage form:has(textarea) button:not([type=button])"

fn press_button(tab: BrowserTab) {
  if tab.is_enabled(css(save_button)) { tab.click(css(save_button)) }
}

test "neither Ctrl+Enter nor the button saves a year of 20 or 202, or a date with no year" {
  set_time_limit(120s)
  tab = typing_a_task(each(Editor.asking, :after_drop, :correction), "One month", "appeal", "0202")
  for year in ["", "20", "202"] {
    retype_date(tab, 2, year)
    tab.press("ctrl+enter")
    expect tab.is_focused("To do: date")
    press_button(tab)
    expect tab.is_focused("To do: date")
  }
}

fn call_and_sheet(tab: BrowserTab) -> List<Text> {
  call = tab.texts(css(".stage"))
  tab.click("Take-home sheet")
  call + tab.texts(css(".paper > section:not(.officials)"))
}

const dates: List<Text> = ["020227", "02022027", "020220", "0202", "020299", ""]

// She types the same note in two appointments, and saves one each way.
test "whatever a note has, and wherever the cursor is in it, Ctrl+Enter does what its button does" {
  set_time_limit(120s)
  run = each(0..12)
  var rng = random.new(run)
  editor = Editor.all[rng.below(3)]
  (words, what) = (["One month", ""][rng.below(2)], ["appeal", ""][rng.below(2)])
  elsewhere = [editor.box, "To do", "Remove: To do", "Add: To do"][rng.below(4)]
  outcomes = [true, false].map(is_by_key => {
    tab = typing_a_task(editor, words, what, dates[run % dates.size])
    if run >= dates.size { tab.focus(elsewhere) }
    if is_by_key { tab.press("ctrl+enter") } else { press_button(tab) }
    seen = call_and_sheet(tab)
    tab.close()
    seen
  })

  expect outcomes[0] == outcomes[1]
}

test "held down, Ctrl+Enter saves one note, as Enter does on the button, and not the next as well" {
  tab = talking_to_dev()
  pick(tab, titles.address)
  tab.type("What they said", "It is chan")
  pick(tab, titles.why_stopped)
  tab.type("What they said", "A missed form")
  if each(true, false) { tab.key_down("ctrl") } else { tab.focus("Save answer") }
  tab.key_down("enter")
  tab.key_repeat("enter")
  expect current_question(tab) == titles.address
}
