import random
import test_tabs { BrowserTab, css, in_row, open_tab }
import ./rules/titles
import ./screens/call/steps { answer, pick, talking_to_dev }

with test_tabs

// The answers on each saved appointment's sheet, as a new tab finds them.
fn saved_sheets() -> List<List<Text>> {
  tab = open_tab("/")
  var sheets = List<List<Text>>()
  for row in 1..=tab.count(css(".list li")) {
    tab.click(css(".list li:nth-child({row}) a"))
    tab.click("Take-home sheet")
    sheets.push(tab.texts(css(".words")))
    tab.click("Hold the Line")
  }

  tab.close()
  sheets.sorted()
}

fn answer_unsaved(tab: BrowserTab, words: Str) {
  tab.set_storage_full(true)
  answer(tab, words)
  tab.set_storage_full(false)
}

test "a tab that once failed to save doesn't wipe what she went on to note in another" {
  first = talking_to_dev()
  answer_unsaved(first, "A missed form")
  second = open_tab(first.address())
  answer(second, "A sanction")
  answer(second, "Yes")
  first.click("Line dropped")
  expect saved_sheets() == [["A missed form"], ["A sanction", "Yes"]]
}

test "whichever tab notes an answer, and whichever saves fail, each is saved in the end" {
  set_time_limit(120s)
  var rng = random.new(each(1..=8))
  first = talking_to_dev()
  tabs = [first, open_tab(first.address())]
  said = List.filled_by(8, i => "Answer {i}")
  for words in said {
    tab = tabs[rng.below(2)]
    tab.set_storage_full(rng.below(2) == 0)
    pick(tab, titles.why_stopped)
    answer(tab, words)
  }

  for tab in tabs {
    tab.set_storage_full(false)
    tab.click("Add 5 minutes")
  }

  sheets = saved_sheets()
  expect said.filter(words => not sheets.any(sheet => sheet.has(words))) == []
}

test "each version leads to the other, until one is erased" {
  first = talking_to_dev()
  answer_unsaved(first, "A missed form")
  second = open_tab(first.address())
  answer(second, "A sanction")
  for words in ["A missed form", "A sanction"] {
    second.click("See that version")
    expect second.texts(css(".words")) == [words]
  }

  first.click("Hold the Line")
  first.click(in_row("Another version", "Erase Maureen Okafor"))
  first.click("Erase")
  expect not second.is_visible("See that version") and saved_sheets() == [["A sanction"]]
}

test "a failed save makes no second version if the other tab changes another appointment" {
  first = talking_to_dev()
  answer_unsaved(first, "A missed form")
  open_tab("/").click("New appointment")
  answer(first, "Yes")
  expect saved_sheets() == [[], ["A missed form", "Yes"]]
}
