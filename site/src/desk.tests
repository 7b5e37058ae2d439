import test_tabs { BrowserTab, css, open_tab }
import ./screens/call/steps { answer, talking_to_dev }

with test_tabs

// The answers on each saved appointment's sheet, as a new tab finds them.
fn saved_sheets() -> List<List<Text>> {
  tab = open_tab("/")
  var sheets = List<List<Text>>()
  for row in 1..=tab.count(css(".list li")) {
    tab.click(css(".list li:nth-child({row}) a"))
    tab.click("Take-home sheet")
    sheets.push(tab.texts(css(".words")))
    tab.click("Hold the Line")
  }

  tab.close()
  sheets.sorted()
}

fn answer_unsaved(tab: BrowserTab, words: Str) {
  tab.set_storage_full(true)
  answer(tab, words)
  tab.set_storage_full(false)
}

test "a tab that once failed to save doesn't wipe what she went on to note in another" {
  first = talking_to_dev()
  answer_unsaved(first, "A missed form")
  second = open_tab(first.address())
  answer(second, "A sanction")
  answer(second, "Yes")
  first.click("Line dropped")
  expect saved_sheets() == [["A missed form"], ["A sanction", "Yes"]]
}
