import test_tabs { BrowserTab, css, open_tab }

with test_tabs

fn opened(button: Str) -> BrowserTab {
  tab = open_tab("/")
  tab.click(button)
  tab
}

fn questions(tab: BrowserTab) -> List<Text> { tab.texts(css(".question strong")) }

test "a new question is personal to begin with, and brings its facts with it" {
  tab = opened("New appointment")
  expect tab.is_visible(css(".empty"))
  tab.click("Add a question")
  tab.type("Question", "  ")
  expect tab.is_disabled("Save question")
  tab.type("Question", "Is the rent covered?")
  tab.type("Who can answer it", "Housing")
  tab.type("Facts to have ready", "Weekly rent")
  tab.press("enter")
  tab.click("Essential: it goes first when time is short")
  tab.click("Save question")
  tab.type("Weekly rent", "£120")
  tab.reload()
  expect questions(tab) == ["Is the rent covered?"]
  expect tab.texts(css(".question .badge")) == ["Essential", "Housing", "Personal"]
  expect tab.value("Weekly rent") == "£120" and tab.is_disabled("Remove Weekly rent")
}

test "an edit that's cancelled changes nothing" {
  tab = opened("Try a practice call")
  tab.click("Edit Why did the payments stop?")
  tab.type("Question", "Why?")
  tab.click("Cancel")
  expect questions(tab).first() == "Why did the payments stop?"
  tab.click("Edit Why did the payments stop?")
  tab.type("Question", "Why?")
  tab.click("Save question")
  expect questions(tab).first() == "Why?" and questions(tab).size == 6
}

test "a removed question can be brought back" {
  tab = opened("Try a practice call")
  tab.click("Remove Why did the payments stop?")
  expect questions(tab).size == 5
  tab.click("Undo")
  expect questions(tab).first() == "Why did the payments stop?"
}

test "the next appointment has the adviser's details, and none of the last client's" {
  tab = opened("New appointment")
  tab.type("Client’s name", "Tom")
  tab.type("Your name", "Asha")
  tab.type("Postcode", "N1 1AA")
  tab.visit("/")
  tab.click("Try a practice call")
  tab.visit("/")
  tab.click("New appointment")
  expect tab.value("Your name") == "Asha"
  expect tab.value("Client’s name") == "" and tab.value("Postcode") == ""
}

test "a fact can be added once, and removed" {
  tab = opened("New appointment")
  for label in ["Claim number", "claim number "] {
    tab.type("Another fact", label)
    tab.click("Add fact")
  }

  tab.click("Remove Postcode")
  expect tab.texts(css(".fact label"))
    == ["Date of birth", "National Insurance number", "Claim number"]
}
