import test_tabs { css, in_row, open_tab, role, wait }
import ./rules/titles
import ./screens/call/steps { answer, talking_to_dev }

with test_tabs

// It takes no shortcuts, so that it can be read beside README.md.
test "the example in README.md runs as shown" {
  tab = open_tab("/")
  for label in ["Try a practice call", "Go to the call", "I’ve dialled", "Someone has answered"] {
    tab.click(label)
  }

  tab.type("Their name", "Dev")
  for label in ["Claims", "Next: consent"] { tab.click(label) }
  tab.click("Permission was given, and this official accepted it")
  tab.click("Unlock personal questions")
  tab.type("What they said", "A missed form")
  tab.click(css("button", text: "To do"))
  tab.type("To do", "Appeal")
  tab.type("To do: date", "2027-01-18")
  tab.click("Save answer")
  tab.type("What they said", "Yes")
  for label in ["Save answer", "Finish"] { tab.click(label) }
  tab.click(in_row("A missed form", "Read back, and they agree"))
  tab.click("Hang up")
  expect tab.is_visible("The sheet will show 1 answer as not confirmed.")
  tab.click("Hang up anyway")

  expect tab.texts(css(":is(.to_do, .answers) :is(h2, h3, p, div > small, .mark)")) == [
    "What you need to do",
    "By Monday 18 Jan 2027",
    "Appeal",
    "From Dev in Claims, on “{titles.why_stopped}”",
    "Confirmed",
    "What we asked",
    titles.why_stopped,
    "A missed form",
    "To do: Appeal, by Monday, 18 January 2027",
    "From Dev in Claims.",
    "Confirmed",
    titles.address,
    "Yes",
    "From Dev in Claims.",
    "Not confirmed",
  ]
  expect tab.texts(css(".paper h2"))[2..] == ["Still to ask", "Who we spoke to"]
  expect tab.count(css(".still-to-ask li")) == 4
}

test "an address that leads nowhere says so" {
  tab = open_tab("/?appointment=gone&section=call")
  expect tab.is_visible("There’s no appointment here")
}

test "pressing things at random during a call never breaks the page" {
  set_time_limit(120s)
  tab = talking_to_dev()
  answer(tab, "A missed form")
  tab.run_random_steps(60)
}

test "if the browser can't save, she's told, and the answer stays on the screen" {
  tab = talking_to_dev()
  expect not tab.is_visible(css(".save-warning"))
  tab.set_storage_full(true)
  tab.type("What they said", "A missed form")
  expect tab.value("What they said") == "A missed form"
  expect tab.has_text(css(".save-warning"), "isn’t saving")
  tab.click("Take-home sheet")
  expect tab.texts(css(".words")) == ["A missed form"]
}

test "every screen fits a phone, even with a very long word in an answer" {
  set_time_limit(120s)
  tab = talking_to_dev()
  tab.resize(360, 740)
  tab.click("Add: They promised")
  tab.type("What they said", "W".repeat(80))
  for target in ["Finish", "On hold", "Prepare", "Take-home sheet", "Hold the Line"] {
    expect not tab.overflows_horizontally(css("html"))
    tab.click(target)
  }

  expect not tab.overflows_horizontally(css("html"))
}

test "when the line drops, the way to redial is in sight however far she had scrolled" {
  set_time_limit(120s)
  tab = talking_to_dev()
  for _ in 0..4 { answer(tab, "A long\nanswer\nof many\nlines") }
  tab.click("Finish")
  tab.scroll_by(css("main"), 0.0, 600.0)
  expect tab.bounding_box(css(".top-bar")).y < -300.0
  tab.click("Line dropped")
  expect tab.bounding_box(css(".top-bar")).y == 0.0
}

test "a button's hint shows when the keyboard reaches it" {
  set_time_limit(120s)
  tab = talking_to_dev()
  tab.press_in("On hold", "shift+tab")
  wait(1s)
  expect tab.texts(role(:tooltip)) == ["Go back to the consent step"]
}

test "no screen keeps a hint in a title, which a keyboard can't show" {
  tab = talking_to_dev()
  answer(tab, "A missed form")
  presses: List<Text> = ["Call", "Finish", "On hold", "Prepare", "Take-home sheet", "Hold the Line"]
  for label in presses {
    tab.click(label)

    // The list of prepared questions already says what a star means, and which facts are needed.
    expect tab.count(css("[title]:not(.star, .fact :disabled)")) == 0
  }
}
