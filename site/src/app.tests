import test_tabs { css, open_tab, role, wait }
import ./screens/call/steps { answer, talking_to_dev }

with test_tabs

test "an address that leads nowhere says so" {
  tab = open_tab("/?appointment=gone&section=call")
  expect tab.is_visible("There’s no appointment here")
}

test "pressing things at random during a call never breaks the page" {
  set_time_limit(120s)
  tab = talking_to_dev()
  answer(tab, "A missed form")
  tab.run_random_steps(60)
}

test "if the browser can't save, she's told, and the answer stays on the screen" {
  tab = talking_to_dev()
  expect not tab.is_visible(css(".save-warning"))
  tab.set_storage_full(true)
  tab.type("What they said", "A missed form")
  expect tab.value("What they said") == "A missed form"
  expect tab.has_text(css(".save-warning"), "isn’t saving")
  tab.click("Take-home sheet")
  expect tab.texts(css(".words")) == ["A missed form"]
}

test "every screen fits a phone, even with a very long word in an answer" {
  set_time_limit(120s)
  tab = talking_to_dev()
  tab.resize(360, 740)
  tab.click("Add: They promised")
  tab.type("What they said", "W".repeat(80))
  for target in ["Finish", "On hold", "Prepare", "Take-home sheet", "Hold the Line"] {
    expect not tab.overflows_horizontally(css("html"))
    tab.click(target)
  }

  expect not tab.overflows_horizontally(css("html"))
}

test "when the line drops, the way to redial is in sight however far she had scrolled" {
  set_time_limit(120s)
  tab = talking_to_dev()
  for _ in 0..4 { answer(tab, "A long\nanswer\nof many\nlines") }
  tab.click("Finish")
  tab.scroll_by(css("main"), 0.0, 600.0)
  expect tab.bounding_box(css(".top-bar")).y < -300.0
  tab.click("Line dropped")
  expect tab.bounding_box(css(".top-bar")).y == 0.0
}

test "a button's hint shows when the keyboard reaches it" {
  set_time_limit(120s)
  tab = talking_to_dev()
  tab.press_in("On hold", "shift+tab")
  wait(1s)
  expect tab.texts(role(:tooltip)) == ["Go back to the consent step"]
}

test "no screen keeps a hint in a title, which a keyboard can't show" {
  tab = talking_to_dev()
  answer(tab, "A missed form")
  presses: List<Text> = ["Call", "Finish", "On hold", "Prepare", "Take-home sheet", "Hold the Line"]
  for label in presses {
    tab.click(label)

    // The list of prepared questions already says what a star means, and which facts are needed.
    expect tab.count(css("[title]:not(.star, .fact :disabled)")) == 0
  }
}
