// Saying that two answers mean the same, from the button to the sheet and the follow-up.
import json
import test_tabs { BrowserTab, css, in_row, open_tab }
import /site/src/rules/example
import /site/src/rules/helpers { dated, greet, hang_up, morning_of, note }
import /site/src/rules/titles
import ../visits { clock_on }
import ./steps {
  add_row, agree, answer, drop_and_redial, give_up, hang_up_from_read_back,
  hang_up_without_reading_back, meet, pick, talking_to_dev,
}

with test_tabs
with Clock = clock_on(8)

const same = "These say the same"
const different = "They’re different after all"

fn entries(tab: BrowserTab) -> List<Text> {
  tab.texts(css(".entry :is(.differ, .words, s, .source, .mark, .same)"))
}

fn warns(tab: BrowserTab) -> Bool { tab.screen().lower_ascii().contains("different answers") }

fn press_and_see_sheet(tab: BrowserTab, button: Str) {
  for label in ["Call", button, "Take-home sheet"] { tab.click(label) }
}

// Prepares a follow-up, and returns its questions.
fn follow_up(tab: BrowserTab) -> List<Text> {
  tab.click("Prepare a follow-up")
  tab.texts(css(".question strong"))
}

fn reading_back_after_a_drop() -> BrowserTab {
  tab = talking_to_dev()
  tab.type("What they said", "A missed f")
  drop_and_redial(tab)
  meet(tab, "Sam", "Claims")
  answer(tab, "A missed form")
  tab.click("Finish")
  tab
}

test "an answer that was cut off and then heard in full is printed once, and not asked again" {
  tab = reading_back_after_a_drop()
  expect warns(tab) and not tab.is_visible(different)
  tab.click(same)
  expect not warns(tab) and not tab.is_visible(same) and tab.is_focused(different)
  expect tab.texts(css(".read-back .words")) == ["A missed f", "A missed form"]
  expect tab.is_visible("2 left to read back") and tab.is_visible("Consent confirmed")
  agree(tab, "A missed form")
  tab.click("Hang up")
  expect tab.is_visible("1 answer hasn’t been read back.")
  tab.click("Hang up anyway")
  expect tab.has_text(css(".standing"), "1 answer wasn’t read back.")
  for _ in 0..2 {
    expect entries(tab)
      == ["A missed form", "From Sam in Claims.", "Confirmed", "Dev in Claims said the same."]
    expect not warns(tab)
    tab.reload()
  }

  questions = follow_up(tab)
  expect questions.size == 5 and not questions.has(titles.why_stopped)
}

test "she can take it back under her notes, and the sheet and a follow-up have both again" {
  tab = reading_back_after_a_drop()
  tab.click(same)
  agree(tab, "A missed form")
  hang_up_from_read_back(tab)
  press_and_see_sheet(tab, different)
  expect entries(tab) == [
    "We had different answers. If they disagree, ask the office to say in writing which is right.",
    "A missed f",
    "From Dev in Claims. Our note may be unfinished.",
    "Not confirmed",
    "A missed form",
    "From Sam in Claims.",
    "Confirmed",
  ]
  expect follow_up(tab).size == 6
}

test "a confirmed answer is printed ahead of a later one, and its task loses its warning" {
  tab = talking_to_dev()
  pick(tab, titles.deadline)
  add_row(tab, "To do", "ask for a reconsideration", "2027-01-18")
  answer(tab, "One month")
  tab.click("Finish")
  agree(tab, "One month")
  for label in ["Transfer", "Not sure"] { tab.click(label) }
  meet(tab, "Ola", "Payments")
  pick(tab, titles.deadline)
  answer(tab, "A calendar month")
  hang_up_without_reading_back(tab)
  expect tab.count(css(".to_do strong")) == 1
  press_and_see_sheet(tab, same)
  expect entries(tab) == [
    "One month",
    "To do: ask for a reconsideration, by Monday, 18 January 2027",
    "From Dev in Claims.",
    "Confirmed",
    "Ola in Payments said the same.",
  ]
  expect tab.texts(css(".to_do .what")) == ["ask for a reconsideration"] and not warns(tab)
  questions = follow_up(tab)
  expect questions.size == 5 and not questions.has(titles.deadline)
  tab.click("Take-home sheet")
  expect tab.texts(css(".to_do .what")) == ["ask for a reconsideration"] and not warns(tab)
}

test "with nothing read back, the last answer is printed, and the others' promises stay" {
  tab = talking_to_dev()
  pick(tab, titles.address)
  add_row(tab, "They promised", "to send a letter", "")
  answer(tab, "Yes")
  for (name, words) in [("Sam", "It is"), ("Kim", "It has been changed")] {
    drop_and_redial(tab)
    meet(tab, name, "Claims")
    pick(tab, titles.address)
    answer(tab, words)
  }

  hang_up_without_reading_back(tab)
  press_and_see_sheet(tab, same)
  expect entries(tab) == [
    "It has been changed",
    "From Kim in Claims.",
    "Not confirmed",
    "Dev in Claims said the same.",
    "Sam in Claims said the same.",
  ]
  expect tab.texts(css(".promise :is(.what, .what ~ small, .mark)"))
    == ["to send a letter", "From Dev in Claims, on “{titles.address}”", "Not confirmed"]
  questions = follow_up(tab)
  expect questions.size == 7 and questions[2] == titles.address
  expect tab.texts(css("[aria-label='Questions'] > :nth-child(3) .words"))
    == ["Yes", "They promised: to send a letter", "It is", "It has been changed"]
}

test "one answer has no such button, and an official isn't said to agree with themselves" {
  tab = talking_to_dev()
  pick(tab, titles.fit_note)
  answer(tab, "By post")
  tab.click("Finish")
  expect not tab.is_visible(same) and not tab.is_visible(different)
  pick(tab, titles.fit_note)
  answer(tab, "Post it")
  for label in ["Finish", same, "Take-home sheet"] { tab.click(label) }
  expect entries(tab) == ["Post it", "From Dev in Claims.", "Not confirmed"]
}

test "a contradiction that comes after she has pressed it is warned of and printed" {
  tab = reading_back_after_a_drop()
  tab.click(same)
  agree(tab, "A missed form")
  other = open_tab(tab.address())
  pick(other, titles.why_stopped)
  other.type("What they said", "A sanction")
  tab.click("Line dropped")
  expect warns(tab) and tab.is_visible(same) and not tab.is_visible(different)
  give_up(tab)
  expect tab.texts(css(".entry .words")) == ["A missed f", "A missed form", "A sanction"]
  expect warns(tab) and tab.count(css(".same")) == 0 and follow_up(tab).has(titles.why_stopped)
}

test "notes that were never saved can be compared during a wait, and finished afterwards" {
  tab = talking_to_dev()
  tab.type("What they said", "A missed f")
  drop_and_redial(tab)
  expect not tab.is_visible("Your notes so far")
  meet(tab, "Sam", "Claims")
  tab.type("What they said", "A missed form")
  tab.click("On hold")
  expect tab.texts(css(".notes .words")) == ["A missed f", "A missed form"]
  tab.click(same)
  tab.type(css(".unfinished:has(+ .unfinished) textarea"), "A missed form")
  expect tab.is_visible(different) and not warns(tab)
  tab.click("Sam is back")
  expect tab.value("What they said") == "A missed form"
}

test "the button stays under the pointer, so that a double press can't confirm an answer" {
  set_time_limit(120s)
  tab = reading_back_after_a_drop()
  tab.resize(each(360, 1280), 2000)
  top = tab.bounding_box(same).y
  tab.click(same)
  expect tab.bounding_box(different).y == top and not tab.overflows_horizontally(css("html"))
}

fn expect_two_deadlines_until_one_is_corrected(tab: BrowserTab) {
  expect tab.texts(css(".entry .words:first-child")) == ["One month", "A calendar month"]
  expect tab.texts(css(".to_do .when")) == ["By Monday 18 Jan 2027", "By Thursday 18 Feb 2027"]
  expect tab.count(css(".differ")) == 1 and tab.count(css(".to_do strong")) == 2
  tab.click("Call")
  expect warns(tab) and not tab.is_visible(same) and not tab.is_visible(different)
  tab.click(in_row("A calendar month", "Correct it"))
  tab.type("To do: date", "2027-01-18")
  for label in ["Save note", same, "Take-home sheet"] { tab.click(label) }
  expect not warns(tab) and tab.texts(css(".same")) == ["Dev in Claims said the same."]
}

test "two different deadlines can't be said to be the same" {
  tab = talking_to_dev()
  pick(tab, titles.deadline)
  add_row(tab, "To do", "appeal", "2027-01-18")
  answer(tab, "One month")
  drop_and_redial(tab)
  meet(tab, "Sam", "Claims")
  pick(tab, titles.deadline)
  add_row(tab, "To do", "appeal", "2027-02-18")
  answer(tab, "A calendar month")
  tab.click("Finish")
  expect tab.is_visible("You’ve been given different answers. All of them go on the sheet.")
  expect not tab.is_visible(same)
  hang_up_from_read_back(tab)
  expect_two_deadlines_until_one_is_corrected(tab)
}

test "a press that an earlier version of the page saved doesn't hide a different deadline" {
  var it = example.practice("first", morning_of(8))
  greet(edit it, 8, "Dev", "Claims", "")
  note(edit it, 4, "One month", upshots: [dated(:to_do, "appeal", 18)])
  greet(edit it, 8, "Sam", "Claims", "")
  note(edit it, 4, "A calendar month", upshots: [dated(:to_do, "appeal", 19)])
  hang_up(edit it, 8)
  appeal = `"follow_ups":[{"kind":"to_do","what":"appeal","due":`
  pressed = `"said_the_same":[[4,[{"text":"One month",`
    + appeal
    + `"2027-01-18"}]},{"text":"A calendar month",`
    + appeal
    + `"2027-02-18"}]}]]]`
  saved = json.encode(it).replace(`"said_the_same":[]`, pressed)
  expect saved.contains(pressed)
  tab = open_tab("/")
  tab.store_file("appointments/first", saved.replace("2027-01-19", "2027-02-18").bytes)
  tab.reload()
  tab.click("Maureen Okafor")
  expect_two_deadlines_until_one_is_corrected(tab)
}

test "a saved answer is printed ahead of a later one that was cut off" {
  tab = talking_to_dev()
  answer(tab, "A missed form")
  drop_and_redial(tab)
  meet(tab, "Sam", "Claims")
  pick(tab, titles.why_stopped)
  tab.type("What they said", "A missed f")
  for label in ["Line dropped", same, "Take-home sheet"] { tab.click(label) }
  expect entries(tab)
    == ["A missed form", "From Dev in Claims.", "Not confirmed", "Sam in Claims said the same."]
}
