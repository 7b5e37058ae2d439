import test_tabs { BrowserTab, css, open_tab }
import ../rules/example
import ../rules/helpers { agree_to, dated, greet, hang_up, morning_of, note }
import ../rules/titles
import ./call/steps {
  add_row, answer, current_question, dial, give_consent, give_up, introduce, meet, personal_box,
  pick,
}
import ./visits { clock_on, home_with, preparing_follow_up }

with test_tabs
with Clock = clock_on(15)

fn notes(tab: BrowserTab, within: Str = "main") -> List<Text> {
  tab.texts(css("{within} .earlier :is(.words, .source, .badge)"))
}

const on_the_deadline: List<Text> = [
  "One month",
  "To do: ask for a reconsideration, by Monday, 18 January 2027",
  "From Dev in Claims on 8 January 2027. Reference: AB1234.",
  "Confirmed on 8 January 2027",
  "Thirteen months",
  "From Ola in Payments on 8 January 2027. Reference: ZX9.",
  "Confirmed on 8 January 2027",
]

test "during the call, earlier notes show only under the question that she's asking" {
  tab = preparing_follow_up()
  dial(tab, 10)
  expect notes(tab) == []
  tab.click("Someone has answered")
  introduce(tab, "Sam", "Claims")
  tab.click("Go on without consent")
  expect tab.count(css(".item:disabled")) == 5
  expect notes(tab) == [] and not tab.screen().contains("A missed form")
  tab.click("Try consent again")
  give_consent(tab)
  expect current_question(tab) == "What has happened about this promise: to post a new form?"
  expect notes(tab) == [
    "A missed form",
    "They promised: to post a new form, by Wednesday, 13 January 2027",
    "From Dev in Claims on 8 January 2027. Reference: AB1234.",
    "Confirmed on 8 January 2027",
  ]
  expect tab.texts(css(".asking blockquote")) == [
    "On 8 January 2027, Dev in Claims promised “to post a new form”, by 13 January 2027. "
      + "The reference is AB1234. What has happened about that?",
  ]
  expect tab.count(css(".answer, .agenda small")) == 0

  // With something to read back, this would lead there.
  tab.click("Finish")
  expect tab.is_visible("5 questions have no answer yet.")
  tab.click("Not yet")
  answer(tab, "It was never sent")
  expect current_question(tab) == titles.deadline and notes(tab) == on_the_deadline
  expect tab.count(css(".asking blockquote")) == 0
  answer(tab, "Until 18 January")
  expect tab.texts(css(".agenda small")) == ["Not read back yet", "Not read back yet"]
  for label in ["Finish", "On hold"] {
    tab.click(label)
    expect notes(tab) == []
    expect tab.texts(css(".words")) == ["It was never sent", "Until 18 January"]
  }
}

test "a question with earlier notes keeps its words and its lock, and Undo brings the notes back" {
  tab = preparing_follow_up()
  fourth = "[aria-label='Questions'] > :nth-child(4)"
  expect notes(tab, within: fourth) == on_the_deadline
  tab.click("Edit {titles.deadline}")
  expect tab.attribute("Question", "readonly") is not none and tab.is_disabled(personal_box)
  tab.type("Who can answer it", "Appeals")
  tab.click("Essential: it goes first when time is short")
  tab.click("Save question")
  tab.click("Remove {titles.deadline}")
  expect not tab.is_visible("One month")
  tab.click("Undo")
  tab.reload()
  expect tab.texts(css("{fourth} .question :is(strong, .badge)"))
    == [titles.deadline, "Appeals", "Personal"]
  expect notes(tab, within: fourth) == on_the_deadline
  tab.click("Edit {titles.deductions}")
  expect tab.attribute("Question", "readonly") is none and tab.is_enabled(personal_box)
  tab.click("Cancel")
  dial(tab, 30)
  meet(tab, "Sam", "Claims")
  pick(tab, titles.deadline)
  tab.type("What they said", "Until")
  tab.click("Prepare")
  expect tab.is_disabled("Remove {titles.deadline}")
}

test "a note that was cut off is carried as one that may be unfinished" {
  tab = open_tab("/")
  tab.click("Try a practice call")
  dial(tab, 30)
  tab.click("Someone has answered")
  tab.type("Their name", "Dev")
  tab.click("Next: consent")
  give_consent(tab)
  pick(tab, titles.fit_note)
  tab.type("What they said", "Post it to the Freep")
  add_row(tab, "They promised", "to text the address", "")
  tab.click("Line dropped")
  give_up(tab)
  tab.click("Prepare a follow-up")
  expect tab.count(css(".question")) == 7
  (first, fourth) =
    ("[aria-label='Questions'] > :first-child", "[aria-label='Questions'] > :nth-child(4)")
  expect tab.texts(css(":is({first}, {fourth}) .question :is(strong, .badge)")) == [
    "What has happened about this promise: to text the address?",
    "Anyone",
    "Personal",
    titles.fit_note,
    "Anyone",
  ]
  expect notes(tab, within: fourth) == [
    "Post it to the Freep",
    "They promised: to text the address",
    "From Dev on 15 January 2027. Our note may be unfinished.",
    "Not confirmed",
  ]
}

test "a note that was read back days later has both days, and a bare promise still makes sense" {
  var first = example.practice("first", morning_of(4))
  greet(edit first, 8, "", "", "")
  note(edit first, 1, "A missed form", upshots: [dated(:promise, "", 13)])
  hang_up(edit first, 8)
  greet(edit first, 11, "Pat", "Claims", "P1")
  agree_to(edit first, [0])
  hang_up(edit first, 11)
  tab = home_with([first])
  tab.click("Prepare a follow-up")
  dial(tab, 30)
  meet(tab, "Sam", "Claims")
  expect notes(tab)[2..] == [
    "From Official 1 on 8 January 2027. Read back to Pat in Claims.",
    "Confirmed on 11 January 2027",
  ]
  expect tab.texts(css(".asking blockquote")) == [
    "On 8 January 2027, a colleague of yours promised something about “{titles.why_stopped}”, "
      + "by 13 January 2027. What has happened about that?",
  ]
}
