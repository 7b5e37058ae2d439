import test_tabs { BrowserTab, css, open_blank_tab, open_tab, wait }
import ../rules/example
import ../rules/helpers { dated, followed_up, greet, hang_up, morning_of, note, say_the_same }
import ../rules/samples { first_call }
import ../rules/titles
import ./call/steps {
  add_row, agree, answer, dial, drop_and_redial, hang_up_from_read_back, meet, pick,
  read_back_and_hang_up, talking_to_dev,
}
import ./visits { clock_on, home_with, preparing_follow_up }

with test_tabs

// Dev gives two answers and is cut off in a third. Pat contradicts the first and confirms the
// second.
fn after_a_bad_call() -> BrowserTab {
  tab = talking_to_dev()
  add_row(tab, "They promised", "to post a form", "2027-03-19")
  answer(tab, "A missed form")
  add_row(tab, "To do", "send the tenancy", "2027-03-08")
  answer(tab, "Not yet")
  tab.type("What they said", "Freep")
  drop_and_redial(tab)
  meet(tab, "Pat", "Payments")
  pick(tab, titles.why_stopped)
  add_row(tab, "They promised", "to ring back", "2027-03-05")
  answer(tab, "A sanction")
  tab.click("Finish")
  agree(tab, "A sanction")
  agree(tab, "Not yet")
  tab.click(css("summary", text: "Check their name and the call’s reference"))
  tab.type("Call reference, if any", "AB123")
  hang_up_from_read_back(tab)
  tab
}

test "the sheet keeps both conflicting answers, and confirms only what was read back" {
  tab = after_a_bad_call()
  expect tab.texts(css(".entry :is(h3, .words, .source, .mark)")) == [
    titles.why_stopped,
    "A missed form",
    "They promised: to post a form, by Friday, 19 March 2027",
    "From Dev in Claims.",
    "Not confirmed",
    "A sanction",
    "They promised: to ring back, by Friday, 5 March 2027",
    "From Pat in Payments.",
    "Confirmed",
    titles.address,
    "Not yet",
    "To do: send the tenancy, by Monday, 8 March 2027",
    "From Dev in Claims. Read back to Pat in Payments.",
    "Confirmed",
    titles.fit_note,
    "Freep",
    "From Dev in Claims. Our note may be unfinished.",
    "Not confirmed",
  ]
  expect tab.count(css(".differ")) == 1 and tab.has_text(css(".standing"), "2 answers weren’t")
}

test "the sheet lists promises by date, what's left to ask, and who to quote" {
  tab = after_a_bad_call()
  expect tab.texts(css(".promise :is(.when, .what, .mark)")) == [
    "By Friday 5 Mar 2027", "to ring back", "Confirmed",
    "By Friday 19 Mar 2027", "to post a form", "Not confirmed",
  ]
  expect tab.count(css(".promise strong")) == 2 and tab.count(css(".to_do strong")) == 0
  expect tab.texts(css(".to_do .what")) == ["send the tenancy"]
  expect tab.texts(css(".still-to-ask li")) == [
    "{titles.deadline} (ask Claims) Important.",
    "{titles.missed_money} (ask Payments) Important.",
    titles.fit_note,
    "{titles.deductions} (ask Debt)",
  ]
  expect tab.texts(css(".officials li"))
    == ["Dev in Claims, 1 Mar 2027, 09:00.", "Pat in Payments, 1 Mar 2027, 09:00. Reference: AB123"]
  expect not tab.screen().contains("QQ 12")
}

test "a correction shows what was first noted, and a bare date takes its question's words" {
  tab = talking_to_dev()
  add_row(tab, "Date to note", "", "2027-04-01")
  answer(tab, "£15")
  tab.click("Finish")
  tab.click("Correct it")
  tab.type("The corrected answer", "£50")
  tab.click("Save note")
  agree(tab, "£50")
  tab.click("Hang up")
  expect tab.texts(css("s")) == ["£15 · Date to note: on Thursday, 1 April 2027"]
  expect tab.texts(css(".diary :is(.when, .what, .mark)"))
    == ["On Thursday 1 Apr 2027", titles.why_stopped, "Confirmed"]
  expect tab.is_visible("Ready to print.")
}

test "an empty appointment still has a sheet that makes sense, and only the sheet is printed" {
  tab = open_tab("/")
  tab.click("New appointment")
  tab.click("Take-home sheet")
  expect tab.texts(css(".paper :is(h1, h2, dd)"))
    == ["Your call to the benefits office", "1 March 2027", "What we asked"]
  expect tab.is_visible("Print")
  tab.set_printing(true)
  expect tab.is_visible("We have no answers yet.") and not tab.is_visible("Print")
}

test "the sheet is headed with the people, and the day of the call and not of its preparation" {
  first = open_tab("/")
  first.click("Try a practice call")
  first.close()
  wait(48h)
  tab = open_tab("/")
  tab.click("Maureen Okafor")
  tab.click("Go to the call")
  tab.click("I’ve dialled")
  tab.click("Take-home sheet")
  expect tab.texts(css(".paper :is(h1, dd)")) == [
    "Your call to the benefits helpline",
    "Maureen Okafor",
    "3 March 2027",
    "01632 960 412",
    "Ruth, Eastgate Library",
  ]
}

test "tasks, promises and dates are under their own headings, each with its own mark" {
  tab = talking_to_dev()
  add_row(tab, "Date to note", "next payment", "2027-04-01")
  add_row(tab, "They promised", "to write", "")
  answer(tab, "A missed form")
  add_row(tab, "To do", "send the tenancy", "2027-03-08")
  answer(tab, "Not yet")
  tab.click("Finish")
  agree(tab, "Not yet")
  tab.click("Take-home sheet")
  expect tab.texts(css(":is(.to_do, .promise, .diary) :is(h2, .when, .what, .mark)")) == [
    "What you need to do", "By Monday 8 Mar 2027", "send the tenancy", "Confirmed",
    "What they promised", "No date given", "to write", "Not confirmed",
    "Dates to remember", "On Thursday 1 Apr 2027", "next payment", "Not confirmed",
  ]
  expect not tab.is_visible("We have no answers yet.")
  expect tab.texts(css(".standing")) == ["The call is still going. Back to the call"]
  tab.click("Back to the call")
  expect tab.is_visible("1 left to read back")
}

test "a date is the same day on the sheet in any time zone" {
  tab = talking_to_dev()
  add_row(tab, "To do", "send the tenancy", "2027-03-08")
  tab.click("Take-home sheet")
  abroad = open_blank_tab()
  abroad.set_time_zone(each("Pacific/Honolulu", "Pacific/Auckland"))
  abroad.visit(tab.address())
  expect abroad.texts(css(".when, .words"))
    == ["By Monday 8 Mar 2027", "To do: send the tenancy, by Monday, 8 March 2027"]
}

test "printing hides nothing on the sheet, in either size of print" {
  set_time_limit(120s)
  tab = after_a_bad_call()
  lines = css(".paper :is(h1, h2, h3, p, li, dd, small, .mark)")
  on_screen = tab.texts(lines)
  expect on_screen.size == tab.count(lines) and tab.count(css(".large-print")) == 0
  expect tab.texts(css(".key")) == [
    "Confirmed means that we read it back and the official agreed. "
      + "Not confirmed means that it’s only our note, so check before you rely on it.",
  ]
  tab.set_printing(true)
  expect tab.texts(lines) == on_screen
  tab.set_printing(false)
  tab.click("Large print")
  tab.set_printing(true)
  expect tab.texts(lines) == on_screen and tab.count(css(".large-print")) == 1
}

test "a stray space or an empty row isn't printed as a conflict or a correction" {
  tab = talking_to_dev()
  answer(tab, "Yes")
  tab.click("Finish")
  for label in ["Correct it", "Add: To do", "Save note"] { tab.click(label) }
  pick(tab, titles.why_stopped)
  answer(tab, "Yes ")
  tab.click("Take-home sheet")
  expect tab.texts(css(".entry :is(.differ, .words, s)")) == ["Yes", "Yes"]
}

test "a follow-up's sheet sets earlier notes apart from today's" with Clock = clock_on(15) {
  set_time_limit(120s)
  tab = preparing_follow_up()
  dial(tab, 30)
  meet(tab, "Sam", "Claims")
  add_row(tab, "They promised", "to post it today", "2027-01-20")
  answer(tab, "It was never sent")
  tab.click("Skip for now")
  answer(tab, "Until 18 January")
  read_back_and_hang_up(tab, ["It was never sent", "Until 18 January"])
  expect tab.texts(css(".paper dd"))[1] == "15 January 2027"
  expect tab.texts(css(".officials li")) == ["Sam in Claims, 15 Jan 2027, 09:00."]
  expect tab.texts(css(".promise .what")) == ["to post it today"]
  expect tab.texts(css(":is(.to_do, .diary) :is(.what, strong, .mark)")) == [
    "ask for a reconsideration",
    "We had different answers to this question.",
    "Confirmed on 8 January 2027",
    "next payment",
    "Confirmed on 8 January 2027",
  ]
  expect tab.texts(css(".entry:last-child :is(h3, h4, .differ, .words, .source, .mark)")) == [
    titles.deadline,
    "Until 18 January",
    "From Sam in Claims.",
    "Confirmed",
    "From earlier calls, not this one",
    "One month",
    "To do: ask for a reconsideration, by Monday, 18 January 2027",
    "From Dev in Claims on 8 January 2027. Reference: AB1234.",
    "Confirmed on 8 January 2027",
    "Thirteen months",
    "From Ola in Payments on 8 January 2027. Reference: ZX9.",
    "Confirmed on 8 January 2027",
  ]
  expect tab.texts(css(".still-to-ask li")).map(it => "{it.cut('?').0}") == [
    "What has happened about this promise: to ring back",
    "Is the new address on the claim",
    "Can the monthly deductions be lowered",
  ]
  expect tab.texts(css(".still-to-ask li:nth-child(2) .earlier :is(.words, .source, .mark)"))
    == ["Yes", "From Dev in Claims on 8 January 2027. Reference: AB1234.", "Not confirmed"]
  expect tab.is_visible("Ready to print.")
  tab.click("Prepare")
  tab.click("To do: ask for a reconsideration, by Monday, 18 January 2027")
  expect tab.texts(css(".earlier .words")).any(it => it.contains("reconsideration"))
  tab.click("Take-home sheet")
  expect tab.is_visible("One month") and not tab.screen().contains("reconsideration")
}

test "earlier notes print once, though a question with an unfinished note is listed twice"
    with Clock = clock_on(15) {
  tab = preparing_follow_up()
  dial(tab, 30)
  meet(tab, "Sam", "Claims")
  tab.type("What they said", "It was ne")
  tab.click("Take-home sheet")
  expect tab.texts(css(".still-to-ask li"))[0]
    .starts_with("What has happened about this promise: to post")
  expect tab.texts(css(".words")).count(it => it == "A missed form") == 1
  expect tab.texts(css(".entry .earlier .words")).first() == "A missed form"
}

test "a task that was done stays off later sheets, though its note is carried on"
    with Clock = clock_on(22) {
  var first = example.practice("first", morning_of(8))
  greet(edit first, 8, "Dev", "Claims", "")
  note(edit first, 1, "", upshots: [dated(:to_do, "send the tenancy", 18)])
  hang_up(edit first, 8)
  var second = followed_up(first, 15)
  second.tick(0, true)
  tab = home_with([followed_up(followed_up(second, 20), 22)])
  tab.click("Maureen Okafor")
  expect tab.screen().contains("send the tenancy") and tab.count(css(".carried")) == 0
  tab.click("Take-home sheet")
  expect tab.is_visible("This has since been done.")
    and not tab.screen().contains("send the tenancy")
}

test "answers that say the same are printed once, and their task stays without its warning" {
  var it = first_call()
  say_the_same(edit it, 4)
  tab = home_with([it])
  tab.click("Maureen Okafor")
  expect tab.texts(css(".entry:nth-of-type(4) :is(h3, .words, .source, .mark, .same)")) == [
    titles.deadline,
    "Thirteen months",
    "From Ola in Payments.",
    "Confirmed",
    "Dev in Claims said the same.",
  ]
  expect tab.texts(css(".to_do .what")) == ["ask for a reconsideration"]
  expect tab.count(css(".same")) == 1 and not tab.screen().contains("different answers")
}
