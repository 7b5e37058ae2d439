import json
import test_tabs { BrowserTab, css, in_row, open_tab, wait }
import ../rules/example
import ../rules/helpers { agree_to, dated, followed_up, greet, hang_up, morning_of, note }
import ../rules/samples { first_call, second_call }
import ../rules/titles
import ./call/steps { agree, dial, dial_practice_call, give_up, meet }
import ./visits { clock_on, days_later, home_with, preparing_follow_up }

with test_tabs
with Clock = clock_on(15)

fn rows(tab: BrowserTab) -> List<Text> {
  tab.texts(css(".list :is(.badge, .button, button:not(.icon))"))
}

test "a row counts its overdue promises until it has a follow-up, and again if that's erased" {
  first = home_with([first_call()])
  expect rows(first) == ["1 overdue promise", "Sheet ready", "Prepare a follow-up"]
  tab = days_later(first, 1)
  offered: List<Text> = ["2 overdue promises", "Sheet ready", "Prepare a follow-up"]
  expect rows(tab) == offered
  tab.click("Prepare a follow-up")
  made = tab.address()
  tab.click("Hold the Line")
  expect rows(tab) == ["Follow-up", "Preparing", "Sheet ready", "Go to the follow-up"]
  tab.click("Go to the follow-up")
  expect tab.address() == made
  tab.click("Hold the Line")
  tab.click(in_row("Follow-up", "Erase Maureen Okafor"))
  tab.click("Erase")
  expect rows(tab) == offered
}

test "a follow-up's row also counts an overdue promise that it didn't get to chase" {
  var first = example.practice("first", morning_of(8))
  greet(edit first, 8, "Dev", "Claims", "")
  promises = [dated(:promise, "to post a new form", 13), dated(:promise, "to ring back", 15)]
  note(edit first, 1, "A missed form", upshots: promises)
  hang_up(edit first, 8)
  var second = followed_up(first, 15)
  greet(edit second, 15, "Sam", "Claims", "")
  note(edit second, 1, "It was never sent", upshots: [dated(:promise, "to post it today", 20)])
  agree_to(edit second, [0])
  hang_up(edit second, 15)
  var tab = home_with([first, second])
  var counts = List<Text>()
  for _ in 15..=21 {
    counts.push(tab.texts(css(".badge.danger")).join(""))
    tab = days_later(tab, 1)
  }

  one = "1 overdue promise"
  expect counts == ["", one, one, one, one, one, "2 overdue promises"]
}

// It begins at ten seconds to midnight on 15 January in Auckland.
test "a promise falls overdue at this computer's midnight"
    with Clock = clock_on(15, after: 2h - 10s) {
  tab = home_with([first_call()], zone: "Pacific/Auckland")
  expect rows(tab).first() == "1 overdue promise"
  wait(15s)
  expect rows(tab).first() == "2 overdue promises"
  tab.click("Prepare a follow-up")
  expect tab.texts(css(".question .badge"))[..6]
    == ["Essential", "Claims", "Personal", "Essential", "Payments", "Personal"]
}

test "only an appointment whose call has ended offers a follow-up, above its sheet too" {
  tab = dial_practice_call()
  tab.click("Take-home sheet")
  home = open_tab("/")
  home.click("New appointment")
  home.click("Take-home sheet")
  for it in [tab, home] { expect not it.is_visible("Prepare a follow-up") }
  home.click("Hold the Line")
  expect rows(home).sorted() == ["Call under way", "Preparing"]
  tab.click("Call")
  give_up(tab)
  expect rows(home).sorted() == ["Prepare a follow-up", "Preparing", "Sheet ready"]
  home.click("Prepare a follow-up")
  expect not tab.is_visible("Prepare a follow-up")
  tab.click("Go to the follow-up")
  expect tab.address() == home.address()
}

test "a follow-up has the same details and facts, and Ruth doesn't reach a real appointment" {
  tab = preparing_follow_up()
  expect tab.value("Client’s name") == "Maureen Okafor" and tab.value("Your name") == "Ruth"
  shown = tab.texts(css(".fact label")).map(label => {
    is_marked = tab.attribute("{label} is a security question", "aria-pressed") == "true"
    (label, tab.value(label), is_marked)
  })

  expect shown == first_call().facts.map(it => (it.label, it.value, it.is_for_security))
  expect tab.count(css(".question")) == 5
  tab.type("Office to ring", "the council")
  tab.click("Hold the Line")
  tab.click("New appointment")
  expect tab.value("Your name") == ""
}

// The page saved this before it had follow-ups.
const saved_before: [u8] = embed "saved_before_follow_ups.json"

test "an appointment that was saved before there were follow-ups opens, and can have one" {
  tab = open_tab("/")
  tab.store_file("appointments/old", saved_before)
  tab.reload()
  tab.click("Maureen Okafor")
  expect tab.texts(css(".promise .what")) == ["to post a new form"]
  tab.click("Prepare a follow-up")
  expect tab.texts(css(".question strong")) == [
    "What has happened about this promise: to post a new form?",
    titles.why_stopped,
    titles.fit_note,
  ]
}

test "a follow-up that two tabs have saved differently is still linked to" {
  first = preparing_follow_up()
  first.set_storage_full(true)
  first.type("Postcode", "N1 1AA")
  first.set_storage_full(false)
  second = open_tab(first.address())
  second.type("Postcode", "N2 2BB")
  second.click("Hold the Line")
  expect rows(second).count(it => it == "Follow-up") == 2
  second.click("Go to the follow-up")
  expect second.is_visible("See that version")
}

fn prepared_and_printed(tab: BrowserTab) -> List<Text> {
  tab.click("Prepare")
  prepared = tab.texts(css("main"))
  tab.click("Take-home sheet")
  prepared + tab.texts(css(".paper"))
}

test "changing or erasing an appointment or its follow-up leaves the other as it was" {
  set_time_limit(120s)
  next = preparing_follow_up()
  next.type("Postcode", "N1 1AA")
  next.click("Date to note: next payment, on Thursday, 28 January 2027")
  first = open_tab("/?appointment=first")
  expect first.value("Postcode") == "EG4 7TL"
  expect first.stored_file("appointments/first")?.text() == json.encode(first_call())
  before = prepared_and_printed(next)
  dial(first, 30)
  meet(first, "Pat", "Claims")
  first.click("Finish")
  agree(first, "Yes")
  first.click("Take-home sheet")
  expect not first.texts(css(".mark")).has("Not confirmed")
  expect first.is_visible("Go to the follow-up")
  expect next.texts(css(".mark")).has("Not confirmed") and prepared_and_printed(next) == before
  first.click("Hold the Line")
  first.click(in_row("Call under way", "Erase Maureen Okafor"))
  first.click("Erase")
  expect rows(first) == ["Follow-up", "Preparing"]
  next.reload()
  expect prepared_and_printed(next) == before and before.size == 2
}

test "a follow-up's screens fit a phone" with Clock = clock_on(22) {
  set_time_limit(120s)
  tab = home_with([second_call()])
  tab.resize(360, 740)
  for label in ["Prepare a follow-up", "Take-home sheet", "Large print", "Call"] {
    expect not tab.overflows_horizontally(css("html"))
    tab.click(label)
  }

  dial(tab, 30)
  meet(tab, "Jo", "Claims")
  expect tab.is_visible("A missed form") and not tab.overflows_horizontally(css("html"))
}
