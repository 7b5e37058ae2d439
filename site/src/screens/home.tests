import test_tabs { BrowserTab, TabStorageArea, css, open_tab, wait }
import ./call/steps { answer, give_up, line_status, read_back_and_hang_up, talking_to_dev }

with test_tabs

test "an appointment is kept until the adviser agrees to erase it" {
  tab = open_tab("/")
  expect not tab.is_visible("Appointments")
  tab.click("Try a practice call")
  tab.visit("/")
  expect tab.is_visible("Appointments") and tab.has_text(css(".list"), "· 6 questions")
  tab.click("Erase Maureen Okafor")
  tab.click("Cancel")
  expect tab.texts(css(".list a")) == ["Maureen Okafor"]
  tab.click("Erase Maureen Okafor")
  tab.click("Erase")
  tab.reload()
  expect not tab.is_visible("Appointments")
}

test "a saved appointment that can't be read is reported" {
  tab = open_tab("/")
  tab.store_file("appointments/damaged", "\{".bytes)
  tab.reload()
  expect tab.is_visible("1 saved appointment couldn’t be read.")
}

test "an appointment opens where she left off" {
  tab = talking_to_dev()
  tab.visit("/")
  expect tab.texts(css(".list .badge")) == ["Call under way"]
  tab.click("Maureen Okafor")
  expect line_status(tab) == "Talking to Dev in Claims"
  give_up(tab)
  tab.visit("/")
  expect tab.texts(css(".list .badge")) == ["Sheet ready"]
  tab.click("Maureen Okafor")
  expect tab.is_visible("Your call to the benefits helpline")
}

test "changing or erasing one appointment leaves the others as they were" {
  tab = talking_to_dev()
  tab.type("What they said", "A mis")
  for client in ["Tom", ""] {
    wait(1m)
    tab.visit("/")
    tab.click("New appointment")
    tab.type("Client’s name", client)
  }

  tab.visit("/")
  expect tab.texts(css(".list :is(a, .badge)"))
    == ["Unnamed client", "Preparing", "Tom", "Preparing", "Maureen Okafor", "Call under way"]
  tab.click("Erase Tom")
  tab.click("Erase")
  tab.reload()
  expect tab.texts(css(".list a")) == ["Unnamed client", "Maureen Okafor"]
  expect tab.count(css(".alert")) == 0
  tab.click("Maureen Okafor")
  expect tab.value("What they said") == "A mis"
}

test "starting another call doesn't erase a practice call that has ended" {
  tab = talking_to_dev()
  answer(tab, "A missed form")
  read_back_and_hang_up(tab, ["A missed form"])
  for label in ["Try a practice call", "New appointment"] {
    wait(1m)
    tab.click("Hold the Line")
    tab.click(label)
  }

  tab.click("Hold the Line")
  tab.reload()
  expect tab.texts(css(".list :is(a, .badge)")) == [
    "Unnamed client", "Preparing", "Maureen Okafor", "Preparing", "Maureen Okafor", "Sheet ready",
  ]
  tab.click(css(".list li:nth-child(3) a"))
  expect tab.texts(css(".entry :is(.words, .mark)")) == ["A missed form", "Confirmed"]
}

// Where the appointment that's on the screen is stored.
fn file_of(tab: BrowserTab) -> Text {
  address = tab.address()
  (_, some(rest)) = address.cut('=') else panic("no appointment is open")
  "appointments/{rest.cut('&').0}"
}

fn contents(tab: BrowserTab, files: [Text]) -> List<Text?> {
  files.map(file => tab.stored_file(file).map(it => it.text()))
}

const whole_call: List<Text> = [
  "Go to the call",
  "I’ve dialled",
  "Someone has answered",
  "Line dropped",
  "Finish",
]

test "without a yes, no other call, reload or passing of time removes or replaces an appointment" {
  set_time_limit(120s)
  tab = open_tab("/")
  tab.store_file("appointments/damaged", "\{".bytes)
  var files: List<Text> = ["appointments/damaged"]
  var stored = contents(tab, files)
  for start in ["Try a practice call", "New appointment"] {
    for progress in [whole_call.size, 0, 3, whole_call.size] {
      tab.click(start)
      for label in whole_call[..progress] { tab.click(label) }
      if start == "Try a practice call" and progress == whole_call.size {
        tab.click("Hang up anyway")
      }

      files.push(file_of(tab))
      stored.append(contents(tab, [file_of(tab)]))
      tab.click("Hold the Line")
      tab.click(css(".list li:first-child button.icon"))
      tab.click("Cancel")
    }
  }

  tab.close()
  wait(24h * 400)
  later = open_tab("/")
  wait(1m)
  expect stored.all(it => it is not none) and contents(later, files) == stored
  expect later.count(css(".list li")) == 8
}

fn add_appointments(tab: BrowserTab, count: Size) -> List<Text> {
  var files = List<Text>()
  for _ in 0..count {
    tab.click("Try a practice call")
    files.push(file_of(tab))
    tab.click("Hold the Line")
  }

  files
}

fn question_asked(tab: BrowserTab) -> Text { tab.texts(css("dialog :is(h2, p)")).join(" ") }

test "damaged appointments are erased after a yes, and the others are left as they were" {
  tab = open_tab("/")
  files = add_appointments(tab, 3)
  for file in files[..2] {
    whole = tab.stored_file(file)?.body else panic("it was saved")
    tab.store_file(file, whole[..whole.size - 1])
  }

  stored = contents(tab, files)
  tab.reload()
  tab.click("Erase them")
  expect question_asked(tab)
    == "Erase what couldn’t be read? 2 saved appointments will be gone for good."
  tab.click("Cancel")
  expect contents(tab, files) == stored
  expect tab.is_visible("2 saved appointments couldn’t be read.")
  tab.click("Erase them")
  tab.click("Erase")
  expect tab.count(css(".alert")) == 0
  tab.reload()
  expect tab.count(css(".alert")) == 0 and tab.texts(css(".list a")) == ["Maureen Okafor"]
  expect contents(tab, files) == [none, none, stored[2]]
  for area in TabStorageArea.all {
    expect tab.stored_keys(area).all(key => not (tab.stored(area, key) else "").contains("QQ 12"))
  }
}

type Damage = emptied | not_text | another_shape | unknown_case | breaks_a_claim

fn damaged(text: Str, damage: Damage) -> List<u8> {
  match damage {
    :emptied => []
    :not_text => concat([[u8(0xff)], text])
    :another_shape => concat(["[{text}]"])
    :unknown_case => concat([text.replace("not_dialled", "on_speaker")])
    :breaks_a_claim => concat([text.replace("not_dialled", "talking")])
  }
}

test "however an appointment is damaged, a yes erases it, and Escape doesn't" {
  tab = open_tab("/")
  files = add_appointments(tab, 2)
  text = tab.stored_file(files[1])?.text() else panic("it was saved")
  tab.store_file(files[0], damaged(text, each(Damage.all)))
  if each(false, true) { tab.reload() }
  tab.click("Erase it")
  expect question_asked(tab)
    == "Erase what couldn’t be read? 1 saved appointment will be gone for good."
  tab.press("escape")
  expect tab.stored_file(files[0]) is not none
  tab.click("Erase it")
  tab.click("Erase")
  expect contents(tab, files) == [none, text] and tab.count(css(".alert")) == 0
}

test "a yes spares what another tab has damaged or mended since she was asked" {
  tab = open_tab("/")
  files = add_appointments(tab, 3)
  whole = tab.stored_file(files[0])?.body else panic("it was saved")
  for file in files[..2] { tab.store_file(file, "\{".bytes) }
  tab.click("Erase them")
  tab.store_file(files[0], whole)
  tab.store_file(files[2], "\{".bytes)
  stored = contents(tab, files)
  tab.click("Erase")
  expect contents(tab, files) == [stored[0], none, stored[2]]
  expect tab.is_visible("1 saved appointment couldn’t be read.")
}
