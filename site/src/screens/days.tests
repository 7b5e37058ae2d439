// The days on the sheet of an appointment that's rung more than once.
import test_tabs { BrowserTab, css }
import ./call/steps { add_row, agree, answer, meet, pick, talking_to_dev }
import ./visits { clock_on, days_later, dial }

with test_tabs
with Clock = clock_on(8, after: 1h)

fn date_on_sheet(tab: BrowserTab) -> Text { tab.texts(css(".paper dd"))[1] }

test "dialling on a later day doesn't redate an answer" {
  set_time_limit(120s)
  deadline = "What is the deadline for challenging the decision?"
  first = talking_to_dev()
  pick(first, deadline)
  add_row(first, "To do", "appeal", "")
  answer(first, "You have 14 days from today")
  first.click("Finish")
  agree(first, "You have 14 days from today")
  first.click("Hang up")
  on_the_day = first.texts(css(".paper"))

  tab = days_later(first, 7)
  tab.click("Maureen Okafor")
  dial(tab, 30)
  for label in ["Finish", "Hang up anyway"] { tab.click(label) }
  expect date_on_sheet(tab) == "8 January 2027" and tab.texts(css(".paper")) == on_the_day

  dial(tab, 30)
  meet(tab, "Sam", "Claims")
  answer(tab, "A missed form")
  for label in ["Finish", "Hang up", "Hang up anyway"] { tab.click(label) }
  expect date_on_sheet(tab) == "8 January 2027 and 15 January 2027"
  expect tab.texts(css(".to_do :is(.what, .what ~ small, .mark)"))
    == ["appeal", "From Dev in Claims on 8 January 2027, on “{deadline}”", "Confirmed"]
  expect tab.texts(css(".entry :is(.words:first-child, .source, .mark)")) == [
    "A missed form", "From Sam in Claims on 15 January 2027.", "Not confirmed",
    "You have 14 days from today", "From Dev in Claims on 8 January 2027.", "Confirmed",
  ]
}
