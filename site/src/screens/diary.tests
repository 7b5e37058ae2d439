// Makes up a whole call, presses the buttons for it, and compares the screens with a plain diary.
// The diary uses none of the page's own code.
import random
import test_tabs { BrowserTab, css, open_tab }
import ../rules/titles
import ./call/steps { dial_practice_call, drop_and_redial, give_consent, introduce, pick }

with test_tabs

// The first four questions of the practice call.
const questions: List<Text> = [titles.why_stopped, titles.address, titles.fit_note, titles.deadline]

const general_question = 2

// There are few replies, so that two answers often have the same words.
const replies: List<Text> = ["Yes", "No", "£50"]
const departments: List<Text> = ["Claims", "Debt", "Payments"]

data Note {
  question: Int,
  said_by: Int,
  words: Text,
  has_promise: Bool = false,
  is_saved: Bool = false,
  is_being_corrected: Bool = false,
  heard_by: Int? = none,
  struck: List<Text> = [],
}

data Diary {
  notes: List<Note> = [],
  official: Int = 0,
  has_consent: Bool = false,
  references: List<Text> = [],
  compared: List<Note> = [],  // These are as they stood when she said that they're the same.
}

fn title(official: Int) -> Text { "Person {official} in {departments[official % 3]}" }

fn Note.lines(self) -> List<Text> {
  var lines: List<Text> = [@words]
  if @has_promise { lines.push("They promised: to write") }
  lines
}

fn Note.is_finished(self) -> Bool { @is_saved or @heard_by is not none }

fn Note.is_first_draft(self) -> Bool { not @is_finished() and not @is_being_corrected }

fn Note.is_open_to(self, official: Int) -> Bool {
  @is_being_corrected and @heard_by is none and @said_by == official
}

fn Note.mark(self) -> Text {
  if @heard_by is none { "Not confirmed" } else { "Confirmed" }
}

fn Diary.may_ask(self, question: Int) -> Bool { @has_consent or question == general_question }

fn Diary.notes_on(self, question: Int) -> List<Note> {
  @notes.filter(it => it.question == question)
}

fn Diary.are_the_same(self, question: Int) -> Bool {
  notes = @notes_on(question)
  notes.size > 1
    and notes.all(
      note => @compared.any(it => it.question == question and it.lines() == note.lines())
    )
}

fn Diary.are_different(self, question: Int) -> Bool {
  notes = @notes_on(question)
  notes.any(it => it.lines() != notes[0].lines()) and not @are_the_same(question)
}

fn Diary.greet(edit self, tab: BrowserTab, has_consent: Bool) {
  @official += 1
  @has_consent = has_consent
  expect tab.value("Their name") == "" and tab.value("Call reference, if any") == ""
  tab.type("Call reference, if any", "R{@official}")
  @references.push("R{@official}")
  introduce(tab, "Person {@official}", departments[@official % 3])
  expect tab.count(css(".item:enabled")) == 0 and not tab.is_visible("What they said")
  if has_consent { give_consent(tab) } else { tab.click("Go on without consent") }
}

type Parting = transfer | takeover | hold | drop | hang_up

fn Diary.note_reference(edit self, tab: BrowserTab, choice: Int) {
  at = choice % @references.size
  field = "Reference from {title(at + 1)}"
  expect tab.value(field) == @references[at]
  tab.type(field, "L{choice}")
  @references[at] = "L{choice}"
}

// If there's a wait, she changes a reference during it.
fn Diary.reach_someone_new(edit self, tab: BrowserTab, parting: Parting, choice: Int) {
  match parting {
    :transfer => for label in ["Transfer", "Not sure"] { tab.click(label) }
    :takeover => {
      for label in ["Transfer", "Someone new is already on"] { tab.click(label) }
      return
    }
    :hold => tab.click("On hold")
    :drop => drop_and_redial(tab)
    :hang_up => {
      tab.click("On hold")
      tab.click("Finish")
      if tab.is_visible("Hang up anyway") { tab.click("Hang up anyway") }
      for label in ["Call", "I’ve dialled"] { tab.click(label) }
    }
  }

  @note_reference(tab, choice)
  tab.click(if parting == :hold { "It’s someone new" } else { "Someone has answered" })
}

type Ending = save | skip | leave | promise

fn Diary.take_down(edit self, tab: BrowserTab, question: Int, words: Str, ending: Ending) {
  if not @may_ask(question) { return }
  pick(tab, questions[question])
  begun = @notes.find_last_where(
    it => it.question == question and it.said_by == @official and it.is_first_draft()
  )
  if begun is none {
    @notes.push(Note { question, said_by: @official, words: "" })
  }

  edit note = @notes[begun else @notes.size - 1]
  expect tab.value("What they said") == note.words
  tab.type("What they said", words)
  note.words = words
  match ending {
    :save => {
      tab.click("Save answer")
      note.is_saved = true
    }
    :skip => tab.click(if tab.is_visible("Move on") { "Move on" } else { "Skip for now" })
    :promise if not note.has_promise => {
      tab.click(css(".asking > form button", text: "They promised"))
      tab.type(css(".asking > form [placeholder]"), "to write")
      note.has_promise = true
    }
    else => {}
  }
}

type Verdict = agree | correct | half_correct

// Goes to the read-back, if there's anything to read, and deals with one of the notes there.
fn Diary.read_back(edit self, tab: BrowserTab, choice: Int, verdict: Verdict, words: Str) {
  if not @notes.any(it => @may_ask(it.question) and it.heard_by is none) { return }
  if not tab.is_visible("Read the answers back") { tab.click("Finish") }
  var cards = List<(Int, Text)>(), groups = 0
  for question in 0..questions.size {
    if not @may_ask(question) or @notes_on(question).is_empty() { continue }
    groups += 1
    var row = 0
    for at, note in @notes {
      if note.question != question { continue }
      row += 1
      card = ".read-back > div:nth-of-type({groups}) li:nth-child({row})"
      lines = if note.is_open_to(@official) { [] } else { note.lines() }
      expect tab.texts(css("{card} :is(.source > :first-child, .words)"))
        == ["{title(note.said_by)} said"] + lines
      cards.push((at, card))
    }
  }

  expect tab.count(css(".read-back .answer")) == cards.size
  (at, card) = cards[choice % cards.size]
  official = @official
  @notes[at].hear(tab, card, official, verdict, words)
}

fn Note.hear(edit self, tab: BrowserTab, card: Str, official: Int, verdict: Verdict, words: Str) {
  buttons = "{card} button"
  if @heard_by is some(hearer) {
    expect tab.texts(css(buttons)).join("") == if hearer == official { "Undo" } else { "" }
    if hearer != official { return }
    tab.click(css(buttons))
    @heard_by = none
  } else if verdict == :agree and not @is_open_to(official) {
    tab.click(css(buttons, text: "Read back, and they agree"))
    @heard_by = official
  } else if @said_by == official {
    if not @is_being_corrected {
      tab.click(css(buttons, text: "Correct it"))
      @struck.push(@lines().join(" · "))
    }

    tab.type(css("{card} textarea"), words)
    @words = words
    @is_being_corrected = verdict == :half_correct
    if not @is_being_corrected {
      tab.click(css(buttons, text: "Save note"))
      @is_saved = true
    }
  } else {
    expect tab.texts(css(buttons)) == ["Read back, and they agree", "They say something different"]
  }
}

// During a hold, she presses one of the buttons that say whether a question's answers are the same.
fn Diary.compare_notes(edit self, tab: BrowserTab, choice: Int) {
  var offers = List<(Int, Text)>()
  for question in 0..questions.size {
    if @are_different(question) { offers.push((question, "These say the same")) }
    if @are_the_same(question) { offers.push((question, "They’re different after all")) }
  }

  tab.click("On hold")
  expect tab.texts(css(".notes :is(h3:has(+ button), h3 + button)"))
    == offers.flat_map(it => [questions[it.0], it.1])
  if not offers.is_empty() {
    question = offers[choice % offers.size].0
    row = tab.texts(css(".notes h3")).find(questions[question]) else panic("it's listed")
    tab.click(css(".notes > div:nth-of-type({row + 1}) h3 + button"))
    was_different = @are_different(question)
    @compared.retain(it => it.question != question)
    if was_different { @compared.append(@notes_on(question)) }
  }

  tab.click("Person {@official} is back")
}

fn Note.as_printed(self) -> List<Text> {
  var lines = @lines(), seen: List<Text> = [@lines().join(" · ")]
  for words in @struck {
    if not seen.has(words) { lines.push(words) }
    seen.push(words)
  }

  var source = "From {title(@said_by)}."
  if @heard_by is some(hearer) and hearer != @said_by {
    source.add(" Read back to {title(hearer)}.")
  }

  if @heard_by is none and (@is_being_corrected or not @is_saved) {
    source.add(" Our note may be unfinished.")
  }

  lines + [source, @mark()]
}

fn Diary.compare_with_sheet(self, sheet: BrowserTab) {
  var asked = List<Text>(), unanswered = List<Text>()
  for number, question in questions {
    notes = @notes_on(number)
    if not notes.any(it => it.is_finished()) { unanswered.push(question) }
    if notes.is_empty() { continue }
    asked.push(question)
    if @are_different(number) { asked.push(different_answers) }
    if not @are_the_same(number) {
      for note in notes { asked.append(note.as_printed()) }
      continue
    }

    best = notes.sorted_by(it => (it.heard_by is not none, it.is_finished()))[notes.size - 1]
    asked.append(best.as_printed())
    for official in 1..=@official {
      if official != best.said_by and notes.any(it => it.said_by == official) {
        asked.push("{title(official)} said the same.")
      }
    }
  }

  expect sheet.texts(css(".entry :is(h3, .differ, .words, s, .source, .mark, .same)")) == asked
  still_to_ask = sheet.texts(css(".still-to-ask li"))
  expect questions.filter(it => still_to_ask.any(line => line.starts_with(it))) == unanswered

  var promises = List<Text>()
  for note in @notes {
    if not note.has_promise { continue }
    promises.push("From {title(note.said_by)}, on “{questions[note.question]}”")
    if @are_different(note.question) {
      promises.push("We had different answers to this question. See below.")
    }

    promises.push(note.mark())
  }

  expect sheet.texts(css(".promise :is(.what ~ small, .mark)")) == promises
  people = sheet.texts(css(".officials li"))
  expect people.size == @official
  for at, line in people {
    expect line.starts_with("{title(at + 1)}, ") and line.ends_with(" Reference: {@references[at]}")
  }
}

const different_answers =
  "We had different answers. If they disagree, ask the office to say in writing which is right."

test "the screens agree with a diary of a call that's led from two tabs" {
  set_time_limit(120s)
  var rng = random.new(each(1..=4)), diary = Diary {}
  first = dial_practice_call()
  first.click("Someone has answered")
  diary.greet(first, true)
  tabs = [first, open_tab(first.address())]
  sheet = open_tab(first.address())
  sheet.click("Take-home sheet")
  for _ in 0..30 {
    tab = tabs[rng.below(2)]
    words = replies[rng.below(3)]
    match rng.below(14) {
      0..=4 => diary.take_down(tab, rng.below(4), words, Ending.all[rng.below(4)])
      5..=7 => diary.read_back(tab, rng.below(100), :agree, words)
      8 => diary.read_back(tab, rng.below(100), :correct, words)
      9..=10 => diary.read_back(tab, rng.below(100), :half_correct, words)
      11 => {
        tab.click("On hold")
        diary.note_reference(tab, rng.below(100))
        tab.reload()
        tab.click("Person {diary.official} is back")
      }
      else => {
        diary.reach_someone_new(tab, Parting.all[rng.below(5)], rng.below(100))
        diary.greet(tab, rng.below(3) > 0)
      }
    }

    expect tab.count(css(".item:enabled")) == if diary.has_consent { 6 } else { 1 }
    diary.compare_with_sheet(sheet)
  }
}

// She keeps to two questions, so that their answers are often compared and then added to.
test "the screens agree with a diary of a call in which answers are said to be the same" {
  set_time_limit(120s)
  var rng = random.new(each(1..=3)), diary = Diary {}
  first = dial_practice_call()
  first.click("Someone has answered")
  diary.greet(first, true)
  tabs = [first, open_tab(first.address())]
  sheet = open_tab(first.address())
  sheet.click("Take-home sheet")
  for _ in 0..30 {
    tab = tabs[rng.below(2)]
    words = replies[rng.below(3)]
    match rng.below(12) {
      0..=3 => diary.take_down(tab, 1 + rng.below(2), words, Ending.all[rng.below(4)])
      4..=6 => diary.compare_notes(tab, rng.below(100))
      7..=9 => diary.read_back(tab, rng.below(100), Verdict.all[rng.below(3)], words)
      else => {
        diary.reach_someone_new(tab, Parting.all[rng.below(5)], rng.below(100))
        diary.greet(tab, rng.below(3) > 0)
      }
    }

    diary.compare_with_sheet(sheet)
  }
}
