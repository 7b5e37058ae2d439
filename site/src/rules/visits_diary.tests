// Makes up a run of visits, and compares each follow-up with a plain diary. The diary uses none of
// the page's own code, and writes each date as a day of January.
import json
import random
import ./answer { Upshot, UpshotKind, Wording }
import ./appointment { Appointment }
import ./carry_over { overdue_count }
import ./example
import ./helpers { agree_to, followed_up, greet, january, morning_of, say_the_same, take_steps }
import ./sheet

const no_date = 99

data Item { kind: UpshotKind, what: Text, due: Int, is_done: Bool = false }
data Note { words: Text, item: Item?, day: Int, department: Text, is_confirmed: Bool }

data Topic {
  text: Text,
  department: Text,
  is_essential: Bool,
  promised_for: Int = no_date,
  history: List<Note> = [],
}

// Each of today's notes has the position of its topic.
data Diary {
  topics: List<Topic>,
  notes: List<(Size, Note)> = [],
  items: List<Item> = [],
  compared: List<(Size, Text, Item?)> = [],  // The notes that she has said are the same.
}

fn Diary.notes_on(self, topic: Size) -> List<Note> {
  @notes.filter(it => it.0 == topic).map(it => it.1)
}

fn Diary.reads_alike(self, topic: Size) -> Bool {
  notes = @notes_on(topic)
  notes.all(it => it.words == notes[0].words and it.item == notes[0].item)
}

fn Diary.has_two_dates(self, topic: Size) -> Bool {
  Set.of(@notes_on(topic).filter_map(it => it.item?.due).filter(due => due != no_date)).size > 1
}

fn Diary.open(self, kind: UpshotKind) -> List<Item> {
  all = @items + @notes.filter_map(it => it.1.item)
  all.filter(it => it.kind == kind and not it.is_done).sorted_by(it => it.due)
}

fn Diary.next(self, today: Int) -> Diary {
  var topics = List<Topic>()
  for (at, note) in @notes.sorted_by(it => it.1.item?.due else no_date) {
    promise = note.item else continue
    if promise.kind != :promise { continue }
    topics.push(Topic {
      text: "What has happened about this promise: {promise.what}?",
      department: note.department,
      is_essential: promise.due < today,
      promised_for: promise.due,
      history: @topics[at].history + @notes_on(at),
    })
  }

  for at, topic in @topics {
    notes = @notes_on(at)
    do_agree = @reads_alike(at) or notes.all(it => @compared.has((at, it.words, it.item)))
    if do_agree and not @has_two_dates(at) and notes.any(it => it.is_confirmed) { continue }
    is_essential = topic.is_essential or topic.promised_for < today
    topics.push(Topic { ..topic, is_essential, history: topic.history + notes })
  }

  Diary { topics, items: @open(:to_do) + @open(:diary).filter(it => it.due >= today) }
}

fn Item.as_typed(self) -> Upshot {
  Upshot { kind: @kind, what: @what, due: if @due == no_date { none } else { january(@due) } }
}

fn Note.as_typed(self) -> Wording {
  Wording { text: @words, upshots: if @item is some(item) { [item.as_typed()] } else { [] } }
}

fn Diary.compare(self, it: Appointment) {
  questions = it.questions()
  expect questions.map(one => (one.text, one.department, one.is_essential))
    == @topics.map(one => (one.text, one.department, one.is_essential))
  for at, question in questions {
    expect question.earlier_notes.map(
      one => (one.wording, one.source.said_by.picked_up, one.source.standing is :confirmed(_))
    ) == @topics[at].history.map(one => (one.as_typed(), morning_of(one.day), one.is_confirmed))
  }

  for kind in UpshotKind.all {
    expect sheet.listed(it, kind).map(row => row.upshot()) == @open(kind).map(one => one.as_typed())
  }
}

const departments: List<Text> = ["Claims", "Debt", ""]

// There are few words and dates, so that answers often agree and dates often tie or fall today.
test "each follow-up agrees with a diary of the visits" {
  var rng = random.new(each(1..=40)), it = example.practice("first", morning_of(5))
  var diary = Diary {
    topics: it.questions().map(one => Topic {
      text: one.text,
      department: one.department,
      is_essential: one.is_essential,
    }),
  }

  for day in 5..25 by 5 {
    for _ in 0..rng.below(7) {
      if diary.topics.is_empty() { break }
      at = rng.below(diary.topics.size)
      due = if rng.below(4) == 0 { no_date } else { 9 + 5 * rng.below(3) + rng.below(2) }
      item = Item { kind: UpshotKind.all[rng.below(3)], what: "item {rng.below(9)}", due }
      note = Note {
        words: "reply {rng.below(2)}",
        item: if rng.below(3) > 0 { item } else { none },
        day,
        department: departments[rng.below(3)],
        is_confirmed: rng.below(3) > 0,
      }

      greet(edit it, day, "Dev", note.department, "")
      take_steps(edit it, morning_of(day), [:take_down(it.questions()[at].id, note.as_typed())])
      if note.is_confirmed { agree_to(edit it, [diary.notes.size]) }
      diary.notes.push((at, note))
      if not diary.reads_alike(at) and rng.below(3) > 0 {
        say_the_same(edit it, it.questions()[at].id)
        if diary.has_two_dates(at) { continue }
        diary.compared.append(diary.notes_on(at).map(one => (at, one.words, one.item)))
      }
    }

    for at in 0..diary.items.size {
      diary.items[at].is_done = rng.below(3) == 0
      it.tick(at, diary.items[at].is_done)
    }

    diary.compare(it)
    for today in day..=day + 5 {
      expect overdue_count(it, january(today))
        == diary.next(today).topics.count(one => one.promised_for < today)
    }

    it = json.decode<Appointment>(json.encode(followed_up(it, day + 5)))
    diary = diary.next(day + 5)
    diary.compare(it)
  }
}
