// What an official said, as the adviser noted it.
import json { Json }
import time { Date }
import ./comparing { has_a_day_missing_from }
import ./question { QuestionId }

pub table UpshotKind | label: Str {
  promise            | "They promised"
  to_do              | "To do"
  diary              | "Date to note"
}

// What comes of an answer: the office's promise, the client's task, or just a date. Each is a row
// of the note.
pub data Upshot { kind: UpshotKind, what: Text = "", due: Date? = none }

pub fn Upshot.is_blank(self) -> Bool {
  claim result == (@due is none and @what.is_blank())

  @what.is_blank() and @due is none
}

// A date field gives 05/03/27 as "0027-03-05". A year of 2, 20 or 202 is one that isn't finished.
pub fn date_meant(typed: Str) -> Date? {
  date = try Date.parse(typed)
  if 21 <= date.year <= 99 { return Date.parse("20{try typed.strip_prefix("00")}") }
  if date.year >= 2000 { date } else { none }
}

// Everything that's read back together, so that a promise or a date is confirmed with its answer.
pub data Wording { text: Text = "", upshots: List<Upshot> = [] }

// Appointments are already saved under this name.
pub Wording is Json { upshots as "follow_ups" }

pub fn Wording.is_blank(self) -> Bool {
  // Other claims let off a blank note, so one that has a word or a date anywhere mustn't count.
  claim result
    == (@text.is_blank()
      and every upshot in @upshots { upshot.what.is_blank() and upshot.due is none })

  @text.is_blank() and @upshots.all(upshot => upshot.is_blank())
}

// The wording as it reads on paper, where stray spaces and empty rows don't show.
fn Wording.tidied(self) -> Wording {
  filled_in = @upshots.filter(it => not it.is_blank())
  Wording {
    text: single_spaced(@text),
    upshots: filled_in.map(it => Upshot { ..it, what: single_spaced(it.what) }),
  }
}

fn single_spaced(text: Str) -> Text { text.words().list().join(" ") }

pub fn Wording.reads_like(self, other: Wording) -> Bool {
  self == other or @tidied() == other.tidied()
}

fn Wording.days(self) -> List<Date> { @upshots.filter_map(it => it.due) }

// Whether both have dates, and not the same set of days.
pub fn Wording.clashes_with(self, other: Wording) -> Bool {
  claim result == (has_a_day_missing_from(self, other) or has_a_day_missing_from(other, self))

  (ours, theirs) = (@days(), other.days())
  if ours.is_empty() or theirs.is_empty() { return false }
  ours.any(day => not theirs.has(day)) or theirs.any(day => not ours.has(day))
}

// `by` is the position among the line's officials of the one who heard the read-back.
pub type Stage = draft | noted | correcting | confirmed(by: Size)
pub type Unconfirmed = Stage where it is not :confirmed(_)

pub data Answer {
  key id: Size,
  question: QuestionId,
  official: Size,
  wording: Wording,
  stage: Stage = :draft,
  former_wordings: List<Wording> = [],     // What it said before each correction.
  before_read_back: Unconfirmed = :noted,  // The stage that Undo goes back to.
  was_an_answer: Bool = true,              // Whether it was one when she began to correct it.
}

// Appointments are already saved under this name.
pub Answer is Json { former_wordings as "earlier" }

pub fn Answer.is_confirmed(self) -> Bool {
  claim result == (@stage is not :draft | :noted | :correcting)

  @stage is :confirmed(_)
}

// A note that has never been saved may have been cut off, however often she has opened it since.
pub fn Answer.is_an_answer(self) -> Bool {
  not @wording.is_blank() and if @stage == :correcting { @was_an_answer } else { @stage != :draft }
}

pub fn Answer.is_being_typed(self) -> Bool { @stage is :draft | :correcting }

// A note that she rubbed out before saving it has nothing to show. One that she crossed out later
// is blank too, but the sheet prints what it said.
pub fn Answer.is_blank_and_uncorrected(self) -> Bool {
  @wording.is_blank() and @former_wordings.is_empty()
}

// The page can't tell a contradiction from an addition, so any difference in wording counts.
pub fn differ(answers: [Answer]) -> Bool {
  claim result == any one in answers {
    any other in answers {
      not one.wording.is_blank()
        and not other.wording.is_blank()
        and not one.wording.reads_like(other.wording)
    }
  }

  first = answers.first_where(answer => not answer.wording.is_blank()) else return false
  answers.any(
    answer => not answer.wording.is_blank() and not answer.wording.reads_like(first.wording)
  )
}
