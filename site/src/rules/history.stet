// What a follow-up keeps from earlier calls. These are copies, which need nothing from the
// appointment that they came from. None is an `Answer` or an `Official`, so none can be corrected,
// read back or taken for consent.
import json { Json }
import ./answer { Upshot, Wording }

// An official of an earlier call. `position` is among that call's officials.
pub data Speaker {
  position: Size,
  name: Text,
  department: Text,
  reference: Text,
  picked_up: Moment,
}

pub type Standing = unfinished | noted | confirmed(by: Speaker)

// It tells a note from any other. Every copy of the note has it, and so does each of its tasks.
pub data NoteId { appointment: Text, answer: Size }

// Who said something, and how far it could be relied on when the follow-up was made.
pub data Source {
  said_by: Speaker,
  standing: Standing,
  note: NoteId? = none,  // Earlier versions of the page didn't record it.
}

pub data EarlierNote {
  wording: Wording,
  source: Source,
  // Its tasks and dates that were ticked before this follow-up was made, once for each tick.
  done: List<Upshot> = [],
}

// A promise, a task or a date. `asked` is the question that it came from, which may have gone.
pub data EarlierReminder {
  upshot: Upshot,
  asked: Text,
  source: Source,
  had_different_answers: Bool,
}

// Appointments are already saved under this name.
pub EarlierReminder is Json { upshot as "follow_up" }

// A task or a date that a follow-up has taken over.
pub data Carried { reminder: EarlierReminder, is_done: Bool = false }

// How many of the note's rows that read like this one are done, in this follow-up or before it.
fn EarlierNote.count_done(self, row: Upshot, carried: [Carried]) -> Int {
  claim 0 <= result <= @wording.upshots.count(it => it == row)

  alike = carried.filter(it => it.reminder.upshot == row and it.reminder.source == @source)
  ticks = @done.count(it => it == row) + alike.count(it => it.is_done)

  // A source with no note's id may be shared, and then any task that's open could be this note's.
  // There may even be more of those than the note has rows.
  not_open = max(0, @wording.upshots.count(it => it == row) - alike.count(it => not it.is_done))
  min(ticks, not_open)
}

// The note's rows that have been ticked, and those that haven't.
pub fn EarlierNote.split_by_tick(self, carried: [Carried]) -> (List<Upshot>, List<Upshot>) {
  claim every row: Upshot {
    had = @wording.upshots.count(it => it == row)
    gone = @count_done(row, carried)
    result.0.count(it => it == row) == gone and result.1.count(it => it == row) == had - gone
  }

  var done = List<Upshot>(), standing = List<Upshot>()
  for at, row in @wording.upshots {
    invariant every one: Upshot {
      seen = @wording.upshots[..at].count(it => it == one)
      gone = min(seen, @count_done(one, carried))
      done.count(it => it == one) == gone and standing.count(it => it == one) == seen - gone
    }

    if done.count(it => it == row) < @count_done(row, carried) {
      done.push(row)
    } else {
      standing.push(row)
    }
  }

  (done, standing)
}
