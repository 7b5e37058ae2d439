// What a follow-up keeps from earlier calls. These are copies, which refer to nothing in the
// appointment that they came from. None is an `Answer` or an `Official`, so none can be corrected,
// read back or taken for consent.
import ./answer { FollowUp, Wording }

// An official of an earlier call. `position` is among that call's officials.
pub data Speaker {
  position: Size,
  name: Text,
  department: Text,
  reference: Text,
  picked_up: Moment,
}

pub type Standing = unfinished | noted | confirmed(by: Speaker)

// Who said something, and how far it could be relied on when the follow-up was made.
pub data Source { said_by: Speaker, standing: Standing }

pub data EarlierNote {
  wording: Wording,
  source: Source,
  // Its tasks and dates that were ticked before this follow-up was made.
  done: List<FollowUp> = [],
}

// A promise, a task or a date. `asked` is the question that it came from, which may have gone.
pub data EarlierReminder {
  follow_up: FollowUp,
  asked: Text,
  source: Source,
  had_different_answers: Bool,
}

// A task or a date that a follow-up has taken over.
pub data Carried { reminder: EarlierReminder, is_done: Bool = false }

// The note's tasks and dates that have been ticked, in this follow-up or one before it.
pub fn EarlierNote.ticked(self, carried: [Carried]) -> List<FollowUp> {
  @wording.follow_ups.filter(
    follow_up => @done.has(follow_up)
      or carried.any(
        it => it.is_done and it.reminder.follow_up == follow_up and it.reminder.source == @source
      )
  )
}
