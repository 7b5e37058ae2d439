// The phone line: who is on it, what they've agreed to, and what has happened to it so far.
import json { Json }

const longest_spell = 6h

pub type Consent = not_asked | confirmed | refused

pub data Official {
  picked_up: Moment,
  name: Text = "",
  department: Text = "",
  reference: Text = "",
  is_introduced: Bool = false,
  consent: Consent = :not_asked,
}

// `on_hold` means that an official has stepped away and may come back. In a queue or a transfer,
// whoever picks up is someone new.
pub type State = not_dialled | queueing | talking | on_hold | transferring | dropped | ended

pub type Event = dial | new_person | hold | same_person | transfer | drop | hang_up

// The line was in this state from this moment until the next spell began.
pub data Spell { state: State, from: Moment }

// Returns none for an event that can't happen in this state, such as a button pressed twice.
pub table state_after(state: State, event: Event) -> State? {
  :not_dialled or :dropped or :ended | :dial                       => :queueing
  :queueing or :transferring or :on_hold or :talking | :new_person => :talking
  :talking                           | :hold                       => :on_hold
  :on_hold                           | :same_person                => :talking
  :talking or :on_hold               | :transfer                   => :transferring
  :queueing or :transferring or :on_hold or :talking | :drop       => :dropped
  :not_dialled or :ended             | _                           => none
  _                                  | :hang_up                    => :ended
  _                                  | _                           => none
}

pub type Line {
  pub readonly state: State = :not_dialled,
  // Everyone who has picked up, in order. Only the last can still be on the line.
  pub readonly officials: List<Official> = [],
  pub readonly history: List<Spell> = [],
}
  claim if @state is :talking | :on_hold { not @officials.is_empty() }
  claim every method { @officials.size >= old @officials.size }
  // Once someone else has picked up, an official's record is fixed, except for their reference.
  claim every method except [note_reference] {
    every i in 0..(old @officials.size) - 1 { @officials[i] == (old @officials)[i] }
  }
  // Only `record_consent` can give consent. The one way to get it back is for the official who
  // had it to return from a hold, which `apply` claims.
  claim every method except [record_consent, apply] { @has_consent() == old @has_consent() }
  // Nothing but a reference can be recorded of an official who isn't listening.
  claim every method except [apply, note_reference] {
    if old @state != :talking { self == old self }
  }

pub Line is Json

pub fn Line.new() -> Line {
  claim not result.has_consent()

  Line {}
}

// The official who can hear the adviser right now.
pub fn Line.official(self) -> Official? {
  if @state == :talking { @officials.last() } else { none }
}

// Whether the introduction and the consent step are both over, whichever way consent went.
pub fn Line.is_ready(self) -> Bool {
  claim result
    == (@state == :talking
      and @officials.last() is some(last)
      and last.is_introduced
      and last.consent is :confirmed | :refused)

  @official() is some(official) and official.is_introduced and official.consent != :not_asked
}

pub fn Line.has_consent(self) -> Bool {
  claim result
    == (@state == :talking
      and @officials.last() is some(last)
      and last.is_introduced
      and last.consent == :confirmed)

  @is_ready() and @official()?.consent == Consent.confirmed
}

// The moment at which the call ended by itself, if she has left it open for that long.
pub fn Line.lapsed_at(self, now: Moment) -> Moment? {
  if @state is :not_dialled | :ended { return none }
  end = (try @history.last()).from + longest_spell
  if end <= now { end } else { none }
}

// `department` is where the adviser expects a new person to be, until they say for themselves.
pub fn Line.apply(edit self, event: Event, now: Moment, department: Str = "") {
  claim @state == (state_after(old @state, event) else old @state)

  // Each new person starts with no introduction and no consent.
  claim if event == :new_person { not @is_ready() }
  claim if @has_consent() {
    @officials == old @officials and old @state is :talking | :on_hold
  }

  // After a transfer, a drop or hanging up, no event leads back to someone who had consent.
  claim if @state is :talking | :on_hold and old @state is not :talking | :on_hold {
    @officials.last()?.consent == Consent.not_asked
  }

  claim if event is :transfer | :drop | :hang_up { @state is not :talking | :on_hold }
  claim if event == :same_person and old @state == :on_hold { @officials == old @officials }

  @state = state_after(@state, event) else return
  @history.push(Spell { state: @state, from: now })
  if event == :new_person { @officials.push(Official { picked_up: now, department }) }
}

// Notes who the official says they are. This can be done bit by bit, as the adviser types.
pub fn Line.identify(edit self, name: Str, department: Str, reference: Str) {
  claim @state == old @state

  if @state != :talking { return }
  edit official = @officials[@officials.size - 1]
  official.name = name
  official.department = department
  official.reference = reference
}

// While someone is talking, only `identify` changes a reference, and only theirs.
pub fn Line.note_reference(edit self, position: Size, reference: Str) {
  claim (@state, @history, @officials.size) == old (@state, @history, @officials.size)
  claim every i, was in old @officials {
    is_noted = i == position and @state != :talking
    @officials[i] == if is_noted { Official { ..was, reference } } else { was }
  }

  if @state != :talking and position < @officials.size {
    @officials[position].reference = reference
  }
}

pub fn Line.finish_introduction(edit self) {
  claim @state == old @state

  if @official() is some(official) and not official.is_introduced {
    @officials[@officials.size - 1] = Official {
      ..official,
      is_introduced: true,
      consent: :not_asked,
    }
  }
}

pub fn Line.record_consent(edit self, consent: Consent) {
  claim @state == old @state
  claim @has_consent() == (consent == :confirmed and old @official()?.is_introduced == true)

  if @official()?.is_introduced == true { @officials[@officials.size - 1].consent = consent }
}
