// What `Appointment.take_step` guarantees, spelled out apart from the code that keeps it. Each
// function looks at one step, and at how things stood before and after it.
import ./answer { Answer }
import ./answering { counts }
import ./appointment { Step }
import ./call { Call, may_ask }
import ./line { Line, Official, State }
import ./question { Question, QuestionId }

spec fn latest_official(call: Call) -> Int { call.line.officials.size - 1 }

spec fn is_begun_by_latest(call: Call, note: Answer, question: QuestionId) -> Bool {
  note.question == question and note.stage == :draft and note.official == latest_official(call)
}

// Whether this is the note in the box under the question, which is where `take_down` types.
spec fn is_in_the_box(call: Call, note: Answer, question: QuestionId) -> Bool {
  is_begun_by_latest(call, note, question) and every later in call.answers {
    later.id <= note.id or not is_begun_by_latest(call, later, question)
  }
}

// Whether she may type in this note: it's open, its question is still there, and anyone who is on
// the line said it and may be asked about it.
spec fn may_type_in(call: Call, note: Answer) -> Bool {
  note.stage is :draft | :correcting
    and call.questions.has(note.question)
    and (call.line.state != :talking
      or (note.official == latest_official(call) and may_ask(call, note.question)))
}

// A step changes only the note that it names. So a step that names none, such as dialling or
// skipping, leaves every note exactly as it was.
pub spec fn leaves_other_notes_alone(before: Call, step: Step, after: Call) -> Bool {
  every i, was in before.answers {
    after.answers.get(i) == was or match step {
      :take_down(question, _) => is_in_the_box(before, was, question)
      :reword(id, _) | :confirm(id, _) => id == i
      :save_answer(id) | :begin_correction(id) | :unconfirm(id) => id == i
      else => false
    }
  }
}

// A note's words change only when she types in it, and then they're just what she typed.
pub spec fn words_are_as_typed(before: Call, step: Step, after: Call) -> Bool {
  every i, was in before.answers {
    after.answers.get(i)?.wording == match step {
      :take_down(question, typed)
        if is_in_the_box(before, was, question) and may_ask(before, question) => typed
      :reword(id, typed) if id == i and may_type_in(before, was) => typed
      else => was.wording
    }
  }
}

// A note begins when she types in the empty box of an unlocked question, and at no other time.
pub spec fn notes_begin_as_typed(before: Call, step: Step, after: Call) -> Bool {
  count = before.answers.size
  :take_down(question, typed) = step else return after.answers.size == count
  has_begun = any note in before.answers { is_begun_by_latest(before, note, question) }

  if has_begun or not may_ask(before, question) { return after.answers.size == count }
  note = after.answers.get(count) else return false
  after.answers.size == count + 1
    and note.wording == typed
    and note.former_wordings.is_empty()
    and is_begun_by_latest(before, note, question)
}

// A note begins to count as an answer only when she saves it or has it confirmed. Opening it or
// typing in it doesn't make it count, or stop it from counting.
pub spec fn counts_only_once_saved(before: Call, step: Step, after: Call) -> Bool {
  every i, note in after.answers {
    did_count = before.answers.get(i) is some(was) and counts(was)
    counts(note) == did_count or match step {
      :save_answer(id) => id == i
      :confirm(id, _) => id == i and note.stage is :confirmed(_)
      :unconfirm(id) => id == i and before.answers.get(i)?.stage is some(:confirmed(_))
      else => false
    }
  }
}

// Whether this step reads this very note back, word for word, to someone who may hear it.
spec fn reads_back(call: Call, step: Step, note: Answer) -> Bool {
  step == :confirm(note.id, note.wording)
    and not note.wording.is_blank()
    and may_ask(call, note.question)
}

// A read-back confirms its own answer and no other, even one that has the same words. It names the
// official who heard it, and only Undo takes it back, before anyone else has picked up.
pub spec fn confirms_what_was_read_back(before: Call, step: Step, after: Call) -> Bool {
  every i, was in before.answers {
    if was.stage is :confirmed(by) {
      is_undone = step == :unconfirm(i) and by == latest_official(before)
      after.answers.get(i)
        == if is_undone { Answer { ..was, stage: was.before_read_back } } else { was }
    } else if reads_back(before, step, was) {
      after.answers.get(i)?.stage is some(:confirmed(by)) and by == latest_official(before)
    } else {
      after.answers.get(i)?.stage is not some(:confirmed(_))
    }
  }
}

spec fn after_slip_and_undo(call: Call, note: Answer) -> Call {
  var after = call
  after.confirm(note.id, note.wording)
  after.unconfirm(note.id)
  after
}

// A read-back that's undone leaves the note as finished or unfinished as it was.
pub proof fn undo_takes_back_a_slip(call: Call, id: Size) {
  claim if call.answers.get(id) is some(note) and note.stage is not :confirmed(_) {
    after_slip_and_undo(call, note).answers.get(id) is some(now)
      and now.stage == note.stage
      and counts(now) == counts(note)
  }
}

// What's struck through on the sheet is only ever what the note said when she began to correct it.
pub spec fn strikes_only_what_was_noted(before: Call, step: Step, after: Call) -> Bool {
  every i, was in before.answers {
    struck = after.answers.get(i)?.former_wordings else []
    struck == was.former_wordings
      or (step == :begin_correction(i) and struck == was.former_wordings + [was.wording])
  }
}

// The line does what she says has happened to it, if that can happen, and no other step moves it.
// Whether hanging up ends the call is left to the claims about the read-back.
pub spec fn line_follows_her(before: State, step: Step, after: State) -> Bool {
  has_someone = before is :talking | :on_hold
  is_connected = has_someone or before is :queueing | :transferring
  match step {
    :dial(_) if before is :not_dialled | :ended => after == :queueing
    :line(:dial) if not is_connected => after == :queueing
    :line(:new_person) if is_connected => after == :talking
    :line(:hold) if before == :talking => after == :on_hold
    :line(:same_person) if before == :on_hold => after == :talking
    :line(:transfer) | :transfer(_) if has_someone => after == :transferring
    :line(:drop) if is_connected => after == :dropped
    :line(:hang_up) if before != :not_dialled => after == :ended or after == before
    else => after == before
  }
}

// The six hours start again when something happens to the line, and at no other step.
pub spec fn spells_begin_with_events(before: Line, step: Step, now: Moment, after: Line) -> Bool {
  if after.state != before.state or (step == :line(:new_person) and after.state == :talking) {
    after.history.last()?.from == now
  } else {
    after.history == before.history
  }
}

// The call is under way, but nothing has happened to the line for six hours.
pub spec fn is_left_open(line: Line, now: Moment) -> Bool {
  latest = line.history.last() else return false
  line.state is not :not_dialled | :ended and now >= latest.from + 6h
}

// Whatever she presses when she comes back to such a call, its official has gone. They can't be
// asked anything, be quoted or agree to a read-back, and aren't there to come back from a hold.
pub spec fn nobody_waits_six_hours(before: Call, now: Moment, after: Call) -> Bool {
  if not is_left_open(before.line, now) { return true }
  after.line.state is :ended | :queueing
    and (every id: QuestionId { not may_ask(after, id) })
    and after.answers.size == before.answers.size
    and every i, note in after.answers { not note.is_confirmed() or before.answers.get(i) == note }
}

// The sheet quotes the officials, so each one's record changes only while they're listening, and
// then only in the part that the step is about. Any one reference can also be changed while nobody
// is talking.
pub spec fn officials_are_as_noted(before: Line, step: Step, after: Line) -> Bool {
  every i, was in before.officials {
    is_listening = before.state == :talking and i == before.officials.size - 1
    after.officials.get(i) == match step {
      :identify(name, department, reference) if is_listening => Official {
        ..was,
        name,
        department,
        reference,
      }
      :note_reference(position, reference)
        if position == i and before.state != :talking => Official { ..was, reference }
      :finish_introduction if is_listening and not was.is_introduced => Official {
        ..was,
        is_introduced: true,
        consent: :not_asked,
      }
      :record_consent(consent) if is_listening and was.is_introduced => Official { ..was, consent }
      else => was
    }
  }
}

// Whoever picks up gets a record of their own, and inherits no name, reference or consent.
pub spec fn newcomers_start_afresh(before: Line, step: Step, now: Moment, after: Line) -> Bool {
  count = before.officials.size
  has_picked_up = step == :line(:new_person) and after.state == :talking
  if not has_picked_up { return after.officials.size == count }
  newcomer = after.officials.get(count) else return false
  after.officials.size == count + 1
    and newcomer == Official { picked_up: now, department: newcomer.department }
}

// A question that she saves is a new one, unless the call already has it.
spec fn id_to_save(call: Call, question: Question) -> QuestionId {
  if call.questions.has(question.id) { question.id } else { call.next_id }
}

// A step changes or removes only the question that it names, and only saving one can add one.
pub spec fn leaves_other_questions_alone(before: Call, step: Step, after: Call) -> Bool {
  every id: QuestionId {
    after.questions.get(id) == before.questions.get(id) or match step {
      :save_question(question) => id == id_to_save(before, question)
      :redirect(named, _) => id == named and before.questions.has(id)
      :remove_question(named) => id == named and not after.questions.has(id)
      else => false
    }
  }
}

// A question is personal or essential just as she marked it, even once it's sent elsewhere. If it
// has a note, from this call or an earlier one, she can still lock it, but can't unlock it.
pub spec fn marks_are_as_ticked(before: Call, step: Step, after: Call) -> Bool {
  match step {
    :save_question(ticked) => {
      saved = after.questions.get(id_to_save(before, ticked)) else return false
      has_note = any note in before.answers { note.question == ticked.id }
      stays_locked = before.questions.get(ticked.id) is some(was)
        and was.is_personal
        and (has_note or not was.earlier_notes.is_empty())
      saved.is_essential == ticked.is_essential
        and saved.is_personal == (ticked.is_personal or stays_locked)
    }
    :redirect(id, _) => {
      (was, now) = (before.questions.get(id), after.questions.get(id))
      now?.is_personal == was?.is_personal and now?.is_essential == was?.is_essential
    }
    else => true
  }
}
