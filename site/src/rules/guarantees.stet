// What `Appointment.take_step` guarantees, spelled out apart from the code that keeps it. Each
// function looks at one step, and at how things stood before and after it.
import ./answer { Answer }
import ./appointment { Step }
import ./call { Call, may_ask }
import ./question { QuestionId }

spec fn latest_official(call: Call) -> Int { call.line.officials.size - 1 }

spec fn is_begun_by_latest(call: Call, note: Answer, question: QuestionId) -> Bool {
  note.question == question and note.stage == :draft and note.official == latest_official(call)
}

// Whether this is the note in the box under the question, which is where `take_down` types.
spec fn is_in_the_box(call: Call, note: Answer, question: QuestionId) -> Bool {
  is_begun_by_latest(call, note, question) and every later in call.answers {
    later.id <= note.id or not is_begun_by_latest(call, later, question)
  }
}

// Whether she may type in this note: it's open, and anyone who is on the line said it and may be
// asked about it.
spec fn may_type_in(call: Call, note: Answer) -> Bool {
  note.stage is :draft | :correcting
    and (call.line.state != :talking
      or (note.official == latest_official(call) and may_ask(call, note.question)))
}

// A step changes only the note that it names. So a step that names none, such as dialling or
// skipping, leaves every note exactly as it was.
pub spec fn leaves_other_notes_alone(before: Call, step: Step, after: Call) -> Bool {
  every i, was in before.answers {
    after.answers.get(i) == was or match step {
      :take_down(question, _) => is_in_the_box(before, was, question)
      :reword(id, _) | :confirm(id, _) => id == i
      :save_answer(id) | :begin_correction(id) | :unconfirm(id) => id == i
      else => false
    }
  }
}

// A note's words change only when she types in it, and then they're just what she typed.
pub spec fn words_are_as_typed(before: Call, step: Step, after: Call) -> Bool {
  every i, was in before.answers {
    after.answers.get(i)?.wording == match step {
      :take_down(question, typed)
        if is_in_the_box(before, was, question) and may_ask(before, question) => typed
      :reword(id, typed) if id == i and may_type_in(before, was) => typed
      else => was.wording
    }
  }
}

// A note begins when she types in the empty box of an unlocked question, and at no other time.
pub spec fn notes_begin_as_typed(before: Call, step: Step, after: Call) -> Bool {
  count = before.answers.size
  :take_down(question, typed) = step else return after.answers.size == count
  has_begun = any note in before.answers { is_begun_by_latest(before, note, question) }

  if has_begun or not may_ask(before, question) { return after.answers.size == count }
  note = after.answers.get(count) else return false
  after.answers.size == count + 1
    and note.wording == typed
    and note.earlier.is_empty()
    and is_begun_by_latest(before, note, question)
}

// Whether this step reads this very note back, word for word, to someone who may hear it.
spec fn reads_back(call: Call, step: Step, note: Answer) -> Bool {
  step == :confirm(note.id, note.wording)
    and not note.wording.is_blank()
    and may_ask(call, note.question)
}

// A read-back confirms its own answer and no other, even one that has the same words. It names the
// official who heard it, and only Undo takes it back, before anyone else has picked up.
pub spec fn confirms_what_was_read_back(before: Call, step: Step, after: Call) -> Bool {
  every i, was in before.answers {
    if was.stage is :confirmed(by) {
      is_undone = step == :unconfirm(i) and by == latest_official(before)
      after.answers.get(i) == if is_undone { Answer { ..was, stage: :noted } } else { was }
    } else if reads_back(before, step, was) {
      after.answers.get(i)?.stage is some(:confirmed(by)) and by == latest_official(before)
    } else {
      after.answers.get(i)?.stage is not some(:confirmed(_))
    }
  }
}

// What's struck through on the sheet is only ever what the note said when she began to correct it.
pub spec fn strikes_only_what_was_noted(before: Call, step: Step, after: Call) -> Bool {
  every i, was in before.answers {
    earlier = after.answers.get(i)?.earlier else []
    earlier == was.earlier
      or (step == :begin_correction(i) and earlier == was.earlier + [was.wording])
  }
}
