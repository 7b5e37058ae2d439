// Where a step may leave the adviser, spelled out from the questions themselves, apart from the
// agenda and the code that moves her place.
import ./answering { has_an_answer }
import ./appointment { Appointment, Place, Step }
import ./call { Call, may_ask }
import ./question { Question, QuestionId }
import ./timer { Timer, is_short }

pub spec fn is_short_of_time(call: Call, timer: Timer?, now: Moment) -> Bool {
  running = timer else return false
  is_short(running.until - now, call.questions.count((id, _) => not has_an_answer(call, id)))
}

pub spec fn is_waiting(call: Call, skipped: [QuestionId], question: Question) -> Bool {
  not has_an_answer(call, question.id) and not skipped.has(question.id)
}

spec fn is_for_this_official(call: Call, question: Question) -> Bool {
  call.line.officials.last() is some(official) and question.is_for(official.department)
}

spec fn can_be_asked_now(call: Call, skipped: [QuestionId], question: Question) -> Bool {
  is_waiting(call, skipped, question)
    and is_for_this_official(call, question)
    and may_ask(call, question.id)
}

spec fn has_essential_here(call: Call, skipped: [QuestionId]) -> Bool {
  any _, it in call.questions { it.is_essential and can_be_asked_now(call, skipped, it) }
}

// Skipping a question with this official doesn't make it any less pressing for another.
spec fn has_essential_elsewhere(call: Call) -> Bool {
  any _, it in call.questions {
    it.is_essential and not has_an_answer(call, it.id) and not is_for_this_official(call, it)
  }
}

// When time is short, she's at an optional question only if no essential one is waiting, here or
// after a transfer. She's left without a question only if there's none to ask, or for that
// transfer.
pub spec fn is_good_place(
  place: Place,
  call: Call,
  skipped: [QuestionId],
  is_pressed: Bool,
) -> Bool {
  needs_transfer = is_pressed and has_essential_elsewhere(call)
  match place {
    :question(id) => {
      question = call.questions.get(id) else return false
      must_wait = needs_transfer or (is_pressed and has_essential_here(call, skipped))
      can_be_asked_now(call, skipped, question) and (question.is_essential or not must_wait)
    }
    :between_questions => every _, it in call.questions {
      not can_be_asked_now(call, skipped, it) or (needs_transfer and not it.is_essential)
    }
    :read_back => false
  }
}

// Whether the step asks the page what comes after this question. A consent step does, since the
// wait before it may have been long.
spec fn moves_on(call: Call, step: Step, id: QuestionId) -> Bool {
  match step {
    :skip(named) | :redirect(named, _) => named == id
    :save_answer(number) => call.answers.get(number) is some(note)
      and note.question == id
      and note.stage == :draft
      and not (note.wording.is_blank() and note.former_wordings.is_empty())
    :go_to(place) => place == :between_questions
    :record_consent(_) => not call.line.is_ready()
    else => false
  }
}

// Unless she picked her question, or was already asking it, the page has chosen well for her.
pub spec fn leads_her_well(
  before: Appointment,
  step: Step,
  now: Moment,
  after: Appointment,
) -> Bool {
  if not after.call.line.is_ready() or after.place == :read_back { return true }
  if after.place is :question(id) {
    if step == :go_to(after.place) { return true }
    if before.place == after.place and not moves_on(before.call, step, id) { return true }
  }

  is_good_place(
    after.place,
    after.call,
    after.skipped,
    is_short_of_time(after.call, after.timer, now),
  )
}

// A read-back goes on with a new official only if it's unfinished.
spec fn ends_read_back(call: Call, step: Step) -> Bool {
  match step {
    :line(:transfer | :hang_up) | :transfer(_) => true
    :line(:new_person) => every note in call.answers {
      note.stage is :confirmed(_) or note.wording.is_blank()
    }
    else => false
  }
}

// Holds, transfers, drops and typing leave her where she was. She loses a question only by moving
// on from it, or because the official who is ready for it may not be asked it.
pub spec fn keeps_her_place(before: Appointment, step: Step, after: Appointment) -> Bool {
  if step is :go_to(place) and before.call.line.is_ready() {
    return match place {
      :question(id) if not may_ask(before.call, id) => after.place != place
      :between_questions => after.place != :read_back
      else => after.place == place
    }
  }

  if step == :line(:hang_up) and after.call.line.state == :talking {
    return after.place == :read_back
  }

  match before.place {
    :question(id) => after.place == before.place
      or (after.place != :read_back
        and (moves_on(before.call, step, id)
          or (after.call.line.is_ready() and not may_ask(after.call, id))))
    :between_questions => after.place != :read_back
    :read_back => (after.place != :read_back) == ends_read_back(before.call, step)
  }
}

// After the consent step, she takes up her old question again if it's still a good one to be at.
pub spec fn resumes_her_question(
  before: Appointment,
  step: Step,
  now: Moment,
  after: Appointment,
) -> Bool {
  :question(id) = before.place else return true
  question = after.call.questions.get(id) else return true
  is_worth_asking = can_be_asked_now(after.call, after.skipped, question)
    and (question.is_essential or not is_short_of_time(after.call, after.timer, now))
  step is not :record_consent(_) or not is_worth_asking or after.place == before.place
}
