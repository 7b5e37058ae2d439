// What a follow-up takes over from the appointment before it.
import time { Date }
import ./answer { Answer, Upshot }
import ./answering { has_an_answer }
import ./appointment { Appointment }
import ./call { Call, may_ask }
import ./carrying { asks_again, is_chase_of, is_copy_of, is_promise, is_still_ahead, is_unsettled }
import ./comparing
import ./example
import ./history { EarlierNote, EarlierReminder, NoteId, Source, Speaker }
import ./line { Line }
import ./question { Question, QuestionId, known_spelling }
import ./script { or_else }
import ./sheet { Reminder }

pub fn follow_up_to(earlier: Appointment, id: Str, now: Moment, today: Date) -> Appointment {
  claim result.id == id and result.follows == earlier.id
  claim result.details == earlier.details and result.facts == earlier.facts
  claim if earlier.is_practice { result.is_practice }

  // Nothing from before counts as consent, an answer or a confirmation.
  claim result.call.answers.is_empty() and result.call.line.officials.is_empty()
  claim result.call.line.state == :not_dialled and result.timer is none
  claim every question: QuestionId {
    not may_ask(result.call, question) and not has_an_answer(result.call, question)
  }

  // Nothing that was left open is lost, and nothing else comes with it.
  claim carrying.chases_every_promise(earlier.call, result.call, today)
  claim carrying.asks_all_that_is_unsettled(earlier.call, result.call, today)
  claim carrying.asks_nothing_else(earlier.call, result.call, today)
  claim carrying.keeps_every_task(earlier, result, today)
  claim carrying.keeps_no_other_task(earlier, result, today)

  questions = chases(earlier, today) + unsettled(earlier, today)
  var next = earlier.followed_by(id, now, questions, tasks_and_dates(earlier, today))
  proof carrying.numbering_adds_nothing(questions, earlier.call, next.call, today)
  next.is_practice = example.is_practice(earlier)
  next
}

// It counts this call's promises, and the earlier ones that a follow-up would chase again.
pub fn overdue_count(appointment: Appointment, today: Date) -> Int {
  spec promised = sheet.reminders(appointment.call.answers, :promise)
  spec asked = appointment.call.questions.values()
  claim result
    == promised.count(it => carrying.is_overdue(it.upshot, today))
      + asked.count(it => carrying.is_still_to_chase(it, appointment.call, today))

  call = appointment.call
  questions = call.questions.values()
  var earlier = 0
  for at, question in questions {
    invariant earlier == questions[..at].count(it => carrying.is_still_to_chase(it, call, today))

    if is_overdue_chase(question, today) and not is_settled(call, question) { earlier += 1 }
  }

  sheet.reminders(call.answers, :promise).count(it => has_passed(it.upshot, today)) + earlier
}

fn is_overdue_chase(question: Question, today: Date) -> Bool {
  question.chases is some(promise) and has_passed(promise.upshot, today)
}

fn has_passed(upshot: Upshot, today: Date) -> Bool {
  upshot.due is some(due) and due.day_number() < today.day_number()
}

fn chases(earlier: Appointment, today: Date) -> List<Question> {
  claim every answer in earlier.call.answers {
    every promise in answer.wording.upshots {
      not is_promise(promise)
        or any it in result { is_chase_of(it, earlier.call, answer, promise, today) }
    }
  }

  claim every it in result { carrying.is_a_chase(it, earlier.call, today) }

  departments = earlier.departments()
  sheet.reminders(earlier.call.answers, :promise)
    .map(promise => chase(earlier, promise, departments, today))
}

fn chase(earlier: Appointment, promise: Reminder, departments: [Text], today: Date) -> Question {
  proved require earlier.call.answers.has(promise.answer)
  claim is_chase_of(result, earlier.call, promise.answer, promise.upshot, today)

  call = earlier.call
  asked = call.questions[promise.answer.question]
  Question {
    text: title_of_chase(promise.upshot, asked),
    department: known_spelling(
      call.line.officials[promise.answer.official].department,
      departments,
    ),
    is_personal: true,
    is_essential: has_passed(promise.upshot, today),
    facts: asked.facts,
    earlier_notes: notes_on(earlier, asked),
    chases: as_history(earlier, promise),
  }
}

fn title_of_chase(promise: Upshot, asked: Question) -> Text {
  if promise.what.is_blank() and asked.chases is not none { return asked.text }
  words = or_else(promise.what, asked.text)
  "What has happened about this promise: {words}{if words.ends_with("?") { "" } else { "?" }}"
}

fn unsettled(earlier: Appointment, today: Date) -> List<Question> {
  claim every id, was in earlier.call.questions {
    not is_unsettled(earlier.call, id)
      or any it in result { asks_again(it, earlier.call, was, today) }
  }

  claim every it in result { carrying.is_asked_again(it, earlier.call, today) }

  earlier.questions()
    .filter(question => not is_settled(earlier.call, question))
    .map(question => Question {
      ..question,
      is_essential: question.is_essential or is_overdue_chase(question, today),
      earlier_notes: notes_on(earlier, question),
    })
}

fn is_settled(call: Call, question: Question) -> Bool {
  claim result == not is_unsettled(call, question.id)
  claim if comparing.were_given_different_dates(call, question.id) { not result }

  call.answers_to(question.id).any(answer => answer.is_confirmed())
    and not call.has_different_answers(question.id)
}

// A note that has been crossed out has nothing left but its struck-through wordings.
fn notes_on(earlier: Appointment, question: Question) -> List<EarlierNote> {
  claim carrying.are_notes_on(result, earlier.call, question)

  older = question.earlier_notes.map(it => {
    (done, _) = it.split_by_tick(earlier.carried)
    EarlierNote { ..it, done }
  })

  newer = earlier.call.answers
    .filter(it => it.question == question.id and not it.wording.is_blank())
    .map(it => EarlierNote { wording: it.wording, source: source_of(earlier, it) })
  older + newer
}

fn tasks_and_dates(earlier: Appointment, today: Date) -> List<EarlierReminder> {
  claim every was in earlier.carried {
    was.is_done or not is_still_ahead(was.reminder.upshot, today) or result.has(was.reminder)
  }

  claim every answer in earlier.call.answers {
    every upshot in answer.wording.upshots {
      upshot.is_blank()
        or not is_still_ahead(upshot, today)
        or any it in result { is_copy_of(it, earlier.call, answer, upshot) }
    }
  }

  claim every it in result { carrying.is_an_open_task(it, earlier, today) }

  to_come = sheet.listed(earlier, :diary).filter(it => not has_passed(it.upshot(), today))
  (sheet.listed(earlier, :to_do) + to_come).map(it => match it {
    :earlier(reminder) => reminder
    :today(reminder) => as_history(earlier, reminder)
  })
}

fn as_history(earlier: Appointment, reminder: Reminder) -> EarlierReminder {
  proved require earlier.call.answers.has(reminder.answer)
  claim is_copy_of(result, earlier.call, reminder.answer, reminder.upshot)

  call = earlier.call
  EarlierReminder {
    upshot: reminder.upshot,
    asked: call.questions[reminder.answer.question].text,
    source: source_of(earlier, reminder.answer),
    had_different_answers: call.has_different_answers(reminder.answer.question),
  }
}

fn source_of(earlier: Appointment, answer: Answer) -> Source {
  line = earlier.call.line
  Source {
    note: NoteId { appointment: earlier.id, answer: answer.id },
    said_by: speaker(line, answer.official),
    standing: match answer.stage {
      :draft | :correcting => :unfinished
      :noted => :noted
      :confirmed(by) => :confirmed(speaker(line, by))
    },
  }
}

fn speaker(line: Line, position: Size) -> Speaker {
  official = line.officials[position]
  Speaker {
    position,
    name: official.name,
    department: official.department,
    reference: official.reference,
    picked_up: official.picked_up,
  }
}
