// What a follow-up takes over from the appointment before it.
import time { Date }
import ./answer { Answer, FollowUp, differ }
import ./appointment { Appointment, known_spelling }
import ./call { Call }
import ./example
import ./history { EarlierNote, EarlierReminder, Source, Speaker }
import ./line { Line }
import ./question { Question }
import ./script { or_else }
import ./sheet { Reminder }

pub fn follow_up_to(earlier: Appointment, id: Str, now: Moment, today: Date) -> Appointment {
  questions = chases(earlier, today) + unsettled(earlier, today)
  var next = earlier.followed_by(id, now, questions, tasks_and_dates(earlier, today))
  next.is_practice = example.is_practice(earlier)
  next
}

pub fn overdue_count(appointment: Appointment, today: Date) -> Size {
  sheet.reminders(appointment.call.answers, :promise).count(it => has_passed(it.follow_up, today))
}

fn has_passed(follow_up: FollowUp, today: Date) -> Bool {
  follow_up.due is some(due) and due.day_number() < today.day_number()
}

fn chases(earlier: Appointment, today: Date) -> List<Question> {
  departments = earlier.departments()
  sheet.reminders(earlier.call.answers, :promise)
    .map(promise => chase(earlier, promise, departments, today))
}

fn chase(earlier: Appointment, promise: Reminder, departments: [Text], today: Date) -> Question {
  call = earlier.call
  asked = call.questions[promise.source.question]
  words = or_else(promise.follow_up.what, asked.text)
  Question {
    text: "What has happened about this promise: {words}{if words.ends_with("?") { "" } else { "?" }}",
    department: known_spelling(
      call.line.officials[promise.source.official].department,
      departments,
    ),
    is_personal: true,
    is_essential: has_passed(promise.follow_up, today),
    facts: asked.facts,
    earlier_notes: notes_on(earlier, asked),
    chases: as_history(call, promise),
  }
}

fn unsettled(earlier: Appointment, today: Date) -> List<Question> {
  earlier.questions()
    .filter(question => not is_settled(earlier.call, question))
    .map(question => Question {
      ..question,
      is_essential: question.is_essential
        or (question.chases is some(promise) and has_passed(promise.follow_up, today)),
      earlier_notes: notes_on(earlier, question),
    })
}

fn is_settled(call: Call, question: Question) -> Bool {
  answers = call.answers_to(question.id)
  answers.any(answer => answer.is_confirmed()) and not differ(answers)
}

// A note that has been crossed out has nothing left but its struck-through wordings.
fn notes_on(earlier: Appointment, question: Question) -> List<EarlierNote> {
  older = question.earlier_notes.map(it => EarlierNote { ..it, done: it.ticked(earlier.carried) })
  newer = earlier.call.answers
    .filter(it => it.question == question.id and not it.wording.is_blank())
    .map(it => EarlierNote { wording: it.wording, source: source_of(earlier.call.line, it) })
  older + newer
}

fn tasks_and_dates(earlier: Appointment, today: Date) -> List<EarlierReminder> {
  to_come = sheet.listed(earlier, :diary).filter(it => not has_passed(it.follow_up(), today))
  (sheet.listed(earlier, :to_do) + to_come).map(it => match it {
    :earlier(reminder) => reminder
    :today(reminder) => as_history(earlier.call, reminder)
  })
}

fn as_history(call: Call, reminder: Reminder) -> EarlierReminder {
  EarlierReminder {
    follow_up: reminder.follow_up,
    asked: call.questions[reminder.source.question].text,
    source: source_of(call.line, reminder.source),
    had_different_answers: differ(call.answers_to(reminder.source.question)),
  }
}

fn source_of(line: Line, answer: Answer) -> Source {
  Source {
    said_by: speaker(line, answer.official),
    standing: match answer.stage {
      :draft | :correcting => :unfinished
      :noted => :noted
      :confirmed(by) => :confirmed(speaker(line, by))
    },
  }
}

fn speaker(line: Line, position: Size) -> Speaker {
  official = line.officials[position]
  Speaker {
    position,
    name: official.name,
    department: official.department,
    reference: official.reference,
    picked_up: official.picked_up,
  }
}
