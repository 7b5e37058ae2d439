// What goes on the take-home sheet.
import ./agenda { has_essentials_first }
import ./answer { Answer, Upshot, UpshotKind, Wording }
import ./appointment { Appointment }
import ./call { Call }
import ./comparing { are_as_one, prints_one_answer }
import ./history { Carried, EarlierNote, EarlierReminder }
import ./question { Question }

// A question, and every answer that it was given. If she has said that they're the same, it has
// just one of them, and the positions of the other officials who answered.
pub data Entry { question: Question, answers: List<Answer>, also_said_by: List<Size> = [] }

// A promise, a task or a date, with the answer that it came from.
pub data Reminder { upshot: Upshot, answer: Answer }

// A row of one of the sheet's lists.
pub type Listed = earlier(EarlierReminder) | today(Reminder)

pub fn Listed.upshot(self) -> Upshot {
  match self {
    :earlier(reminder) => reminder.upshot
    :today(reminder) => reminder.upshot
  }
}

pub fn entries(appointment: Appointment) -> List<Entry> {
  // Every answer is on the sheet under its own question, unless she has said that they're the same.
  claim every answer in appointment.call.answers {
    (answer.wording.is_blank() and answer.former_wordings.is_empty()) or any entry in result {
      entry.question.id == answer.question
        and (entry.answers.has(answer) or are_as_one(appointment.call, answer.question))
    }
  }

  // The sheet has nothing but the call's own answers, so none is confirmed here and not there.
  claim every entry in result {
    every answer in entry.answers {
      appointment.call.answers.has(answer) and answer.question == entry.question.id
    }
  }

  // Nothing that an official said is left off, unless she has compared those very words.
  claim every answer in appointment.call.answers {
    answer.wording.is_blank()
      or (any entry in result { entry.answers.has(answer) })
      or (appointment.call.said_the_same.get(answer.question) is some(compared)
        and any it in compared { it.reads_like(answer.wording) })
  }

  // A client who was given two deadlines is shown both, whatever has been pressed.
  claim every answer in appointment.call.answers {
    answer.wording.is_blank()
      or not comparing.were_given_different_dates(appointment.call, answer.question)
      or any entry in result { entry.answers.has(answer) and entry.also_said_by.is_empty() }
  }

  // An entry has the question's own words, and its answers once each, in the order they were given.
  claim every entry in result {
    appointment.call.questions.get(entry.question.id) == entry.question
      and if are_as_one(appointment.call, entry.question.id) {
        prints_one_answer(entry, appointment.call)
      } else {
        entry.also_said_by.is_empty()
          and entry.answers == appointment.call.answers.filter(
            it => it.question == entry.question.id and not it.is_blank_and_uncorrected()
          )
      }
  }

  appointment.questions()
    .map(question => entry_for(appointment.call, question))
    .filter(entry => not entry.answers.is_empty())
}

fn entry_for(call: Call, question: Question) -> Entry {
  claim result.question == question
  claim if are_as_one(call, question.id) {
    prints_one_answer(result, call) and every it in result.answers { call.answers.has(it) }
  } else {
    result.also_said_by.is_empty() and result.answers == call.answers_to(question.id)
  }

  if not call.are_the_same(question.id) {
    return Entry { question, answers: call.answers_to(question.id) }
  }

  said = call.answers.filter(it => it.question == question.id and not it.wording.is_blank())
  printed = said.last_where(it => it.is_confirmed())
    else said.last_where(it => it.is_an_answer())
    else said[said.size - 1]
  positions = List.filled_by(call.line.officials.size, position => Size(position))
  also_said_by =
    positions.filter(at => at != printed.official and said.any(it => it.official == at))

  // No official is missed, and the notes are still in the order that they were taken.
  prove every it in said { positions[it.official] == it.official }
  prove every i in 0..said.size {
    every j in 0..i { said[j].id < said[i].id }
  }

  prove comparing.are_the_others(also_said_by, printed, call, question.id)
  Entry { question, answers: [printed], also_said_by }
}

pub fn still_to_ask(appointment: Appointment) -> List<Question> {
  // It lists each question that has no answer, once, with the essential ones first.
  claim is_permutation(
    result,
    appointment.call.questions.values()
      .filter(it => not agenda.is_answered(appointment.call, it.id)),
  )
  claim has_essentials_first(result)

  // No question drops off the sheet: one that isn't listed here has words under "What we asked".
  claim every id, question in appointment.call.questions {
    result.has(question) or any answer in appointment.call.answers {
      answer.question == id and not answer.wording.is_blank()
    }
  }

  agenda.by_urgency(
    appointment.questions()
      .filter(question => not agenda.is_answered(appointment.call, question.id)),
    true,
  )
}

pub fn reminders(answers: [Answer], kind: UpshotKind) -> List<Reminder> {
  claim every reminder in result {
    answers.has(reminder.answer) and reminder.answer.wording.upshots.has(reminder.upshot)
  }

  claim every answer in answers {
    every upshot in answer.wording.upshots {
      upshot.kind != kind or upshot.is_blank() or result.has(Reminder { upshot, answer })
    }
  }

  // A promise is never listed as the client's own task, or the other way round.
  claim every reminder in result {
    reminder.upshot.kind == kind and not reminder.upshot.is_blank()
  }

  claim every i in 1..result.size {
    if result[i].upshot.due is some(later) {
      result[i - 1].upshot.due is some(sooner) and sooner.day_number() <= later.day_number()
    }
  }

  answers
    .flat_map(answer => answer.wording.upshots.map(upshot => Reminder { upshot, answer }))
    .filter(reminder => reminder.upshot.kind == kind and not reminder.upshot.is_blank())
    .sorted_by(reminder => soonest_first(reminder.upshot))
}

// Those that were carried and aren't done join today's, and come first on a tie.
pub fn listed(appointment: Appointment, kind: UpshotKind) -> List<Listed> {
  // A carried one is on the sheet just until it's ticked, and none of today's is crowded out.
  claim every it in appointment.carried {
    it.is_done or it.reminder.upshot.kind != kind or result.has(:earlier(it.reminder))
  }

  claim every answer in appointment.call.answers {
    every upshot in answer.wording.upshots {
      upshot.kind != kind or upshot.is_blank() or result.has(:today(Reminder { upshot, answer }))
    }
  }

  claim every row in result {
    row.upshot().kind == kind and match row {
      :earlier(reminder) => appointment.carried.has(Carried { reminder, is_done: false })
      :today(reminder) => appointment.call.answers.has(reminder.answer)
        and reminder.answer.wording.upshots.has(reminder.upshot)
        and not reminder.upshot.is_blank()
    }
  }

  claim every i in 1..result.size {
    if result[i].upshot().due is some(later) {
      result[i - 1].upshot().due is some(sooner) and sooner.day_number() <= later.day_number()
    }
  }

  open = appointment.carried.filter(it => it.reminder.upshot.kind == kind and not it.is_done)
  earlier = open.map(it => Listed.earlier(it.reminder))
  today = reminders(appointment.call.answers, kind).map(it => Listed.today(it))
  (earlier + today).sorted_by(it => soonest_first(it.upshot()))
}

// A sort key, by which one with no date comes last.
fn soonest_first(upshot: Upshot) -> Int {
  if upshot.due is some(due) { due.day_number() } else { Int.max_value() }
}

// What's printed of an earlier note. A task or a date that's done has left the sheet, even here.
pub fn still_standing(note: EarlierNote, carried: [Carried]) -> Wording {
  // A task that she hasn't ticked is never left out of its note, whatever else has been ticked.
  claim every it in carried {
    it.is_done
      or it.reminder.source != note.source
      or not note.wording.upshots.has(it.reminder.upshot)
      or result.upshots.has(it.reminder.upshot)
  }

  // Each tick takes out one row of its own note, unless a task that's still open could be that row.
  claim result.text == note.wording.text
  claim every row: Upshot {
    had = note.wording.upshots.count(it => it == row)
    own = carried.filter(it => it.reminder.upshot == row and it.reminder.source == note.source)
    unticked = had - note.done.count(it => it == row) - own.count(it => it.is_done)
    result.upshots.count(it => it == row)
      == max(unticked, min(had, own.count(it => not it.is_done)))
  }

  (_, standing) = note.split_by_tick(carried)
  Wording { ..note.wording, upshots: standing }
}

// What an answer said before it was corrected, leaving out a correction that changed nothing.
pub fn superseded(answer: Answer) -> List<Wording> {
  claim every wording in answer.former_wordings {
    wording.reads_like(answer.wording) or wording.is_blank() or result.has(wording)
  }

  claim every wording in result {
    answer.former_wordings.has(wording) and not wording.reads_like(answer.wording)
  }

  var found = List<Wording>()
  for wording in answer.former_wordings {
    if not wording.reads_like(answer.wording)
        and not wording.is_blank()
        and not found.has(wording) {
      found.push(wording)
    }
  }

  found
}
