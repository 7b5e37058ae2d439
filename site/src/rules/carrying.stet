// What a follow-up must have, spelled out from the earlier call's own notes, apart from the code
// that makes one.
import time { Date }
import ./answer { Answer, Upshot }
import ./appointment { Appointment }
import ./call { Call }
import ./comparing { are_at_odds }
import ./history { Carried, EarlierNote, EarlierReminder, Source, Speaker }
import ./question { Question, QuestionId }

pub spec fn is_overdue(upshot: Upshot, today: Date) -> Bool {
  upshot.due is some(due) and today.day_number() - due.day_number() >= 1
}

spec fn is_official(speaker: Speaker, call: Call, position: Size) -> Bool {
  official = call.line.officials.get(position) else return false
  speaker.name == official.name
    and speaker.department == official.department
    and speaker.reference == official.reference
    and speaker.picked_up == official.picked_up
}

// It names the answer and its official, and is confirmed only if the answer was read back.
pub spec fn is_source_of(source: Source, call: Call, answer: Answer) -> Bool {
  if source.note?.answer != answer.id { return false }
  is_official(source.said_by, call, answer.official) and match source.standing {
    :confirmed(hearer) => answer.stage is :confirmed(by) and is_official(hearer, call, by)
    :noted => answer.stage == :noted
    :unfinished => answer.stage is :draft | :correcting
  }
}

// The notes are those that the question had already, and then this call's, word for word.
pub spec fn are_notes_on(notes: [EarlierNote], call: Call, question: Question) -> Bool {
  older = question.earlier_notes
  newer = call.answers.filter(it => it.question == question.id and not it.wording.is_blank())
  notes.size == older.size + newer.size
    and (every i, was in older {
      notes[i].wording == was.wording and notes[i].source == was.source
    })
    and every i, answer in newer {
      note = notes[older.size + i]
      note.wording == answer.wording and is_source_of(note.source, call, answer)
    }
}

pub spec fn is_copy_of(it: EarlierReminder, call: Call, answer: Answer, upshot: Upshot) -> Bool {
  it.upshot == upshot
    and call.questions.get(answer.question)?.text == it.asked
    and is_source_of(it.source, call, answer)
    and it.had_different_answers == are_at_odds(call, answer.question)
}

pub spec fn is_promise(upshot: Upshot) -> Bool { upshot.kind == :promise and not upshot.is_blank() }

pub spec fn is_chase_of(
  it: Question,
  call: Call,
  answer: Answer,
  promise: Upshot,
  today: Date,
) -> Bool {
  asked = call.questions.get(answer.question) else return false
  chased = it.chases else return false
  is_copy_of(chased, call, answer, promise)
    and it.is_personal
    and it.is_essential == is_overdue(promise, today)
    and it.facts == asked.facts
    and are_notes_on(it.earlier_notes, call, asked)
}

pub spec fn is_unsettled(call: Call, id: QuestionId) -> Bool {
  are_at_odds(call, id) or every answer in call.answers {
    answer.question != id or answer.stage is not :confirmed(_) or answer.is_blank_and_uncorrected()
  }
}

pub spec fn asks_again(it: Question, call: Call, was: Question, today: Date) -> Bool {
  is_pressing = was.chases is some(promise) and is_overdue(promise.upshot, today)
  it.text == was.text
    and it.department == was.department
    and it.is_personal == was.is_personal
    and it.is_essential == (was.is_essential or is_pressing)
    and it.facts == was.facts
    and it.chases == was.chases
    and are_notes_on(it.earlier_notes, call, was)
}

pub spec fn chases_every_promise(call: Call, next: Call, today: Date) -> Bool {
  every answer in call.answers {
    every promise in answer.wording.upshots {
      not is_promise(promise)
        or any _, it in next.questions { is_chase_of(it, call, answer, promise, today) }
    }
  }
}

pub spec fn asks_all_that_is_unsettled(call: Call, next: Call, today: Date) -> Bool {
  every id, was in call.questions {
    not is_unsettled(call, id) or any _, it in next.questions { asks_again(it, call, was, today) }
  }
}

pub spec fn is_a_chase(it: Question, call: Call, today: Date) -> Bool {
  any answer in call.answers {
    any promise in answer.wording.upshots {
      is_promise(promise) and is_chase_of(it, call, answer, promise, today)
    }
  }
}

pub spec fn is_asked_again(it: Question, call: Call, today: Date) -> Bool {
  any id, was in call.questions { is_unsettled(call, id) and asks_again(it, call, was, today) }
}

// So no earlier note is made up, or better confirmed than it was.
pub spec fn asks_nothing_else(call: Call, next: Call, today: Date) -> Bool {
  every _, it in next.questions {
    is_a_chase(it, call, today) or is_asked_again(it, call, today)
  }
}

// It chases a promise that's overdue, and a follow-up would ask it again.
pub spec fn is_still_to_chase(it: Question, call: Call, today: Date) -> Bool {
  it.chases is some(promise) and is_overdue(promise.upshot, today) and is_unsettled(call, it.id)
}

pub spec fn is_still_ahead(upshot: Upshot, today: Date) -> Bool {
  upshot.kind == :to_do or (upshot.kind == :diary and not is_overdue(upshot, today))
}

pub spec fn keeps_every_task(earlier: Appointment, next: Appointment, today: Date) -> Bool {
  (every was in earlier.carried {
    was.is_done or not is_still_ahead(was.reminder.upshot, today) or next.carried.has(was)
  })
    and every answer in earlier.call.answers {
      every upshot in answer.wording.upshots {
        upshot.is_blank()
          or not is_still_ahead(upshot, today)
          or any it in next.carried { is_copy_of(it.reminder, earlier.call, answer, upshot) }
      }
    }
}

// That rules out a promise, a date that has passed, and one that she has ticked.
pub spec fn is_an_open_task(it: EarlierReminder, earlier: Appointment, today: Date) -> Bool {
  is_still_ahead(it.upshot, today)
    and (earlier.carried.has(Carried { reminder: it, is_done: false })
      or any answer in earlier.call.answers {
        answer.wording.upshots.has(it.upshot) and is_copy_of(it, earlier.call, answer, it.upshot)
      })
}

pub spec fn keeps_no_other_task(earlier: Appointment, next: Appointment, today: Date) -> Bool {
  every it in next.carried {
    not it.is_done and is_an_open_task(it.reminder, earlier, today)
  }
}

// Giving the questions their new ids doesn't change where they came from.
pub proof fn numbering_adds_nothing(questions: [Question], call: Call, next: Call, today: Date) {
  require every it in questions {
    is_a_chase(it, call, today) or is_asked_again(it, call, today)
  }

  require every id, it in next.questions {
    1 <= id <= questions.size and it == Question { ..questions[id - 1], id }
  }

  claim asks_nothing_else(call, next, today)
}
