// When a question's answers differ, spelled out from the notes, apart from the code. That covers
// the rule on clashing dates, which no press can overrule, what "These say the same" must do, and
// which answer the sheet then prints.
import ./answer { Answer, Wording, differ }
import ./answering { counts }
import ./appointment { Appointment, Step }
import ./call { Call }
import ./question { QuestionId }
import ./sheet { Entry }

spec fn is_reply_to(note: Answer, id: QuestionId) -> Bool {
  note.question == id and not note.wording.is_blank()
}

// The second note has dates, but is missing a day that the first has. Their kinds don't matter.
pub spec fn has_a_day_missing_from(one: Wording, other: Wording) -> Bool {
  (any it in other.upshots { it.due is not none }) and any mine in one.upshots {
    mine.due is not none and every theirs in other.upshots { theirs.due != mine.due }
  }
}

pub spec fn were_given_different_dates(call: Call, id: QuestionId) -> Bool {
  any one in call.answers {
    any other in call.answers {
      one.question == id
        and other.question == id
        and has_a_day_missing_from(one.wording, other.wording)
    }
  }
}

// The question has two replies or more, their dates agree, and she has compared the words of each.
pub spec fn are_as_one(call: Call, id: QuestionId) -> Bool {
  compared = call.said_the_same.get(id) else return false
  if were_given_different_dates(call, id) { return false }
  call.answers.count(it => is_reply_to(it, id)) >= 2 and every note in call.answers {
    not is_reply_to(note, id) or any it in compared { it.reads_like(note.wording) }
  }
}

pub spec fn are_at_odds(call: Call, id: QuestionId) -> Bool {
  opaque
  were_given_different_dates(call, id) or (differ(call.answers_to(id)) and not are_as_one(call, id))
}

pub spec fn differ_only_in_words(call: Call, id: QuestionId) -> Bool {
  differ(call.answers_to(id)) and not were_given_different_dates(call, id)
}

pub spec fn is_on_screen(call: Call, id: QuestionId, shown: [Wording]) -> Bool {
  shown == call.answers.filter(it => is_reply_to(it, id)).map(it => it.wording)
}

// Only the two buttons change her choice, and only for their own question. One records the words
// that she was shown, and the other leaves no record at all.
pub spec fn choice_is_hers(before: Call, step: Step, after: Call) -> Bool {
  every id: QuestionId {
    choice = after.said_the_same.get(id)
    match step {
      :say_the_same(named, shown)
        if named == id and is_on_screen(before, id, shown) and differ_only_in_words(before, id) =>
          choice == shown and are_as_one(after, id)
      :say_different(named) if named == id => choice is none
      else => choice == before.said_the_same.get(id)
    }
  }
}

// The buttons are offered in the read-back, and while nobody is talking.
pub spec fn buttons_do_nothing_else(before: Appointment, step: Step, after: Appointment) -> Bool {
  if step is not :say_the_same(_, _) | :say_different(_) { return true }
  is_offered = before.place == :read_back or before.call.line.state != :talking
  after.call.answers == before.call.answers
    and after.call.line == before.call.line
    and after.call.questions == before.call.questions
    and after.skipped == before.skipped
    and (after.place == before.place or not is_offered)
}

spec fn sureness(reply: Answer) -> Int {
  if reply.stage is :confirmed(_) { 2 } else if counts(reply) { 1 } else { 0 }
}

// No reply that's left off is surer than the one that's printed, or as sure and later.
pub spec fn is_the_one_to_print(printed: Answer, call: Call, id: QuestionId) -> Bool {
  is_reply_to(printed, id) and every note in call.answers {
    not is_reply_to(note, id)
      or sureness(note) < sureness(printed)
      or (sureness(note) == sureness(printed) and note.id <= printed.id)
  }
}

// They're all the other officials who replied, once each, in the order that they picked up.
pub spec fn are_the_others(others: [Size], printed: Answer, call: Call, id: QuestionId) -> Bool {
  (every i in 1..others.size { others[i - 1] < others[i] })
    and (every position in others {
      position != printed.official
        and any note in call.answers { is_reply_to(note, id) and note.official == position }
    })
    and every note in call.answers {
      not is_reply_to(note, id) or note.official == printed.official or others.has(note.official)
    }
}

pub spec fn prints_one_answer(entry: Entry, call: Call) -> Bool {
  [printed] = entry.answers else return false
  is_the_one_to_print(printed, call, entry.question.id)
    and are_the_others(entry.also_said_by, printed, call, entry.question.id)
}
