// Which question comes next, and how the rest are grouped.
import ./answering { has_an_answer }
import ./call { Call, may_ask }
import ./question { Question, QuestionId, is_same_name }

// The questions that are waiting for one department.
pub data Group { key department: Text, questions: List<Question> }

pub data Agenda {
  is_short_of_time: Bool,
  here: List<Question>,  // These are for the department on the line, or for anyone.
  elsewhere: List<Group>,
  skipped: List<Question>,  // These would be in `here`, but she has put them off.
  answered: List<Question>,
}

pub fn is_answered(call: Call, id: QuestionId) -> Bool {
  claim result == has_an_answer(call, id)

  call.answers.any(answer => answer.question == id and answer.is_an_answer())
}

// The adviser's own order stands until time is short.
pub fn by_urgency(questions: [Question], is_short_of_time: Bool) -> List<Question> {
  claim is_permutation(result, questions)
  claim if not is_short_of_time { result == questions }
  claim if is_short_of_time { has_essentials_first(result) }

  if not is_short_of_time { return copy questions }
  questions.sorted_by(question => if question.is_essential { 0 } else { 1 })
}

pub spec fn has_essentials_first(questions: [Question]) -> Bool {
  every later in 0..questions.size {
    every earlier in 0..later {
      questions[earlier].is_essential or not questions[later].is_essential
    }
  }
}

// The departments that these questions name, each once, in the order that they first come up.
pub fn departments_of(questions: [Question]) -> List<Text> {
  claim every question in questions {
    question.department.is_empty() or any name in result { is_same_name(name, question.department) }
  }

  claim if questions.first() is some(first) and not first.department.is_empty() {
    result.first() == first.department
  }

  var names = List<Text>()
  for question in questions {
    is_new = not names.any(name => is_same_name(name, question.department))
    if is_new and not question.department.is_empty() { names.push(question.department) }
  }

  names
}

fn by_department(questions: [Question]) -> List<Group> {
  claim every question in questions {
    question.department.is_empty() or any group in result { group.questions.has(question) }
  }

  claim every group in result {
    every question in group.questions {
      questions.has(question) and question.is_for(group.department)
    }
  }

  claim if questions.first() is some(first) and not first.department.is_empty() {
    result.first() is some(group) and group.questions.has(first)
  }

  departments_of(questions).map(department => Group {
    department,
    questions: questions.filter(question => question.is_for(department)),
  })
}

pub fn Agenda.new(
  call: Call,
  questions: [Question],
  department: Str,
  skipped: [QuestionId],
  is_short_of_time: Bool,
) -> Agenda {
  claim result.is_short_of_time == is_short_of_time
  claim if is_short_of_time { has_essentials_first(result.here) }

  // Every question is listed in the part that it belongs in, and in no other.
  spec open = questions.filter(it => not is_answered(call, it.id))
  spec theirs = open.filter(it => it.is_for(department))
  claim is_permutation(result.here, theirs.filter(it => not skipped.has(it.id)))
  claim every question in result.here { question.is_for(department) }
  claim if not is_short_of_time { result.here == theirs.filter(it => not skipped.has(it.id)) }
  claim result.answered == questions.filter(it => is_answered(call, it.id))
  claim is_permutation(result.skipped, theirs.filter(it => skipped.has(it.id)))
  claim every question in open {
    question.is_for(department) or any group in result.elsewhere { group.questions.has(question) }
  }

  claim every group in result.elsewhere {
    every question in group.questions {
      open.has(question) and question.is_for(group.department) and not question.is_for(department)
    }
  }

  // The first group is the transfer that she's told to ask for.
  claim if is_short_of_time and any it in open { it.is_essential and not it.is_for(department) } {
    result.elsewhere.first() is some(group) and any it in group.questions { it.is_essential }
  }

  unanswered = questions.filter(question => not is_answered(call, question.id))
  for_them = unanswered.filter(question => question.is_for(department))
  here = for_them.filter(question => not skipped.has(question.id))
  elsewhere = unanswered.filter(question => not question.is_for(department))
  Agenda {
    is_short_of_time,
    here: by_urgency(here, is_short_of_time),
    elsewhere: by_department(by_urgency(elsewhere, is_short_of_time)),
    skipped: by_urgency(for_them.filter(question => skipped.has(question.id)), is_short_of_time),
    answered: questions.filter(question => is_answered(call, question.id)),
  }
}

pub fn Group.has_essentials(self) -> Bool { @questions.any(question => question.is_essential) }

// The department to be put through to now, because time is short and it has essential questions.
pub fn Agenda.urgent_transfer(self) -> Group? {
  claim (result is not none)
    == (@is_short_of_time and any group in @elsewhere {
      any question in group.questions { question.is_essential }
    })

  if @is_short_of_time { @elsewhere.first_where(group => group.has_essentials()) } else { none }
}

// The question to offer her now, because time is short and it's essential.
pub fn Agenda.urgent_question(self, call: Call) -> Question? {
  claim if result is some(it) {
    it.is_essential and may_ask(call, it.id) and (@here.has(it) or @skipped.has(it))
  }

  // Time never runs out in silence on an essential question that this official could be asked.
  claim (result is not none)
    == (@is_short_of_time
      and any it in @here + @skipped { it.is_essential and may_ask(call, it.id) })

  if not @is_short_of_time { return none }
  (@here + @skipped).first_where(it => it.is_essential and call.is_unlocked(it.id))
}

// When time is short, a transfer for an essential question comes before any optional one here.
pub fn Agenda.next(self, call: Call) -> Question? {
  claim if result is some(next) { may_ask(call, next.id) and @here.has(next) }
  claim if result is none and @urgent_transfer() is none {
    every question in @here { not may_ask(call, question.id) }
  }

  // No optional question is offered ahead of an essential one that could be asked instead.
  claim if has_essentials_first(@here) and result?.is_essential != true {
    every question in @here { not (question.is_essential and may_ask(call, question.id)) }
  }

  claim if result is some(next) and not next.is_essential { @urgent_transfer() is none }

  first = try @here.first_where(question => call.is_unlocked(question.id))
  if first.is_essential or @urgent_transfer() is none { first } else { none }
}
