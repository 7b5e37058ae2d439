// The record of a call. Its fields can only be changed here, and the claims below its type hold for
// every method, so no screen can break them.
import json { Json }
import ./answer { Answer, Wording, differ }
import ./comparing { are_as_one, are_at_odds, is_on_screen, were_given_different_dates }
import ./line { Consent, Event, Line }
import ./question { Question, QuestionId }

pub type Call {
  pub readonly questions: Map<QuestionId, Question> = Map(),
  pub readonly next_id: QuestionId = 1,
  pub readonly line: Line = Line(),
  pub readonly answers: List<Answer> = [],
  // The wordings that she compared, for each question whose answers she has said are the same.
  pub readonly said_the_same: Map<QuestionId, List<Wording>> = Map(),
}
  claim every id, question in @questions { question.id == id and id < @next_id }
  claim every i, answer in @answers {
    answer.id == i and answer.question < @next_id and answer.official < @line.officials.size
  }
  // Only a note that was rubbed out can outlast its question. It stays so that no id changes.
  claim every answer in @answers {
    @questions.has(answer.question) or answer.is_blank_and_uncorrected()
  }
  claim every answer in @answers {
    if answer.stage is :confirmed(by) { by < @line.officials.size }
  }

  // No answer is ever lost, or moved to another question or another official.
  claim every pub method {
    @answers.size >= old @answers.size
      and every i, was in old @answers { is_kept(was, @answers[i]) }
  }

  // A question that has an answer keeps its words, and is never made general.
  claim every pub method {
    every answer in old @answers {
      is_same_question((old @questions).get(answer.question), @questions.get(answer.question))
        or (answer.is_blank_and_uncorrected() and not @questions.has(answer.question))
    }
  }

  // So does one that has notes from an earlier call, and those never change while it's there.
  claim every pub method {
    every id, was in old @questions {
      if @questions.get(id) is some(now) {
        now.earlier_notes == was.earlier_notes
          and now.chases == was.chases
          and (was.earlier_notes.is_empty() or is_same_question(was, now))
      }
    }
  }

  // A new answer is always the current official's, to a question that wasn't locked.
  claim every pub method {
    every i in (old @answers.size)..@answers.size {
      may_ask(old self, @answers[i].question) and @answers[i].official == @line.officials.size - 1
    }
  }

  // While a personal question is locked against someone on the line, its answers can't be reworded.
  claim every pub method {
    every i, was in old @answers {
      if old @line.state == :talking and not may_ask(old self, was.question) {
        @answers[i].wording == was.wording
      }
    }
  }

  // Nothing but a read-back confirms an answer, and a confirmed answer is word for word what it
  // was.
  claim every pub method except [confirm] {
    every i, answer in @answers {
      if answer.stage is :confirmed(_) { (old @answers).get(i) == answer }
    }
  }

  // Only she says whether answers are the same.
  claim every pub method except [say_the_same, say_different] {
    identical(@said_the_same, old @said_the_same)
  }

pub Call is Json

// Once an answer has been saved, its words survive any correction.
pub spec fn is_kept(was: Answer, now: Answer) -> Bool {
  now.question == was.question
    and now.official == was.official
    and (every wording in was.former_wordings { now.former_wordings.has(wording) })
    and (was.stage is :draft | :correcting or now.wording == was.wording)
    and (not is_saved(was) or is_saved(now) or now.former_wordings.has(was.wording))
}

spec fn is_saved(answer: Answer) -> Bool {
  answer.stage == :noted or (answer.stage is :confirmed(_) and answer.before_read_back == :noted)
}

spec fn is_same_question(was: Question?, now: Question?) -> Bool {
  now?.text == was?.text and (now?.is_personal == true or was?.is_personal != true)
}

// The rule of consent, spelled out apart from the code that keeps it.
pub spec fn may_ask(call: Call, id: QuestionId) -> Bool {
  question = call.questions.get(id) else return false
  official = call.line.officials.last() else return false
  call.line.state == :talking and official.is_introduced and match official.consent {
    :confirmed => true
    :refused => not question.is_personal
    :not_asked => false
  }
}

pub fn Call.new() -> Call { Call {} }

pub fn Call.is_unlocked(self, id: QuestionId) -> Bool {
  claim result == may_ask(self, id)

  question = @questions.get(id) else return false
  if question.is_personal { @line.has_consent() } else { @line.is_ready() }
}

fn Call.has_notes_on(self, id: QuestionId) -> Bool { @answers.any(answer => answer.question == id) }

// Whether it has a note, from this call or an earlier one.
pub fn Call.has_been_asked(self, question: Question) -> Bool {
  @has_notes_on(question.id) or not question.earlier_notes.is_empty()
}

pub fn Call.answers_to(self, id: QuestionId) -> List<Answer> {
  @answers.filter(answer => answer.question == id and not answer.is_blank_and_uncorrected())
}

pub fn Call.add_question(edit self, question: Question) -> QuestionId {
  id = @next_id
  @questions[id] = Question { ..question, id }
  @next_id += 1
  id
}

pub fn Call.change_question(edit self, question: Question) {
  is_fixed = @has_been_asked(@questions.get(question.id) else return)
  edit kept = @questions[question.id]
  if not is_fixed { kept.text = question.text }
  kept.is_personal = question.is_personal or (is_fixed and kept.is_personal)
  kept.is_essential = question.is_essential
  kept.department = question.department
  kept.facts = question.facts
}

pub fn Call.may_remove(self, id: QuestionId) -> Bool { @answers_to(id).is_empty() }

pub fn Call.remove_question(edit self, id: QuestionId) {
  // It stays just if the sheet would lose a word, a date, or what a note said before a correction.
  claim @questions.has(id) == any note in old @answers {
    note.question == id and not (note.wording.is_blank() and note.former_wordings.is_empty())
  }

  if @may_remove(id) { _ = @questions.swap_remove(id) }
}

// Whatever happens to the line, even a drop in the middle of a word, every answer stays as it is.
pub fn Call.apply(edit self, event: Event, now: Moment, department: Str = "") {
  claim @answers == old @answers
  claim if event == :new_person {
    every id: QuestionId { not may_ask(self, id) }
  }

  @line.apply(event, now, department: department)
}

pub fn Call.identify(edit self, name: Str, department: Str, reference: Str) {
  @line.identify(name, department, reference)
}

pub fn Call.note_reference(edit self, position: Size, reference: Str) {
  @line.note_reference(position, reference)
}

pub fn Call.finish_introduction(edit self) { @line.finish_introduction() }

pub fn Call.record_consent(edit self, consent: Consent) { @line.record_consent(consent) }

fn Call.is_from_latest_official(self, answer: Answer) -> Bool {
  answer.official == @line.officials.size - 1
}

// The answer that the latest official has begun to give to this question.
pub fn Call.draft_for(self, id: QuestionId) -> Answer? {
  @answers.last_where(
    answer => answer.question == id and answer.stage == :draft and @is_from_latest_official(answer)
  )
}

// Takes down what the current official is saying. It's called at every key, so there's no moment
// at which an answer is on the screen and not in the record.
pub fn Call.take_down(edit self, id: QuestionId, wording: Wording) {
  claim if may_ask(old self, id) {
    any answer in @answers { answer.question == id and answer.wording == wording }
  }

  // What one official says never replaces what another said.
  claim every i, was in old @answers {
    if was.official != @line.officials.size - 1 { @answers[i] == was }
  }

  if not @is_unlocked(id) { return }
  if @draft_for(id) is some(draft) {
    @answers[draft.id].wording = wording
  } else {
    official = @line.officials.size - 1
    @answers.push(Answer { id: @answers.size, question: id, official, wording })
  }
}

// The adviser may tidy her notes while nobody is on the line. Once someone is, she may only change
// what that person said, so that a second opinion can't be typed over the first.
pub fn Call.may_reword(self, answer: Answer) -> Bool {
  not answer.is_confirmed()
    and @questions.has(answer.question)
    and (@line.state != :talking
      or (@is_from_latest_official(answer) and @is_unlocked(answer.question)))
}

pub fn Call.reword(edit self, id: Size, wording: Wording) {
  claim every i, was in old @answers {
    if @line.state == :talking and was.official != @line.officials.size - 1 { @answers[i] == was }
  }

  answer = @answers.get(id) else return
  if answer.is_being_typed() and @may_reword(answer) { @answers[id].wording = wording }
}

pub fn Call.save_answer(edit self, id: Size) {
  answer = @answers.get(id) else return
  if answer.is_being_typed() and not answer.is_blank_and_uncorrected() {
    @answers[id].stage = :noted
  }
}

pub fn Call.begin_correction(edit self, id: Size) {
  answer = @answers.get(id) else return
  if answer.stage == :correcting or not @may_reword(answer) { return }
  @answers[id] = Answer {
    ..answer,
    stage: :correcting,
    former_wordings: answer.former_wordings + [answer.wording],
    was_an_answer: answer.is_an_answer(),
  }
}

// Whether this answer could be read back right now, and still needs to be. An earlier official's
// answer can be, which is how one is rescued after a dropped call.
pub fn Call.awaits_read_back(self, answer: Answer) -> Bool {
  claim result
    == (answer.stage is not :confirmed(_)
      and not answer.wording.is_blank()
      and may_ask(self, answer.question))

  not answer.is_confirmed() and not answer.wording.is_blank() and @is_unlocked(answer.question)
}

// Records that the current official agreed with `read_out`, which is what the screen was showing.
pub fn Call.confirm(edit self, id: Size, read_out: Wording) {
  claim @answers.size == old @answers.size
  claim every i, was in old @answers {
    if i == id and was.wording == read_out and (old self).awaits_read_back(was) {
      may_ask(old self, was.question)
        and @answers[i] == Answer {
          ..was,
          stage: :confirmed(@line.officials.size - 1),
          before_read_back: was.stage,
        }
    } else {
      @answers[i] == was
    }
  }

  answer = @answers.get(id) else return
  if answer.wording == read_out and @awaits_read_back(answer) {
    by = @line.officials.size - 1
    @answers[id] = Answer { ..answer, stage: :confirmed(by), before_read_back: answer.stage }
  }
}

// A slip of the finger can be taken back, until someone else picks up.
pub fn Call.may_unconfirm(self, answer: Answer) -> Bool {
  answer.stage is :confirmed(by) and by == @line.officials.size - 1
}

pub fn Call.unconfirm(edit self, id: Size) {
  answer = @answers.get(id) else return
  if @may_unconfirm(answer) { @answers[id].stage = answer.before_read_back }
}

// What the officials said to this question, leaving out a note that has been crossed out.
pub fn Call.wordings_of(self, id: QuestionId) -> List<Wording> {
  @answers.filter(it => it.question == id and not it.wording.is_blank()).map(it => it.wording)
}

pub fn Call.has_different_dates(self, id: QuestionId) -> Bool {
  claim result == were_given_different_dates(self, id)

  notes = @answers.filter(it => it.question == id)
  notes.any(one => notes.any(other => one.wording.clashes_with(other.wording)))
}

// Her choice covers only the words that she compared, so it can't hide a later contradiction.
pub fn Call.are_the_same(self, id: QuestionId) -> Bool {
  claim result == are_as_one(self, id)
  claim if were_given_different_dates(self, id) { not result }

  compared = @said_the_same.get(id) else return false
  if @has_different_dates(id) { return false }
  said = @wordings_of(id)
  said.size > 1 and said.all(wording => compared.any(it => it.reads_like(wording)))
}

pub fn Call.has_different_answers(self, id: QuestionId) -> Bool {
  claim result == are_at_odds(self, id)
  claim if were_given_different_dates(self, id) { result }

  @has_different_dates(id) or (differ(@answers_to(id)) and not @are_the_same(id))
}

// `compared` is what the screen was showing, which another tab may have changed since.
pub fn Call.say_the_same(edit self, id: QuestionId, compared: [Wording]) {
  // A press does make them the same, if the notes are as she saw them and differ only in words.
  claim if is_on_screen(old self, id, compared) and comparing.differ_only_in_words(old self, id) {
    @said_the_same.get(id) == compared and are_as_one(self, id)
  } else {
    identical(self, old self)
  }

  if @has_different_dates(id) { return }

  // Each note reads like itself, and it takes two notes to differ.
  prove every note in @answers {
    note.question != id or note.wording.is_blank() or @wordings_of(id).has(note.wording)
  }

  prove every it in compared { it.reads_like(it) }
  prove if differ(@answers_to(id)) {
    any one in @answers {
      any other in @answers {
        one.id < other.id
          and one.question == id
          and other.question == id
          and not one.wording.is_blank()
          and not other.wording.is_blank()
      }
    }
  }

  prove if differ(@answers_to(id)) { @wordings_of(id).size > 1 }
  if compared == @wordings_of(id) and differ(@answers_to(id)) { @said_the_same[id] = compared }
}

pub fn Call.say_different(edit self, id: QuestionId) { _ = @said_the_same.swap_remove(id) }
