// One client's appointment: the details, the call, the clock, and the adviser's place in it.
import json { Json }
import ./agenda { Agenda }
import ./answer { Answer, Wording }
import ./answering { has_an_answer }
import ./call { Call, is_kept, may_ask }
import ./comparing
import ./guarantees
import ./history { Carried, EarlierReminder }
import ./leading { is_good_place, is_short_of_time, is_waiting }
import ./line { Consent, Event, Line }
import ./question { Fact, Question, QuestionId, add_fact, is_same_name, known_spelling }
import ./timer { Minutes, Pace, Timer, minutes_to_offer }

part undo

pub data Details {
  client: Text = "",
  adviser: Text = "",
  venue: Text = "",
  office: Text = "",
  phone: Text = "",
}

pub type Place = between_questions | question(QuestionId) | read_back

// Everything that the adviser can do to the call.
pub type Step =
  | save_question(Question)
  | remove_question(QuestionId)
  | dial(minutes_typed: Minutes?)
  | extend(Minutes)
  | line(Event)
  | transfer(department: Text)
  | identify(name: Text, department: Text, reference: Text)
  | note_reference(official: Size, reference: Text)
  | finish_introduction
  | record_consent(Consent)
  | go_to(Place)
  | skip(QuestionId)
  | redirect(QuestionId, department: Text)
  | take_down(QuestionId, Wording)
  | reword(Size, Wording)
  | save_answer(Size)
  | begin_correction(Size)
  | confirm(Size, read_out: Wording)
  | unconfirm(Size)
  | say_the_same(QuestionId, compared: List<Wording>)
  | say_different(QuestionId)

pub type Appointment {
  pub readonly id: Text,
  pub readonly created: Moment,
  pub readonly copy_of: Text? = none,  // The id of the appointment that this is another version of.
  pub readonly follows: Text? = none,  // The id of the one that it follows up, which may have gone.
  pub is_practice: Bool = false,
  pub details: Details,
  pub facts: List<Fact>,
  pub readonly fact_gaps: List<Size> = [],  // Where removed facts were. See undo.stet.
  pub order: List<QuestionId> = [],         // A question that isn't listed goes last.
  pub readonly call: Call = Call(),
  pub readonly timer: Timer? = none,
  pub readonly place: Place = :between_questions,
  pub readonly skipped: List<QuestionId> = [],  // These were put off with the current official.
  pub readonly heading_for: Text = "",          // The department that a transfer was asked for.
  pub readonly carried: List<Carried> = [],
}
  // No step loses an answer.
  claim every pub method {
    @call.answers.size >= old @call.answers.size
      and every i, was in old @call.answers { is_kept(was, @call.answers[i]) }
  }

  // The call changes only by a step, so what `take_step` claims can't be gone around.
  claim every pub method except [take_step] {
    identical(@call, old @call) and (@place, @timer, @skipped) == old (@place, @timer, @skipped)
  }

  // A carried task or date stays just as it came, until she ticks it.
  claim every pub method except [tick] { @carried == old @carried }

pub Appointment is Json

pub fn Appointment.new(id: Str, created: Moment, details: Details, facts: [Fact]) -> Appointment {
  Appointment { id, created, details, facts }
}

// All the versions of an appointment have the same first id.
pub fn Appointment.first_id(self) -> Text { @copy_of else @id }

pub fn Appointment.copied_as(self, id: Str) -> Appointment {
  claim identical(result.call, @call) and result.id == id

  Appointment { ..self, id, copy_of: @first_id() }
}

// carry_over.stet chooses the questions, the tasks and the dates.
pub fn Appointment.followed_by(
  self,
  id: Str,
  created: Moment,
  questions: [Question],
  reminders: [EarlierReminder],
) -> Appointment {
  claim result.id == id and result.follows == @id
  claim result.details == @details and result.facts == @facts and result.timer is none
  claim result.carried == reminders.map(reminder => Carried { reminder, is_done: false })
  claim result.call.answers.is_empty() and result.call.line == Line()
  claim result.call.questions.size == questions.size
  claim every i, question in questions {
    result.call.questions.get(i + 1) == Question { ..question, id: i + 1 }
  }

  claim every number, _ in result.call.questions { 1 <= number <= questions.size }

  var call = Call()
  for at, question in questions {
    invariant call.next_id == at + 1 and call.questions.size == at
    invariant every i in 0..at {
      call.questions.get(i + 1) == Question { ..questions[i], id: i + 1 }
    }

    _ = call.add_question(question)
  }

  carried = reminders.map(reminder => Carried { reminder })
  Appointment { id, created, follows: @id, details: @details, facts: @facts, call, carried }
}

pub fn Appointment.tick(edit self, position: Size, is_done: Bool) {
  claim @carried.size == old @carried.size
  claim every i, was in old @carried {
    @carried[i] == if i == position { Carried { ..was, is_done } } else { was }
  }

  if position < @carried.size { @carried[position].is_done = is_done }
}

pub fn Appointment.questions(self) -> List<Question> {
  claim is_permutation(result, @call.questions.values())

  @call.questions.values().sorted_by(it => (@order.find(it.id) else @order.size, it.id))
}

pub fn Appointment.departments(self) -> List<Text> { agenda.departments_of(@questions()) }

// The department that the adviser is speaking to, or expects to be next.
pub fn Appointment.department(self) -> Text {
  if @call.line.state is :talking | :on_hold {
    @call.line.officials.last()?.department else ""
  } else {
    @heading_for
  }
}

pub fn Appointment.departments_elsewhere(self) -> List<Text> {
  @departments().filter(name => not is_same_name(name, @department()))
}

pub fn Appointment.unanswered_count(self) -> Size {
  @call.questions.count((id, _) => not agenda.is_answered(@call, id))
}

pub fn Appointment.pace(self, now: Moment) -> Pace {
  claim (result != :steady) == is_short_of_time(@call, @timer, now)

  running = @timer else return :steady
  timer.pace(running.left(now), @unanswered_count())
}

pub fn Appointment.agenda(self, pace: Pace) -> Agenda {
  claim result.is_short_of_time == (pace != :steady)
  claim if pace != :steady { agenda.has_essentials_first(result.here) }
  claim every it in result.here {
    @call.questions.get(it.id) == it
      and is_waiting(@call, @skipped, it)
      and it.is_for(@department())
  }

  claim every _, it in @call.questions {
    if is_waiting(@call, @skipped, it) and it.is_for(@department()) { result.here.has(it) }
  }

  claim every _, it in @call.questions {
    if has_an_answer(@call, it.id) {
      result.answered.has(it)
    } else if it.is_for(@department()) {
      not @skipped.has(it.id) or result.skipped.has(it)
    } else {
      any group in result.elsewhere { group.questions.has(it) }
    }
  }

  claim if result.urgent_transfer() is not none {
    result.elsewhere.first() is some(group) and any it in group.questions { it.is_essential }
  }

  claim (result.urgent_transfer() is not none)
    == (pace != :steady and any _, it in @call.questions {
      it.is_essential and not has_an_answer(@call, it.id) and not it.is_for(@department())
    })

  Agenda(@call, @questions(), @department(), @skipped, pace != :steady)
}

pub fn Appointment.current_question(self) -> Question? {
  if @place is :question(id) { @call.questions.get(id) } else { none }
}

pub fn Appointment.to_read_back(self) -> List<Answer> {
  @call.answers.filter(answer => @call.awaits_read_back(answer))
}

pub fn Appointment.needs_read_back_prompt(self) -> Bool {
  @place != :read_back and not @to_read_back().is_empty()
}

pub fn Appointment.unconfirmed_count(self) -> Size {
  // It decides whether she's warned before she hangs up.
  claim (result == 0)
    == every answer in @call.answers { answer.stage is :confirmed(_) or answer.wording.is_blank() }

  @call.answers.count(answer => not answer.is_confirmed() and not answer.wording.is_blank())
}

// A call that has been left open for six hours has ended, as if she had hung up then.
pub fn Appointment.as_of(take self, now: Moment) -> Appointment {
  claim if guarantees.is_left_open(@call.line, now) {
    result.call.line.state == :ended and result.place != :read_back and result.skipped.is_empty()
  } else {
    identical(result, self)
  }

  // It loses nothing, and confirms nothing.
  claim result.call.answers == @call.answers and result.call.questions == @call.questions
  claim result.call.line.officials == @call.line.officials
  claim result.call.said_the_same == @call.said_the_same and result.timer == @timer

  end = @call.line.lapsed_at(now) else return self
  var ended = self

  // Hanging up would have gone by way of the read-back, which takes her from her question.
  if @needs_read_back_prompt() { ended.place = :between_questions }
  ended.record_event(:hang_up, end)
  ended
}

pub fn Appointment.take_step(edit self, step: Step, now: Moment) {
  claim guarantees.nobody_waits_six_hours(old @call, now, @call)

  // The rest are about the appointment as she sees it, in which such a call has already ended.
  spec before = (old self).as_of(now)

  // While there's something to read back, she can hang up only from the read-back.
  claim if @call.line.state == :ended and before.call.line.state == :talking {
    before.place == :read_back
      or every answer in before.call.answers { not before.call.awaits_read_back(answer) }
  }

  // She's never stopped from hanging up for any other reason.
  claim if step == :line(:hang_up) and @call.line.state is not :ended | :not_dialled {
    @place == :read_back
      and before.place != :read_back
      and any answer in @call.answers { @call.awaits_read_back(answer) }
  }

  claim guarantees.line_follows_her(before.call.line.state, step, @call.line.state)
  claim guarantees.spells_begin_with_events(before.call.line, step, now, @call.line)
  claim guarantees.officials_are_as_noted(before.call.line, step, @call.line)
  claim guarantees.newcomers_start_afresh(before.call.line, step, now, @call.line)

  // Consent never passes from one official to the next.
  claim if @call.line.has_consent() { @call.line.officials.size == before.call.line.officials.size }

  // No other step gives consent or confirms an answer on the side.
  claim if @call.line.has_consent() and not before.call.line.has_consent() {
    step is :record_consent(:confirmed) | :line(:same_person)
  }

  claim step is :confirm(_, _) or every i, answer in @call.answers {
    if answer.stage is :confirmed(_) { before.call.answers.get(i) == answer }
  }

  // The question that she's led to is never a locked one.
  claim if @call.line.is_ready() and @place is :question(id) { may_ask(@call, id) }

  // Nothing that happens to the line changes an answer, and nor does skipping a question.
  claim if step is :dial(_) | :line(_) | :transfer(_) | :skip(_) {
    @call.answers == before.call.answers
  }

  // A reference that she notes during a wait never touches an answer, a confirmation or her place.
  claim if step is :note_reference(_, _) and before.call.line.state != :talking {
    @call.answers == before.call.answers
      and (@place, @skipped, @heading_for) == (before.place, before.skipped, before.heading_for)
  }

  claim guarantees.leaves_other_notes_alone(before.call, step, @call)
  claim guarantees.words_are_as_typed(before.call, step, @call)
  claim guarantees.notes_begin_as_typed(before.call, step, @call)
  claim guarantees.counts_only_once_saved(before.call, step, @call)
  claim guarantees.strikes_only_what_was_noted(before.call, step, @call)
  claim guarantees.confirms_what_was_read_back(before.call, step, @call)

  claim guarantees.leaves_other_questions_alone(before.call, step, @call)
  claim guarantees.marks_are_as_ticked(before.call, step, @call)
  claim if step is :remove_question(id) {
    @call.questions.has(id) == any note in before.call.answers {
      note.question == id and not note.is_blank_and_uncorrected()
    }
  }

  claim comparing.choice_is_hers(before.call, step, @call)
  claim comparing.buttons_do_nothing_else(before, step, self)

  claim leading.leads_her_well(before, step, now, self)
  claim leading.keeps_her_place(before, step, self)
  claim leading.resumes_her_question(before, step, now, self)

  // A question is put off only when she skips it, and never past the official that she skipped it
  // with.
  claim every id in @skipped { before.skipped.has(id) or step == :skip(id) }
  claim if step == :line(:new_person) { @skipped.is_empty() }

  // The clock is set by dialling, and only she can add to it.
  claim match step {
    :dial(typed) if before.call.line.state is :not_dialled | :ended =>
      @timer?.until == now + 1m * (typed else minutes_to_offer(before.timer, now))
    :extend(minutes) if before.timer is some(was) =>
      @timer?.until == max(was.until, now) + 1m * minutes
    else => @timer == before.timer
  }

  // Ringing again before the time is up adds less than a minute, unless she has typed the minutes.
  claim if step == :dial(none) and before.timer is some(was) and now < was.until {
    @timer is some(restarted) and restarted.until - was.until < 1m
  }

  // Saving a note that has something in it finishes it.
  claim every i, was in before.call.answers {
    if step == :save_answer(i)
        and was.stage is :draft | :correcting
        and not was.wording.is_blank() {
      @call.answers[i].stage == :noted
    }
  }

  self = @as_of(now)
  match step {
    :save_question(question) => @save_question(question)
    :remove_question(id) => @call.remove_question(id)
    :dial(minutes_typed) => @dial(minutes_typed, now)
    :extend(minutes) => if edit @timer is some(running) { running.extend(1m * minutes, now) }
    :line(event) => @change_line(event, now)
    :transfer(department) => {
      @change_line(:transfer, now)
      @heading_for = department
    }
    :identify(name, department, reference) => @call.identify(name, department, reference)
    :note_reference(official, reference) => @call.note_reference(official, reference)
    :finish_introduction => @call.finish_introduction()
    :record_consent(consent) => @record_consent(consent, now)
    :go_to(place) => @go_to(place)
    :skip(id) => {
      @skipped.push(id)
      @leave(id)
    }
    :redirect(id, department) => @redirect(id, department)
    :take_down(id, wording) => @call.take_down(id, wording)
    :reword(id, wording) => @call.reword(id, wording)
    :save_answer(id) => @save_answer(id)
    :begin_correction(id) => @call.begin_correction(id)
    :confirm(id, read_out) => @call.confirm(id, read_out)
    :unconfirm(id) => @call.unconfirm(id)
    :say_the_same(id, compared) => @call.say_the_same(id, compared)
    :say_different(id) => @call.say_different(id)
  }

  @find_place(now)
}

// Only a step moves her place. If the clock did, an answer could land under the wrong question.
fn Appointment.find_place(edit self, now: Moment) {
  if not @call.line.is_ready() or @place == :read_back { return }
  if @place is :question(id) and @call.is_unlocked(id) { return }
  @place = @next_place(now)
}

fn Appointment.next_place(self, now: Moment) -> Place {
  proved require @call.line.is_ready()
  claim is_good_place(result, @call, @skipped, is_short_of_time(@call, @timer, now))

  next = @agenda(@pace(now)).next(@call)
  if next is some(question) { :question(question.id) } else { :between_questions }
}

fn Appointment.go_to(edit self, place: Place) {
  if not @call.line.is_ready() { return }
  if place is :question(id) {
    if not @call.is_unlocked(id) { return }
    @skipped.retain(other => other != id)
  }

  @place = place
}

fn Appointment.leave(edit self, id: QuestionId) {
  if @place == :question(id) { @place = :between_questions }
}

fn Appointment.dial(edit self, minutes_typed: Minutes?, now: Moment) {
  if @call.line.state is not :not_dialled | :ended { return }
  minutes_left = minutes_typed else minutes_to_offer(@timer, now)
  @timer = Timer { from: now, until: now + 1m * minutes_left }
  @change_line(:dial, now)
}

// While there's something to read back, her first try at hanging up only leads there.
fn Appointment.change_line(edit self, event: Event, now: Moment) {
  if event == :hang_up and @needs_read_back_prompt() {
    @place = :read_back
  } else {
    @record_event(event, now)
  }
}

fn Appointment.record_event(edit self, event: Event, now: Moment) {
  @call.apply(event, now, department: @heading_for)
  @heading_for = ""
  if event is not :hold | :same_person { @skipped.clear() }

  // A read-back that a dropped line interrupts is taken up again with the next official.
  is_over = event is :transfer | :hang_up or (event == :new_person and @unconfirmed_count() == 0)
  if @place == :read_back and is_over { @place = :between_questions }
}

// After a new official's consent step, she picks up where she was if that's still worth asking.
fn Appointment.record_consent(edit self, consent: Consent, now: Moment) {
  claim if not (old @call.line).is_ready() and @place is :question(id) and may_ask(@call, id) {
    is_good_place(@place, @call, @skipped, is_short_of_time(@call, @timer, now))
  }

  was_ready = @call.line.is_ready()
  @call.record_consent(consent)
  question = @current_question() else return
  plan = @agenda(@pace(now))
  can_wait = plan.is_short_of_time and not question.is_essential
  if not was_ready and (can_wait or not plan.here.has(question)) { @place = :between_questions }
}

fn Appointment.redirect(edit self, id: QuestionId, department: Str) {
  question = @call.questions.get(id) else return
  @save_question(Question { ..question, department })
  @leave(id)
}

fn Appointment.save_answer(edit self, id: Size) {
  answer = @call.answers.get(id) else return
  if answer.stage == :draft and not answer.is_blank_and_uncorrected() { @leave(answer.question) }
  @call.save_answer(id)
}

// A department or a fact that's already known keeps its first spelling.
fn Appointment.save_question(edit self, question: Question) {
  others = @questions().filter(other => other.id != question.id)
  department = known_spelling(question.department, agenda.departments_of(others))
  var facts = List<Text>()
  for typed in question.facts {
    label = add_fact(edit @facts, typed)
    if not facts.has(label) { facts.push(label) }
  }

  tidied = Question { ..question, text: question.text.trim(), department, facts }
  if @call.questions.has(question.id) {
    @call.change_question(tidied)
  } else {
    _ = @call.add_question(tidied)
  }
}
