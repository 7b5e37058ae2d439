// Reading the answers back to the official, which is the only way that one gets confirmed.
import icons { Icon }
import router
import widgets/dialog
import /site/src/address
import /site/src/desk
import /site/src/rules/answer { Answer }
import /site/src/rules/appointment { Appointment, Step }
import /site/src/rules/question { Question }
import /site/src/rules/sheet
import ./answers { AnswerCard, QuestionHeading }
import ./greeting { OfficialFields, Say }

pub view ReadBack(appointment: Appointment) {
  live left = appointment.to_read_back().size
  live unanswered = appointment.unanswered_count()
  live locked = appointment.unconfirmed_count() - @left

  <section class="panel read-back">
    <hgroup>
      <p class="eyebrow">"Before you let them go"</p>
      <h2 tabindex="-1" autofocus>"Read the answers back"</h2>
    </hgroup>
    <Say words="Before we go, may I read back my notes? Please stop me if anything is wrong."/>
    for question in appointment.questions() if appointment.call.is_unlocked(question.id) {
      <QuestionToRead appointment={appointment} question={question}/>
    }
    if @locked > 0 {
      <p class="alert warning">
        "{@locked.with_noun("personal answer", "personal answers")} can’t be read back without consent."
      </p>
    }
    <details>
      <summary>"Check their name and the call’s reference"</summary>
      if appointment.call.line.official() is some(official) {
        <OfficialFields appointment={appointment} official={official}/>
      }
    </details>
    <footer class="row">
      <button
        class="large"
        class.primary={@left == 0 and @unanswered == 0}
        on.click={finish_call(appointment.id)}
      >
        <Icon name={icons.phone_off}/>"Hang up"
      </button>
      <button
        class="large"
        class.primary={@left == 0 and @unanswered > 0}
        on.click={desk.take_step(appointment.id, :go_to(:between_questions))}
      >
        "Back to the questions" if @unanswered > 0 { " ({@unanswered} left)" }
      </button>
      <span class="end muted left-to-read" role="status">
        if @left == 0 { "Nothing left to read back" } else { "{@left} left to read back" }
      </span>
    </footer>
  </section>
}

// Confirmed answers stay where they are, so that the next button doesn't slide under the pointer.
view QuestionToRead(appointment: Appointment, question: Question) {
  live answers = appointment.call.answers_to(question.id)

  if @answers.is_empty() { return }
  <div class="stack" style.--gap="0.5rem">
    <QuestionHeading appointment={appointment} question={question}/>
    if appointment.call.has_different_answers(question.id) {
      <p class="warning">"You’ve been given different answers. All of them go on the sheet."</p>
    }
    <ul class="bare stack" style.--gap="0.5rem">
      for answer in @answers {
        <AnswerCard appointment={appointment} answer={answer}>
          <Verdicts appointment={appointment} answer={answer}/>
        </AnswerCard>
      }
    </ul>
  </div>
}

view Verdicts(appointment: Appointment, answer: Answer) {
  fn take_step(step: Step) { desk.take_step(appointment.id, step) }

  if appointment.call.awaits_read_back(answer) {
    <button class="primary" on.click={take_step(:confirm(answer.id, answer.wording))}>
      <Icon name={icons.check}/>"Read back, and they agree"
    </button>
    if not appointment.call.may_reword(answer) {
      <button class="ghost" on.click={take_step(:go_to(:question(answer.question)))}>
        "They say something different"
      </button>
    }
  } else if appointment.call.may_unconfirm(answer) {
    <button class="ghost end" on.click={take_step(:unconfirm(answer.id))}>"Undo"</button>
  }
}

// The first press leads to the read-back, if there's anything to read. Ending the call with
// something left undone then takes a yes.
pub action finish_call(id: Text) {
  skip if running

  if warning_for(desk.find(id) else return) is some(warning) {
    is_sure = await dialog.confirm(
      "Hang up now?",
      detail: warning,
      accept: "Hang up anyway",
      decline: "Not yet",
    )
    if not is_sure { return }
  }

  desk.take_step(id, :line(:hang_up))
  if desk.find(id)?.call.line.state == :ended { router.push(address.of(id, :sheet)) }
}

fn warning_for(appointment: Appointment) -> Text? {
  if appointment.needs_read_back_prompt() { return none }
  unconfirmed = appointment.unconfirmed_count()
  if unconfirmed > 0 {
    // The sheet has only one of the answers that she has said are the same.
    printed = sheet.entries(appointment).flat_map(entry => entry.answers)
    if printed.count(it => not it.is_confirmed() and not it.wording.is_blank()) < unconfirmed {
      return "{unconfirmed.with_noun("answer hasn’t", "answers haven’t")} been read back."
    }

    return "The sheet will show {unconfirmed.with_noun("answer", "answers")} as not confirmed."
  }

  // The read-back already says how many questions are left.
  unanswered = appointment.unanswered_count()
  is_reading_back = appointment.place == :read_back and appointment.call.line.is_ready()
  if unanswered == 0 or is_reading_back { return none }
  "{unanswered.with_noun("question has", "questions have")} no answer yet."
}
