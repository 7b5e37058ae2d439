// Reading the answers back to the official, which is the only way that one gets confirmed.
import icons { Icon }
import /site/src/desk
import /site/src/rules/answer { Answer }
import /site/src/rules/appointment { Appointment, Step }
import /site/src/rules/question { Question }
import ./answers { AnswerCard, QuestionHeading }
import ./finishing
import ./official_fields { OfficialFields }
import ./say { Say }

pub view ReadBack(appointment: Appointment) {
  live left = appointment.to_read_back().size
  live unanswered = appointment.unanswered_count()
  live locked = appointment.unconfirmed_count() - @left

  <section class="panel read-back">
    <hgroup>
      <p class="eyebrow">"Before you let them go"</p>
      <h2 tabindex="-1" autofocus>"Read the answers back"</h2>
    </hgroup>
    <Say words="Before we go, may I read back my notes? Please stop me if anything is wrong."/>
    for question in appointment.questions() if appointment.call.is_unlocked(question.id) {
      <QuestionToRead appointment={appointment} question={question}/>
    }
    if @locked > 0 {
      <p class="alert warning">
        "{@locked.with_noun("personal answer", "personal answers")} can’t be read back without consent."
      </p>
    }
    <details>
      <summary>"Check their name and the call’s reference"</summary>
      if appointment.call.line.official() is some(official) {
        <OfficialFields appointment={appointment} official={official}/>
      }
    </details>
    <footer class="row">
      <button
        class="large"
        class.primary={@left == 0 and @unanswered == 0}
        on.click={finishing.finish_call(appointment.id)}
      >
        <Icon name={icons.phone_off}/>"Hang up"
      </button>
      <button
        class="large"
        class.primary={@left == 0 and @unanswered > 0}
        on.click={desk.take_step(appointment.id, :go_to(:between_questions))}
      >
        "Back to the questions" if @unanswered > 0 { " ({@unanswered} left)" }
      </button>
      <span class="end muted left-to-read" role="status">
        if @left == 0 { "Nothing left to read back" } else { "{@left} left to read back" }
      </span>
    </footer>
  </section>
}

// Confirmed answers stay where they are, so that the next button doesn't slide under the pointer.
view QuestionToRead(appointment: Appointment, question: Question) {
  live answers = appointment.call.answers_to(question.id)

  if @answers.is_empty() { return }
  <div class="stack" style.--gap="0.5rem">
    <QuestionHeading appointment={appointment} question={question}/>
    if appointment.call.has_different_answers(question.id) {
      <p class="warning">"You’ve been given different answers. All of them go on the sheet."</p>
    }
    <ul class="bare stack" style.--gap="0.5rem">
      for answer in @answers {
        <AnswerCard appointment={appointment} answer={answer}>
          <Verdicts appointment={appointment} answer={answer}/>
        </AnswerCard>
      }
    </ul>
  </div>
}

view Verdicts(appointment: Appointment, answer: Answer) {
  fn take_step(step: Step) { desk.take_step(appointment.id, step) }

  if appointment.call.awaits_read_back(answer) {
    <button class="primary" on.click={take_step(:confirm(answer.id, answer.wording))}>
      <Icon name={icons.check}/>"Read back, and they agree"
    </button>
    if not appointment.call.may_reword(answer) {
      <button class="ghost" on.click={take_step(:go_to(:question(answer.question)))}>
        "They say something different"
      </button>
    }
  } else if appointment.call.may_unconfirm(answer) {
    <button class="ghost end" on.click={take_step(:unconfirm(answer.id))}>"Undo"</button>
  }
}
