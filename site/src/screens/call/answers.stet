// Answers that have already been noted.
import icons { Icon }
import /site/src/desk
import /site/src/rules/answer { Answer }
import /site/src/rules/appointment { Appointment, Step }
import /site/src/rules/call { Call }
import /site/src/rules/question { Question, QuestionId }
import ../officials { dated_name_of, dated_title_of }
import ../wording { WordingLines }
import ./wording_form { WordingForm }

// `children` are more buttons, which show unless the answer is being corrected.
pub view AnswerCard(appointment: Appointment, answer: Answer, children: view()) {
  live may_reword = appointment.call.may_reword(answer)
  live who = dated_title_of(appointment.call.line, answer.official)

  fn correct() {
    desk.take_step(appointment.id, :begin_correction(answer.id))
    Window.focus(box_of(answer))
  }

  <li class="answer" class.confirmed={answer.is_confirmed()}>
    <p class="source">
      <span>"{@who} said"</span>
      match answer.stage {
        :confirmed(_) => <span class="badge success"><Icon name={icons.check}/>"Confirmed"</span>
        :noted => <span class="badge">"Not read back"</span>
        :draft | :correcting => <span class="badge warning">"Unfinished note"</span>
      }
    </p>
    if answer.stage == :correcting and @may_reword {
      <AnswerEditor appointment={appointment} answer={answer} label="The corrected answer"/>
    } else {
      <WordingLines wording={answer.wording}/>
      if answer.wording.is_blank() { <p class="muted">"Crossed out."</p> }
      <div class="row">
        children()
        if @may_reword {
          <button class="ghost" on.click={correct()}>
            <Icon name={icons.pencil}/>"Correct it"
          </button>
        }
      </div>
    }
  </li>
}

fn box_of(answer: Answer) -> HtmlName { "note-{answer.id}" }

view AnswerEditor(appointment: Appointment, answer: Answer, label: Str) {
  fn take_step(step: Step) { desk.take_step(appointment.id, step) }

  <WordingForm
    id={box_of(answer)}
    label={label}
    wording={answer.wording}
    on.change={take_step(:reword(answer.id, value))}
    on.save={take_step(:save_answer(answer.id))}
  >
    <button disabled={answer.is_blank_and_uncorrected()}>
      if answer.wording.is_blank() and not answer.is_blank_and_uncorrected() {
        "Cross it out"
      } else {
        "Save note"
      }
    </button>
  </WordingForm>
}

fn has_notes_to_compare(call: Call, id: QuestionId) -> Bool {
  call.has_different_answers(id) or call.are_the_same(id)
}

// The button is above the warning that it takes away, so no other button slides under the pointer.
pub view QuestionHeading(appointment: Appointment, question: Question) {
  live are_the_same = appointment.call.are_the_same(question.id)

  fn press() {
    step: Step = if @are_the_same {
      :say_different(question.id)
    } else {
      :say_the_same(question.id, appointment.call.wordings_of(question.id))
    }

    desk.take_step(appointment.id, step)
  }

  <div class="question-heading">
    <h3>{question.text}</h3>
    if has_notes_to_compare(appointment.call, question.id)
        and not appointment.call.has_different_dates(question.id) {
      <button on.click={press()}>
        if @are_the_same { "They’re different after all" } else { "These say the same" }
      </button>
    }
  </div>
}

// While nobody is on the line, she can finish from memory whatever was interrupted.
pub view UnfinishedNotes(appointment: Appointment) {
  for answer in appointment.call.answers if answer.stage == :draft {
    <UnfinishedNote appointment={appointment} answer={answer}/>
  }
}

view UnfinishedNote(appointment: Appointment, answer: Answer) {
  // A note that she clears in order to retype it has to stay on the screen.
  var is_touched = false
  live who = dated_name_of(appointment.call.line, answer.official)

  question = appointment.call.questions.get(answer.question) else return

  if answer.is_blank_and_uncorrected() and not @is_touched { return }
  <section class="panel unfinished" on.input={@is_touched = true}>
    <p class="eyebrow">"Finish your note of what {@who} said"</p>
    <h2>{question.text}</h2>
    <AnswerEditor appointment={appointment} answer={answer} label="Your note so far"/>
  </section>
}

// A wait is also a chance to check the notes that she typed in a hurry.
pub view NotesSoFar(appointment: Appointment) {
  // An unsaved note is listed only where she's asked to compare it with others.
  live listed = appointment.call.answers.filter(
    it => it.stage != :draft
      or (not it.is_blank_and_uncorrected() and has_notes_to_compare(appointment.call, it.question))
  )

  if @listed.is_empty() { return }
  <section class="panel notes">
    <p class="eyebrow">"Your notes so far"</p>
    for question in appointment.questions() {
      answers = @listed.filter(answer => answer.question == question.id)
      if answers.is_empty() { continue }
      <div class="stack" style.--gap="0.5rem">
        <QuestionHeading appointment={appointment} question={question}/>
        <ul class="bare stack" style.--gap="0.5rem">
          for answer in answers { <AnswerCard appointment={appointment} answer={answer}/> }
        </ul>
      </div>
    }
  </section>
}
