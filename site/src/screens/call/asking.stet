// The question that she's asking now.
import icons { Icon }
import widgets/menus
import /site/src/desk
import /site/src/rules/answer { Wording }
import /site/src/rules/appointment { Appointment, Step }
import /site/src/rules/question { Question, is_same_name }
import ../question_form { QuestionBadges }
import ./answers { AnswerCard }
import ./facts { FactCards }
import ./wording_form { WordingForm }

pub view Asking(appointment: Appointment, question: Question) {
  live draft = appointment.call.draft_for(question.id)
  live wording = @draft?.wording else Wording {}
  live given = appointment.call.answers_to(question.id).filter(answer => answer.id != @draft?.id)

  fn take_step(step: Step) { desk.take_step(appointment.id, step) }

  <section class="panel asking">
    <header class="row" style.--gap="0.35rem">
      <p class="eyebrow">"Ask now"</p>
      <QuestionBadges question={question}/>
    </header>
    <h2 aria-live="polite">{question.text}</h2>
    <FactCards
      heading="Facts for this question"
      facts={appointment.facts.filter(fact => question.facts.has(fact.label))}
    />
    if not @given.is_empty() {
      <ul class="bare stack" style.--gap="0.5rem">
        for answer in @given { <AnswerCard appointment={appointment} answer={answer}/> }
      </ul>
      <p class="muted">
        "If you’re told something different, note it below. Both answers are kept."
      </p>
    }
    <WordingForm
      label="What they said"
      wording={@wording}
      on.change={take_step(:take_down(question.id, value))}
      on.save={if @draft is some(draft) { take_step(:save_answer(draft.id)) }}
    >
      <button class="primary large" title="Ctrl+Enter" disabled={@wording.is_blank()}>
        "Save answer"<Icon name={icons.arrow_right}/>
      </button>
      <button type="button" class="ghost" on.click={take_step(:skip(question.id))}>
        if @given.is_empty() { "Skip for now" } else { "Move on" }
      </button>
      <RedirectMenu appointment={appointment} on.pick={take_step(:redirect(question.id, value))}/>
    </WordingForm>
  </section>
}

// For when the official says that the question belongs to someone else.
view RedirectMenu(appointment: Appointment, on.pick: Text) {
  live others = appointment.departments_elsewhere()

  <menus.Menu class="ghost" type="button">
    view label() { "Wrong department" <Icon name={icons.chevron_down}/> }
    for department in @others {
      <menus.MenuItem on.click={on.pick(department)}>"Ask {department}"</menus.MenuItem>
    }
    if not @others.has(unknown_department) {
      <menus.MenuItem on.click={on.pick(unknown_department)}>
        "Ask another department"
      </menus.MenuItem>
    }
  </menus.Menu>
}

const unknown_department = "Another department"
