// The question that she's asking now.
import icons { Icon }
import widgets/dialog
import /site/src/desk
import /site/src/rules/answer { Wording }
import /site/src/rules/appointment { Appointment, Step }
import /site/src/rules/question { Question }
import ../earlier { EarlierNotes, words_to_chase }
import ../question_badges { QuestionBadges }
import ./answers { AnswerCard }
import ./facts { FactCards }
import ./official_fields
import ./say { Say }
import ./wording_form { WordingForm }

pub view Asking(appointment: Appointment, question: Question) {
  // Typing a department can bring up a question in the middle of a word.
  var takes_focus = not official_fields.has_cursor()
  var is_redirecting = false
  live draft = appointment.call.draft_for(question.id)
  live wording = @draft?.wording else Wording {}
  live given = appointment.call.answers_to(question.id).filter(answer => answer.id != @draft?.id)

  fn take_step(step: Step) { desk.take_step(appointment.id, step) }

  fn redirect(department: Str) {
    @is_redirecting = false
    take_step(:redirect(question.id, department))
  }

  <section class="panel asking">
    <header class="row" style.--gap="0.35rem">
      <p class="eyebrow">"Ask now"</p>
      <QuestionBadges question={question}/>
    </header>
    <h2 aria-live="polite">{question.text}</h2>
    if question.chases is some(promise) { <Say words={words_to_chase(promise)}/> }
    <FactCards
      heading="Facts for this question"
      facts={appointment.facts.filter(fact => question.facts.has(fact.label))}
    />
    <EarlierNotes notes={question.earlier_notes}/>
    if not @given.is_empty() {
      <ul class="bare stack" style.--gap="0.5rem">
        for answer in @given { <AnswerCard appointment={appointment} answer={answer}/> }
      </ul>
      <p class="muted">
        "If you’re told something different, note it below. Both answers are kept."
      </p>
    }
    <WordingForm
      id="new-note"
      label="What they said"
      wording={@wording}
      takes_focus={@takes_focus}
      on.change={take_step(:take_down(question.id, value))}
      on.save={if @draft is some(draft) { take_step(:save_answer(draft.id)) }}
    >
      <button class="primary large" data-tip="Ctrl+Enter" disabled={@wording.is_blank()}>
        "Save answer"<Icon name={icons.arrow_right}/>
      </button>
      <button type="button" class="ghost" on.click={take_step(:skip(question.id))}>
        if @given.is_empty() { "Skip for now" } else { "Move on" }
      </button>
      <button type="button" class="ghost" on.click={@is_redirecting = true}>
        "Wrong department"
      </button>
    </WordingForm>
  </section>
  if @is_redirecting {
    <RedirectDialog
      known={appointment.departments_elsewhere()}
      on.pick={redirect(value)}
      on.close={@is_redirecting = false}
    />
  }
}

// For when the official says that the question belongs to someone else.
view RedirectDialog(known: [Text], on.pick: Text, on.close) {
  var other = ""

  <dialog.Dialog aria-label="Wrong department" on.close={on.close()}>
    <h2>"Who can answer it?"</h2>
    <form on.submit={if not @other.is_blank() { on.pick(@other) }}>
      <div class="row">
        for department in known {
          <button type="button" class="large" on.click={on.pick(department)}>
            "Ask {department}"
          </button>
        }
      </div>
      <label>"Another department" <input autocomplete="off" value={edit @other}/></label>
      <footer>
        <button disabled={@other.is_blank()}>"Move the question"</button>
        <button type="button" class="ghost" on.click={on.close()}>"Cancel"</button>
      </footer>
    </form>
  </dialog.Dialog>
}
