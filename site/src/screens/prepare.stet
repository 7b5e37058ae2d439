// Before the call: who it's for, the questions, and the facts to have ready.
import icons { Icon }
import extra/sortable { Sortable }
import ../address
import ../desk
import ../rules/appointment { Appointment, Details }
import ../rules/question { Fact, Question }
import ./carried { CarriedList }
import ./earlier { EarlierNotes }
import ./question_badges { QuestionBadges }
import ./question_form { QuestionForm }
import ./removing

pub view Prepare(appointment: Appointment) {
  <title>"Prepare · Hold the Line"</title>
  <main class="prepare">
    <header>
      <h1>"Prepare the call"</h1>
      <a class="button primary large" href={address.of(appointment.id, :call)}>
        "Go to the call"<Icon name={icons.arrow_right}/>
      </a>
    </header>
    <People id={appointment.id} details={appointment.details}/>
    <CarriedList appointment={appointment}/>
    <Questions appointment={appointment}/>
    <Facts appointment={appointment}/>
  </main>
}

view People(id: Str, details: Details) {
  <section class="panel people" aria-label="Who is calling">
    <Field
      label="Client’s name"
      text={details.client}
      on.input={desk.change_details(id, it => it.client = copy value)}
    />
    <Field
      label="Office to ring"
      text={details.office}
      on.input={desk.change_details(id, it => it.office = copy value)}
    />
    <Field
      label="Its phone number"
      text={details.phone}
      on.input={desk.change_details(id, it => it.phone = copy value)}
    />
    <Field
      label="Your name"
      text={details.adviser}
      on.input={desk.change_details(id, it => it.adviser = copy value)}
    />
    <Field
      label="Your library"
      text={details.venue}
      on.input={desk.change_details(id, it => it.venue = copy value)}
    />
  </section>
}

// The browser isn't to offer one client's details while the next is looking on.
view Field(label: Str, text: Str, on.input: Text) {
  <label>{label}<input autocomplete="off" value={text} on.input={on.input(value)}/></label>
}

view Questions(appointment: Appointment) {
  var editing: Question? = none
  live questions = appointment.questions()

  fn reorder(move: sortable.Move<Int>) {
    var order = @questions.map(question => question.id)
    move.apply(edit order, id => id)
    desk.reorder(appointment.id, order)
  }

  <section class="panel">
    <hgroup>
      <h2>"Questions"</h2>
      <p>"Drag them into the order that you’d like to ask them in."</p>
    </hgroup>
    if @questions.is_empty() {
      <p class="empty">"No questions yet. What does your client most need to know?"</p>
    }
    <Sortable
      items={@questions}
      id={question => question.id}
      name={question => question.text}
      label="Questions"
      on.move={reorder(value)}
    >
      view row(question) {
        <div class="with-notes">
          <QuestionRow appointment={appointment} question={question} on.edit={@editing = question}/>
          <EarlierNotes notes={question.earlier_notes}/>
        </div>
      }
    </Sortable>
    <div>
      <button on.click={@editing = Question {}}><Icon name={icons.plus}/>"Add a question"</button>
    </div>
    if @editing is some(question) {
      <QuestionForm
        key={question.id}
        appointment={appointment}
        question={question}
        on.close={@editing = none}
      />
    }
  </section>
}

view QuestionRow(appointment: Appointment, question: Question, on.edit) {
  <div class="question">
    <div>
      <strong>{question.text}</strong>
      <div class="tags">
        <QuestionBadges question={question}/>
        if not question.facts.is_empty() { <small>"Needs: {question.facts.join(", ")}"</small> }
      </div>
    </div>
    <button class="ghost icon" aria-label="Edit {question.text}" on.click={on.edit()}>
      <Icon name={icons.pencil}/>
    </button>
    <button
      class="ghost icon"
      aria-label="Remove {question.text}"
      disabled={not appointment.call.may_remove(question.id)}
      on.click={removing.remove_question(appointment.id, question)}
    >
      <Icon name={icons.trash_2}/>
    </button>
  </div>
}

view Facts(appointment: Appointment) {
  var label = ""

  fn add() {
    if not @label.is_blank() { desk.add_fact(appointment.id, @label) }
    @label = ""
  }

  <section class="panel">
    <hgroup>
      <h2>"Facts to have ready"</h2>
      <p>"Shown when you need them, and left off the sheet."</p>
    </hgroup>
    for fact in appointment.facts { <FactRow appointment={appointment} fact={fact}/> }
    <form class="new-fact" on.submit={add()}>
      <input
        aria-label="Another fact"
        placeholder="Another fact, such as Claim number"
        autocomplete="off"
        value={edit @label}
      />
      <button disabled={@label.is_blank()}>"Add fact"</button>
    </form>
  </section>
}

view FactRow(appointment: Appointment, fact: Fact) {
  live id = appointment.id
  live is_needed = appointment.call.questions.any((_, question) => question.facts.has(fact.label))

  <div class="fact">
    <Field
      label={fact.label}
      text={fact.value}
      on.input={desk.change_fact(@id, fact.label, it => it.value = copy value)}
    />
    <button
      class="ghost small"
      aria-label="{fact.label} is a security question"
      data-tip="Show it for the security questions"
      aria-pressed={fact.is_for_security}
      on.click={desk.change_fact(
        @id,
        fact.label,
        it => it.is_for_security = not it.is_for_security,
      )}
    >
      <Icon name={if fact.is_for_security { icons.shield_check } else { icons.shield }}/>"Security"
    </button>
    <button
      class="ghost icon"
      aria-label="Remove {fact.label}"
      title={if @is_needed { "A question needs this fact" }}
      disabled={@is_needed}
      on.click={removing.remove_fact(@id, fact.label)}
    >
      <Icon name={icons.trash_2}/>
    </button>
  </div>
}
