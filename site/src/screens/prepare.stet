// Before the call: who it's for, the questions, and the facts to have ready.
import icons { Icon }
import extra/sortable { Sortable }
import widgets/toasts
import ../address
import ../desk
import ../rules/appointment { Appointment, Details }
import ../rules/question { Fact, Question, RemovedFact, is_same_name }
import ./carried { CarriedList }
import ./earlier { EarlierNotes }
import ./question_form { QuestionBadges, QuestionForm }

pub view Prepare(appointment: Appointment) {
  <title>"Prepare · Hold the Line"</title>
  <main class="prepare">
    <header>
      <h1>"Prepare the call"</h1>
      <a class="button primary large" href={address.of(appointment.id, :call)}>
        "Go to the call"<Icon name={icons.arrow_right}/>
      </a>
    </header>
    <People id={appointment.id} details={appointment.details}/>
    <CarriedList appointment={appointment}/>
    <Questions appointment={appointment}/>
    <Facts appointment={appointment}/>
  </main>
}

view People(id: Str, details: Details) {
  <section class="panel people" aria-label="Who is calling">
    <Field
      label="Client’s name"
      text={details.client}
      on.input={desk.change_details(id, it => it.client = copy value)}
    />
    <Field
      label="Office to ring"
      text={details.office}
      on.input={desk.change_details(id, it => it.office = copy value)}
    />
    <Field
      label="Its phone number"
      text={details.phone}
      on.input={desk.change_details(id, it => it.phone = copy value)}
    />
    <Field
      label="Your name"
      text={details.adviser}
      on.input={desk.change_details(id, it => it.adviser = copy value)}
    />
    <Field
      label="Your library"
      text={details.venue}
      on.input={desk.change_details(id, it => it.venue = copy value)}
    />
  </section>
}

// The browser isn't to offer one client's details while the next is looking on.
view Field(label: Str, text: Str, on.input: Text) {
  <label>{label}<input autocomplete="off" value={text} on.input={on.input(value)}/></label>
}

view Questions(appointment: Appointment) {
  var editing: Question? = none
  live questions = appointment.questions()

  fn reorder(move: sortable.Move<Int>) {
    var order = @questions.map(question => question.id)
    move.apply(edit order, id => id)
    desk.reorder(appointment.id, order)
  }

  <section class="panel">
    <hgroup>
      <h2>"Questions"</h2>
      <p>"Drag them into the order that you’d like to ask them in."</p>
    </hgroup>
    if @questions.is_empty() {
      <p class="empty">"No questions yet. What does your client most need to know?"</p>
    }
    <Sortable
      items={@questions}
      id={question => question.id}
      name={question => question.text}
      label="Questions"
      on.move={reorder(value)}
    >
      view row(question) {
        <div class="with-notes">
          <QuestionRow appointment={appointment} question={question} on.edit={@editing = question}/>
          <EarlierNotes notes={question.earlier_notes}/>
        </div>
      }
    </Sortable>
    <div>
      <button on.click={@editing = Question {}}><Icon name={icons.plus}/>"Add a question"</button>
    </div>
    if @editing is some(question) {
      <QuestionForm
        key={question.id}
        appointment={appointment}
        question={question}
        on.close={@editing = none}
      />
    }
  </section>
}

view QuestionRow(appointment: Appointment, question: Question, on.edit) {
  <div class="question">
    <div>
      <strong>{question.text}</strong>
      <div class="tags">
        <QuestionBadges question={question}/>
        if not question.facts.is_empty() { <small>"Needs: {question.facts.join(", ")}"</small> }
      </div>
    </div>
    <button class="ghost icon" aria-label="Edit {question.text}" on.click={on.edit()}>
      <Icon name={icons.pencil}/>
    </button>
    <button
      class="ghost icon"
      aria-label="Remove {question.text}"
      disabled={not appointment.call.may_remove(question.id)}
      on.click={remove_question(appointment.id, question)}
    >
      <Icon name={icons.trash_2}/>
    </button>
  </div>
}

// The facts whose Undo is still on offer, each with its appointment's id.
var undoable_facts = List<(Text, RemovedFact)>()

action remove_question(id: Text, question: Question) {
  overlap if running

  desk.take_step(id, :remove_question(question.id))
  if await toasts.show_with_button("Question removed", "Undo") {
    // The question would otherwise bring these back blank, and their own Undo would do nothing.
    for (owner, removed) in @undoable_facts {
      is_needed = question.facts.any(label => is_same_name(label, removed.fact.label))
      if owner == id and is_needed { desk.restore_fact(id, removed) }
    }

    desk.restore_question(id, question)
  }
}

action remove_fact(id: Text, label: Text) {
  overlap if running

  removed = desk.remove_fact(id, label) else return
  @undoable_facts.push((id, removed))
  if await toasts.show_with_button("{label} removed", "Undo") { desk.restore_fact(id, removed) }
  if @undoable_facts.find((id, removed)) is some(at) { @undoable_facts.remove(at) }
}

view Facts(appointment: Appointment) {
  var label = ""

  fn add() {
    if not @label.is_blank() { desk.add_fact(appointment.id, @label) }
    @label = ""
  }

  <section class="panel">
    <hgroup>
      <h2>"Facts to have ready"</h2>
      <p>"Shown when you need them, and left off the sheet."</p>
    </hgroup>
    for fact in appointment.facts { <FactRow appointment={appointment} fact={fact}/> }
    <form class="new-fact" on.submit={add()}>
      <input
        aria-label="Another fact"
        placeholder="Another fact, such as Claim number"
        autocomplete="off"
        value={edit @label}
      />
      <button disabled={@label.is_blank()}>"Add fact"</button>
    </form>
  </section>
}

view FactRow(appointment: Appointment, fact: Fact) {
  live id = appointment.id
  live is_needed = appointment.call.questions.any((_, question) => question.facts.has(fact.label))

  <div class="fact">
    <Field
      label={fact.label}
      text={fact.value}
      on.input={desk.change_fact(@id, fact.label, it => it.value = copy value)}
    />
    <button
      class="ghost small"
      aria-label="{fact.label} is a security question"
      data-tip="Show it for the security questions"
      aria-pressed={fact.is_for_security}
      on.click={desk.change_fact(
        @id,
        fact.label,
        it => it.is_for_security = not it.is_for_security,
      )}
    >
      <Icon name={if fact.is_for_security { icons.shield_check } else { icons.shield }}/>"Security"
    </button>
    <button
      class="ghost icon"
      aria-label="Remove {fact.label}"
      title={if @is_needed { "A question needs this fact" }}
      disabled={@is_needed}
      on.click={remove_fact(@id, fact.label)}
    >
      <Icon name={icons.trash_2}/>
    </button>
  </div>
}
