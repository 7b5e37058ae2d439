// All the questions, regrouped around whoever is on the line.
import icons { Icon }
import /site/src/desk
import /site/src/rules/agenda { Agenda }
import /site/src/rules/appointment { Appointment }
import /site/src/rules/call { Call }
import /site/src/rules/question { Question }
import /site/src/rules/script
import ../question_form { QuestionForm }

pub view AgendaList(appointment: Appointment, agenda: Agenda) {
  var is_adding = false
  live here = "For {script.or_else(appointment.department(), "anyone")}"

  <section class="panel agenda" aria-label="All the questions">
    <Section appointment={appointment} heading={@here} questions={agenda.here}/>
    for group in agenda.elsewhere {
      <Section
        appointment={appointment}
        heading="Waiting for {group.department}"
        questions={group.questions}
      />
    }
    <Section appointment={appointment} heading="Skipped for now" questions={agenda.skipped}/>
    <Section appointment={appointment} heading="Answered" questions={agenda.answered}/>
    if appointment.call.questions.is_empty() { <p class="muted">"There are no questions yet."</p> }
    <button class="ghost" on.click={@is_adding = true}>
      <Icon name={icons.plus}/>"Add a question"
    </button>
  </section>
  if @is_adding {
    <QuestionForm
      key={0}
      appointment={appointment}
      question={Question {}}
      on.close={@is_adding = false}
    />
  }
}

view Section(appointment: Appointment, heading: Str, questions: [Question]) {
  if questions.is_empty() { return }
  <div>
    <h2 class="eyebrow">{heading}</h2>
    <ul class="bare">
      for question in questions { <Item appointment={appointment} question={question}/> }
    </ul>
  </div>
}

view Item(appointment: Appointment, question: Question) {
  live is_locked = question.is_personal and not appointment.call.line.has_consent()
  live is_confirmed = appointment.call.answers_to(question.id).any(it => it.is_confirmed())
  live is_answered = agenda.is_answered(appointment.call, question.id)

  <li>
    <button
      class="plain item"
      aria-current={if appointment.place == :question(question.id) { "step" }}
      disabled={not appointment.call.is_unlocked(question.id)}
      on.click={desk.take_step(appointment.id, :go_to(:question(question.id)))}
    >
      if @is_answered {
        <span class="mark" class.success={@is_confirmed}><Icon name={icons.circle_check}/></span>
      } else if @is_locked {
        <span class="mark" role="img" aria-label="Locked until consent">
          <Icon name={icons.lock}/>
        </span>
      } else {
        <span class="mark"><Icon name={icons.circle}/></span>
      }
      <span>
        <span class="text">{question.text}</span>
        if progress(appointment.call, question) is some(note) { <small>{note}</small> }
      </span>
      if question.is_essential {
        <span class="star" role="img" aria-label="Essential" title="Essential">
          <Icon name={icons.star}/>
        </span>
      }
    </button>
  </li>
}

fn progress(call: Call, question: Question) -> Text? {
  answers = call.answers_to(question.id).filter(answer => not answer.wording.is_blank())
  if answers.is_empty() { return none }
  if call.has_different_answers(question.id) { return "Different answers, all kept" }
  if answers.any(answer => answer.is_confirmed()) { return "Confirmed" }
  if answers.any(answer => answer.is_an_answer()) { "Not read back yet" } else { "Note started" }
}
