// What to do when there's no question left for this official.
import icons { Icon }
import /site/src/desk
import /site/src/rules/agenda { Agenda, Group }
import /site/src/rules/appointment { Appointment, Step }
import ./finishing
import ./say { Say }

pub view NextMove(appointment: Appointment, agenda: Agenda) {
  live locked = agenda.here.count(question => not appointment.call.is_unlocked(question.id))
  live unread = appointment.to_read_back().size

  fn take_step(step: Step) { desk.take_step(appointment.id, step) }

  <section class="panel next-move">
    <p class="eyebrow">"Next"</p>
    if agenda.elsewhere.first() is some(group) {
      <h2>"Ask to be put through to {group.department}"</h2>
      <Say words={request_for_transfer(group)}/>
    } else {
      <h2>"Time to wrap up"</h2>
    }
    <div class="row">
      if @unread > 0 {
        <button class="primary large" on.click={take_step(:go_to(:read_back))}>
          <Icon name={icons.repeat}/>"Read back {@unread.with_noun("answer", "answers")} first"
        </button>
      }
      if agenda.elsewhere.first() is some(group) {
        <button
          class="large"
          class.primary={@unread == 0}
          on.click={take_step(:transfer(group.department))}
        >
          <Icon name={icons.phone_forwarded}/>"They’re transferring us"
        </button>
      } else if @unread == 0 {
        <button class="primary large" on.click={finishing.finish_call(appointment.id)}>
          <Icon name={icons.phone_off}/>"Hang up"
        </button>
      }
    </div>
    if agenda.urgent_transfer() is not none and agenda.here.size > @locked {
      <p class="muted">
        "Time is short, so the optional questions here can wait. To ask one anyway, pick it from the list."
      </p>
    }
    if agenda.skipped.first_where(it => appointment.call.is_unlocked(it.id)) is some(first) {
      <div class="alert row">
        <span>"You skipped {agenda.skipped.size.with_noun("question", "questions")}."</span>
        <button class="end" on.click={take_step(:go_to(:question(first.id)))}>
          "Go back and ask"
        </button>
      </div>
    }
    if @locked > 0 {
      <div class="alert warning row">
        <span>
          "{@locked.with_noun("personal question is", "personal questions are")} still locked."
        </span>
        <button class="end" on.click={take_step(:record_consent(:not_asked))}>
          "Try consent again"
        </button>
      </div>
    }
  </section>
}

fn request_for_transfer(group: Group) -> Text {
  count = group.questions.size.with_noun("question", "questions")
  "Could you put us through to {group.department}, please? We have {count} for them."
}
