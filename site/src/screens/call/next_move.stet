// What to do when there's no question left for this official.
import icons { Icon }
import /site/src/desk
import /site/src/rules/agenda { Agenda, Group }
import /site/src/rules/appointment { Appointment, Step }
import ./greeting { Say }

pub view NextMove(appointment: Appointment, agenda: Agenda) {
  live locked = agenda.here.count(question => not appointment.call.is_unlocked(question.id))

  fn take_step(step: Step) { desk.take_step(appointment.id, step) }

  <section class="panel next-move">
    if agenda.elsewhere.first() is some(group) {
      <p class="eyebrow">"Next"</p>
      <h2>"Ask to be put through to {group.department}"</h2>
      <Say words="Could you put us through to {group.department}, please? We have {count_of(group)} for them."/>
      <div class="row">
        <button class="primary large" on.click={take_step(:transfer(group.department))}>
          <Icon name={icons.phone_forwarded}/>"They’re transferring us"
        </button>
      </div>
    } else {
      <p class="eyebrow">"Next"</p>
      <h2>"That’s all you can ask here"</h2>
    }
    if agenda.here.size > @locked {
      <p class="muted">
        "Time is short, so the optional questions here can wait. To ask one anyway, pick it from the list."
      </p>
    }
    if @locked > 0 {
      <div class="alert warning row">
        <span>
          "{@locked.with_noun("personal question is", "personal questions are")} still locked."
        </span>
        <button class="end" on.click={take_step(:record_consent(:not_asked))}>
          "Try consent again"
        </button>
      </div>
    }
  </section>
}

fn count_of(group: Group) -> Text { group.questions.size.with_noun("question", "questions") }
