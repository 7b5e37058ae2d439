// The times when nobody is on the line: before dialling, on hold, and after a drop.
import icons { Icon }
import /site/src/address
import /site/src/desk
import /site/src/rules/appointment { Appointment }
import /site/src/rules/line { Event }
import /site/src/rules/script
import /site/src/rules/timer { Minutes, digits, minutes_to_offer }
import ../officials { name_of }
import ./facts { FactCards }
import /site/src/now

pub view Dial(appointment: Appointment) {
  var minutes: Minutes? = minutes_to_offer(appointment.timer, Clock.now())
  var has_typed = false
  live has_ended = appointment.call.line.state == :ended

  task keep_the_offer_fresh {
    run while not @has_typed
    restart on now.moment, appointment.timer

    @minutes = minutes_to_offer(appointment.timer, Clock.now())
  }

  // The step works out an offer for itself, since the one on the screen may be a tick behind.
  fn dial() {
    if @minutes is none { return }
    desk.take_step(appointment.id, :dial(if @has_typed { @minutes } else { none }))
  }

  if @has_ended {
    <section class="panel">
      <h2>"The take-home sheet is ready"</h2>
      <div>
        <a class="button primary large" href={address.of(appointment.id, :sheet)}>
          "See the sheet"
        </a>
      </div>
    </section>
  }
  <section class="panel">
    <p class="eyebrow">
      if @has_ended { "Need to ring again?" } else { "When you’re ready" }
    </p>
    <h2>"Ring {script.or_else(appointment.details.office, "the office")}"</h2>
    <PhoneNumber number={appointment.details.phone}/>
    <p class="muted">
      "Dial on your own phone, and tell this page what happens. It will show you what to say next."
    </p>
    <form class="dial" on.submit={dial()}>
      <label>
        "Minutes left in the appointment"
        <input inputmode="numeric" required value={edit @minutes} on.input={@has_typed = true}/>
      </label>
      <button class="large" class.primary={not @has_ended}>
        <Icon name={icons.phone}/>"I’ve dialled"
      </button>
    </form>
  </section>
}

view PhoneNumber(number: Str) {
  if not number.is_blank() { <p class="figure">{number}</p> }
}

pub view Waiting(appointment: Appointment) {
  live phone = appointment.call.line

  fn tell(event: Event) { desk.take_step(appointment.id, :line(event)) }

  <section class="panel">
    <p class="eyebrow">
      if appointment.heading_for.is_empty() {
        "Waiting"
      } else {
        "Waiting for {appointment.heading_for}"
      }
    </p>
    if @phone.history.last() is some(spell) {
      <p class="figure" role="timer">{digits(max(0s, now.moment - spell.from))}</p>
    }
    if @phone.state == :on_hold {
      name = name_of(@phone, @phone.officials.size - 1)
      <h2>"Who comes back on the line?"</h2>
      <div class="row">
        <button class="primary large" on.click={tell(:same_person)}>"{name} is back"</button>
        <button class="large" on.click={tell(:new_person)}>"It’s someone new"</button>
      </div>
    } else {
      <h2>"Press when you hear a person"</h2>
      <div class="row">
        <button class="primary large" on.click={tell(:new_person)}>
          <Icon name={icons.phone_incoming}/>"Someone has answered"
        </button>
      </div>
    }
  </section>
}

pub view Dropped(appointment: Appointment) {
  <section class="panel">
    <p class="eyebrow">"Cut off"</p>
    <h2>"Nothing is lost. Ring them back."</h2>
    <PhoneNumber number={appointment.details.phone}/>
    <p class="muted">
      "Every answer is saved, even one that you were still typing. Whoever picks up will need the "
      "introduction and consent again."
    </p>
    <div class="row">
      <button class="primary large" on.click={desk.take_step(appointment.id, :line(:dial))}>
        <Icon name={icons.phone}/>"I’ve redialled"
      </button>
    </div>
  </section>
}

// A wait is the time to find her place and get the facts together.
pub view Meanwhile(appointment: Appointment) {
  live missing = appointment.facts.filter(fact => fact.value.is_blank()).map(fact => fact.label)
  live place = appointment.current_question()
  live has_any = not appointment.facts.is_empty() or @place is not none

  if appointment.call.line.state == :ended or not @has_any { return }
  <section class="panel meanwhile">
    if @place is some(question) and appointment.call.line.state != :transferring {
      <p>"You had got to: "<strong>{question.text}</strong></p>
    }
    <p class="eyebrow">"Have these ready"</p>
    <FactCards
      heading="All the facts"
      facts={appointment.facts.filter(fact => not fact.value.is_blank())}
    />
    if not @missing.is_empty() {
      <p class="alert warning row">
        <span>"Still to find: {@missing.join(", ")}."</span>
        <a class="end" href={address.of(appointment.id, :prepare)}>"Fill them in"</a>
      </p>
    }
  </section>
}
