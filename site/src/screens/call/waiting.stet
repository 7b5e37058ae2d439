// The times when nobody is on the line: before dialling, on hold, and after a drop.
import icons { Icon }
import /site/src/desk
import /site/src/rules/appointment { Appointment }
import /site/src/rules/line { Event }
import /site/src/rules/script
import /site/src/rules/timer { Minutes }

const usual_minutes = 30

pub view Dial(appointment: Appointment) {
  var minutes: Minutes? = usual_minutes
  live has_ended = appointment.call.line.state == :ended

  <section class="panel">
    <p class="eyebrow">
      if @has_ended { "Need to ring again?" } else { "When you’re ready" }
    </p>
    <h2>"Ring {script.or_else(appointment.details.office, "the office")}"</h2>
    <PhoneNumber number={appointment.details.phone}/>
    <p class="muted">
      "Dial on your own phone, and tell this page what happens. It will show you what to say next."
    </p>
    <form
      class="dial"
      on.submit={if @minutes is some(left) { desk.take_step(appointment.id, :dial(left)) }}
    >
      <label>
        "Minutes left in the appointment"
        <input inputmode="numeric" required value={edit @minutes}/>
      </label>
      <button class="primary large"><Icon name={icons.phone}/>"I’ve dialled"</button>
    </form>
  </section>
}

view PhoneNumber(number: Str) {
  if not number.is_blank() { <p class="figure">{number}</p> }
}

pub view Waiting(appointment: Appointment) {
  live phone = appointment.call.line

  fn tell(event: Event) { desk.take_step(appointment.id, :line(event)) }

  <section class="panel">
    <p class="eyebrow">
      if appointment.heading_for.is_empty() {
        "Waiting"
      } else {
        "Waiting for {appointment.heading_for}"
      }
    </p>
    if @phone.state == :on_hold {
      name = script.name_of(@phone, @phone.officials.size - 1)
      <h2>"Who comes back on the line?"</h2>
      <div class="row">
        <button class="primary large" on.click={tell(:same_person)}>"{name} is back"</button>
        <button class="large" on.click={tell(:new_person)}>"It’s someone new"</button>
      </div>
    } else {
      <h2>"Press when you hear a person"</h2>
      <div class="row">
        <button class="primary large" autofocus on.click={tell(:new_person)}>
          <Icon name={icons.phone_incoming}/>"Someone has answered"
        </button>
      </div>
    }
  </section>
}

pub view Dropped(appointment: Appointment) {
  <section class="panel">
    <p class="eyebrow">"Cut off"</p>
    <h2>"Nothing is lost. Ring them back."</h2>
    <PhoneNumber number={appointment.details.phone}/>
    <p class="muted">
      "Every answer is saved, even one that you were still typing. Whoever picks up will need the "
      "introduction and consent again."
    </p>
    <div class="row">
      <button class="primary large" on.click={desk.take_step(appointment.id, :line(:dial))}>
        <Icon name={icons.phone}/>"I’ve redialled"
      </button>
    </div>
  </section>
}
