// A reference is often the last thing that an official says, so it can be noted once they've gone.
import locale
import /site/src/desk
import /site/src/rules/appointment { Appointment }
import ../officials { title_of }

pub view References(appointment: Appointment) {
  live phone = appointment.call.line

  if @phone.officials.is_empty() { return }
  <section class="panel references">
    <p class="eyebrow">"Call references"</p>
    <ul class="bare">
      for position, official in @phone.officials key position {
        <li>
          <label>
            "Reference from {title_of(@phone, position)}"
            <input
              autocomplete="off"
              aria-describedby="picked-up-{position}"
              value={official.reference}
              on.input={desk.take_step(appointment.id, :note_reference(position, value))}
            />
          </label>
          // After a redial, two of them may have the same name.
          <small class="muted" id="picked-up-{position}">
            "Picked up {locale.date_time(official.picked_up)}"
          </small>
        </li>
      }
    </ul>
  </section>
}
