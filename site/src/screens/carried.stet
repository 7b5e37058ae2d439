// The tasks and dates that a follow-up has taken over, for her to tick off.
import ../desk
import ../rules/answer { Upshot }
import ../rules/appointment { Appointment }
import ../rules/script { or_else }
import ./attribution
import ./wording { describe }

pub view CarriedList(appointment: Appointment) {
  if appointment.carried.is_empty() { return }
  <section class="panel carried">
    <hgroup>
      <h2>"Tasks and dates from earlier calls"</h2>
      <p>"Tick any that are done, to take them off the sheet."</p>
    </hgroup>
    for i, item in appointment.carried key i {
      upshot = item.reminder.upshot
      what = or_else(upshot.what, item.reminder.asked)
      origin = attribution.of_source(item.reminder.source)
      <div>
        <label>
          <input
            type="checkbox"
            aria-describedby="carried-{i}"
            checked={item.is_done}
            on.change={desk.tick(appointment.id, i, checked)}
          />
          {describe(Upshot { ..upshot, what })}
        </label>
        <small id="carried-{i}">
          "{origin.under_reminder(item.reminder.asked)} · {origin.mark.label()}"
        </small>
      </div>
    }
  </section>
}
