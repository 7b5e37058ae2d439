// Who is on the line, and a button for each thing that can happen to it.
import icons { Icon }
import /site/src/desk
import /site/src/rules/appointment { Appointment }
import /site/src/rules/line { Event, Line, State, state_after }
import ../officials { title_of }
import ./finishing
import ./transfer { TransferDialog }

pub table tone_of(state: State) -> Literal {
  :talking                               => "talking"
  :queueing or :on_hold or :transferring => "waiting"
  :dropped                               => "dropped"
  :not_dialled or :ended                 => "idle"
}

pub fn describe(line: Line) -> Text {
  match line.state {
    :not_dialled => "Not dialled yet"
    :queueing => "In the queue"
    :talking => "Talking to {title_of(line, line.officials.size - 1)}"
    :on_hold => "On hold for {title_of(line, line.officials.size - 1)}"
    :transferring => "Being transferred"
    :dropped => "The line dropped"
    :ended => "The call has ended"
  }
}

pub view LineBar(appointment: Appointment) {
  var is_transferring = false
  live phone = appointment.call.line

  // The call may end by itself while the dialog is open.
  task close_transfer {
    run while @phone.state == :ended

    @is_transferring = false
  }

  fn tell(event: Event) { desk.take_step(appointment.id, :line(event)) }

  <div class="line-bar">
    <p class="who {tone_of(@phone.state)}" role="status">{describe(@phone)}</p>
    if @phone.is_ready() { <ConsentChip appointment={appointment}/> }
    if @phone.state is not :not_dialled | :ended {
      <div class="buttons">
        <button disabled={not allows(@phone, :hold)} on.click={tell(:hold)}>
          <Icon name={icons.pause}/>"On hold"
        </button>
        <button disabled={not allows(@phone, :transfer)} on.click={@is_transferring = true}>
          <Icon name={icons.phone_forwarded}/>"Transfer"
        </button>
        <button disabled={not allows(@phone, :drop)} on.click={tell(:drop)}>
          <Icon name={icons.unplug}/>"Line dropped"
        </button>
        <button on.click={finishing.finish_call(appointment.id)}>
          <Icon name={icons.phone_off}/>"Finish"
        </button>
      </div>
    }
  </div>
  if @is_transferring {
    <TransferDialog appointment={appointment} on.close={@is_transferring = false}/>
  }
}

fn allows(line: Line, event: Event) -> Bool { state_after(line.state, event) is not none }

// Pressing it goes back to the consent step, as when the client leaves the room or returns.
view ConsentChip(appointment: Appointment) {
  live has_consent = appointment.call.line.has_consent()

  <button
    class="consent"
    class.given={@has_consent}
    data-tip="Go back to the consent step"
    on.click={desk.take_step(appointment.id, :record_consent(:not_asked))}
  >
    <Icon name={if @has_consent { icons.lock_open } else { icons.lock }}/>
    if @has_consent { "Consent confirmed" } else { "No consent" }
  </button>
}
