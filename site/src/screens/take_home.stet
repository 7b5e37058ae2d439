// The screen around the take-home sheet, none of which is printed.
import icons { Icon }
import ../address
import ../rules/appointment { Appointment }
import ./follow_up { FollowUpOffer }
import ./paper { Paper }

pub view TakeHome(appointment: Appointment) {
  var is_large_print = false

  <title>"Take-home sheet · Hold the Line"</title>
  <main class="take-home">
    <div class="tools">
      <Standing appointment={appointment}/>
      <FollowUpOffer appointment={appointment}/>
      <label>
        <input type="checkbox" role="switch" checked={edit @is_large_print}/>"Large print"
      </label>
      <button class="primary large" on.click={Window.print()}>
        <Icon name={icons.printer}/>"Print"
      </button>
    </div>
    <Paper appointment={appointment} is_large_print={@is_large_print}/>
  </main>
}

view Standing(appointment: Appointment) {
  live unconfirmed = appointment.unconfirmed_count()

  <p class="standing">
    match appointment.call.line.state {
      :not_dialled => "The sheet fills in as the call goes on."
      :ended if @unconfirmed > 0 => {
        "{@unconfirmed.with_noun("answer wasn’t", "answers weren’t")} read back. "
        <a href={address.of(appointment.id, :call)}>"Ring again"</a>
      }
      :ended => "Ready to print."
      else => {
        "The call is still going. "
        <a href={address.of(appointment.id, :call)}>"Back to the call"</a>
      }
    }
  </p>
}
