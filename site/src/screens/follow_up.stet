// The way from an appointment to its follow-up.
import router
import ../address
import ../desk
import ../rules/appointment { Appointment }
import ../now

pub fn is_on_offer(appointment: Appointment) -> Bool {
  appointment.call.line.state == :ended and desk.follow_up_of(appointment.id) is none
}

pub view FollowUpOffer(appointment: Appointment) {
  fn prepare() {
    id = desk.add_follow_up(appointment.id, now.today) else return
    router.push(address.of(id, :prepare))
  }

  if is_on_offer(appointment) {
    <button on.click={prepare()}>"Prepare a follow-up"</button>
  } else if desk.follow_up_of(appointment.id) is some(next) {
    <a class="button" href={address.where_left_off(next)}>"Go to the follow-up"</a>
  }
}
