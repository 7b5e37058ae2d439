// Asks where the call is going, so that the questions can be regrouped during the wait.
import widgets/dialog
import /site/src/desk
import /site/src/rules/appointment { Appointment, Step }

pub view TransferDialog(appointment: Appointment, on.close) {
  fn choose(step: Step) {
    desk.take_step(appointment.id, step)
    on.close()
  }

  <dialog.Dialog aria-label="Transfer" on.close={on.close()}>
    <h2>"Where are they putting you through to?"</h2>
    <div class="stack">
      if appointment.needs_read_back_prompt() {
        <p class="alert warning row">
          <span>"Some answers haven’t been read back."</span>
          <button class="end" on.click={choose(:go_to(:read_back))}>"Read back first"</button>
        </p>
      }
      <div class="row">
        for department in appointment.departments_elsewhere() {
          <button class="large" on.click={choose(:transfer(department))}>{department}</button>
        }
        <button class="large" on.click={choose(:transfer(""))}>"Not sure"</button>
      </div>
      <footer class="row">
        <button class="ghost" on.click={choose(:line(:new_person))}>
          "Someone new is already on"
        </button>
        <button class="ghost end" on.click={on.close()}>"Cancel"</button>
      </footer>
    </div>
  </dialog.Dialog>
}
