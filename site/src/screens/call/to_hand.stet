// What an official may ask for or give at any point: any of the facts, and their own details.
import /site/src/rules/appointment { Appointment }
import ./facts { FactCards }
import ./official_fields { OfficialFields }

pub view ToHand(appointment: Appointment) {
  official = appointment.call.line.official() else return

  <section class="panel to-hand" aria-label="To hand">
    if not appointment.facts.is_empty() {
      <details name="to-hand">
        <summary>"All the facts"</summary>
        <FactCards heading="All the facts" facts={appointment.facts}/>
      </details>
    }
    // The read-back asks for these itself.
    if appointment.place != :read_back {
      <details name="to-hand">
        <summary>"Their name and reference"</summary>
        <OfficialFields appointment={appointment} official={official}/>
      </details>
    }
  </section>
}
