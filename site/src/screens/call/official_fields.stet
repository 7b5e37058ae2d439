// The name, department and reference of the official who is talking.
import /site/src/desk
import /site/src/rules/appointment { Appointment }
import /site/src/rules/line { Official }
import /site/src/rules/question { is_same_name }
import ../department_field { DepartmentField }

pub fn has_cursor() -> Bool {
  Window.find(".official input", "").any(((_, has_focus)) => has_focus)
}

pub view OfficialFields(appointment: Appointment, official: Official, takes_focus: Bool = false) {
  fn note(it: Official) {
    desk.take_step(appointment.id, :identify(it.name, it.department, it.reference))
  }

  <div class="official">
    <label>
      "Their name"
      <input
        autofocus={takes_focus}
        autocomplete="off"
        value={official.name}
        on.input={note(Official { ..official, name: value })}
      />
    </label>
    <div class="stack" style.--gap="0.4rem">
      <DepartmentField
        label="Their department"
        placeholder=""
        known={appointment.departments()}
        department={official.department}
        on.change={note(Official { ..official, department: value })}
      />
      <div class="row" style.--gap="0.3rem">
        for department in appointment.departments() {
          <button
            type="button"
            class="small"
            aria-pressed={is_same_name(department, official.department)}
            on.click={note(Official { ..official, department })}
          >
            {department}
          </button>
        }
      </div>
    </div>
    <label>
      "Call reference, if any"
      <input
        autocomplete="off"
        value={official.reference}
        on.input={note(Official { ..official, reference: value })}
      />
    </label>
  </div>
}
