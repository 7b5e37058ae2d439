// The screen is named in the query string, and not in the path. A reload in the middle of a call
// then works on any host that serves files, with nothing to set up.
import router
import ./rules/appointment { Appointment }

pub table Section | label: Str {
  prepare         | "Prepare"
  call            | "Call"
  sheet           | "Take-home sheet"
}

pub live appointment_id = router.query("appointment")
pub live section = Section.from_name(router.query("section") else "") else :prepare

pub fn of(id: Str, to: Section) -> Href { "?appointment={id}&section={to.name}" }

pub fn where_left_off(appointment: Appointment) -> Href {
  of(appointment.id, match appointment.call.line.state {
    :not_dialled => :prepare
    :ended => :sheet
    else => :call
  })
}
