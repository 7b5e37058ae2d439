// What surrounds every screen.
import widgets/dialog
import widgets/toasts
import ../desk
import ../rules/appointment { Appointment }

pub view Frame(children: view()) {
  children()
  <dialog.ConfirmDialog/>
  <toasts.ToastList/>
}

pub view TopBar(children: view()) {
  <header class="top-bar">
    <a class="name" href="/"><img src="/icon.svg" alt=""/>"Hold the Line"</a>
    children()
  </header>
}

pub view NotFound() {
  <title>"Not found · Hold the Line"</title>
  <TopBar/>
  <main>
    <section class="panel">
      <h1>"There’s no appointment here"</h1>
      <p>"It may have been erased, or made in another browser."</p>
      <p><a href="/">"See all appointments"</a></p>
    </section>
  </main>
}

pub table Section | label: Str {
  prepare         | "Prepare"
  call            | "Call"
  sheet           | "Take-home sheet"
}

// Draws one section of an appointment, under links to the others.
pub view AppointmentScreen(id: Str, section: Section, content: view(Appointment)) {
  live found = desk.find(id)

  if @found is some(appointment) {
    <TopBar>
      <nav aria-label="Appointment">
        for i, other in Section.all key other {
          <a href="/appointments/{id}/{other.name}" aria-current={if other == section { "page" }}>
            <span class="step" aria-hidden="true">"{i + 1}"</span>{other.label}
          </a>
        }
      </nav>
      <span class="client wide-only">{appointment.details.client}</span>
    </TopBar>
    content(appointment)
  } else if not desk.is_loading {
    <NotFound/>
  }
}
