// What surrounds every screen.
import ../address { Section }
import ../desk
import ../rules/appointment { Appointment }

pub view TopBar(children: view()) {
  <header class="top-bar" id="top">
    <a class="name" href="./"><img src="./icon.svg" alt=""/>"Hold the Line"</a>
    children()
  </header>
}

pub view NotFound() {
  <title>"Not found · Hold the Line"</title>
  <TopBar/>
  <main>
    <section class="panel">
      <h1>"There’s no appointment here"</h1>
      <p>"It may have been erased, or made in another browser."</p>
      <p><a href="./">"See all appointments"</a></p>
    </section>
  </main>
}

pub view SectionLinks(appointment: Appointment) {
  <nav aria-label="Appointment">
    for i, section in Section.all key section {
      <a
        href={address.of(appointment.id, section)}
        aria-current={if section == address.section { "page" }}
      >
        <span class="step" aria-hidden="true">"{i + 1}"</span>{section.label}
      </a>
    }
  </nav>
  <span class="client wide-only">{appointment.details.client}</span>
}

pub view SaveWarning() {
  <p class="save-warning" role="alert">
    "This browser isn’t saving your notes. Keep this tab open until you’ve printed the sheet."
  </p>
}

pub view OtherVersions(appointment: Appointment) {
  for other in desk.other_versions(appointment) key other.id {
    <p class="other-version" role="alert">
      "This appointment was changed in two tabs, so some notes may be in another version. "
      <a href={address.of(other.id, :sheet)}>"See that version"</a>
    </p>
  }
}
