// The appointments that are saved in this browser. Every change is saved as it's made.
import page
import storage
import ./rules/appointment { Appointment, Details, Step }
import ./rules/example

live saved = storage.records<Appointment>("appointments")

pub live is_loading = @saved.is_loading
pub live unreadable_count = @saved.unreadable.size
pub live newest_first = @saved.all.values().sorted_by(it => it.created).reversed()

pub fn find(id: Str) -> Appointment? { @saved.all.get(id) }

// Returns the new appointment's id.
pub fn add_empty() -> Text {
  known = @newest_first.map(it => it.details).filter(it => it != example.practice_details)
  add(example.empty(page.uuid(), Clock.now(), known.first() else Details {}))
}

pub fn add_practice() -> Text { add(example.practice(page.uuid(), Clock.now())) }

fn add(appointment: Appointment) -> Text {
  @saved.set(appointment.id, appointment)
  appointment.id
}

pub fn erase(id: Str) { @saved.remove(id) }
