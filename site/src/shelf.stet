// The only file that may write to the browser's storage, as package.stet says. A claim can't name
// the functions of `storage.records`, so this wraps them in ones that app.stet's claim can name.
import storage
import ./rules/appointment { Appointment }

pub helper appointments() {
  live records = storage.records<Appointment>("appointments", shows_notice: false)
  pub live all = @records.all
  pub live unreadable = @records.unreadable
  pub live is_loading = @records.is_loading
  pub live is_unavailable = @records.is_unavailable
  pub live is_saved = @records.is_saved
  pub live has_failed = @records.has_failed

  pub fn set(id: Str, appointment: Appointment) { @records.set(id, appointment) }

  pub fn change(id: Str, make_change: fn(edit Appointment)) { @records.change(id, make_change) }

  pub fn remove(id: Str) { @records.remove(id) }
}
