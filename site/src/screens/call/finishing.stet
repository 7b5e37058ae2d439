// What "Finish" and "Hang up" do, wherever she presses them.
import router
import widgets/dialog
import /site/src/address
import /site/src/desk
import /site/src/rules/appointment { Appointment }
import /site/src/rules/sheet

// The first press leads to the read-back, if there's anything to read. Ending the call with
// something left undone then takes a yes.
pub action finish_call(id: Text) {
  skip if running

  if warning_for(desk.find(id) else return) is some(warning) {
    is_sure = await dialog.confirm(
      "Hang up now?",
      detail: warning,
      accept: "Hang up anyway",
      decline: "Not yet",
    )
    if not is_sure { return }
  }

  desk.take_step(id, :line(:hang_up))
  if desk.find(id)?.call.line.state == :ended { router.push(address.of(id, :sheet)) }
}

fn warning_for(appointment: Appointment) -> Text? {
  if appointment.needs_read_back_prompt() { return none }
  unconfirmed = appointment.unconfirmed_count()
  if unconfirmed > 0 {
    // The sheet has only one of the answers that she has said are the same.
    printed = sheet.entries(appointment).flat_map(entry => entry.answers)
    if printed.count(it => not it.is_confirmed() and not it.wording.is_blank()) < unconfirmed {
      return "{unconfirmed.with_noun("answer hasn’t", "answers haven’t")} been read back."
    }

    return "The sheet will show {unconfirmed.with_noun("answer", "answers")} as not confirmed."
  }

  // The read-back already says how many questions are left.
  unanswered = appointment.unanswered_count()
  is_reading_back = appointment.place == :read_back and appointment.call.line.is_ready()
  if unanswered == 0 or is_reading_back { return none }
  "{unanswered.with_noun("question has", "questions have")} no answer yet."
}
