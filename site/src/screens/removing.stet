// Removing a question or a fact, with an offer of Undo. rules/undo.stet decides what comes back.
import widgets/toasts
import ../desk
import ../rules/appointment { RemovedFact }
import ../rules/question { Question }

// The facts whose Undo is still on offer in this tab, each with its appointment's id.
var offers = List<(Text, RemovedFact)>()

pub action remove_question(id: Text, question: Question) {
  overlap if running

  desk.take_step(id, :remove_question(question.id))
  if await toasts.show_with_button("Question removed", "Undo") {
    desk.restore_question(id, question, @offers.filter(it => it.0 == id).map(it => it.1))
  }
}

pub action remove_fact(id: Text, label: Text) {
  overlap if running

  removed = desk.remove_fact(id, label) else return
  @offers.push((id, removed))
  if await toasts.show_with_button("{label} removed", "Undo") { desk.restore_fact(id, removed) }
  if @offers.find((id, removed)) is some(at) { @offers.remove(at) }
}
