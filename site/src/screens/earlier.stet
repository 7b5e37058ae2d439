// What the adviser is shown of earlier calls, on Prepare and on the Call screen.
import icons { Icon }
import locale
import ../rules/history { EarlierNote, EarlierReminder }
import ../rules/script { or_else }
import ./attribution
import ./officials { day_of, in_department }
import ./wording { WordingLines }

pub fn words_to_chase(promise: EarlierReminder) -> Text {
  said_by = promise.source.said_by
  who = in_department(or_else(said_by.name, "a colleague of yours"), said_by.department)
  what = promise.upshot.what.trim()
  var words = "On {day_of(said_by.picked_up)}, {who} promised "
  words.add(if what.is_empty() { "something about “{promise.asked}”" } else { "“{what}”" })
  if promise.upshot.due is some(due) { words.add(", by {locale.date(due, :long)}") }
  if not said_by.reference.is_blank() { words.add(". The reference is {said_by.reference.trim()}") }
  "{words}. What has happened about that?"
}

// She sees each note whole. The client's sheet leaves out what's done.
pub view EarlierNotes(notes: [EarlierNote]) {
  if notes.is_empty() { return }
  <div class="earlier">
    <p class="eyebrow"><Icon name={icons.history}/>"From earlier calls"</p>
    for i, note in notes key i {
      origin = attribution.of_source(note.source)
      <div class="note">
        <WordingLines wording={note.wording}/>
        <p class="about">
          <span class="source">{origin.under_note()}</span>
          <span class="badge">{origin.mark.label()}</span>
        </p>
      </div>
    }
  </div>
}
