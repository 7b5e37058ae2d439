// Notes from earlier calls, in the words that the screens and the sheet share.
import icons { Icon }
import locale
import ../rules/history { EarlierNote, EarlierReminder, Source }
import ../rules/script { or_else }
import ./officials { dated_title_of_speaker, day_of, in_department, title_of_speaker }
import ./wording { WordingLines }

fn who_and_when(source: Source) -> Text { "From {dated_title_of_speaker(source.said_by)}" }

pub fn origin_of(reminder: EarlierReminder) -> Text {
  "{who_and_when(reminder.source)}, on “{reminder.asked}”"
}

pub fn source_of(note: EarlierNote) -> Text {
  said_by = note.source.said_by
  var text = "{who_and_when(note.source)}."
  if not said_by.reference.is_blank() { text.add(" Reference: {said_by.reference.trim()}.") }
  match note.source.standing {
    :confirmed(by) if by != said_by => text.add(" Read back to {title_of_speaker(by)}.")
    :unfinished => text.add(" Our note may be unfinished.")
    else => {}
  }

  text
}

// The day keeps it from passing for one of today's confirmations.
pub fn mark_of(source: Source) -> Text {
  if source.standing is :confirmed(by) {
    "Confirmed on {day_of(by.picked_up)}"
  } else {
    "Not confirmed"
  }
}

pub fn words_to_chase(promise: EarlierReminder) -> Text {
  said_by = promise.source.said_by
  who = in_department(or_else(said_by.name, "a colleague of yours"), said_by.department)
  what = promise.upshot.what.trim()
  var words = "On {day_of(said_by.picked_up)}, {who} promised "
  words.add(if what.is_empty() { "something about “{promise.asked}”" } else { "“{what}”" })
  if promise.upshot.due is some(due) { words.add(", by {locale.date(due, :long)}") }
  if not said_by.reference.is_blank() { words.add(". The reference is {said_by.reference.trim()}") }
  "{words}. What has happened about that?"
}

pub view EarlierNotes(notes: [EarlierNote]) {
  if notes.is_empty() { return }
  <div class="earlier">
    <p class="eyebrow"><Icon name={icons.history}/>"From earlier calls"</p>
    for i, note in notes key i {
      <div class="note">
        <WordingLines wording={note.wording}/>
        <p class="about">
          <span class="source">{source_of(note)}</span>
          <span class="badge">{mark_of(note.source)}</span>
        </p>
      </div>
    }
  </div>
}
