// An answer's words, as they're read back and as they're printed.
import locale
import ../rules/answer { Upshot, Wording }

// The wording as lines: what was said, and then each thing that follows from it.
pub fn lines_of(wording: Wording) -> List<Text> {
  var lines = List<Text>()
  if not wording.text.is_blank() { lines.push(wording.text.trim()) }
  for upshot in wording.upshots {
    if not upshot.is_blank() { lines.push(describe(upshot)) }
  }

  lines
}

pub fn describe(upshot: Upshot) -> Text {
  var parts = List<Text>()
  if not upshot.what.is_blank() { parts.push(upshot.what.trim()) }
  if upshot.due is some(due) {
    parts.push("{if upshot.kind == :diary { "on" } else { "by" }} {locale.date(due, :full)}")
  }

  "{upshot.kind.label}: {parts.join(", ")}"
}

pub view WordingLines(wording: Wording) {
  for i, line in lines_of(wording) key i { <p class="words">{line}</p> }
}
