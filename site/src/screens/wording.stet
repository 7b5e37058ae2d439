// An answer's words, as they're read back and as they're printed.
import locale
import ../rules/answer { FollowUp, Wording }

// The wording as lines: what was said, and then each thing that follows from it.
pub fn lines_of(wording: Wording) -> List<Text> {
  var lines = List<Text>()
  if not wording.text.is_blank() { lines.push(wording.text.trim()) }
  for follow_up in wording.follow_ups {
    if not follow_up.is_blank() { lines.push(describe(follow_up)) }
  }

  lines
}

pub fn describe(follow_up: FollowUp) -> Text {
  var parts = List<Text>()
  if not follow_up.what.is_blank() { parts.push(follow_up.what.trim()) }
  if follow_up.due is some(due) {
    parts.push("{if follow_up.kind == :diary { "on" } else { "by" }} {locale.date(due, :full)}")
  }

  "{follow_up.kind.label}: {parts.join(", ")}"
}

pub view WordingLines(wording: Wording) {
  for i, line in lines_of(wording) key i { <p class="words">{line}</p> }
}
