// How an official is named, and with which day, on every screen and on the sheet. One of this call
// is known by their position among the line's officials, and one of an earlier call is a `Speaker`.
import locale
import ../rules/history { Speaker }
import ../rules/line { Line }
import ../rules/script { or_else }

// An official who gave no name has a number, so that two of them can be told apart.
fn name_or_number(name: Str, position: Size) -> Text { or_else(name, "Official {position + 1}") }

pub fn in_department(name: Str, department: Str) -> Text {
  if department.is_blank() { name } else { "{name} in {department.trim()}" }
}

// As in "Dev".
pub fn name_of(line: Line, position: Size) -> Text {
  name_or_number(line.officials[position].name, position)
}

// As in "Dev in Claims".
pub fn title_of(line: Line, position: Size) -> Text {
  in_department(name_of(line, position), line.officials[position].department)
}

pub fn title_of_speaker(speaker: Speaker) -> Text {
  in_department(name_or_number(speaker.name, speaker.position), speaker.department)
}

// The local day, as in "8 January 2027".
pub fn day_of(moment: Moment) -> Text { locale.moment_date(moment, :long) }

// Each local day on which an official picked up, once, oldest first.
pub fn days_of(line: Line) -> List<Text> {
  var days = List<Text>()
  for moment in line.officials.map(it => it.picked_up).sorted() {
    day = day_of(moment)
    if not days.has(day) { days.push(day) }
  }

  days
}

// This is asked for each note, so it looks only at the first pick-up and the last.
fn has_several_days(line: Line) -> Bool {
  moments = line.officials.map(it => it.picked_up)
  (some(first), some(last)) = (moments.min(), moments.max()) else return false
  first != last and day_of(first) != day_of(last)
}

fn on_day(name: Str, picked_up: Moment) -> Text { "{name} on {day_of(picked_up)}" }

// One of this call's officials has their day only if there are several, since "14 days from today"
// then needs it.
fn with_any_day(name: Str, line: Line, position: Size) -> Text {
  if has_several_days(line) { on_day(name, line.officials[position].picked_up) } else { name }
}

pub fn dated_name_of(line: Line, position: Size) -> Text {
  with_any_day(name_of(line, position), line, position)
}

pub fn dated_title_of(line: Line, position: Size) -> Text {
  with_any_day(title_of(line, position), line, position)
}

// An earlier call's official always has their day.
pub fn dated_title_of_speaker(speaker: Speaker) -> Text {
  on_day(title_of_speaker(speaker), speaker.picked_up)
}
