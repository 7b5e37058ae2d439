// The days of an appointment that's rung more than once, which the sheet and the Call screen share.
import locale
import ../rules/line { Line }

// Each local day on which an official picked up, once, oldest first.
pub fn days_of(line: Line) -> List<Text> {
  var days = List<Text>()
  for moment in line.officials.map(it => it.picked_up).sorted() {
    day = locale.moment_date(moment, :long)
    if not days.has(day) { days.push(day) }
  }

  days
}

// An official's `name`, with their day if there are several, since "14 days from today" needs it.
pub fn with_day(name: Str, line: Line, position: Size) -> Text {
  if days_of(line).size < 2 { return name }
  "{name} on {locale.moment_date(line.officials[position].picked_up, :long)}"
}
