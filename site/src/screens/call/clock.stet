// How much of the appointment is left, and where the rest of it went.
import icons { Icon }
import /site/src/desk
import /site/src/rules/agenda { Agenda }
import /site/src/rules/appointment { Appointment, Place }
import /site/src/rules/line { Line }
import /site/src/rules/timer { Pace, Stretch, Timer, digits, read_back_time, time_spent }
import ./line_bar { tone_of }
import /site/src/now

// The picture stands still once the call has ended.
pub fn shown_moment(line: Line, present: Moment) -> Moment {
  latest = line.history.last() else return present
  if line.state == :ended { latest.from } else { max(present, latest.from) }
}

pub fn time_left(timer: Timer, at: Moment) -> Text {
  left = timer.left(at)
  "{digits(left)} {if left < 0s { "over" } else { "left" }}"
}

table advice(pace: Pace) -> Str {
  :steady       => "On time"
  :short        => "Time is short: essentials first"
  :last_minutes => "Time to read back"
}

pub view ClockBar(appointment: Appointment, running: Timer) {
  live at = shown_moment(appointment.call.line, now.moment)
  live stretches = running.stretches(appointment.call.line.history, @at)
  live pace = appointment.pace(@at)
  live is_live = appointment.call.line.state != :ended

  <div class="clock {@pace.name}">
    <p class="left" role="timer">{time_left(running, @at)}</p>
    <Timeline running={running} stretches={@stretches} at={@at}/>
    <p class="legend">
      <span class="key talking">"Talking {digits(time_spent(@stretches, [:talking]))}"</span>
      <span class="key waiting">
        "Waiting {digits(time_spent(@stretches, [:queueing, :on_hold, :transferring]))}"
      </span>
      <span class="reserve-key">"Kept for the read-back"</span>
      if @is_live {
        <strong class="pace" role="status">{advice(@pace)}</strong>
      }
    </p>
    if @is_live {
      <button
        class="small"
        aria-label="Add 5 minutes"
        on.click={desk.take_step(appointment.id, :extend(5))}
      >
        "+5 min"
      </button>
    }
  </div>
}

view Timeline(running: Timer, stretches: [Stretch], at: Moment) {
  live whole = max(1s, max(running.until, at) - running.from)

  <div class="timeline" aria-hidden="true">
    for i, stretch in stretches key i {
      <div
        class={tone_of(stretch.state)}
        style.width="{percent(stretch.until - stretch.from, @whole)}%"
      ></div>
    }
    <span
      class="reserve"
      style.left="{percent(running.until - read_back_time - running.from, @whole)}%"
    ></span>
  </div>
}

fn percent(part: Duration, whole: Duration) -> F64 {
  (max(0s, part).float_seconds() * 10_000.0 / whole.float_seconds()).round() / 100.0
}

// The clock never takes a question away from her, so this offers the switch instead.
pub view Hurry(appointment: Appointment, agenda: Agenda) {
  live asking = appointment.current_question()

  fn go_to(place: Place) { desk.take_step(appointment.id, :go_to(place)) }

  if appointment.pace(now.moment) == :last_minutes and appointment.needs_read_back_prompt() {
    <Nudge
      text="Time is nearly up, and only answers that are read back count as confirmed."
      button="Read back now"
      on.click={go_to(:read_back)}
    />
    return
  }

  if @asking?.is_essential == true { return }
  if agenda.urgent_question(appointment.call) is some(next) {
    <Nudge
      text="Time is short, and this is essential: {next.text}"
      button="Ask it now"
      on.click={go_to(:question(next.id))}
    />
  } else if @asking is not none and agenda.urgent_transfer() is some(group) {
    <Nudge
      text="Time is short, and {group.department} has an essential question."
      button="Ask for a transfer"
      on.click={go_to(:between_questions)}
    />
  }
}

view Nudge(text: Str, button: Str, on.click) {
  <div class="nudge" role="alert">
    <Icon name={icons.alarm_clock}/>
    <span>{text}</span>
    <button on.click={on.click()}>{button}</button>
  </div>
}
