// The appointment's clock, and how much of a hurry it calls for.
import ./line { Spell, State }

pub const read_back_time = 3m
const time_for_a_question = 2m
const always_short = 10m
const usual_minutes = 30

pub type Minutes = Int where 1 <= it <= 240, "Enter from 1 to 240 minutes."

pub data Timer { from: Moment, until: Moment }

pub fn Timer.left(self, now: Moment) -> Duration { @until - now }

// Time that's added to an appointment that has overrun counts from now.
pub fn Timer.extend(edit self, extra: Duration, now: Moment) { @until = max(@until, now) + extra }

// A second call in the same appointment has only the time that the first one left.
pub fn minutes_to_offer(timer: Timer?, now: Moment) -> Minutes {
  claim if timer is some(it) and 0s < it.until - now <= 240m {
    -1s < 1m * result - (it.until - now) < 1m
  }

  claim if timer is some(it) { now < it.until or result == 30 } else { result == 30 }

  left = (timer else return usual_minutes).left(now)
  if left <= 0s { return usual_minutes }
  Minutes.of(max(1, left.seconds().ceil_div(60))) else usual_minutes
}

pub type Pace = steady | short | last_minutes

// Time is short in the last ten minutes, or sooner if the questions that are left wouldn't fit.
pub spec fn is_short(left: Duration, questions_left: Size) -> Bool {
  left <= 10m or left < 2m * questions_left + 3m
}

pub fn pace(left: Duration, questions_left: Size) -> Pace {
  claim if left <= 10m { result != :steady }
  claim (result != :steady) == is_short(left, questions_left)
  claim (result == :last_minutes) == (left <= 3m)

  if left <= read_back_time { return :last_minutes }
  needed = time_for_a_question * questions_left + read_back_time
  if left <= always_short or left < needed { :short } else { :steady }
}

pub data Stretch { state: State, from: Moment, until: Moment }

// The spells since the clock was started, each with its end.
pub fn Timer.stretches(self, history: [Spell], now: Moment) -> List<Stretch> {
  var stretches = List<Stretch>()
  for i, spell in history {
    if spell.from < @from or spell.state == :ended { continue }
    until = max(spell.from, history.get(i + 1)?.from else now)
    stretches.push(Stretch { state: spell.state, from: spell.from, until })
  }

  stretches
}

pub fn time_spent(stretches: [Stretch], states: [State]) -> Duration {
  var total = 0s
  for stretch in stretches {
    if states.has(stretch.state) { total += stretch.until - stretch.from }
  }

  total
}

// Minutes and seconds, as in 4:07, without a sign.
pub fn digits(length: Duration) -> Text {
  seconds = length.abs().seconds()
  "{seconds / 60}:{(seconds % 60).zero_pad(2)}"
}
