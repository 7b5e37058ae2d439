// The time, for whatever depends on it. It's read from the clock each second and not counted up,
// so it stays right in a tab that has been asleep.
import locale

pub var moment = Clock.now()
pub live today = locale.local_date(@moment) else panic("a computer knows its own time zone")

task keep_up {
  loop {
    await sleep(1s)
    @moment = Clock.now()
  }
}
