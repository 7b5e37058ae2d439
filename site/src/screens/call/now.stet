// The time, for the views that count it. It's read from the clock each second and not counted up,
// so it stays right in a tab that has been asleep.
pub var moment = Clock.now()

task keep_up {
  loop {
    await sleep(1s)
    @moment = Clock.now()
  }
}
