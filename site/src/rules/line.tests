fn after(events: [Event]) -> Line {
  var line = Line()
  for event in events { line.apply(event, Moment.epoch()) }

  line
}

fn with_consent() -> Line {
  var line = after([:dial, :new_person])
  line.finish_introduction()
  line.record_consent(:confirmed)
  line
}

test "consent can't be recorded before the introduction" {
  var line = after([:dial, :new_person])
  line.record_consent(:confirmed)
  line.finish_introduction()
  expect not line.has_consent() and not line.is_ready()
}

test "consent is set aside during a hold, and comes back with the same person" {
  var line = with_consent()
  expect line.has_consent()
  line.apply(:hold, Moment.epoch())
  expect not line.has_consent()
  line.apply(:same_person, Moment.epoch())
  expect line.has_consent() and line.officials.size == 1
}

test "no run of events brings consent back after a break" (events: List<Event>) {
  var line = with_consent()
  line.apply(each(Event.transfer, Event.drop, Event.hang_up, Event.new_person), Moment.epoch())
  for event in events {
    line.apply(event, Moment.epoch())
    expect not line.has_consent()
  }
}

test "an event that can't happen leaves no mark" {
  line = after([:hang_up, :dial, :dial, :hold, :drop, :drop])
  expect line.history.map(spell => spell.state) == [State.queueing, State.dropped]
}
