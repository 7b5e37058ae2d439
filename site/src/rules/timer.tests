import ./helpers { at }

expect pace(601s, 0) == :steady
expect pace(10m, 0) == :short
expect pace(15m, 6) == :steady
expect pace(15m, 7) == :short
expect pace(181s, 9) == :short
expect pace(3m, 0) == :last_minutes
expect pace(-1m, 0) == :last_minutes

expect [1ms, 60s, 61s, 240m, 245m, 0s, -1m].map(
  left => minutes_to_offer(Timer { from: at(0), until: at(30) }, at(30) - left)
) == [1, 1, 2, 240, 30, 30, 30]

expect digits(247s) == "4:07"
expect digits(-75m) == "75:00"

test "added time counts from now once the appointment has overrun" {
  var timer = Timer { from: at(0), until: at(30) }
  timer.extend(5m, at(10))
  expect timer.until == at(35)
  timer.extend(5m, at(50))
  expect timer.until == at(55)
}

test "time is added up by state, leaving out an earlier sitting" {
  history = [
    Spell { state: :queueing, from: at(0) },
    Spell { state: :ended, from: at(40) },
    Spell { state: :queueing, from: at(100) },
    Spell { state: :talking, from: at(107) },
    Spell { state: :on_hold, from: at(109) },
  ]
  stretches = Timer { from: at(100), until: at(130) }.stretches(history, at(113))
  expect time_spent(stretches, [:queueing, :on_hold]) == 11m
  expect time_spent(stretches, [:talking]) == 2m
}
