import ./simulator { Airport }

// The bags #1 and #2 have been delivered, #3 is on east and #4 is on west.
fn sample_state() -> State {
  var airport = Airport()
  for tag in ["a", "b"] {
    airport.put(tag, 700)
    airport.run(2s)
  }

  airport.run(25s)
  airport.put("c", 700)
  airport.put("d", 700, "west")
  airport.run(2s)
  airport.state
}

test "the oldest journeys are forgotten, and stay in the totals" {
  var state = sample_state()
  state.forget_old_journeys(2)
  expect state.exit_of(1) == "main"
  state.forget_old_journeys(1)
  expect state.exit_of(1) is none and state.exit_of(2) == "main"
  expect state.totals.delivered == 2
}
