// README.md says how far apart beams can be, for a given spacing of bags.
import ./helpers { belt_of, layout_with }
import ./simulator { Airport }

// Six lookalikes ride one stretch, and the second falls off. Returns how many are then in doubt.
fn doubted(spacing: Int, stretch: Int, slip_percent: Int) -> Int {
  plan = belt_of("a", stretch + 3000, [1000, stretch + 1000], readers: [1000])
  var airport = Airport.of(layout_with([plan]))
  airport.drive("a").slip_percent = slip_percent
  for i in 0..6 { airport.put("t{i}", 700, "a", 900 - spacing * i) }

  airport.run(1ms * (spacing + 1500))
  airport.remove("t1")
  airport.run(1ms * (2 * stretch + 6 * spacing + 5000))
  airport.state.totals.delivered_uncertain
}

test "beams can be 12.5 times the spacing less 150 mm apart, or less 350 mm with slip" {
  spacing = each(1000, 1500, 2000, 3000)
  limit = (spacing - 150) * 25 / 2
  expect doubted(spacing, limit - 200, 0) == 0 and doubted(spacing, limit + 200, 0) > 0
  expect doubted(spacing, (spacing - 350) * 25 / 2, each(0..=8)) == 0
}
