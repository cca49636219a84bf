// A shift's counts, on the demo's conveyors. src/checkpoints.tests has the bags that come back.
import ./simulator { Airport }

const no_bags =
  "entered=0 in_transit=0 delivered=0 lost=0 uncertain_in_transit=0 uncertain_delivered=0"

test "only `all` can follow `counts`" {
  expect parse("counts") == :counts and parse("counts all") == :all_counts
  expect parse(each("counts today", "counts all now", "counts ALL")) is none
}

test "a shift closes with its counts, and the next starts afresh" {
  var airport = Airport()
  airport.put("a", 700)
  airport.run(30s)
  row = "entered=1 in_transit=0 delivered=1 lost=0 uncertain_in_transit=0 uncertain_delivered=0"
  expect airport.ask("counts") == [row] and airport.ask("counts all") == [row]
  expect close_shift(edit airport.state) == row
  expect airport.ask("counts") == [no_bags] and airport.ask("counts all") == [row]
  expect close_shift(edit airport.state) == no_bags
}

test "the next shift takes over the bags in transit, and has their endings" {
  var airport = Airport()
  airport.put("a", 700)
  airport.put("b", 700, "west")
  airport.run(2s)
  row = "entered=2 in_transit=2 delivered=0 lost=0 uncertain_in_transit=0 uncertain_delivered=0"
  for _ in 0..2 { expect close_shift(edit airport.state) == row }
  expect airport.ask("counts") == [row]

  airport.remove("b")
  airport.run(30s)
  expect airport.ask("counts")
    == ["entered=2 in_transit=0 delivered=1 lost=1 uncertain_in_transit=0 uncertain_delivered=0"]
  expect airport.ask("counts all") == airport.ask("counts")
}
