// The belt a leads onto the exit b, and their beams can be clear for an instant within a bag.
import ./helpers { entry_belt, later_belt, layout_with }
import ./layout { Join }
import ./simulator { Airport, Hole }

fn line() -> Airport {
  Airport.of(layout_with([entry_belt("a", "p", Join { belt: "b" }), later_belt("b", "p")]))
}

test "a beam or a reader that's clear under a handle sees one bag" {
  var airport = line()
  airport.put("A", 800, "a")
  airport.suitcase("A").holes.push(Hole { beam: each("a-2", "a-1"), after: 400, mm: 30 })
  airport.run(25s)
  expect airport.ask("counts")
    == ["entered=1 in_transit=0 delivered=1 lost=0 uncertain_in_transit=0 uncertain_delivered=0"]
  expect airport.status("A") == "certain delivered place=b" and airport.ask("incidents").is_empty()
}

test "two bags share a shadow if they're under 50 mm apart" {
  // The simulator's beams see a gap as 10 mm more than it is.
  (gap, certainty) = each((30, "uncertain"), (40, "certain"), (100, "certain"))
  var airport = line()
  airport.put("A", 700, "a")
  airport.put("B", 700, "a", 200 - gap)
  airport.run(25s)
  expect airport.ask("counts")[0].starts_with("entered=2 in_transit=0 delivered=2 lost=0 ")
  for tag in ["A", "B"] {
    expect airport.status(tag) == "{certainty} delivered place=b"
  }
}
