// The diverter d, on the belt a, leads onto the exit s. It moves just as bags come to it.
import ./helpers { layout_with }
import ./layout { BeamPlan, BeltPlan, DiverterPlan, Join }
import ./simulator { Airport }

fn branch(name: Str) -> BeltPlan {
  beams: List<BeamPlan> = [BeamPlan { name: "{name}-1", at_mm: 2000 }]
  BeltPlan { name, controller: "p", length_mm: 5000, um_per_count: 1000, beams }
}

fn sorter(has_last_beam: Bool) -> BeltPlan {
  var beams: List<BeamPlan> = [
    BeamPlan { name: "a-1", at_mm: 1000, reader: true },
    BeamPlan { name: "a-2", at_mm: 4000 },
  ]

  if has_last_beam { beams.push(BeamPlan { name: "a-3", at_mm: 8000 }) }
  diverters: List<DiverterPlan> = [
    DiverterPlan { name: "d", at_mm: 6000, onto: Join { belt: "s" } },
  ]
  BeltPlan { ..branch("a"), length_mm: 10_000, beams, diverters }
}

fn Airport.flip(edit self, diverter: Str = "d") {
  if not @diverting.swap_remove(diverter) { @diverting.add(diverter) }
}

// Returns the airport as d moves, with the middle of the bag A at `middle`.
fn flipped(has_last_beam: Bool, was_diverting: Bool, middle: Int = 5900) -> Airport {
  var airport = Airport.of(layout_with([sorter(has_last_beam), branch("s")]))
  if was_diverting { airport.flip() }
  airport.put("A", 700, "a")
  airport.run(1ms * (middle - 560))
  airport.flip()
  airport.run(10ms)
  airport
}

fn Airport.expect_one_delivered(self, status: Str) {
  expect @ask("counts")[0].starts_with("entered=1 in_transit=0 delivered=1 lost=0 ")
  expect @status("A") == status and @ask("incidents").is_empty()
}

test "a diverter that takes a bag at the last moment delivers it on the branch" {
  var airport = flipped(each(false, true), was_diverting: false)
  airport.run(15s)
  airport.expect_one_delivered("certain delivered place=s")
}

test "a diverter that lets a bag by at the last moment leaves it on its belt" {
  (has_last_beam, certainty) = each((false, "uncertain"), (true, "certain"))
  var airport = flipped(has_last_beam, was_diverting: true)
  airport.run(15s)
  airport.expect_one_delivered("{certainty} delivered place=a")
}

test "a bag that may be on a stopped branch is in transit until that runs again" {
  var airport = flipped(each(false, true), was_diverting: false)
  airport.run(1100ms)
  airport.drive("s").speed = 0
  airport.run(10m)
  expect airport.ask("counts")
    == ["entered=1 in_transit=1 delivered=0 lost=0 uncertain_in_transit=0 uncertain_delivered=0"]
  expect (airport.ask("belt a") + airport.ask("belt s")).size == 1

  airport.drive("s").speed = 10
  airport.run(15s)
  airport.expect_one_delivered("certain delivered place=s")
}
