// The diverter d, on the belt a, leads onto the exit s. It moves just as bags come to it.
import random
import ./helpers { layout_with }
import ./layout { BeamPlan, BeltPlan, DiverterPlan, Join }
import ./simulator { Airport }

fn branch(name: Str) -> BeltPlan {
  beams: List<BeamPlan> = [BeamPlan { name: "{name}-1", at_mm: 2000 }]
  BeltPlan { name, controller: "p", length_mm: 5000, um_per_count: 1000, beams }
}

fn sorter(has_last_beam: Bool) -> BeltPlan {
  var beams: List<BeamPlan> = [
    BeamPlan { name: "a-1", at_mm: 1000, reader: true },
    BeamPlan { name: "a-2", at_mm: 4000 },
  ]

  if has_last_beam { beams.push(BeamPlan { name: "a-3", at_mm: 8000 }) }
  diverters: List<DiverterPlan> = [
    DiverterPlan { name: "d", at_mm: 6000, onto: Join { belt: "s" } },
  ]
  BeltPlan { ..branch("a"), length_mm: 10_000, beams, diverters }
}

fn Airport.flip(edit self, diverter: Str = "d") {
  if not @diverting.swap_remove(diverter) { @diverting.add(diverter) }
}

// Returns the airport as d moves, with the middle of the bag A at `middle`.
fn flipped(has_last_beam: Bool, was_diverting: Bool, middle: Int = 5900) -> Airport {
  var airport = Airport.of(layout_with([sorter(has_last_beam), branch("s")]))
  if was_diverting { airport.flip() }
  airport.put("A", 700, "a")
  airport.run(1ms * (middle - 560))
  airport.flip()
  airport.run(10ms)
  airport
}

fn Airport.expect_one_delivered(self, status: Str) {
  expect @ask("counts")[0].starts_with("entered=1 in_transit=0 delivered=1 lost=0 ")
  expect @status("A") == status and @ask("incidents").is_empty()
}

test "a diverter that takes a bag at the last moment delivers it on the branch" {
  var airport = flipped(each(false, true), was_diverting: false)
  airport.run(15s)
  airport.expect_one_delivered("certain delivered place=s")
}

test "a diverter that lets a bag by at the last moment leaves it on its belt" {
  (has_last_beam, certainty) = each((false, "uncertain"), (true, "certain"))
  var airport = flipped(has_last_beam, was_diverting: true)
  airport.run(15s)
  airport.expect_one_delivered("{certainty} delivered place=a")
}

test "a bag that may be on a stopped branch is in transit until that runs again" {
  var airport = flipped(each(false, true), was_diverting: false)
  airport.run(1100ms)
  airport.drive("s").speed = 0
  airport.run(10m)
  expect airport.ask("counts")
    == ["entered=1 in_transit=1 delivered=0 lost=0 uncertain_in_transit=0 uncertain_delivered=0"]
  expect (airport.ask("belt a") + airport.ask("belt s")).size == 1

  airport.drive("s").speed = 10
  airport.run(15s)
  airport.expect_one_delivered("certain delivered place=s")
}

// ## Drawn diverters

// What comes next for a bag that d lets by: a beam, the end of an exit, the belt t, or a second
// diverter that leads onto t. The last three may come very soon.
type Straight = beam | exit | belt | diverter

fn random_sorter(edit rng: random.Rng) -> Airport {
  straight = Straight.all[rng.below(4)]
  var a = sorter(straight is :beam or (straight is :diverter and rng.below(2) == 0))
  next = 6000 + [100, 300, 1000][rng.below(3)]
  if straight is :exit | :belt { a.length_mm = next }
  if straight is :belt { a.onto = Join { belt: "t" } }
  if straight is :diverter {
    a.diverters.push(DiverterPlan { name: "e", at_mm: next, onto: Join { belt: "t" } })
  }

  branches =
    ["s", "t"].map(name => BeltPlan { ..branch(name), controller: ["p", "q"][rng.below(2)] })
  Airport.of(layout_with([a] + branches))
}

// Each bag is counted once, and listed once.
fn Airport.expect_accounts(self) {
  rows = ["a", "s", "t"].flat_map(belt => @ask("belt {belt}"))
  totals = @state.totals
  expect Set.of(rows.map(it => it.cut(' ').0)).size == rows.size
  expect totals.entered == rows.size + totals.delivered + totals.lost
}

// Lookalikes ride by, and the diverters move at any time, but mostly when a bag is near. Belts slip
// and stop, though a waits for its branches, so that no bags collide.
fn random_shift(seed: u64) -> Airport {
  var rng = random.new(seed), airport = random_sorter(edit rng)
  for i in 0..5 {
    airport.put("t{i}", [500, 700][rng.below(2)], "a", 900 - 3000 * i)
  }

  airport.drive("a").slip_percent = rng.below(7)
  while not airport.suitcases.is_empty() {
    for it in copy airport.plant.plan("a").diverters {
      is_near = airport.suitcases.any(bag => {
        bag.belt == "a" and (bag.middle_um / 1000 - it.at_mm).abs() < 300
      })

      if rng.below(if is_near { 40 } else { 400 }) == 0 { airport.flip(it.name) }
    }

    if rng.below(100) == 0 {
      stopped = ["a", "s", "t"][rng.below(3)]
      is_stopping = rng.below(3) == 0
      for name, edit drive in airport.drives {
        drive.speed = if is_stopping and (name == stopped or name == "a") { 0 } else { 10 }
      }

      airport.expect_accounts()
    }

    airport.run(10ms)
  }

  for _, edit drive in airport.drives { drive.speed = 10 }
  airport.run(10s)
  airport
}

test "whenever diverters move, each bag is delivered once, where it came out" (seed: u64) {
  set_time_limit(120s)
  airport = random_shift(seed)
  expect airport.ask("counts")[0].starts_with("entered=5 in_transit=0 delivered=5 lost=0 ")
  expect airport.ask("incidents").is_empty() and airport.ask("jams").is_empty()
  for tag, exit in airport.exits {
    expect airport.status(tag).ends_with(" delivered place={exit}")

    // Only a bag that no beam has shown since the diverter can be in doubt.
    is_shown = exit != "a" or airport.touched.has((tag, "a-3"))
    if is_shown { expect airport.status(tag, 1) == "certain" }
  }
}
