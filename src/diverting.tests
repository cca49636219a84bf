// The diverter d, on the belt a, leads onto the exit s. It moves just as bags come to it.
import random
import ./helpers { belt_of, diverter_of, entry_belt, layout_with, pick }
import ./layout { FileBelt, Join }
import ./script { Script }
import ./simulator { Airport, Hole }
import ./tracking

fn sorter(has_last_beam: Bool) -> FileBelt {
  beams: List<Int> = if has_last_beam { [1000, 4000, 8000] } else { [1000, 4000] }
  FileBelt {
    ..belt_of("a", 10_000, beams, readers: [1000]),
    diverters: [diverter_of("d", 6000, "s")],
  }
}

const branch = belt_of("s", 5000, [2000])

fn Airport.flip(edit self, diverter: Str = "d") {
  if not @diverting.swap_remove(diverter) { @diverting.add(diverter) }
}

// Returns the airport as d moves, with the middle of the bag A at `middle`.
fn flipped(has_last_beam: Bool, was_diverting: Bool, middle: Int = 5900) -> Airport {
  var airport = Airport.of(layout_with([sorter(has_last_beam), branch]))
  if was_diverting { airport.flip() }
  airport.put("A", 700, "a")
  airport.run(1ms * (middle - 560))
  airport.flip()
  airport.run(10ms)
  airport
}

test "a bag's row says what it comes to next, and has its length once that's measured" {
  var script = Script([sorter(true), branch], ["a-1 1000-1700 A", "a-2 4000-4700"])
  start = "#1/A certain in_transit belt=a"
  script.run_to(1300)
  expect script.ask("bag A")
    == ["{start} length_mm=? last_beam=a-1 nose_mm=1300 next=a-1 due_in_mm=-300"]
  script.run_to(5000)
  expect script.ask("bag A") == ["{start} length_mm=700 last_beam=a-2 nose_mm=5000 next=d"]
}

test "a diverter that takes a bag at the last moment delivers it on the branch" {
  var airport = flipped(each(false, true), was_diverting: false)
  airport.run(15s)
  airport.expect_one_delivered("certain delivered place=s")
}

test "a diverter that lets a bag by at the last moment leaves it on its belt" {
  (has_last_beam, certainty) = each((false, "uncertain"), (true, "certain"))
  var airport = flipped(has_last_beam, was_diverting: true)
  airport.run(15s)
  airport.expect_one_delivered("{certainty} delivered place=a")
}

test "a bag that may be on a stopped branch is in transit until that runs again" {
  var airport = flipped(each(false, true), was_diverting: false)
  airport.run(1100ms)
  airport.drive("s").speed = 0
  airport.run(10m)
  expect airport.ask("counts")
    == ["entered=1 in_transit=1 delivered=0 lost=0 uncertain_in_transit=0 uncertain_delivered=0"]
  expect (airport.ask("belt a") + airport.ask("belt s")).size == 1

  airport.drive("s").speed = 10
  airport.run(15s)
  airport.expect_one_delivered("certain delivered place=s")
}

test "meanwhile it's shown no further than the end of its belt" {
  var script = Script(
    [sorter(true), branch],
    [
      "a-1 1000-1700 A",
      "a-2 4000-4700",
      "divert d 6250",
      "s-1 68000-68700",
    ],
  )

  script.counts["s"] = [(7350, 7350), (67_350, 7350)]
  script.run_to(7000)
  expect script.ask("bag A")[0].ends_with(" nose_mm=7000 next=a-3 due_in_mm=1000 also_sought_on=s")
  script.run_to(60_000)
  expect script.ask(each("bag A", "belt a")) is [row]
    and row.ends_with(" nose_mm=10000 next=a-3 due_in_mm=-2000 also_sought_on=s")
  script.run_to(80_000)
  expect script.airport.row("A") == "#1/A certain delivered place=s"
}

// The window for its middle is from 150 mm before d, to 150 mm and 8% of 2,350 mm after.
test "a diverter that moves clear of a bag decides its way, and one within its window doesn't" {
  (middle, status) = each(
    (5840, "certain delivered place=a"),
    (5860, "uncertain delivered place=a"),
    (6330, "certain delivered place=s"),
  )
  var airport = flipped(false, was_diverting: true, middle)
  airport.run(20ms)
  expect airport.ask("bag A")[0].ends_with(" also_sought_on=s") == (middle != 5840)
  airport.run(15s)
  airport.expect_one_delivered(status)

  airport = flipped(false, was_diverting: true, 6350)
  expect airport.status("A") == "certain in_transit belt=s"
}

test "a bag that neither way shows is lost once, on the way that it most likely went" {
  (was_diverting, place) = each((false, "s-1"), (true, "a-3"))
  var airport = flipped(true, was_diverting)
  airport.remove("A")
  airport.run(15s)
  expect airport.ask("counts")[0].starts_with("entered=1 in_transit=0 delivered=0 lost=1 ")
  expect airport.ask_untimed("incidents") == ["1 lost place={place} last_beam=a-2 bags=#1/A"]
}

test "unless the straight way is an exit with no more beams" {
  var airport = flipped(false, was_diverting: each(false, true))
  airport.remove("A")
  airport.run(15s)
  airport.expect_one_delivered("uncertain delivered place=a")
}

// A pusher fires for 200 mm around the middle of each of these bags.
fn Airport.push(edit self, tags: [Str], duration: Duration) {
  for _ in 0..duration.ms() / 10 {
    is_due = @suitcases.any(it => {
      tags.has(it.tag) and it.belt == "a" and (it.middle_um - 6_000_000).abs() <= 100_000
    })

    if is_due != @diverting.has("d") { @flip() }
    @run(10ms)
  }
}

fn row_of_five(gap: Int) -> Airport {
  var airport = Airport.of(layout_with([sorter(true), branch]))
  for i in 0..5 { airport.put("t{i}", 700, "a", 900 - (700 + gap) * i) }

  airport
}

test "a pusher that aims at their middles picks lookalikes out of a close row" {
  var airport = row_of_five(each(100, 300, 800))
  airport.push(["t1", "t3", "t4"], 25s)
  expect airport.state.totals.entered == 5 and airport.ask("incidents").is_empty()
  for i, exit in ["a", "s", "a", "s", "s"] {
    expect airport.status("t{i}") == "certain delivered place={exit}"
  }
}

test "a jam on the branch is placed there" {
  var airport = row_of_five(800)
  for _ in 0..200 {
    airport.push(["t0", "t1", "t2", "t3", "t4"], 100ms)
    for edit each in airport.suitcases { each.is_stuck = each.belt == "s" }
  }

  expect airport.ask_untimed("jams") == ["1 current starved place=s-1"]
}

test "a bag that's sought on a branch gives way to a lookalike that's known to be there" {
  var airport = Airport.of(layout_with([sorter(true), branch, entry_belt("w", onto: "s")]))

  airport.put("X", 700, "w")
  airport.run(2050ms)
  airport.flip()
  airport.put("A", 700, "a")
  airport.run(5350ms)
  airport.flip()
  airport.run(15s)
  expect airport.ask("counts")[0].starts_with("entered=2 in_transit=0 delivered=2 lost=0 ")
  expect airport.status("X") == "uncertain delivered place=s"
  expect airport.status("A") == "uncertain delivered place=a"
}

test "a small bag that's hidden beside one that's pushed goes with it" {
  var airport = Airport.of(layout_with([sorter(true), branch]))
  airport.put("A", 1100, "a")
  airport.put("B", 400, "a", -400)
  airport.run(2500ms)
  airport.shove("A", -950)
  airport.push(["A", "B"], 20s)
  expect airport.state.totals.entered == 2
  for tag in ["A", "B"] { expect airport.status(tag) == "uncertain delivered place=s" }
}

test "a bag is found on a branch whose beam flickers" {
  var airport = flipped(each(false, true), was_diverting: false)
  airport.suitcase("A").holes.push(Hole { beam: "s-1", after: each(300, 650), mm: 30 })
  airport.run(15s)
  airport.expect_one_delivered("certain delivered place=s")
}

test "a bag that may be on a branch is uncertain once that's recounted" {
  var airport = flipped(true, was_diverting: false)
  airport.run(1s)
  airport.drive("s").count += 1_000_000
  airport.run(15s)
  expect airport.status("A") == "uncertain delivered place=s"
  expect airport.ask_untimed("incidents") == ["1 recounted place=s bags=#1/A"]
}

test "a bag isn't sought on a branch that's taken out of the layout" {
  var airport = flipped(true, was_diverting: false)
  airport.remove("A")
  airport.plant = layout_with([FileBelt { ..sorter(true), diverters: [] }])
  tracking.adopt_layout(edit airport.state, airport.plant, airport.time)
  airport.run(15s)
  expect airport.status("A", 4) == "certain lost why=overdue place=a-3"
}

// README.md gives this limit. A goes straight on and stops in a-3, and B is pushed.
test "of two lookalikes that are sought on a stopped branch, the wrong one can take its shadow" {
  var airport = Airport { ..flipped(true, was_diverting: true), is_judged: false }
  airport.drive("s").speed = 0
  airport.put("B", 700, "a", 3990)
  airport.run(2260ms)
  airport.flip()
  airport.run(150ms)
  airport.drive("a").speed = 0
  airport.drive("s").speed = 10
  airport.run(10s)
  airport.drive("a").speed = 10
  airport.run(15s)
  expect airport.exits == Map.of_pairs([("B", "s"), ("A", "a")])
  expect airport.ask("counts")[0].starts_with("entered=3 in_transit=0 delivered=3 lost=0 ")
}

// ## Drawn diverters

// What comes next for a bag that d lets by: a beam, the end of an exit, the belt t, or a second
// diverter that leads onto t. The last three may come very soon.
type Straight = beam | exit | belt | diverter

fn random_sorter(edit rng: random.Rng) -> Airport {
  straight = pick(edit rng, Straight.all)
  var a = sorter(straight is :beam or (straight is :diverter and rng.below(2) == 0))
  next = 6000 + pick(edit rng, [100, 300, 1000])
  if straight is :exit | :belt { a.length_mm = next }
  if straight is :belt { a.onto = Join { belt: "t" } }
  if straight is :diverter { a.diverters.push(diverter_of("e", next, "t")) }

  branches =
    ["s", "t"].map(name => belt_of(name, 5000, [2000], controller: pick(edit rng, ["p", "q"])))
  Airport.of(layout_with([a] + branches))
}

fn number_in(row: Str, field: Str) -> Int {
  row.words().filter_map(it => it.strip_prefix("{field}=")).first()?.to_int()
    else panic("it's there")
}

// Each bag is counted once, and listed once. One that's sought both ways is shown on its belt.
fn Airport.expect_accounts(self) {
  rows = ["a", "s", "t"].flat_map(belt => @ask("belt {belt}"))
  totals = @state.totals
  expect Set.of(rows.map(it => it.cut(' ').0)).size == rows.size
  expect totals.entered == rows.size + totals.delivered + totals.lost
  for row in rows.filter(it => it.contains(" also_sought_on=")) {
    nose = number_in(row, "nose_mm")
    expect nose <= @plant.plan("a").length_mm
    if row.contains(" next=a-3 ") { expect nose + number_in(row, "due_in_mm") == 8000 }
  }
}

// Lookalikes ride by, and the diverters move at any time, but mostly when a bag is near. Belts slip
// and stop, though a waits for its branches, so that no bags collide.
fn random_shift(seed: u64) -> Airport {
  var rng = random.new(seed), airport = random_sorter(edit rng)
  for i in 0..5 {
    airport.put("t{i}", pick(edit rng, [500, 700]), "a", 900 - 3000 * i)
  }

  airport.drive("a").slip_percent = rng.below(7)
  while not airport.suitcases.is_empty() {
    for it in copy airport.plant.plan("a").diverters {
      is_near = airport.suitcases.any(bag => {
        bag.belt == "a" and (bag.middle_um / 1000 - it.at_mm).abs() < 300
      })

      if rng.below(if is_near { 40 } else { 400 }) == 0 { airport.flip(it.name) }
    }

    if rng.below(100) == 0 {
      stopped = pick(edit rng, ["a", "s", "t"])
      is_stopping = rng.below(3) == 0
      for name, edit drive in airport.drives {
        drive.speed = if is_stopping and (name == stopped or name == "a") { 0 } else { 10 }
      }

      airport.expect_accounts()
    }

    airport.run(10ms)
  }

  for _, edit drive in airport.drives { drive.speed = 10 }
  airport.run(10s)
  airport
}

test "whenever diverters move, each bag is delivered once, where it came out" (seed: u64) {
  set_time_limit(120s)
  airport = random_shift(seed)
  expect airport.ask("counts")[0].starts_with("entered=5 in_transit=0 delivered=5 lost=0 ")
  expect airport.ask("incidents").is_empty() and airport.ask("jams").is_empty()
  for tag, exit in airport.exits {
    expect airport.status(tag).ends_with(" delivered place={exit}")

    // Only a bag that no beam has shown since the diverter can be in doubt.
    is_shown = exit != "a" or airport.touched.has((tag, "a-3"))
    if is_shown { expect airport.status(tag, 1) == "certain" }
  }
}
