// Belts stop and roll back by up to 1 m at any moment. First, a row of bags rides one belt.
import random
import ./bag { Bag }
import ./helpers { belt_of, diverter_of, entry_belt, later_belt, layout_with, pick }
import ./layout { DiverterPlan, FileBelt, Join, Layout }
import ./report { BeltReport, Change, Report }
import ./script { Script }
import ./simulator { Airport }
import ./state { State, Totals }
import ./tracking

const step_mm = 10
const max_rollback_mm = 1000

// `nose` is where it is at a count of 0.
data Parcel { tag: Text, nose: Int, length: Int }

data Conveyor {
  plant: Layout,
  parcels: List<Parcel>,
  state: State = State.new(),
  count: Int = 0,
  reports: Int = 0,
  blocked: Set<Text> = Set(),
}

fn Conveyor.new(take parcels: List<Parcel>, has_checkpoint: Bool) -> Conveyor {
  plan = belt_of("a", 4000, [1000, 3000], readers: [1000])
  plant = layout_with([plan], checkpoints: if has_checkpoint { ["a-2"] } else { [] })
  Conveyor { plant, parcels }
}

// A reader reads a tag each time that its bag comes into the beam, from either side.
fn Conveyor.move(edit self, mm: Int) {
  @count += mm
  var changes = List<Change>()
  for beam in @plant.plan("a").beams {
    inside = @parcels.first_where(it => 0 <= it.nose + @count - beam.at_mm < it.length)
    if inside is some(parcel) and @blocked.add(beam.name) {
      changes.push(:blocked(beam.name))
      if beam.reads_tags() { changes.push(:tag(beam.name, parcel.tag)) }
    } else if inside is none and @blocked.swap_remove(beam.name) {
      changes.push(:clear(beam.name))
    }
  }

  @reports += 1
  tracking.apply(edit @state, @plant, Report {
    controller: "p",
    run: 1,
    number: @reports,
    time: @reports * 10,
    belts: [BeltReport { belt: "a", count: u32.wrap(@count), changes }],
  })
}

// The bags on the belt by number, without the times at which they entered.
fn Conveyor.bags(self) -> List<Bag> {
  @state.belt("a").bags.map(it => Bag { ..it, entered: 0 }).sorted_by(it => it.id)
}

test "a rollback changes nothing, once the belt has made it up" (seed: u64) {
  set_time_limit(120s)
  has_checkpoint = each(false, true)
  var rng = random.new(seed), parcels = List<Parcel>(), nose = 900
  for tag in ["a", "b", "c"] {
    length = 300 + step_mm * rng.below(70)
    parcels.push(Parcel { tag, nose, length })
    nose -= length + 200 + step_mm * rng.below(60)
  }

  var steady = Conveyor(parcels, has_checkpoint), rolling = Conveyor(parcels, has_checkpoint)
  while steady.count < 10_000 {
    steady.move(step_mm)
    rolling.move(step_mm)
    if rng.below(60) == 0 {
      steps = 1 + rng.below(max_rollback_mm / step_mm)
      if rng.below(2) == 0 {
        rolling.move(-step_mm * steps)  // It's all over between two reports.
      } else {
        for _ in 0..steps { rolling.move(-step_mm) }
      }

      for _ in 0..steps { rolling.move(step_mm) }
    }

    expect rolling.state.totals == steady.state.totals and rolling.bags() == steady.bags()
  }

  expect rolling.state.totals == Totals { entered: 3, delivered: 3 }
}

// ## Bags that come onto a belt that has rolled back

// The bag A comes onto b at 8350. It's due at b-1 when the count of b has gained 1150 from then.
fn onto_rolled_back(take counts: List<(Int, Int)>, due: Int) -> Airport {
  var script = Script(
    [entry_belt("a", onto: "b"), later_belt("b")],
    ["a-1 1000-1700 A", "a-2 6000-6700", "b-1 {due}-{due + 700}", "b-2 {due + 3500}-{due + 4200}"],
  )

  script.counts["b"] = counts
  script.run_to(25_000)
  script.airport
}

test "a bag that comes onto a belt that stands rolled back is on time at its beam" {
  count = 7000 - each(160, 300, 900)
  onto_rolled_back([(7000, 7000), (7100, count), (12_000, count)], 13_150)
    .expect_one_delivered("certain delivered place=b")
}

test "so is one that comes on while the belt makes that up" {
  onto_rolled_back([(7000, 7000), (7100, 6100), (8000, 6100)], 9500)
    .expect_one_delivered("certain delivered place=b")
}

// ## Drawn rollbacks

const way_off_mm = 6000

// Bags leave a at 6 m, by its end or a diverter. The first beam on b may be as near as is allowed.
fn random_line(edit rng: random.Rng) -> Airport {
  join = Join { belt: "b", at_mm: pick(edit rng, [0, 2000]) }
  first = join.at_mm + pick(edit rng, [1000, 1000, 1500, 3000])
  readers = [first, 7000].filter(_ => rng.below(3) == 0)
  b = belt_of("b", 9000, [first, 7000], readers, controller: pick(edit rng, ["p", "q"]))
  var a = FileBelt { ..belt_of("a", way_off_mm, [1000, 3500], readers: [1000]), onto: join }
  if rng.below(2) == 0 {
    a = belt_of("a", 10_000, [1000, 3500, 8000], readers: [1000])
    a.diverters.push(DiverterPlan { name: "d", at_mm: way_off_mm, onto: join })
  }

  var airport = Airport { ..Airport.of(layout_with([a, b])), is_judged: false }
  airport.diverting.add("d")
  airport.run(2s)  // The simulator's counts can't go below 0.
  airport
}

// Bags are put on just short of the reader, and a waits for room on b, so that none collide. A
// reader reads a tag each time that its bag comes into the beam.
fn Airport.tend(edit self, edit rng: random.Rng, edit to_load: Int, are_unlike: Bool) {
  tails = @suitcases.filter(it => it.belt == "a").map(it => it.middle_um / 1000 - it.length / 2)
  if to_load > 0 and tails.all(it => it > 1300) and rng.below(100) == 0 {
    length = 300 + rng.below(600)
    @put("t{to_load}", if are_unlike { [300, 470, 670, 900][to_load - 1] } else { length }, "a")
    to_load -= 1
  }

  join = @plant.plan("a").joins()[0].at_mm
  is_near = @suitcases.any(it => {
    it.belt == "a" and 0 < way_off_mm - it.middle_um / 1000 < 700
  })

  is_full = @suitcases.any(it => it.belt == "b" and it.middle_um / 1000 < join + 1200)
  edit feeder = @drive("a")
  if is_near and is_full { feeder.speed = min(feeder.speed, 0) }
  blocked = copy @reported
  @touched.retain(it => blocked.has(it.1))
}

fn random_rollbacks(edit rng: random.Rng, has_flips: Bool = false) -> Airport {
  var airport = random_line(edit rng), to_load = 4
  var speeds = Map<Text, Int>(), highest = Map<Text, Int>()
  while to_load > 0 or not airport.suitcases.is_empty() {
    for name, edit drive in airport.drives {
      edit speed = speeds.get_or_insert(name, 10)
      if rng.below(if speed > 0 { 250 } else { 80 }) == 0 {
        speed = pick(edit rng, [-10, -10, 0, 3, 10, 10, 15])
      }

      highest[name] = max(highest.get(name) else 0, drive.count)
      is_at_limit = (highest.get(name) else 0) - drive.count - speed >= max_rollback_mm
      drive.speed = if is_at_limit { 0 } else { speed }
    }

    if has_flips and rng.below(100) == 0 and not airport.diverting.swap_remove("d") {
      airport.diverting.add("d")
    }

    // README.md has the limit on two lookalikes that are both sought on a stopped branch.
    airport.tend(edit rng, edit to_load, are_unlike: has_flips)
    airport.run(10ms)
  }

  for _, edit drive in airport.drives { drive.speed = 10 }
  airport.run(8s)
  airport
}

fn check_rollbacks(seed: u64) {
  var rng = random.new(seed)
  for _ in 0..5 {
    airport = random_rollbacks(edit rng)
    expect airport.ask("counts")[0].starts_with("entered=4 in_transit=0 delivered=4 lost=0 ")
    expect airport.ask("incidents").is_empty() and airport.ask("jams").is_empty()
    for tag, exit in airport.exits {
      expect airport.status(tag) == "certain delivered place={exit}"
    }
  }
}

test "however two belts stop and roll back, each bag is delivered once" (seed: u64) {
  set_time_limit(120s)
  check_rollbacks(seed)
}

test "a bag may cross as the next belt rolls back, and then back out of its first beam" {
  check_rollbacks(each(15, 5675718182874828901, 2097163))
}

test "two bags that are put on while a belt makes up a rollback have a shadow each" {
  check_rollbacks(15927926242194517196)
}

// ## Diverters

// The middle of A goes by d at 5350. The belt stops 500 mm later, and rolls back until 8000.
test "a bag that's rolled back behind a diverter is followed if that then takes it" {
  places: List<Int> = if each(false, true) { [1000, 3000, 8000] } else { [1000, 3000] }
  var a = belt_of("a", 10_000, places, readers: [1000])
  a.diverters.push(diverter_of("d", 5000, "s"))

  // It may stop again until 20000, with the bag a little short of d, or a little past.
  (count, taken) = each((5300, 8250), (5300, 20_050), (5400, 8300), (5400, 20_000))
  var script = Script(
    [a, belt_of("s", 5000, [2000])],
    [
      "a-1 1000-1700 A",
      "a-2 3000-3700",
      "divert d {each(5800, 7500)}",
      "s-1 {taken + 1650}-{taken + 2350}",
    ],
  )

  script.counts["a"] = [
    (5850, 5850),
    (6000, 5850),
    (6800, 5050),
    (8000, 5050),
    (count + 2950, count),
    (20_000, count),
  ]
  script.run_to(35_000)
  script.airport.expect_one_delivered("certain delivered place=s")
}

fn check_flips(seed: u64) {
  var rng = random.new(seed)
  for _ in 0..5 {
    airport = random_rollbacks(edit rng, has_flips: true)
    expect airport.ask("counts")[0].starts_with("entered=4 in_transit=0 delivered=4 lost=0 ")
    for tag, exit in airport.exits {
      expect airport.status(tag) == "certain delivered place={exit}"
        or airport.status(tag, 2) == "uncertain delivered"
    }
  }
}

test "whenever a diverter moves among the rollbacks, each bag is delivered once" (seed: u64) {
  set_time_limit(120s)
  check_flips(seed)
}
