// A row of bags rides one belt, which stops and rolls back by up to 1 m at any moment.
import random
import ./bag { Bag }
import ./layout { BeamPlan, BeltPlan, Layout, LayoutFile }
import ./report { BeltReport, Change, Report }
import ./script { belt_of, Script }
import ./state { State, Totals }
import ./tracking

const step_mm = 10
const max_rollback_mm = 1000

const beams: List<BeamPlan> = [
  BeamPlan { name: "reader", at_mm: 1000, reader: true },
  BeamPlan { name: "beam", at_mm: 3000 },
]

// `nose` is where it is at a count of 0.
data Parcel { tag: Text, nose: Int, length: Int }

data Conveyor {
  plant: Layout,
  parcels: List<Parcel>,
  state: State = State.new(),
  count: Int = 0,
  reports: Int = 0,
  blocked: Set<Text> = Set(),
}

fn Conveyor.new(take parcels: List<Parcel>, has_checkpoint: Bool) -> Conveyor {
  var plan = BeltPlan { name: "a", controller: "plc", length_mm: 4000, um_per_count: 1000, beams }
  plan.beams[1].reader = has_checkpoint
  plant = Layout(LayoutFile { belts: [plan] }) catch _ { panic("the layout is valid") }
  Conveyor { plant, parcels }
}

// A reader reads a tag each time that its bag comes into the beam, from either side.
fn Conveyor.move(edit self, mm: Int) {
  @count += mm
  var changes = List<Change>()
  for beam in beams {
    inside = @parcels.first_where(it => 0 <= it.nose + @count - beam.at_mm < it.length)
    if inside is some(parcel) and @blocked.add(beam.name) {
      changes.push(:blocked(beam.name))
      if @plant.reads_tags(beam) { changes.push(:tag(beam.name, parcel.tag)) }
    } else if inside is none and @blocked.swap_remove(beam.name) {
      changes.push(:clear(beam.name))
    }
  }

  @reports += 1
  tracking.apply(edit @state, @plant, Report {
    controller: "plc",
    run: 1,
    number: @reports,
    time: @reports * 10,
    belts: [BeltReport { belt: "a", count: u32.wrap(@count), changes }],
  })
}

// The bags on the belt by number, without the times at which they entered.
fn Conveyor.bags(self) -> List<Bag> {
  @state.belt("a").bags.map(it => Bag { ..it, entered: 0 }).sorted_by(it => it.id)
}

test "a rollback changes nothing, once the belt has made it up" (seed: u64) {
  set_time_limit(120s)
  has_checkpoint = each(false, true)
  var rng = random.new(seed), parcels = List<Parcel>(), nose = 900
  for tag in ["a", "b", "c"] {
    length = 300 + step_mm * rng.below(70)
    parcels.push(Parcel { tag, nose, length })
    nose -= length + 200 + step_mm * rng.below(60)
  }

  var steady = Conveyor(parcels, has_checkpoint), rolling = Conveyor(parcels, has_checkpoint)
  while steady.count < 10_000 {
    steady.move(step_mm)
    rolling.move(step_mm)
    if rng.below(60) == 0 {
      steps = 1 + rng.below(max_rollback_mm / step_mm)
      for _ in 0..steps { rolling.move(-step_mm) }
      for _ in 0..steps { rolling.move(step_mm) }
    }

    expect rolling.state.totals == steady.state.totals and rolling.bags() == steady.bags()
  }

  expect rolling.state.totals == Totals { entered: 3, delivered: 3 }
}

// ## Bags that come onto a belt that has rolled back

// The bag A comes onto b at 8350. It's due at b-1 when the count of b has gained 1150 from then.
fn onto_rolled_back(take counts: List<(Int, Int)>, due: Int) -> Script {
  a = belt_of("a", 8000, [1000, 6000], readers: [1000], onto: "b")
  var script = Script(
    [a, belt_of("b", 8000, [1500, 5000])],
    ["a-1 1000-1700 A", "a-2 6000-6700", "b-1 {due}-{due + 700}", "b-2 {due + 3500}-{due + 4200}"],
  )

  script.counts["b"] = counts
  script.run_to(25_000)
  script
}

fn Script.expect_one_delivered(self, exit: Str) {
  expect @totals() == (1, 1, 0) and @ask("incidents").is_empty()
  expect @row("A") == "#1/A certain delivered place={exit}"
}

test "a bag that comes onto a belt that stands rolled back is on time at its beam" {
  count = 7000 - each(160, 300, 900)
  onto_rolled_back([(7000, 7000), (7100, count), (12_000, count)], 13_150).expect_one_delivered("b")
}

test "so is one that comes on while the belt makes that up" {
  onto_rolled_back([(7000, 7000), (7100, 6100), (8000, 6100)], 9500).expect_one_delivered("b")
}
