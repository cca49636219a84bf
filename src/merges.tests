// The feeders `east` and `west` merge onto the exit `main`, and any of them may stop at any time. A
// feeder also waits until there's room for its next bag, as a real one does, so no bags collide.
import random
import ./helpers { belt_of, layout_with, pick }
import ./layout { FileBelt, Layout }
import ./simulator { Airport, Suitcase }

const feeders: List<Text> = ["east", "west"]
const feeder_mm = 6000

// The gap that a bag needs on each side as it lands on main.
const room_mm = 600

// If a feeder stops with a bag's middle this near its end, nobody knows which belt has the bag.
const brink_mm = 500

// With `gentle`, a feeder only stops with a bag on the brink if it has to wait for room.
type Traffic = gentle | singles | bunches

data Merge {
  airport: Airport,
  hold_mm: Int,  // A bag waits for room once its middle is this near the end of its feeder.
  speeds: Map<Text, Int>,  // Each belt's speed when it isn't waiting.
  pairs: List<(Text, Text)> = [],  // The leader of each of these will snag until the other comes.
  has_stopped_on_brink: Bool = false,
}

fn random_layout(edit rng: random.Rng, has_checkpoint: Bool) -> Layout {
  beams = [pick(edit rng, [3000, 4000]), 7000]
  var belts: List<FileBelt> = [belt_of("main", 9000, beams, controller: "plc-1")]
  for name in feeders {
    controller = pick(edit rng, ["plc-1", "plc-2", "plc-3"])
    last = feeder_mm - pick(edit rng, [1000, 2000])
    join_mm = pick(edit rng, [0, 2000])
    belts.push(
      belt_of(name, feeder_mm, [1000, last], readers: [1000], onto: "main", join_mm, controller)
    )
  }

  layout_with(belts, checkpoints: if has_checkpoint { ["main-2"] } else { [] })
}

// Puts a bag at the start of a feeder, or two that will bunch, if the last one has moved on.
fn Merge.load(edit self, feeder: Str, tag: Str, lengths: [Int]) {
  is_clear =
    @airport.suitcases.all(it => it.belt != feeder or it.middle_um - it.length * 500 > 1_500_000)
  if not is_clear { return }
  @airport.put(tag, lengths[0], feeder)
  length = lengths.get(1) else return
  @airport.put("{tag}b", length, feeder, 700 - lengths[0])
  @pairs.push((tag, "{tag}b"))
}

// Bunches each pair that has passed its reader.
fn Merge.snag(edit self) {
  for (leader, follower) in replace(edit @pairs, []) {
    behind = copy @airport.suitcase(follower)
    edit ahead = @airport.suitcase(leader)
    if behind.middle_um < 1_600_000 {
      @pairs.push((leader, follower))
    } else {
      ahead.middle_um = behind.middle_um + (ahead.length + behind.length) * 500 - 20_000
    }
  }
}

fn Merge.set_speeds(edit self) {
  for name, speed in @speeds { @airport.drive(name).speed = speed }

  // The middle and the length of each suitcase that's on main, or has been let onto it.
  var taken =
    @airport.suitcases.filter(it => it.belt == "main").map(it => (it.middle_um / 1000, it.length))
  for name in feeders {
    next = @airport.suitcases.filter(it => it.belt == name).max_by(it => it.middle_um) else continue
    if next.middle_um / 1000 < feeder_mm - @hold_mm or @speeds.get(name) == 0 { continue }
    join = @airport.plant.plan(name).onto?.at_mm else panic("it's a feeder")
    if taken.all(((at, length)) => (at - join).abs() >= (length + next.length) / 2 + room_mm) {
      taken.push((join, next.length))
    } else {
      @airport.drive(name).speed = 0
    }
  }
}

fn Merge.has_bag_on_brink(self, feeder: Str) -> Bool {
  @airport.suitcases.any(it => {
    (from, start) = it.behind else (it.belt, 0)
    from == feeder and (start + it.middle_um / 1000 - feeder_mm).abs() <= brink_mm
  })
}

fn Merge.run(edit self, duration: Duration) {
  for _ in 0..duration.ms() / 10 {
    @snag()
    @set_speeds()
    if feeders.any(it => @airport.drives.get(it)?.speed == 0 and @has_bag_on_brink(it)) {
      @has_stopped_on_brink = true
    }

    @airport.run(10ms)
  }
}

// Each step is followed by a pause of up to 1.6 s. Then every belt runs until it's empty.
fn after_merge(seed: u64, traffic: Traffic, has_checkpoint: Bool = false) -> Merge {
  var rng = random.new(seed)
  belts = feeders + ["main"]
  var merge = Merge {
    airport: Airport.of(random_layout(edit rng, has_checkpoint)),
    hold_mm: if traffic is :gentle { 700 } else { pick(edit rng, [30, 150, 700]) },
    speeds: Map.of(belts, name => (name, 10)),
  }

  for index in 0..40 {
    (belt, feeder) = (pick(edit rng, belts), pick(edit rng, feeders))
    match rng.below(10) {
      0..=2 if traffic is :bunches =>
        merge.load(feeder, "t{index}", List.filled_by(2, _ => pick(edit rng, [450, 650, 900])))
      0..=5 => merge.load(feeder, "t{index}", [300 + rng.below(900)])
      6..=8 if traffic is :gentle and merge.has_bag_on_brink(belt) => {}
      6..=8 => merge.speeds[belt] = pick(edit rng, [0, 0, 10, 15])
      else => merge.airport.drive(belt).slip_percent = rng.below(7)
    }

    merge.run(50ms * (1 + rng.below(32)))
  }

  for _, edit speed in merge.speeds { speed = 10 }
  while not merge.airport.suitcases.is_empty() { merge.run(1s) }
  merge.run(5s)
  merge
}

fn Merge.has_all_bags(self) -> Bool {
  count = @airport.exits.size
  @airport.ask("counts")[0].starts_with("entered={count} in_transit=0 delivered={count} lost=0 ")
}

// README.md has the one limit: a stop on the brink leaves a bag's place unknown, and a shadow then
// goes to the wrong bag. The judge knows when that has happened.
fn Merge.check(self) {
  expect @airport.ask("jams").is_empty()
  if @has_stopped_on_brink and @airport.judge.has_mix_up { return }
  expect @has_all_bags() and @airport.judge.excused.is_empty()
}

test "stops at a merge lose no bag, and count none twice" (seed: u64) {
  set_time_limit(120s)
  after_merge(seed, :singles).check()
}

test "nor do they if the bags come in bunches" (seed: u64) {
  set_time_limit(120s)
  after_merge(seed, :bunches).check()
}

test "stops at a merge leave every bag certain, unless one was on the brink" (seed: u64) {
  set_time_limit(120s)
  merge = after_merge(seed, :gentle)
  merge.check()
  if not merge.has_stopped_on_brink { expect merge.airport.state.totals.delivered_uncertain == 0 }
}

test "a checkpoint after the merge leaves every bag certain, even after a stop on the brink" (
  seed: u64,
) {
  set_time_limit(120s)
  merge = after_merge(seed, :singles, has_checkpoint: true)
  merge.check()
  if merge.has_stopped_on_brink and merge.airport.judge.has_mix_up { return }
  for tag in merge.airport.exits.keys() {
    expect merge.airport.ask("bag {tag}")[0].contains(" certain delivered place=main ")
  }
}

// If the judge saw a mix-up in every run, the drawn tests would check nothing.
test "the first few merges have no mix-up" {
  set_time_limit(120s)
  expect not after_merge(u64(each(0..12)), :singles).airport.judge.has_mix_up
}

// The bag b stands just short of main as a goes by, where it would be if it had crossed.
test "a bag that waits on the brink doesn't take the shadow of one that goes by" {
  var airport = Airport()
  airport.put("a", 700)
  airport.run(1ms * each(1900, 2000, 2100))
  airport.put("b", 700, "west")
  airport.run(7400ms)
  airport.drive("west").speed = 0
  airport.drive("main").slip_percent = 4
  airport.run(each(5s, 1m))
  airport.drive("west").speed = 10
  airport.run(20s)
  expect airport.ask("counts")[0].starts_with("entered=2 in_transit=0 delivered=2 lost=0 ")
}
