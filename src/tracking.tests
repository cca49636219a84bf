// Suitcases ride the simulated conveyors. One that's put on east or west passes its two beams
// between 0.1 s and 6 s, crosses to main after about 7.5 s, and is out within 25 s.
import random
import ./helpers
import ./identity { Chance }
import ./simulator { Airport, Drive }

test "bags keep their names through a merge, whatever the belts' speeds" {
  var airport = Airport()
  airport.drive("main").speed = each(7, 10, 25)
  airport.drive("west").speed = each(10, 20)
  airport.put("a", 700)
  airport.run(1500ms)
  airport.put("b", 700)
  airport.run(9s)
  airport.put("c", 700, "west")
  airport.run(35s)
  for tag in ["a", "b", "c"] { expect airport.status(tag) == "certain delivered place=main" }
  expect airport.state.totals.entered == 3
}

test "a diverter takes the bag that's in front of it, and not its neighbors" {
  var airport = Airport()
  for tag in ["a", "b", "c"] {
    airport.put(tag, 700)
    airport.run(1200ms)
  }

  airport.run(16_500ms)
  airport.diverting.add("pusher")
  airport.run(1s)
  airport.diverting.clear()
  airport.run(10s)
  expect airport.exits == Map.of_pairs([("a", "main"), ("b", "spur"), ("c", "main")])
  for tag, exit in airport.exits {
    expect airport.status(tag) == "certain delivered place={exit}"
  }
}

// The stops fall in each beam, between beams, and all through the crossing from east to main.
test "stopping a belt never makes its bags overdue, wherever they are" {
  var airport = Airport()
  airport.drive("east").slip_percent = each(0, 6)
  airport.put("a", 700)
  airport.run(10ms * each(40, 300, 550, 725, 735, 742, 746, 750, 760, 775, 800, 1150, 2200))
  belt = each("east", "main")
  airport.drive(belt).speed = 0
  airport.run(each(500ms, 15s))
  expect airport.state.totals.lost == 0

  airport.drive(belt).speed = 10
  airport.run(25s)
  expect airport.status("a") == "certain delivered place=main" and airport.state.totals.entered == 1
}

test "a bag that falls off is lost at the next beam, and its neighbors go on" {
  var airport = Airport()
  for tag in ["a", "b", "c"] {
    airport.put(tag, 700)
    airport.run(1200ms)
  }

  airport.run(5s)
  airport.remove("b")
  airport.run(20s)
  expect airport.status("b", 5) == "certain lost why=overdue place=main-1 last_beam=east-2"
  expect airport.ask_untimed("losses") == ["lost place=main-1 last_beam=east-2 bags=1"]
  for tag in ["a", "c"] { expect airport.status(tag) == "certain delivered place=main" }
}

test "a bag that's put on midway enters without a tag" {
  var airport = Airport()
  airport.put("a", 700, "main", 5000)
  airport.run(15s)
  expect airport.state.totals.entered == 1 and airport.state.totals.delivered == 1
  expect airport.ask("bag a").is_empty()
  expect airport.ask_untimed("losses") == ["appeared place=main-2 bags=1"]
}

// Applies a datagram's text, whatever its time.
fn State.receive(edit self, text: Str) {
  plant = helpers.demo_layout()
  apply(edit self, plant, report.parse(text, plant, Moment.from_ms(1 << 40)) catch _ {
    panic("the report is valid")
  })
}

// The bag crosses to main at about 7.3 s.
fn state_after_crossing() -> State {
  var state = State.new()
  state.receive("report plc-1 1 1 0\nbelt east 0\nblocked east-1\ntag east-1 a")
  state.receive("report plc-1 1 2 700\nbelt east 700\nclear east-1")
  state.receive("report plc-1 1 3 5000\nbelt east 5000\nblocked east-2")
  state.receive("report plc-1 1 4 5700\nbelt east 5700\nclear east-2")
  state.receive("report plc-1 1 5 9000\nbelt east 9000")
  state
}

test "a bag waits for the next belt's controller, and is placed by its late reports" {
  var state = state_after_crossing()
  expect state.belt("main").arriving.size == 1
  state.receive("report plc-2 1 1 0\nbelt main 0")
  state.receive("report plc-2 1 2 11000\nbelt main 11000\nblocked main-1")
  state.receive("report plc-2 1 3 11700\nbelt main 11700\nclear main-1")
  expect state.belt("main").bags.map(it => "{it.tag else "?"} {it.last_beam}") == ["a main-1"]
}

test "a bag is lost, and not guessed at, if nobody knows where the next belt was" {
  var state = state_after_crossing()
  state.receive("report plc-2 1 1 8000\nbelt main 8000")
  expect state.journeys_of("a", 9) is [(_, journey)] and journey.outcome == :lost(:unaligned)
}

test "a report that has been applied isn't applied again" {
  var state = State.new()
  for _ in 0..2 {
    state.receive("report plc-1 1 1 0\nbelt east 0\nblocked east-1\ntag east-1 a")
    state.receive("report plc-1 1 2 700\nbelt east 700\nclear east-1")
  }

  expect state.totals.entered == 1
}

test "after a restart or a jump in the count, a bag is still followed, but is uncertain" {
  var state = State.new()
  state.receive("report plc-1 1 1 0\nbelt east 9000\nblocked east-1\ntag east-1 a")
  state.receive("report plc-1 1 2 700\nbelt east 9700\nclear east-1")

  // The belt ran on for a meter that was never reported.
  (run, number) = each((2, 1), (1, 3))
  state.receive("report plc-1 {run} {number} 9000\nbelt east 0")
  state.receive("report plc-1 {run} {number + 1} 12300\nbelt east 3300\nblocked east-2")
  state.receive("report plc-1 {run} {number + 2} 13000\nbelt east 4000\nclear east-2")
  expect state.belt("east").bags is [only] and only.last_beam == "east-2" and only.is_uncertain()
  expect state.incidents.worst_places(9).map(it => it.kind) == [:recounted]
}

test "a bag that backs out of a beam as its belt rolls back is still one bag" {
  var state = State.new()
  rows: List<Text> = [
    "0\nblocked east-1\ntag east-1 a",
    "700\nclear east-1",
    "5000\nblocked east-2",
    "5150",
    "5000\nclear east-2",
    "4950",
    "5000\nblocked east-2",
    "5700\nclear east-2",
  ]

  for i, row in rows {
    state.receive("report plc-1 1 {i + 1} {i * 1000}\nbelt east {row}")
  }

  expect state.totals.entered == 1
  expect state.belt("east").bags is [only]
    and only.last_beam == "east-2"
    and not only.is_uncertain()
}

test "the bags on a belt that's taken out of the layout are lost, and its jam ends" {
  var airport = Airport()
  airport.put("a", 700)
  airport.put("b", 700, "west")
  airport.run(400ms)
  airport.suitcase("b").is_stuck = true
  airport.run(4s)

  renamed = helpers.layout_of(helpers.demo_json().replace("west", "north"))
  adopt_layout(edit airport.state, renamed, 5000)
  expect airport.status("b", 4) == "certain lost why=belt_removed place=west"
  expect airport.status("a", 2) == "certain in_transit"
  expect airport.ask_untimed("jams") == ["1 ended blocked place=west-1"]
}

test "a bag doesn't wait for a feeder that's taken out of the layout" {
  var airport = Airport()
  airport.put("a", 700)
  airport.run(7460ms)
  expect airport.state.belt("main").feeders().has("east")

  airport.plant = helpers.layout_of(helpers.demo_json().replace("east", "north"))
  airport.drives["north"] = Drive {}
  adopt_layout(edit airport.state, airport.plant, airport.time)
  airport.remove("a")
  airport.run(10s)
  expect airport.status("a") == "certain lost why=overdue"
}

// ## Random shifts

type Line = east | west | main | spur

// In a calm shift, only east has bags, and it stops whenever main does. In a busy one, bags collide
// at the merge. In a troubled one, they also fall off, and the pusher moves at random.
type Shift = calm | busy | troubled

type Step = bag(is_west: Bool, size: u8) | speed(Line, u8) | slip(Line, u8) | remove(u8) | flip

// Each step is followed by a pause of up to 1.6 s. Then every belt runs until it's empty.
fn after_shift(steps: [(Step, u8)], shift: Shift) -> Airport {
  var airport = Airport(), crowded = Set<Text>()
  for index, (step, pause) in steps {
    match step {
      :bag(is_west, size) => {
        belt = if is_west and shift is not :calm { "west" } else { "east" }
        has_room =
          airport.suitcases.all(it => it.belt != belt or it.middle_um - it.length * 500 > 1_200_000)
        if has_room {
          // Within 700 mm of each other, two bags' windows can overlap.
          near = airport.suitcases.first_where(
            it => it.belt == belt and it.middle_um - it.length * 500 < 1_600_000
          )
          if near is some(last) { crowded.extend([last.tag, "t{index}"]) }
          airport.put("t{index}", 300 + 3 * Int(size), belt)
        }
      }
      :speed(line, choice) => airport.drive(line.name).speed = [0, 10, 0, 15][choice % 4]
      :slip(line, amount) => airport.drive(line.name).slip_percent = Int(amount % 8)
      :remove(choice) => if shift is :troubled and not airport.suitcases.is_empty() {
        _ = airport.suitcases.remove(Int(choice) % airport.suitcases.size)
      }
      :flip => if shift is :troubled and not airport.diverting.swap_remove("pusher") {
        airport.diverting.add("pusher")
      }
    }

    if shift is :calm {
      limit = airport.drive("main").speed
      edit east = airport.drive("east")
      east.speed = min(east.speed, limit)
    }

    airport.run(50ms * (1 + Int(pause % 32)))
    totals = airport.state.totals
    on_belts = airport.state.belts.all().values().sum(it => it.bag_count())
    expect totals.entered == on_belts + totals.delivered + totals.lost
  }

  for _, edit drive in airport.drives { drive.speed = 10 }
  airport.run(40s)
  expect airport.ask("counts")[0].contains(" in_transit=0 ")
  for tag in airport.exits.keys().filter(it => shift is :calm and not crowded.has(it)) {
    expect airport.status(tag) == "certain delivered place=main"
  }

  airport
}

// A long, busy shift, which a generated list of steps seldom is.
fn busy_steps(seed: u64) -> List<(Step, u8)> {
  var rng = random.new(seed), steps = List<(Step, u8)>()
  for _ in 0..80 {
    (line, amount) = (Line.all[rng.below(4)], u8(rng.below(256)))
    step: Step = match rng.below(20) {
      0..=10 => :bag(rng.below(2) == 0, amount)
      11..=15 => :speed(line, amount)
      16 => :slip(line, amount)
      17 => :remove(amount)
      else => :flip
    }

    steps.push((step, u8(rng.below(256))))
  }

  steps
}

test "stops and slip alone lose no bag, invent none, and doubt none that has room" (seed: u64) {
  set_time_limit(120s)
  airport = after_shift(busy_steps(seed), :calm)
  expect airport.state.totals.lost == 0 and airport.state.totals.entered == airport.exits.size
}

// Collisions can lose a bag, since one that's wholly hidden where it wasn't expected looks just
// like one that vanished. Which bag that was may be in doubt.
test "a bag that keeps clear of collisions is never named for certain as lost" (seed: u64) {
  set_time_limit(120s)
  airport = after_shift(busy_steps(seed), :busy)
  for tag, _ in airport.exits {
    if not airport.judge.has_bunched(tag) { expect airport.status(tag, 2) != "certain lost" }
  }
}

// These shifts lost bags whose whole bunch was late.
test "a bunch on a slipping belt keeps all its bags" {
  expect after_shift(busy_steps(each(6, 29, 56, 195, 233)), :busy).state.totals.lost == 0
}

// In these, a bag hid one whose feeder stopped just behind it, and became certain at the next beam.
test "a bag stays uncertain while a shorter one may be hiding beside it" {
  expect after_shift(busy_steps(each(52, 623)), :busy).judge.excused.is_empty()
}

// In these, a missing bag was matched late to a shadow that wasn't its own, and stayed certain.
test "a missing bag doesn't take a stray shadow for certain" {
  expect after_shift(busy_steps(each(3102, 3517)), :troubled).judge.excused.is_empty()
}

test "whatever happens, a bag that's delivered as certain came out at that exit" (seed: u64) {
  set_time_limit(120s)
  airport = after_shift(busy_steps(seed), :troubled)
  for tag, exit in airport.exits {
    if airport.status(tag, 2) == "certain delivered" and not airport.judge.fooled.has(tag) {
      expect airport.status(tag) == "certain delivered place={exit}"
    }
  }
}

fn excuses(seed: u64, shift: Shift) -> List<(Text, Chance)> {
  after_shift(busy_steps(seed), shift).judge.excused.keys()
}

// About one shift in a thousand fools the beams.
test excuses {
  3201, :troubled  => [("t51", :cut_short)]
  7460, :troubled  => [("t7", :cut_short)]
  7142, :troubled  => [("t13", :unseen)]
  15810, :troubled => [("t4", :unseen)]
  7825, :troubled  => []                   // Nor does a diverter that moves late.
  8982, :busy      => [("t53", :pile_up)]  // The bag that it hid has taken the shadow ahead.
  18854, :busy     => [("t50", :pile_up)]  // The other was taken to be in the pile-up ahead.
  15502, :troubled => []                   // A shadow that comes 270 mm early fools nothing.
  18971, :troubled => [("t5", :cut_short), ("t2", :cut_short)]
}
