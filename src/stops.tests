// A bunch of bags comes to where they leave the belt `a` for the exit `b`, and `a` stops.
import random
import ./helpers { belt_of, diverter_of, later_belt, layout_with, pick }
import ./layout { FileBeam, FileBelt, Layout }
import ./simulator { Airport, Hole }

const way_off_mm = 8000
const tags: List<Text> = ["A", "B", "C"]

// The bags are read with gaps between them, and overlap once they've bunched.
const gap_mm = 200
const overlap_mm = 20

// Which bags a diverter takes. With `end` there's none, and the belt ends there.
type Way = end | divert_all | divert_first | divert_second

// The beams on `a`. Its last is 1 m before the way off, and the first reads the tags.
type Beams = one | two | three

data Scene {
  lengths: List<Int>,  // Of the bags A, B and so on, which are read in that order.
  stop_at: Int,        // Where the front bag's middle is when `a` stops.
  stop: Duration,
  way: Way = :end,
  beams: Beams = :two,
  has_two_controllers: Bool = false,
  is_swapped: Bool = false,  // Whether B gets ahead of A.
  tucked: Int? = none,       // If B is wholly beside A, how far its tail is ahead of A's.
  slip_percent: Int = 0,
  b_speed: Int = 10,
  has_third_belt: Bool = false,  // Whether `b` leads onto the exit `c`.
  checkpoints: List<Text> = [],
  unread: List<(Text, Text)> = [],  // Each tag, with each checkpoint that misses it.
}

fn Scene.layout(self) -> Layout {
  positions: List<Int> = match @beams {
    :one => [7000]
    :two => [1000, 7000]
    :three => [1000, 6600, 7000]
  }

  var a = belt_of("a", way_off_mm, positions, readers: [positions[0]], onto: "b")
  if @way is not :end {
    a.diverters = [diverter_of("pusher", way_off_mm, "b")]
    a.beams.push(FileBeam { name: "a-out", at_mm: 11_000 })
    a.length_mm = 13_000
    a.onto = none
  }

  controller = if @has_two_controllers { "q" } else { "p" }
  later: List<FileBelt> = if @has_third_belt {
    [later_belt("b", onto: "c", controller), belt_of("c", 3000, [1500], controller: controller)]
  } else {
    [later_belt("b", controller: controller)]
  }

  layout_with([a] + later, @checkpoints)
}

// The bags' indexes, from the front of the bunch to its back.
fn Scene.order(self) -> List<Int> {
  var order = List.filled_by(@lengths.size, i => i)
  if @is_swapped { order.swap(0, 1) }
  order
}

// Returns the airport with the bags bunched, short of the last beams.
fn Scene.bunched(self) -> Airport {
  var airport = Airport.of(@layout())
  airport.drive("a").slip_percent = @slip_percent
  airport.unread.extend(@unread)
  airport.drive("b").speed = @b_speed

  var nose = 900
  for i, length in @lengths {
    airport.put(tags[i], length, "a", nose)
    nose -= length + gap_mm
  }

  // The leaders snag, so that no bag is any earlier than it would have been.
  while airport.suitcase("A").middle_um + @lengths[0] * 500 < 6_500_000 { airport.run(10ms) }
  var places = List<(Text, Int)>(), front = 0
  for i in @order() {
    if i == 1 and @tucked is some(inset) {
      places.push(("B", (front - overlap_mm + inset + @lengths[1] / 2) * 1000))
      continue
    }

    places.push((tags[i], (front - @lengths[i] / 2) * 1000))
    front -= @lengths[i] - overlap_mm
  }

  shift = places.map(((tag, place)) => airport.suitcase(tag).middle_um - place).min() else 0
  for (tag, place) in places { airport.suitcase(tag).middle_um = place + shift }
  airport
}

// Returns the airport at the moment that `a` stops.
fn Scene.stopped(self) -> Airport {
  var airport = @bunched()
  front = airport.suitcase(tags[@order()[0]]).middle_um / 1000
  @run(edit airport, 1ms * ((@stop_at - front) * (100 + @slip_percent) / 100))
  airport.drive("a").speed = 0
  airport
}

// Whether the diverter takes the next bag, after this many have gone by.
table diverts(way: Way, gone_by: Int) -> Bool {
  :divert_all    | _ => true
  :divert_first  | 0 => true
  :divert_second | 1 => true
  _              | _ => false
}

fn Scene.run(self, edit airport: Airport, duration: Duration) {
  for _ in 0..duration.ms() / 10 {
    to_come = airport.suitcases.count(it => it.belt == "a" and it.middle_um < way_off_mm * 1000)
    airport.diverting.clear()
    if diverts(@way, @lengths.size - to_come) { airport.diverting.add("pusher") }
    airport.run(10ms)
  }
}

fn Scene.restart(self, edit airport: Airport) {
  airport.drive("a").speed = 10
  airport.drive("b").speed = @b_speed
  @run(edit airport, 20s)
}

fn Scene.played(self) -> Airport {
  var airport = @stopped()
  airport.run(@stop)
  @restart(edit airport)
  airport
}

// Expects that nothing is left, jammed or invented, and returns the rest of the counts.
fn Airport.outcome(self) -> Text {
  expect @ask("jams").is_empty()
  expect not @ask("incidents").any(it => it.contains(" appeared "))
  [counts] = @ask("counts")[..] else panic("it's one row")
  expect counts.contains(" in_transit=0 ")
  counts.words().filter(it => not it.contains("in_transit=")).join(" ")
}

test "a bag rides on while its neighbor stands in the beam" {
  scene = Scene {
    lengths: [900, 700],
    stop_at: 8100,
    stop: each(3s, 10s),
    way: each(:end, :divert_all, :divert_first),
    has_two_controllers: each(false, true),
  }

  airport = scene.played()
  expect airport.outcome() == "entered=2 delivered=2 lost=0 uncertain_delivered=0"
  expect airport.status("A") == "certain delivered place=b"
  expect airport.status("B") == "certain delivered place={airport.exits.get("B") else "?"}"
}

test "a bunch waits out a long stop on the brink" {
  expect Scene { lengths: [900, 700], stop_at: 7900, stop: 10s }.played().outcome()
    == "entered=2 delivered=2 lost=0 uncertain_delivered=2"
}

test "a long bag waits out a long stop with its tail in the beam" {
  airport = Scene { lengths: [1900], stop_at: 7900, stop: 10s }.played()
  expect airport.outcome() == "entered=1 delivered=1 lost=0 uncertain_delivered=0"
  expect airport.status("A") == "certain delivered place=b"
}

test "when one of three lookalikes rides on, all three stay uncertain" {
  scene = Scene { lengths: [800, 800, 700], stop_at: 8400, stop: 10m, has_two_controllers: true }
  var airport = scene.stopped()
  airport.run(scene.stop)
  expect ["A", "B", "C"].map(it => airport.status(it))
    == ["uncertain delivered place=b", "uncertain in_transit belt=a", "uncertain in_transit belt=a"]

  scene.restart(edit airport)
  expect airport.outcome() == "entered=3 delivered=3 lost=0 uncertain_delivered=3"
  expect airport.ask_untimed("losses") == ["bunched place=a-2 bags=3"]
}

test "a bag that's lifted off during a stop is lost, and its neighbor isn't" {
  (gone, kept) = each(("A", "B"), ("B", "A"))
  scene = Scene { lengths: [900, 700], stop_at: 8100, stop: 10s }
  var airport = scene.stopped()
  if gone == "A" { airport.remove(gone) }
  airport.run(scene.stop)
  airport.remove(gone)
  scene.restart(edit airport)
  expect airport.outcome().starts_with("entered=2 delivered=1 lost=1 ")
  expect airport.status(gone).ends_with(" lost why=overdue")
  expect airport.status(kept) == "certain delivered place=b"
}

test "a bunch that stops across two stopped belts stays a bunch" {
  scene = Scene { lengths: [900, 700], stop_at: 8100, stop: 10s }
  var airport = scene.stopped()
  airport.drive("b").speed = 0
  airport.run(scene.stop)
  scene.restart(edit airport)
  expect airport.outcome() == "entered=2 delivered=2 lost=0 uncertain_delivered=2"
}

test "a bunch that stops twice and then creeps keeps its bags" {
  scene = Scene { lengths: [900, 700, 1000], stop_at: each(7900, 8100), stop: 10s }
  var airport = scene.stopped()
  airport.run(scene.stop)
  for (speed, duration) in [(10, 700ms), (0, 1m), (1, 15s)] {
    airport.drive("a").speed = speed
    airport.run(duration)
  }

  scene.restart(edit airport)
  expect airport.outcome().starts_with("entered=3 delivered=3 lost=0 ")
}

test "bags that merge during a stop keep their own names" {
  var airport = Airport()
  airport.put("a", 1100)
  airport.put("b", 1700, nose: -300)
  airport.put("x", 1100, "west", -3000)
  airport.run(3s)
  airport.shove("a", -120)
  airport.run(4850ms)
  airport.drive("east").speed = 0
  expect airport.suitcase("a").belt == "main" and airport.reported.has("east-2")
  airport.run(30s)
  airport.drive("east").speed = 10
  airport.run(30s)
  expect airport.outcome().starts_with("entered=3 delivered=3 lost=0 ")
  expect airport.status("x") == "certain delivered place=main"
}

test "a jam's bags aren't taken for those that merge beyond it" {
  var airport = Airport()
  for i in 0..8 {
    airport.put("t{i}", 700, nose: 900 - 900 * i)
    airport.put("x{i}", 700, "west", -6000 - 1500 * i)
  }

  for _ in 0..2500 {
    airport.run(10ms)
    for edit each in airport.suitcases {
      if each.belt == "east" and each.middle_um >= 6_000_000 { each.is_stuck = true }
    }
  }

  expect airport.ask_untimed("jams") == ["1 current blocked place=east-2"]
  expect airport.state.belt("east").bags.size == 8
  for i in 0..8 { expect airport.status("x{i}", 1) == "certain" }
}

test "a bag that got ahead in its bunch rides on under its own name" {
  scene = Scene {
    lengths: each([900, 600], [600, 900]),
    is_swapped: true,
    stop_at: each(8100, 8400),
    stop: each(1s, 10s),
  }

  var airport = scene.stopped()
  airport.run(scene.stop)
  if scene.stop == 10s { expect airport.status("B").ends_with(" delivered place=b") }
  scene.restart(edit airport)
  expect airport.outcome().starts_with("entered=2 delivered=2 lost=0 ")
}

test "a bag that's hidden beside one that rides on goes with it" {
  scene = Scene { lengths: [1100, 400], tucked: 250, stop_at: 8200, stop: each(3s, 1m) }
  airport = scene.played()
  expect airport.outcome() == "entered=2 delivered=2 lost=0 uncertain_delivered=2"
}

test "a bag stays uncertain on later belts while one that it may hide is waited for" {
  scene = Scene {
    lengths: [1100, 400],
    tucked: 250,
    stop_at: 8200,
    stop: each(3s, 9s, 1m),
    has_third_belt: true,
  }

  expect scene.played().outcome() == "entered=2 delivered=2 lost=0 uncertain_delivered=2"
}

// Slip makes a's first shadow on main long enough to hide b, and its second shows that it didn't.
test "a missing bag isn't delivered beside one that it has been told apart from" {
  var airport = Airport()
  airport.put("a", 700)
  airport.run(2150ms)
  airport.put("b", 850, "west")
  airport.run(7500ms)
  airport.drive("west").speed = 0
  airport.remove("b")
  airport.run(1s)
  airport.drive("main").slip_percent = 8
  airport.run(3s)
  expect airport.status("b", 1) == "uncertain"

  airport.drive("main").slip_percent = 0
  airport.run(20s)
  airport.drive("west").speed = 10
  airport.run(10s)
  expect airport.status("a") == "certain delivered place=main"
  expect airport.status("b") == "certain lost why=overdue"
}

test "two bags that were read together ride on together" {
  scene = Scene { lengths: [540, 760], beams: :one, stop_at: 8650, stop: 1s }
  expect scene.played().outcome() == "entered=2 delivered=2 lost=0 uncertain_delivered=2"
}

test "the next belt draws a very long bag out of the beam" {
  airport = Scene { lengths: [2900], stop_at: 8050, stop: 3s }.played()
  expect airport.outcome() == "entered=1 delivered=1 lost=0 uncertain_delivered=0"
}

test "working a diverter during a stop doesn't change where a bag went" {
  scene = Scene { lengths: [900, 700], stop_at: 8100, stop: 0s, way: :divert_first }
  var airport = scene.stopped()
  for _ in 0..each(16, 17) {
    if not airport.diverting.swap_remove("pusher") { airport.diverting.add("pusher") }
    airport.run(20ms)
  }

  airport.diverting.clear()
  airport.run(10s)
  scene.restart(edit airport)
  expect airport.outcome() == "entered=2 delivered=2 lost=0 uncertain_delivered=0"
}

test "a stop just as a beam clears, or flickers, loses no bag that rides on" {
  scene = Scene { lengths: each([900, 700], [2400]), stop_at: 0, stop: 0s, b_speed: each(10, 25) }
  var airport = scene.bunched()
  if each(false, true) {
    last = scene.lengths.size - 1
    hole = Hole { beam: "a-2", after: scene.lengths[last] - each(80, 300), mm: 30 }
    airport.suitcase(tags[last]).holes.push(hole)
  }

  while not airport.reported.has("a-2") { airport.run(10ms) }
  while airport.reported.has("a-2") { airport.run(10ms) }
  airport.run(10ms * each(0, 2))
  airport.drive("a").speed = 0
  airport.run(10s)
  scene.restart(edit airport)
  count = scene.lengths.size
  expect airport.outcome().starts_with("entered={count} delivered={count} lost=0 ")
}

test "a long stranger that rides on during a stop enters once" {
  scene = Scene { lengths: [], stop_at: 0, stop: 0s }
  var airport = Airport.of(scene.layout())
  airport.put("A", 2100, "a", 6900)
  airport.run(2220ms)
  airport.drive("a").speed = 0
  airport.run(10s)
  scene.restart(edit airport)
  expect airport.ask("counts")[0].starts_with("entered=1 in_transit=0 delivered=1 lost=0 ")
}

// ## Stops at checkpoints

test "a tag doesn't call back a bag that has ridden on from its shadow" {
  scene = Scene {
    lengths: each([700, 700], [900, 450]),
    stop_at: 8100,
    stop: each(3s, 20s),
    is_swapped: each(false, true),
    checkpoints: if each(false, true) { ["a-2", "b-2"] } else { ["a-2"] },
  }

  airport = scene.played()
  expect airport.outcome().starts_with("entered=2 delivered=2 lost=0 ")
  if scene.checkpoints.has("b-2") { expect airport.state.totals.delivered_uncertain == 0 }
}

test "a long bag that's drawn through a stopped checkpoint keeps the tag that was read" {
  scene = Scene { lengths: [], stop_at: 0, stop: 0s, checkpoints: ["a-2"] }
  var airport = Airport.of(scene.layout())
  airport.unread.add(("A", "a-1"))
  airport.put("A", 2400, "a", each(900, 6900))
  while airport.suitcase("A").belt == "a" { airport.run(10ms) }
  airport.drive("a").speed = 0
  airport.run(15s)
  scene.restart(edit airport)
  expect airport.outcome().starts_with("entered=1 delivered=1 lost=0 ")
  expect airport.status("A") == "certain delivered place=b"
}

test "a bag that's hidden beside one that rides on isn't lost when only its host is read" {
  scene = Scene {
    lengths: [1100, 400],
    tucked: each(0, 300),
    stop_at: each(8050, 8200, 8400),
    stop: 20s,
    checkpoints: ["b-2"],
    unread: [("B", "b-2")],
  }

  expect scene.played().outcome().starts_with("entered=2 delivered=2 lost=0 ")
}

test "a hidden bag that's read keeps its predicted place, and rides on with its host" {
  (tucked, stop_at, stop) = each((573, 8046, 45s), (339, 8153, 3s))
  checkpoints: List<Text> = ["a-2", "b-2"]
  scene = Scene { lengths: [1100, 400], tucked, stop_at, stop, checkpoints }
  expect scene.played().outcome() == "entered=2 delivered=2 lost=0 uncertain_delivered=2"
}

// README.md gives this limit. The stop parts the bunch, and the beams guess wrong which two stayed
// together.
test "a shared shadow whose names were exchanged leaves a bag too many" {
  scene = Scene {
    lengths: [450, 450, 450],
    stop_at: 8276,
    stop: 1s,
    is_swapped: true,
    slip_percent: 2,
    checkpoints: ["b-1"],
    unread: [("B", "b-1")],
  }

  airport = scene.played()
  expect airport.judge.extra_bags == 1
  expect airport.ask("counts")[0].starts_with("entered=4 in_transit=0 delivered=4 lost=0 ")
}

// ## Random stops

// A bunch's lengths are alike or clearly different. README.md has the limit on those in between.
fn random_scene(edit rng: random.Rng) -> Scene {
  var scene = Scene {
    lengths: List.filled_by(1 + rng.below(3), _ => pick(edit rng, [450, 650, 900])),
    stop_at: 7000 + rng.below(2800),
    stop: pick(edit rng, [300ms, 1s, 3s, 10s, 45s]),
    way: pick(edit rng, Way.all),
    beams: pick(edit rng, [Beams.two, Beams.three]),
    has_two_controllers: rng.below(2) == 0,
    slip_percent: pick(edit rng, [0, 0, 2, 5]),
    b_speed: pick(edit rng, [10, 10, 15, 25]),
  }

  if scene.lengths.size == 1 {
    scene.lengths = [300 + rng.below(1700)]
    if rng.below(3) == 0 {
      (scene.lengths, scene.stop_at) = ([2000 + rng.below(850)], 7900 + rng.below(500))
    }
  } else if scene.way is :end | :divert_all {
    // A diverter that takes just one bag goes by a guess at their places, so it gets none of these.
    match rng.below(4) {
      0 => scene.is_swapped = true
      1 => (scene.lengths, scene.beams) = (copy scene.lengths[..2], :one)
      2 => {
        // A hidden bag is only followed where it's predicted, so nothing here makes that doubtful.
        scene = Scene { ..scene, lengths: [1100, 400], tucked: rng.below(700) }
        (scene.slip_percent, scene.b_speed, scene.stop) = (0, 10, max(scene.stop, 3s))
        scene.has_third_belt = rng.below(2) == 0
      }
      else => {}
    }
  }

  scene
}

fn Scene.check(self) {
  airport = @played()
  count = @lengths.size
  totals = airport.state.totals
  if count < totals.entered <= count + airport.judge.extra_bags {
    expect totals.delivered + totals.lost == totals.entered and totals.delivered >= count
  } else {
    expect airport.outcome().starts_with("entered={count} delivered={count} lost=0 ")
  }

  for i, length in @lengths {
    is_uncertain = airport.status(tags[i], 1) == "uncertain"
    if @checkpoints.is_empty() and @lengths.count(it => it == length) > 1 { expect is_uncertain }
    exit = airport.exits.get(tags[i]) else panic("the belts ran until they were empty")
    if not is_uncertain {
      expect airport.status(tags[i]) == "certain delivered place={exit}"
    }
  }
}

test "no stop loses, invents or misnames a bag of a bunch" (seed: u64) {
  set_time_limit(120s)
  var rng = random.new(seed)
  for _ in 0..10 { random_scene(edit rng).check() }
}

test "nor does it with checkpoints, which may miss any tag" (seed: u64) {
  set_time_limit(120s)
  var rng = random.new(seed)
  for _ in 0..10 {
    var scene = random_scene(edit rng)
    for beam in ["a-2", "a-3", "a-out", "b-1", "b-2", "c-1"] {
      if rng.below(2) == 0 { scene.checkpoints.push(beam) }
      scene.unread.append(tags.filter(_ => rng.below(5) == 0).map(tag => (tag, Text(beam))))
    }

    scene.check()
  }
}
