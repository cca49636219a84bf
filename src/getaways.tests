// One bag of a bunch sticks in a beam, and another rides on.
import random
import ./helpers { belt_of, diverter_of, layout_with, pick }
import ./layout { FileBelt }
import ./script { Script }
import ./simulator { Airport }

// A and B come to a-2 nose to tail, and B sticks for 6 s. The next two beams are `far` and 3 m more
// beyond it.
test "a bag that gets away from a jam keeps its number and tag at the next beam" {
  (far, is_one_belt) = (each(4000, 3000, 7000, 12_000, 40_000), each(false, true))
  belts: List<FileBelt> = if is_one_belt {
    [belt_of("a", far + 10_000, [1000, 5000, far + 5000, far + 8000], readers: [1000])]
  } else {
    a = belt_of("a", 7000, [1000, 5000], readers: [1000], onto: "b")
    [a, belt_of("b", far + 3000, [far - 2000, far + 1000])]
  }

  (next, last, exit) = if is_one_belt { ("a-3", "a-4", "a") } else { ("b-1", "b-2", "b") }
  var script = Script(belts, [
    "a-1 1000-1600 A, 2000-2900 B",
    "a-2 5400-12900",
    "{next} {far + 5400}-{far + 6000}, {far + 12_000}-{far + 12_900}",
    "{last} {far + 8400}-{far + 9000}, {far + 15_000}-{far + 15_900}",
  ])

  script.run_to(far + 26_000)
  expect script.totals() == (2, 2, 0)
  expect script.airport.row("A") == "#1/A certain delivered place={exit}"
  expect script.airport.row("B").starts_with("#2/B ")
    and script.airport.row("B").ends_with(" place={exit}")
  expect not script.ask("incidents").any(it => it.contains(" appeared "))
  expect script.ask("jams") == ["1 ended blocked place=a-2"]
}

// ## Drawn jams

const tags: List<Text> = ["A", "B", "C"]

// The next beam is on the jam's belt, or on one that's reached by its end or a diverter. With
// `parting`, that diverter moves as the jam is freed, so the stuck bag goes the other way.
type Route = same | joined | diverted | parting

data Scene {
  lengths: List<Int>,
  stuck: Int,  // Which bag sticks, counting from the front.
  stick: Duration,
  is_at_reader: Bool,
  route: Route,
  way_off: Int,  // How far beyond the jam's beam its belt's end or diverter is.
  further: Int,  // How far beyond that the next beam is.
  checkpoints: List<Text>,
  b_speed: Int,
  slip_percent: Int,
  is_diverting: Bool,
}

// It keeps clear of the limits on parted bunches in README.md. Lengths are alike or clearly
// different, and no two add up to a third. A bag sticks until the others are well past it.
fn random_scene(edit rng: random.Rng) -> Scene {
  route = pick(edit rng, Route.all)
  is_at_reader = route is not :parting and rng.below(6) == 0
  count = if route is :parting or is_at_reader { 2 } else { 2 + rng.below(2) }
  Scene {
    lengths: List.filled_by(count, _ => pick(edit rng, [500, 650, 820])),
    stuck: rng.below(count),
    stick: 100ms * (if count == 2 { 20 } else { 45 })
      + 100ms * rng.below(pick(edit rng, [40, 200])),
    is_at_reader,
    route,
    way_off: 1000 + rng.below(pick(edit rng, [1000, 12_000])),
    further: 1000 + rng.below(pick(edit rng, [1000, 20_000])),
    checkpoints: ["a-2", "a-3", "b-1"].filter(_ => rng.below(6) == 0).map(it => Text(it)),
    b_speed: if is_at_reader { 10 } else { pick(edit rng, [10, 10, 15, 25]) },
    slip_percent: pick(edit rng, [0, 0, 2]),
    is_diverting: rng.below(2) == 0,
  }
}

const jam_mm = 7000

fn Scene.airport(self) -> Airport {
  (off, next) = (jam_mm + @way_off, jam_mm + @way_off + @further)
  before: List<Int> = if @is_at_reader { [jam_mm] } else { [1000, jam_mm] }
  var a = belt_of("a", next + 5000, before + [next, next + 3000], readers: [before[0]])
  if @route is :joined {
    a = belt_of("a", off, before, readers: [before[0]], onto: "b")
  }

  if @route is :diverted | :parting { a.diverters.push(diverter_of("d", off, "b")) }
  b = belt_of("b", @further + 5000, [@further, @further + 3000])
  var airport = Airport.of(layout_with([a, b], @checkpoints))
  airport.drive("a").slip_percent = @slip_percent
  airport.drive("b").speed = @b_speed
  if @route is :diverted or @is_diverting { airport.diverting.add("d") }
  airport
}

fn Scene.played(self) -> Airport {
  var airport = @airport(), nose = 900
  for i, length in @lengths {
    airport.put(tags[i], length, "a", nose)
    nose -= length + 200
  }

  // The leaders snag until they're all nose to tail.
  airport.run(5s)
  for i, _ in @lengths { airport.shove(tags[i], -220 * (@lengths.size - 1 - i)) }

  stuck = tags[@stuck]
  while airport.suitcase(stuck).middle_um < jam_mm * 1000 { airport.run(10ms) }
  airport.suitcase(stuck).is_stuck = true
  airport.run(@stick)
  airport.suitcase(stuck).is_stuck = false
  if @route is :parting {
    off_um = (jam_mm + @way_off) * 1000
    while airport.suitcase(stuck).belt == "a"
        and airport.suitcase(stuck).middle_um < off_um - 450_000 {
      airport.run(10ms)
    }

    if not airport.diverting.swap_remove("d") { airport.diverting.add("d") }
  }

  while not airport.suitcases.is_empty() { airport.run(1s) }
  airport.run(30s)
  airport
}

fn Scene.check(self) {
  (airport, count) = (@played(), @lengths.size)
  expect airport.ask("counts")[0]
    .starts_with("entered={count} in_transit=0 delivered={count} lost=0 ")
  for tag, exit in airport.exits {
    expect airport.status(tag) == "certain delivered place={exit}"
      or airport.status(tag, 2) == "uncertain delivered"
  }
}

test "whichever bag of a bunch sticks, and wherever the next beam is, each is delivered once" (
  seed: u64,
) {
  set_time_limit(120s)
  var rng = random.new(seed)
  for _ in 0..10 { random_scene(edit rng).check() }
}

// The beam is clear for an instant between them, so the first is found before the second.
test "two that get away together are both found, though their shadow flickers" {
  Scene {
    lengths: [500, 820, 820],
    stuck: 0,
    stick: 7200ms,
    is_at_reader: false,
    route: :diverted,
    way_off: 11_340,
    further: 1650,
    checkpoints: [],
    b_speed: 10,
    slip_percent: 2,
    is_diverting: false,
  }.check()
}
