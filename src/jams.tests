import random
import ./helpers { belt_of, entry_belt, later_belt }
import ./script { Script }
import ./simulator { Airport }

pub fn symptom_at(jams: Jams, beam: Str) -> Symptom? { jams.alarms.get(beam)?.symptom }

fn Airport.feed(edit self, count: Int) {
  for i in 0..count {
    @put("t{i}", 700)
    @run(1200ms)
  }
}

test "a jam is placed at the beam where a bag stuck, and ends when it's freed" {
  var airport = Airport()
  airport.feed(1)
  airport.run(10_200ms)
  airport.suitcase("t0").is_stuck = true
  airport.run(2s)
  expect airport.ask("jams").is_empty()
  airport.run(2s)
  expect airport.ask_untimed("jams") == ["1 current blocked place=main-1"]

  airport.suitcase("t0").is_stuck = false
  airport.run(15s)
  expect airport.ask_untimed("jams") == ["1 ended blocked place=main-1"]
  expect airport.status("t0") == "certain delivered place=main"
}

test "a jam that's cleared during a stop doesn't come back as the belt starts gently" {
  var script =
    Script([entry_belt("a", onto: "b"), later_belt("b")], ["a-1 1000-1700 A", "a-2 6000-20000"])
  for belt in ["a", "b"] {
    script.counts[belt] = [(9500, 9500), (60_000, 9500), (65_000, 10_500)]
  }

  for time in [20_000, 60_100, 60_300, 65_000] {
    script.run_to(time)
    expect script.airport.ask("jams")
      == ["1 ended blocked place=a-2 began={Moment.from_ms(9100)} ended={Moment.from_ms(20_000)}"]
  }
}

test "nor does one begin as its beam clears" {
  var script = Script([belt_of("a", 8000, [1000, 6000])], ["a-2 6000-9050"])
  script.run_to(10_000)
  expect script.ask("jams").is_empty()
}

test "a bag that sticks for half a second is no jam, and is only in doubt until the next beam" {
  var script = Script(
    [entry_belt("a", onto: "b"), later_belt("b")],
    ["a-1 1000-1700 A", "a-2 6000-7200", "b-1 10000-10700", "b-2 13500-14200"],
  )

  script.run_to(25_000)
  expect script.ask("incidents")
    == ["2 separated place=b-1 bags=#1/A", "1 stretched place=a-2 bags=#1/A"]
  expect script.ask("losses") == ["stretched place=a-2 bags=1"] and script.ask("jams").is_empty()
  expect script.ask("bag A") == ["#1/A certain delivered place=b last_beam=b-2"]
}

test "a bag that stands in a beam on a stopped belt is no jam" {
  var airport = Airport()
  airport.put("a", 700)
  airport.run(400ms)
  airport.drive("east").speed = 0
  airport.run(1m)
  expect airport.ask("jams").is_empty()
}

test "a jam between beams shows as bags that don't come, and backs up to earlier beams" {
  var airport = Airport()
  airport.feed(4)
  airport.run(4s)  // The last bag is now in east-2, and the others are past it.
  for i in 0..4 { airport.suitcase("t{i}").is_stuck = true }
  airport.run(10s)
  expect airport.ask_untimed("jams") == ["1 current starved place=main-1 spread=east-2"]

  for i in 0..4 { airport.remove("t{i}") }
  airport.put("next", 700)
  airport.run(15s)
  expect airport.ask_untimed("jams") == ["1 ended starved place=main-1 spread=east-2"]
}

test "a jam began at its furthest beam, in whatever order its beams show it" {
  chain = [("a", "b"), ("b", "c"), ("c", "d")]
  var jams = Jams()
  for i in each([0, 1, 2], [0, 2, 1], [1, 0, 2], [1, 2, 0], [2, 0, 1], [2, 1, 0]) {
    jams.raise(Alarm { beam: chain[i].0, symptom: :blocked, leads_to: [chain[i].1] }, 0)
  }

  jams.raise(Alarm { beam: "elsewhere", symptom: :blocked, leads_to: [] }, 0)
  expect jams.list(9).map(it => it.1.origin.beam) == ["c", "elsewhere"]
  expect jams.list(9)[0].1.spread.sorted() == ["a", "b"]
}

test "a jam at a merge takes in both feeders, even if they showed it first" {
  var airport = Airport()
  for (belt, nose) in [("east", 6300), ("west", 6300), ("main", 4300)] {
    airport.put(belt, 700, belt, nose)
    airport.suitcase(belt).is_stuck = true
    airport.run(1s)
  }

  airport.run(5s)
  expect airport.ask_untimed("jams") == ["1 current blocked place=main-1 spread=east-2,west-2"]
}

test "a jam that backs up right round a loop keeps the place where it began" {
  var jams = Jams()
  for (beam, next) in [("c", "a"), ("b", "c"), ("a", "b")] {
    jams.raise(Alarm { beam, symptom: :blocked, leads_to: [next] }, 0)
  }

  expect jams.list(9) is [(1, jam)] and jam.origin.beam == "c" and jam.spread == ["b", "a"]
}

// ## Drawn jams

const beam_count = 6

// Each beam leads to some of those after it, which makes merges, forks and bypasses.
fn random_alarms(edit rng: random.Rng) -> List<Alarm> {
  var alarms = List<Alarm>()
  for i in 0..beam_count {
    var leads_to = List<Text>()
    for next in i + 1..beam_count {
      if rng.below(3) == 0 { leads_to.push("{next}") }
    }

    alarms.push(Alarm { beam: "{i}", symptom: :blocked, leads_to })
  }

  alarms
}

// Whether bags can go between any two of these beams, one way or the other, by way of the rest.
fn is_connected(beams: [Text], alarms: [Alarm]) -> Bool {
  var reached = Set.of(beams[..1])
  for _ in beams {
    for alarm in alarms.filter(it => beams.has(it.beam)) {
      for next in alarm.leads_to.filter(it => beams.has(it)) {
        if reached.has(alarm.beam) or reached.has(next) { reached.extend([alarm.beam, next]) }
      }
    }
  }

  reached.size == beams.size
}

test "however beams jam and are freed, neighbors are one jam that began downstream" (seed: u64) {
  var rng = random.new(seed), jams = Jams(), jammed = Set<Text>()
  alarms = random_alarms(edit rng)
  for time in 0..30 {
    alarm = alarms[rng.below(beam_count)]
    if jammed.swap_remove(alarm.beam) {
      jams.release(alarm.beam, time)
    } else {
      jammed.add(alarm.beam)
      jams.raise(alarm, time)
    }

    current = jams.list(99).filter(it => it.1.ended is none)
    for each in alarms.filter(it => jammed.has(it.beam)) {
      id = jams.members.get(each.beam)
      expect current.first_where(it => it.0 == id) is some((_, jam)) and jam.beams().has(each.beam)
      for next in each.leads_to.filter(it => jammed.has(it)) {
        expect jams.members.get(next) == id
        expect not current.any(it => it.0 == id and it.1.origin.beam == each.beam)
      }
    }

    for (id, jam) in current {
      expect is_connected(jam.beams(), alarms)
      expect jammed.any(beam => jams.members.get(beam) == id)
    }
  }
}
