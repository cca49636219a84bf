// A bunch of bags comes to where they leave the belt `a` for the exit `b`, and `a` stops.
import ./layout { BeamPlan, BeltPlan, Join, Layout, LayoutFile }
import ./simulator { Airport }

const way_off_mm = 8000
const tags: List<Text> = ["A", "B", "C"]

// The bags are read with gaps between them, and overlap once they've bunched.
const gap_mm = 200
const overlap_mm = 20

data Scene {
  lengths: List<Int>,  // Of the bags A, B and so on, which are read in that order.
  stop_at: Int,        // Where the front bag's middle is when `a` stops.
  stop: Duration,
}

fn two_belts() -> Layout {
  a = BeltPlan {
    name: "a",
    controller: "plc-1",
    length_mm: way_off_mm,
    um_per_count: 1000,
    beams: [
      BeamPlan { name: "a-1", at_mm: 1000, reader: true },
      BeamPlan { name: "a-2", at_mm: 7000 },
    ],
    onto: Join { belt: "b" },
  }

  b = BeltPlan {
    ..a,
    name: "b",
    beams: [BeamPlan { name: "b-1", at_mm: 1500 }, BeamPlan { name: "b-2", at_mm: 5000 }],
    onto: none,
  }

  Layout(LayoutFile { belts: [a, b] }) catch _ { panic("the layout is valid") }
}

// Returns the airport with the bags bunched, short of the last beams.
fn Scene.bunched(self) -> Airport {
  var airport = Airport.of(two_belts())

  var nose = 900
  for i, length in @lengths {
    airport.put(tags[i], length, "a", nose)
    nose -= length + gap_mm
  }

  // The leaders snag, so that no bag is any earlier than it would have been.
  while airport.suitcase("A").middle_um + @lengths[0] * 500 < 6_500_000 { airport.run(10ms) }
  var places = List<(Text, Int)>(), front = 0
  for i in 0..@lengths.size {
    places.push((tags[i], (front - @lengths[i] / 2) * 1000))
    front -= @lengths[i] - overlap_mm
  }

  shift = places.map(((tag, place)) => airport.suitcase(tag).middle_um - place).min() else 0
  for (tag, place) in places { airport.suitcase(tag).middle_um = place + shift }
  airport
}

// Returns the airport at the moment that `a` stops.
fn Scene.stopped(self) -> Airport {
  var airport = @bunched()
  front = airport.suitcase("A").middle_um / 1000
  airport.run(1ms * (@stop_at - front))
  airport.drive("a").speed = 0
  airport
}

fn restart(edit airport: Airport) {
  airport.drive("a").speed = 10
  airport.drive("b").speed = 10
  airport.run(20s)
}

fn Scene.played(self) -> Airport {
  var airport = @stopped()
  airport.run(@stop)
  restart(edit airport)
  airport
}

// Expects that nothing is left, jammed or invented, and returns the rest of the counts.
fn Airport.outcome(self) -> Text {
  expect @ask("jams").is_empty()
  expect not @ask("incidents").any(it => it.contains(" appeared "))
  [counts] = @ask("counts")[..] else panic("it's one row")
  expect counts.contains(" in_transit=0 ")
  counts.words().filter(it => not it.contains("in_transit=")).join(" ")
}

test "a bunch waits out a long stop on the brink" {
  expect Scene { lengths: [900, 700], stop_at: 7900, stop: 10s }.played().outcome()
    == "entered=2 delivered=2 lost=0 uncertain_delivered=2"
}

test "a long bag waits out a long stop with its tail in the beam" {
  airport = Scene { lengths: [1900], stop_at: 7900, stop: 10s }.played()
  expect airport.outcome() == "entered=1 delivered=1 lost=0 uncertain_delivered=0"
  expect airport.status("A") == "certain delivered place=b"
}

test "a bunch that stops across two stopped belts stays a bunch" {
  scene = Scene { lengths: [900, 700], stop_at: 8100, stop: 10s }
  var airport = scene.stopped()
  airport.drive("b").speed = 0
  airport.run(scene.stop)
  restart(edit airport)
  expect airport.outcome() == "entered=2 delivered=2 lost=0 uncertain_delivered=2"
}
