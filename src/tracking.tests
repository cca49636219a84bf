// Suitcases ride the simulated conveyors. One that's put on east or west passes its two beams
// between 0.1 s and 6 s, crosses to main after about 7.5 s, and is out within 25 s.
import ./helpers
import ./simulator { Airport, Drive }

test "bags keep their names through a merge, whatever the belts' speeds" {
  var airport = Airport()
  airport.drive("main").speed = each(7, 10, 25)
  airport.drive("west").speed = each(10, 20)
  airport.put("a", 700)
  airport.run(1500ms)
  airport.put("b", 700)
  airport.run(9s)
  airport.put("c", 700, "west")
  airport.run(35s)
  for tag in ["a", "b", "c"] { expect airport.status(tag) == "certain delivered place=main" }
  expect airport.state.totals.entered == 3
}

test "a diverter takes the bag that's in front of it, and not its neighbors" {
  var airport = Airport()
  for tag in ["a", "b", "c"] {
    airport.put(tag, 700)
    airport.run(1200ms)
  }

  airport.run(16_500ms)
  airport.diverting.add("pusher")
  airport.run(1s)
  airport.diverting.clear()
  airport.run(10s)
  expect airport.exits == Map.of_pairs([("a", "main"), ("b", "spur"), ("c", "main")])
  for tag, exit in airport.exits {
    expect airport.status(tag) == "certain delivered place={exit}"
  }
}

// The stops fall in each beam, between beams, and all through the crossing from east to main.
test "stopping a belt never makes its bags overdue, wherever they are" {
  var airport = Airport()
  airport.drive("east").slip_percent = each(0, 6)
  airport.put("a", 700)
  airport.run(10ms * each(40, 300, 550, 725, 735, 742, 746, 750, 760, 775, 800, 1150, 2200))
  belt = each("east", "main")
  airport.drive(belt).speed = 0
  airport.run(each(500ms, 15s))
  expect airport.state.totals.lost == 0

  airport.drive(belt).speed = 10
  airport.run(25s)
  expect airport.status("a") == "certain delivered place=main" and airport.state.totals.entered == 1
}

test "a bag that falls off is lost at the next beam, and its neighbors go on" {
  var airport = Airport()
  for tag in ["a", "b", "c"] {
    airport.put(tag, 700)
    airport.run(1200ms)
  }

  airport.run(5s)
  airport.remove("b")
  airport.run(20s)
  expect airport.status("b", 5) == "certain lost why=overdue place=main-1 last_beam=east-2"
  expect airport.ask_untimed("losses") == ["lost place=main-1 last_beam=east-2 bags=1"]
  for tag in ["a", "c"] { expect airport.status(tag) == "certain delivered place=main" }
}

test "a bag that's put on midway enters without a tag" {
  var airport = Airport()
  airport.put("a", 700, "main", 5000)
  airport.run(15s)
  expect airport.state.totals.entered == 1 and airport.state.totals.delivered == 1
  expect airport.ask("bag a").is_empty()
  expect airport.ask_untimed("losses") == ["appeared place=main-2 bags=1"]
}

// Applies a datagram's text, whatever its time.
fn State.receive(edit self, text: Str) {
  plant = helpers.demo_layout()
  apply(edit self, plant, report.parse(text, plant, Moment.from_ms(1 << 40)) catch _ {
    panic("the report is valid")
  })
}

// The bag crosses to main at about 7.3 s.
fn state_after_crossing() -> State {
  var state = State.new()
  state.receive("report plc-1 1 1 0\nbelt east 0\nblocked east-1\ntag east-1 a")
  state.receive("report plc-1 1 2 700\nbelt east 700\nclear east-1")
  state.receive("report plc-1 1 3 5000\nbelt east 5000\nblocked east-2")
  state.receive("report plc-1 1 4 5700\nbelt east 5700\nclear east-2")
  state.receive("report plc-1 1 5 9000\nbelt east 9000")
  state
}

test "a bag waits for the next belt's controller, and is placed by its late reports" {
  var state = state_after_crossing()
  expect state.belt("main").arriving.size == 1
  state.receive("report plc-2 1 1 0\nbelt main 0")
  state.receive("report plc-2 1 2 11000\nbelt main 11000\nblocked main-1")
  state.receive("report plc-2 1 3 11700\nbelt main 11700\nclear main-1")
  expect state.belt("main").bags.map(it => "{it.tag else "?"} {it.last_beam}") == ["a main-1"]
}

test "a bag is lost, and not guessed at, if nobody knows where the next belt was" {
  var state = state_after_crossing()
  state.receive("report plc-2 1 1 8000\nbelt main 8000")
  expect state.journeys_of("a", 9) is [(_, journey)] and journey.outcome == :lost(:unaligned)
}

test "a report that has been applied isn't applied again" {
  var state = State.new()
  for _ in 0..2 {
    state.receive("report plc-1 1 1 0\nbelt east 0\nblocked east-1\ntag east-1 a")
    state.receive("report plc-1 1 2 700\nbelt east 700\nclear east-1")
  }

  expect state.totals.entered == 1
}

test "after a restart or a jump in the count, a bag is still followed, but is uncertain" {
  var state = State.new()
  state.receive("report plc-1 1 1 0\nbelt east 9000\nblocked east-1\ntag east-1 a")
  state.receive("report plc-1 1 2 700\nbelt east 9700\nclear east-1")

  // The belt ran on for a meter that was never reported.
  (run, number) = each((2, 1), (1, 3))
  state.receive("report plc-1 {run} {number} 9000\nbelt east 0")
  state.receive("report plc-1 {run} {number + 1} 12300\nbelt east 3300\nblocked east-2")
  state.receive("report plc-1 {run} {number + 2} 13000\nbelt east 4000\nclear east-2")
  expect state.belt("east").bags is [only] and only.last_beam == "east-2" and only.is_uncertain()
  expect state.incidents.worst_places(9).map(it => it.kind) == [:recounted]
}

test "the bags on a belt that's taken out of the layout are lost, and its jam ends" {
  var airport = Airport()
  airport.put("a", 700)
  airport.put("b", 700, "west")
  airport.run(400ms)
  airport.suitcase("b").is_stuck = true
  airport.run(4s)

  renamed = helpers.layout_of(helpers.demo_json().replace("west", "north"))
  adopt_layout(edit airport.state, renamed, 5000)
  expect airport.status("b", 4) == "certain lost why=belt_removed place=west"
  expect airport.status("a", 2) == "certain in_transit"
  expect airport.ask_untimed("jams") == ["1 ended blocked place=west-1"]
}

test "a bag doesn't wait for a feeder that's taken out of the layout" {
  var airport = Airport()
  airport.put("a", 700)
  airport.run(7460ms)
  expect airport.state.belt("main").feeders().has("east")

  airport.plant = helpers.layout_of(helpers.demo_json().replace("east", "north"))
  airport.drives["north"] = Drive {}
  adopt_layout(edit airport.state, airport.plant, airport.time)
  airport.remove("a")
  airport.run(10s)
  expect airport.status("a") == "certain lost why=overdue"
}
