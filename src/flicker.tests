// The belt a leads onto the exit b, and their beams can be clear for an instant within a bag.
import random
import ./helpers { entry_belt, later_belt, layout_with }
import ./simulator { Airport, Hole }

fn line(has_checkpoints: Bool = false) -> Airport {
  checkpoints: List<Text> = if has_checkpoints { ["a-2", "b-2"] } else { [] }
  Airport.of(layout_with([entry_belt("a", onto: "b"), later_belt("b")], checkpoints))
}

test "a beam or a reader that's clear under a handle sees one bag" {
  var airport = line()
  airport.put("A", 800, "a")
  airport.suitcase("A").holes.push(Hole { beam: each("a-2", "a-1"), after: 400, mm: 30 })
  airport.run(25s)
  expect airport.ask("counts")
    == ["entered=1 in_transit=0 delivered=1 lost=0 uncertain_in_transit=0 uncertain_delivered=0"]
  expect airport.status("A") == "certain delivered place=b" and airport.ask("incidents").is_empty()
}

test "two bags share a shadow if they're under 50 mm apart" {
  // The simulator's beams see a gap as 10 mm more than it is.
  (gap, certainty) = each((30, "uncertain"), (40, "certain"), (100, "certain"))
  var airport = line(has_checkpoints: each(false, true))
  airport.put("A", 700, "a")
  airport.put("B", 700, "a", 200 - gap)
  airport.run(25s)
  expect airport.ask("counts")[0].starts_with("entered=2 in_transit=0 delivered=2 lost=0 ")
  for tag in ["A", "B"] {
    expect airport.status(tag) == "{certainty} delivered place=b"
  }
}

test "a beam that flickers before the tag is read, or at a bag's very ends, sees one bag" {
  var airport = line()
  airport.put("A", 800, "a")
  airport.suitcase("A").holes.push(Hole { beam: each("a-1", "b-1"), after: each(20, 750), mm: 30 })
  airport.touched.add(("A", "a-1"))
  airport.run(600ms)
  airport.touched.clear()  // The tag is read now.
  airport.run(25s)
  expect airport.status("A") == "certain delivered place=b" and airport.ask("incidents").is_empty()
}

test "a stranger enters once, however its beams flicker" {
  var airport = line()
  airport.put("A", 800, "a", 3000)
  for beam in ["a-2", "b-1"] {
    airport.suitcase("A").holes.push(Hole { beam, after: 400, mm: 30 })
  }

  airport.run(25s)
  expect airport.ask_untimed("incidents") == ["1 appeared place=a-2 bags=#1/?"]
}

test "a flicker doesn't end a jam, but freeing it on a stopped belt does" {
  var airport = line()
  airport.put("A", 800, "a")
  airport.run(5500ms)
  airport.suitcase("A").is_stuck = true
  airport.run(5s)
  airport.suitcase("A").holes = [Hole { beam: "a-2", after: 0, mm: 800 }]
  airport.run(30ms)
  airport.suitcase("A").holes = []
  airport.run(1s)
  expect airport.ask_untimed("jams") == ["1 current blocked place=a-2"]

  airport.drive("a").speed = 0
  airport.run(1s)
  airport.remove("A")
  airport.run(10ms)
  expect airport.ask_untimed("jams") == ["1 ended blocked place=a-2"]
}

test "a flicker in a jam doesn't let the bags that are piled up there go on" {
  var airport = line()
  for i in 0..5 { airport.put("t{i}", 700, "a", 900 - 1500 * i) }

  for tick in 0..2000 {
    airport.run(10ms)
    for i, edit each in airport.suitcases {
      each.is_stuck = each.middle_um >= 6_000_000 - 700_000 * i
      each.holes = if 1400 <= tick < 1403 { [Hole { beam: "a-2", after: 0, mm: 700 }] } else { [] }
    }
  }

  expect airport.ask("belt a").size == 5 and airport.ask("incidents").is_empty()
}

// ## Drawn flickers

// Bags ride the two belts, which slip, creep and stop. With `has_holes`, any beam may flicker
// anywhere in any bag, and a belt is likely to stop while one of its beams does.
fn random_shift(seed: u64, has_holes: Bool, has_checkpoints: Bool) -> Airport {
  var rng = random.new(seed)
  var airport = line(has_checkpoints)
  var nose = 900
  var holes = List<(Text, Hole)>()
  for tag in ["A", "B", "C", "D"] {
    length = 300 + rng.below(900)
    airport.put(tag, length, "a", nose)
    nose -= length + 100 + rng.below(1500)
    for beam in ["a-1", "a-2", "b-1", "b-2"] {
      var after = 20 + rng.below(length)
      while after + 50 < length {
        hole = Hole { beam, after, mm: 10 + rng.below(21) }
        holes.push((tag, hole))
        if has_holes { airport.suitcase(tag).holes.push(hole) }
        after += 50 + rng.below(length)
      }
    }
  }

  airport.drive("a").slip_percent = rng.below(6)
  while not airport.suitcases.is_empty() {
    airport.run(10ms)
    is_in_hole = airport.suitcases.any(it => {
      holes.any(((tag, hole)) => tag == it.tag and it.is_in(hole, airport.plant.plan(it.belt)))
    })

    if rng.below(if is_in_hole { 20 } else { 500 }) == 0 {
      for _, edit drive in airport.drives { drive.speed = rng.below(2) }
      airport.run(100ms * rng.below(30))
      for _, edit drive in airport.drives { drive.speed = 10 }
    }
  }

  airport.run(5s)
  airport
}

fn compare_shifts(seed: u64, has_checkpoints: Bool) {
  (solid, flickering) =
    (random_shift(seed, false, has_checkpoints), random_shift(seed, true, has_checkpoints))
  for question in ["counts", "incidents", "slip", "jams", "bag A", "bag B", "bag C", "bag D"] {
    expect flickering.ask_untimed(question) == solid.ask_untimed(question)
  }

  expect solid.ask("counts")[0].starts_with("entered=4 in_transit=0 delivered=4 lost=0 ")
}

test "flickers change no answer, even if a belt stops during one" (seed: u64) {
  set_time_limit(120s)
  compare_shifts(seed, each(false, true))
}

test "a bag that seemed to be hidden in the first part of a shadow is matched afresh" {
  compare_shifts(each(549755813914, 3881439243006454658), each(false, true))
}
