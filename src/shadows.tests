import ./simulator { Airport }

// The bag a leads b by a gap of 400 mm, and both have passed the reader on east.
fn two_bags(a_length: Int, b_length: Int) -> Airport {
  var airport = Airport()
  airport.put("a", a_length)
  airport.run(1ms * (a_length + 400))
  airport.put("b", b_length)
  airport.run(1500ms)
  airport
}

// They've since passed east-2 as one shadow.
fn bunched(a_length: Int, b_length: Int) -> Airport {
  var airport = two_bags(a_length, b_length)
  airport.shove("a", -420)
  airport.run(4600ms)
  expect airport.certainties() == ["uncertain", "uncertain"]
  airport
}

fn Airport.certainties(self) -> List<Text> { [@status("a", 1), @status("b", 1)] }

test "two bags that stay one shadow are both delivered, and both uncertain" {
  var airport = bunched(800, each(500, 800))
  airport.run(20s)
  for tag in ["a", "b"] {
    expect airport.status(tag) == "uncertain delivered place=main"
  }

  expect airport.ask("counts")
    == ["entered=2 in_transit=0 delivered=2 lost=0 uncertain_in_transit=0 uncertain_delivered=2"]
}

test "shadows of different lengths separate them, even if they've changed places" {
  (a_length, b_length) = each((800, 500), (500, 800))
  var airport = bunched(a_length, b_length)
  airport.run(2500ms)  // Both are on main, so a shove doesn't take one over the end of a belt.
  if each(false, true) {
    airport.shove("b", -200)
  } else {
    airport.shove("b", a_length - 20)
    airport.shove("a", -b_length - 150)
  }

  airport.run(6s)
  expect airport.certainties() == ["certain", "certain"]
  airport.run(20s)
  expect airport.state.totals.delivered == 2 and airport.state.totals.entered == 2
}

test "shadows of the same length are no evidence" {
  var airport = bunched(700, 720)
  airport.shove("b", -200)
  airport.run(20s)
  for tag in ["a", "b"] {
    expect airport.status(tag) == "uncertain delivered place=main"
  }

  expect airport.state.totals.entered == 2
}

test "when a bunch shrinks by one bag's length, that bag is lost" {
  var airport = bunched(800, 500)

  // A shadow of b's length says at once which bag is missing. One of a's could be hiding b.
  (gone, kept, certainty) = each(("a", "b", "certain"), ("b", "a", "uncertain"))
  airport.remove(gone)
  airport.run(20s)
  expect airport.status(gone, 4) == "{certainty} lost why=overdue place=main-1"
  expect airport.status(kept) == "certain delivered place=main"
}

test "a small bag that merges beside a large one is hidden, and not lost" {
  var airport = Airport()
  airport.put("a", 900, "east", 900)
  airport.run(1800ms)
  airport.put("b", 400, "west", 900)
  airport.run(25s)
  for tag in ["a", "b"] {
    expect airport.status(tag) == "uncertain delivered place=main"
  }
}

test "a bag that snags until the next one pushes it on is found in their shadow" {
  var airport = Airport()
  airport.put("a", 700)
  airport.run(2s)
  airport.put("b", 600)
  airport.run(1s)
  airport.shove("a", -1320)
  airport.run(25s)
  for tag in ["a", "b"] {
    expect airport.status(tag) == "uncertain delivered place=main"
  }
}

test "two tags in one shadow can never be told apart" {
  var airport = Airport()
  airport.put("a", 900, nose: 900)
  airport.put("b", 500, nose: 20)
  airport.run(3s)
  airport.shove("b", each(0, -200))
  airport.run(25s)
  for tag in ["a", "b"] {
    expect airport.status(tag) == "uncertain delivered place=main"
  }

  expect airport.state.totals.entered == 2
}

test "a shadow that could be either of two bags' names neither for certain" {
  var airport = Airport()
  airport.put("a", 300)
  airport.run(450ms)
  airport.put("b", 300)
  airport.run(1500ms)
  airport.remove("a")
  airport.run(25s)
  expect airport.status("a", 2) == "uncertain lost"
    and airport.status("b", 2) == "uncertain delivered"
}

test "a bag that sticks in a beam is uncertain until it casts a clean shadow" {
  var airport = Airport()
  airport.put("a", 700)
  airport.run(5400ms)
  airport.suitcase("a").is_stuck = true
  airport.run(8s)
  airport.suitcase("a").is_stuck = false
  airport.run(1s)
  expect airport.status("a", 2) == "uncertain in_transit"
  airport.run(20s)
  expect airport.status("a") == "certain delivered place=main"
}

test "staff read where bags bunched and where they were separated" {
  var airport = bunched(800, 500)
  airport.shove("b", -200)
  airport.run(20s)
  expect airport.ask_untimed("incidents")
    == ["2 separated place=main-1 bags=#1/a,#2/b", "1 bunched place=east-2 bags=#1/a,#2/b"]
  expect airport.ask("incidents 2").size == 1
  expect airport.ask_untimed("losses") == ["bunched place=east-2 bags=2"]
}

test "a bag that comes later than slip allows is followed on, but may be a stranger" {
  var airport = Airport()
  airport.put("a", 700)
  airport.run(3s)
  airport.shove("a", -1000)
  airport.run(25s)
  expect airport.status("a") == "uncertain delivered place=main"
  expect airport.ask_untimed("losses") == ["late place=east-2 bags=1"]
}

test "a stranger that's ahead of a missing bag's place doesn't take its name for certain" {
  var airport = Airport()
  airport.put("a", 700)
  airport.run(2s)
  airport.remove("a")
  airport.put("stranger", 800, nose: 2900 + 270)
  airport.run(25s)
  expect airport.status("a") == "uncertain delivered place=main"
  expect airport.ask_untimed("losses") == ["early place=east-2 bags=1"]
}
