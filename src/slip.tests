import ./simulator { Airport }

fn gauge_after(counts: [Int]) -> Gauge {
  var gauge = Gauge {}
  for counted in counts { gauge.add(5000, counted) }
  gauge
}

test "a belt is slipping when most of its recent bags are 2% late" {
  expect gauge_after([5100; 4]).verdict() is :unmeasured
  expect gauge_after([5100; 5]).verdict() == :slipping(20)
  expect gauge_after([5099; 5]).verdict() == :sound(19)
  expect gauge_after([5000, 6500, 5000, 6000, 5000]).verdict() == :sound(0)
  expect gauge_after(List.filled(99, 5300) + List.filled(11, 5000)).verdict() == :sound(0)
}

fn airport_with_slip(belt: Str, percent: Int) -> Airport {
  var airport = Airport()
  airport.drive(belt).slip_percent = percent
  for i in 0..5 {
    airport.put("t{i}", 700)
    airport.run(4s)
  }

  airport.run(30s)
  airport
}

test "the slipping belt is named, and not the one after it" {
  airport = airport_with_slip("east", 5)
  expect airport.ask("slip") == [
    "east slipping from=east-1 to=east-2 percent=5.0",
    "main sound from=main-1 to=main-2 percent=0.0",
    "main sound from=main-2 to=main-3 percent=0.0",
    "west unmeasured",
    "spur unmeasured",
  ]
  for i in 0..5 {
    expect airport.status("t{i}") == "certain delivered place=main"
  }
}

test "slip is measured even when it's too great for bags to stay certain" {
  expect airport_with_slip("main", 25).ask("slip")[0].starts_with("main slipping")
}
