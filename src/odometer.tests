import ./helpers { odometer_after }

test "travel starts at the first count, and goes on when the count wraps" {
  expect odometer_after([(0, 4_294_967_290), (100, 4)]).travel() == 10
}

test "fractions of a millimeter add up" {
  var odometer = Odometer()
  for count in 0..=1000 { _ = odometer.record(u32(count), 333, count) }
  expect odometer.travel() == 333
}

test "a belt that rolls back isn't moving until it has made that up" {
  var odometer = odometer_after([(0, 0), (100, 500)])
  expect odometer.record(450, 1000, 200) is :still
  expect odometer.record(500, 1000, 300) is :still
  expect odometer.record(520, 1000, 400) is :moved and odometer.travel() == 520
}

test "a count that jumps is a new starting point, and not travel" {
  var odometer = odometer_after([(0, 5000), (100, 5100)])
  count: u32 = each(0, 900_000)
  expect odometer.record(count, 1000, 200) is :jumped and odometer.travel() == 100
  expect odometer.record(count + 7, 1000, 300) is :moved and odometer.travel() == 107
}

test "times and travel are matched between readings, on either side of a stop" {
  odometer = odometer_after([(1000, 0), (2000, 500), (5000, 500), (9000, 500), (9100, 700)])
  expect odometer.travel_at(1500) == 250 and odometer.time_leaving(250) == 1500
  expect odometer.travel_at(7000) == 500 and odometer.time_leaving(500) == 9000
  expect odometer.travel_at(999) is none and odometer.travel_at(9101) is none
  expect odometer.time_leaving(-1) is none and odometer.time_leaving(700) is none
}

test "neither a long stop nor frequent reports push out the last few seconds of movement" {
  var odometer = Odometer()
  for time in 0..=5000 { _ = odometer.record(u32(time), 1000, time) }
  for time in 5001..50_000 by 100 { _ = odometer.record(5000, 1000, time) }
  expect odometer.time_leaving(50) == 50
}

test "when the clock is set back, times go by its new setting" {
  odometer = odometer_after([(8000, 0), (9000, 1000), (100, 1100), (1100, 2100)])
  expect odometer.travel_at(600) == 1600 and not odometer.has_reached(9000)
}

test "whatever is reported, the readings stay few and in order" (readings: [(Time, u32)]) {
  kept = odometer_after(readings).readings
  expect kept.size <= max_readings
  expect kept.map(it => it.time).is_sorted() and kept.map(it => it.travel).is_sorted()
}

// Each stretch is a speed of up to 2.5 m/s, and how long it lasts: up to 25 s, or ten minutes.
test "the last 30 m are remembered, however long they took" (stretches: [(u8, u8)]) {
  var odometer = odometer_after([(0, 0)]), truth = List<(Int, Int)>(), time = 0, travel = 0
  for (speed, reports) in stretches.first_items(12) {
    for _ in 0..if reports == 255 { 6000 } else { Int(reports) } {
      (time, travel) = (time + 100, travel + Int(speed % 26) * 10)
      _ = odometer.record(u32(travel), 1000, time)
      truth.push((time, travel))
    }
  }

  for (then, there) in truth {
    found = odometer.travel_at(then)
    expect found is not none
    if travel - there <= 30_000 { expect found == there }
  }
}
