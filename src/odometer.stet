// Turns a belt's counts into travel, which is how far it has moved in millimeters. All tracking is
// by travel. Time only lines up two belts when a bag crosses between them. That can come to light
// long afterward, so the odometer remembers all of its movement, in less detail as it recedes.
import server/store

const max_readings = 64
const min_reading_interval_ms = 100

// A count that moves further than this in one report has been reset or is faulty.
const max_step_um = 100_000_000
const max_rollback_um = 1_000_000

// Milliseconds since 1970, by a controller's clock.
pub type Time = Int where 0 <= it <= 1 << 47

// `rollback` is how far the belt then stood behind its travel.
data Reading { time: Time, travel: Int, rollback: Int = 0 }

fn Reading.net_travel(self) -> Int { @travel - @rollback }

pub type Odometer {
  count: u32? = none,  // The highest count so far, allowing for wrapping.
  travel_um: Int = 0,
  rollback_um: Int = 0,          // How far the latest count is behind the highest.
  readings: List<Reading> = [],  // Neither the times nor the travel ever go back.
}

pub Odometer is store.Row

// After `jumped`, nobody knows how far the belt really went.
pub type Movement = still | moved | jumped

pub fn Odometer.new() -> Odometer { Odometer {} }

pub fn Odometer.travel(self) -> Int { @travel_um / 1000 }

// Its travel less any rollback that it has yet to make up, which is where the belt really stands.
pub fn Odometer.net_travel(self) -> Int { (@travel_um - @rollback_um) / 1000 }

// The next count is then only a new starting point.
pub fn Odometer.forget_count(edit self) { @count = none }

fn Odometer.step_um(self, count: u32, um_per_count: Int) -> Int {
  Int(i32.wrap(count -% (@count else count))) * um_per_count
}

pub fn Odometer.is_jump(self, count: u32, um_per_count: Int) -> Bool {
  not (-max_rollback_um <= @step_um(count, um_per_count) <= max_step_um)
}

// Whether the latest count added no travel.
pub fn Odometer.is_still(self) -> Bool {
  @readings.last_items(2) is [previous, last] and previous.travel == last.travel
}

pub fn Odometer.record(edit self, count: u32, um_per_count: Int, time: Time) -> Movement {
  claim (result is :moved) == (@travel() != (old self).travel())
  claim if old @count == count { result is :still }

  // No time is forgotten, unless the clock is set back to before it.
  claim every earlier: Time {
    if earlier <= time and (old self).had_begun(earlier) { @had_begun(earlier) }
  }

  // Nor is any travel.
  claim @is_current()
  claim every travel: Int {
    if (old self).had_begun(time) and (old self).reaches_back_to(travel) {
      @reaches_back_to(travel)
    }
  }

  before = @travel()
  step_um = @step_um(count, um_per_count)
  has_jumped = @is_jump(count, um_per_count)

  // A belt that has rolled back has to make that up before it counts as moving.
  if has_jumped or step_um >= 0 { @count = count }
  @rollback_um = if has_jumped { 0 } else { max(-step_um, 0) }
  if not has_jumped and step_um > 0 { @travel_um += step_um }
  travel = @travel()
  reading = Reading { time, travel, rollback: travel - @net_travel() }
  remember(edit @readings, reading)

  if has_jumped { :jumped } else if @travel() != before { :moved } else { :still }
}

fn remember(edit readings: List<Reading>, reading: Reading) {
  Reading { time, travel, rollback } = reading

  // If the clock has been set back, the later readings no longer line up with other belts'.
  while readings.last() is some(last) and last.time > time { _ = readings.pop() }

  // A stop takes two readings however long it is, so that it can't push out the others.
  if readings.last_items(2) is [previous, last] {
    is_within_stop =
      previous.travel == travel and previous.rollback == rollback and last.rollback == rollback
    is_crowded =
      previous.travel < last.travel < travel and last.time - previous.time < min_reading_interval_ms
    if is_within_stop or is_crowded { _ = readings.pop() }
  }

  readings.push(reading)
  if readings.size > max_readings { _ = readings.remove(least_useful(readings)) }
}

// Finds the reading that's best guessed from its neighbors, allowing more error further back. So a
// steady run takes two readings however long it is, as a stop does.
fn least_useful(readings: [Reading]) -> Int {
  require readings.size >= 3
  claim 0 < result < readings.size - 1

  travel = readings[readings.size - 1].travel
  var best = 1, least = F64.infinity()
  for index in 1..readings.size - 1 {
    meters_back = F64(travel - readings[index].travel) / 1000.0
    (before, reading, after) = (readings[index - 1], readings[index], readings[index + 1])
    error = max(bend(before, reading, after), rollback_bend(before, reading, after))
    cost = error / (1.0 + meters_back).powi(2)
    if cost < least { (best, least) = (index, cost) }
  }

  best
}

// How far a reading is from the line between two others: in millimeters or in milliseconds,
// whichever is more.
fn bend(before: Reading, reading: Reading, after: Reading) -> F64 {
  (time, travel) = (after.time - before.time, after.travel - before.travel)
  area =
    F64(reading.time - before.time) * F64(travel) - F64(reading.travel - before.travel) * F64(time)
  area.abs() / F64(max(min(time, travel), 1))
}

// How many millimeters a reading's rollback is from the line between two others.
fn rollback_bend(before: Reading, reading: Reading, after: Reading) -> F64 {
  part = F64(reading.time - before.time) / F64(max(after.time - before.time, 1))
  (F64(reading.rollback - before.rollback) - part * F64(after.rollback - before.rollback)).abs()
}

// Whether it has a count from this time or before.
pub spec fn Odometer.had_begun(self, time: Time) -> Bool {
  @readings.first() is some(first) and first.time <= time
}

// Whether it has a count from this travel or before.
pub spec fn Odometer.reaches_back_to(self, travel: Int) -> Bool {
  @readings.first() is some(first) and first.travel <= travel
}

// Whether its readings go right up to its travel.
pub spec fn Odometer.is_current(self) -> Bool {
  @readings.last() is some(last) and last.travel == @travel_um / 1000
}

pub fn Odometer.has_reached(self, time: Time) -> Bool {
  @readings.last() is some(last) and last.time >= time
}

// Returns none if the time is yet to be reported, or is from before the first count.
pub fn Odometer.travel_at(self, time: Time) -> Int? { @value_at(time, it => it.travel) }

// The same for its net travel, by which a bag that came onto the belt then is placed.
pub fn Odometer.net_travel_at(self, time: Time) -> Int? { @value_at(time, it => it.net_travel()) }

fn Odometer.value_at(self, time: Time, value: pure fn(Reading) -> Int) -> Int? {
  index = try @readings.find_where(reading => reading.time >= time)
  after = @readings[index]
  if after.time == time { return value(after) }
  before = try @readings.get(index - 1)
  value(before) + share(value(after) - value(before), time - before.time, after.time - before.time)
}

// Returns when the belt moved on from this travel, or none if it hasn't or that wasn't reported.
pub fn Odometer.time_leaving(self, travel: Int) -> Time? {
  claim if @is_current() and @reaches_back_to(travel) and travel < @travel() { result is not none }

  index = try @readings.find_where(reading => reading.travel > travel)
  after = @readings[index]
  before = try @readings.get(index - 1)
  from = before.net_travel()
  before.time + share(after.time - before.time, travel - from, after.travel - from)
}

fn share(amount: Int, part: Int, whole: Int) -> Int {
  amount.mul_div(part, whole, :floor) else panic("a part is no more than its whole")
}
