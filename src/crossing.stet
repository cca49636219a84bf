// Carries a bag's estimate from one belt to the next. A bag moves with the belt under its middle,
// and the two belts are lined up by the time at which that crossed.
import ./bag { Bag, Estimate, Feeder, Origin, position_tolerance_mm }
import ./layout { Join }
import ./odometer { Odometer, Time }

// A bag on its way to another belt. Its estimate supposes that belt to stand at 0 at `time`.
pub data Crossing { bag: Bag, time: Time }

// A bag is handed on a little before it's expected to cross, in case its belt stops just then.
fn lead(bag: Bag) -> Int { min(position_tolerance_mm, bag.length.mm / 2) }

// The travel after which a bag is taken to be leaving its belt at `position`.
pub fn leaves_after(bag: Bag, position: Int) -> Int { bag.middle_due(position) - lead(bag) }

// Returns none if the odometer has no counts from when the bag crossed.
pub fn begin(bag: Bag, belt: Str, odometer: Odometer, position: Int, join: Join) -> Crossing? {
  // It's marked as perhaps still on this belt, until that has run as far as its middle can need.
  claim if result is some(begun) {
    begun.bag.feeder is some(feeder)
      and feeder.belt == belt
      and feeder.clears_at >= bag.estimate.latest + position + bag.length.mm / 2 + 150
  }

  // It can always be timed, unless it was already there at the first count.
  claim if odometer.is_current() and odometer.travel() > leaves_after(bag, position) {
    result is not none or not odometer.reaches_back_to(bag.estimate.offset + position)
  }

  mark = leaves_after(bag, position)
  time = try odometer.time_leaving(mark)
  old_nose = bag.nose_with_middle_at(position)
  due = bag.estimate.due(old_nose)
  clears_at = bag.estimate.closes(old_nose)

  nose = bag.nose_with_middle_at(join.at_mm)
  offset = lead(bag) - nose
  head_start = bag.estimate.offset - bag.estimate.earliest
  origin = Origin {
    left_at: position,
    passed: bag.passed,
    estimate: bag.estimate,
    sighting: bag.sighting,
  }

  Crossing {
    bag: Bag {
      ..bag,
      passed: join.at_mm,
      estimate: Estimate { offset, earliest: offset - head_start, latest: offset, fixed_at: nose },
      sighting: none,
      feeder: Feeder { belt, seen: mark - head_start, due, clears_at, origin },
    },
    time,
  }
}

// `net_travel` is the new belt's, at the time of the crossing.
pub fn Crossing.landed(self, net_travel: Int) -> Bag {
  given = @bag.estimate
  Bag {
    ..@bag,
    estimate: Estimate {
      ..given,
      offset: given.offset + net_travel,
      earliest: given.earliest + net_travel,
      latest: given.latest + net_travel,
    },
  }
}

// Rules out the crossings that would have brought a bag to the beam at `position`, if no shadow
// began there by the travel `watched`. Returns whether there were any.
pub fn skip_missed(
  edit bag: Bag,
  behind: Odometer,
  ahead: Odometer,
  position: Int,
  watched: Int,
) -> Bool {
  claim bag == Bag { ..old bag, feeder: bag.feeder } and bag.keeps_mark_of(old bag)

  edit feeder = bag.feeder else return false
  ride = bag.estimate.closes(position) - bag.estimate.latest - bag.estimate.fixed_at
  missed = behind.travel_at(ahead.time_leaving(watched - ride) else return false) else return false
  if missed < feeder.seen { return false }
  feeder.seen = min(missed, feeder.clears_at)
  true
}

// Widens a bag's estimate to cover a crossing at any moment that its feeder has since been moving.
// If `was_missed`, the bag didn't come when it should have, so it must have waited on the feeder.
pub fn follow_feeder(edit bag: Bag, behind: Odometer, ahead: Odometer, was_missed: Bool) {
  claim bag.keeps_doubts_of(old bag)

  // However long the feeder stands, the mark stays until it has run far enough.
  claim bag.keeps_mark_of(old bag)
    or ((old bag).feeder is some(mark) and behind.travel() > mark.clears_at)

  // The bag then has its whole window from where this belt was at that moment, so the stop isn't
  // held against it.
  claim if (old bag).feeder is some(mark) and bag.feeder is none {
    bag.estimate.latest + bag.estimate.fixed_at
      >= (in_step(behind, mark.clears_at, ahead) else ahead.travel())
  }

  feeder = bag.feeder else return
  if behind.travel() <= feeder.seen { return }
  reached = min(behind.travel() - 1, feeder.clears_at)
  if behind.time_leaving(reached) is some(time) and not ahead.has_reached(time) { return }

  if was_missed { bag.cover = none }
  if getaway_after(bag, behind, ahead) is some(offset) { bag.estimate.getaway = offset }
  nose = bag.estimate.fixed_at
  lead_mm = lead(bag)
  edit estimate = bag.estimate
  if in_step(behind, feeder.seen, ahead) is some(net_travel) {
    estimate.earliest = if was_missed {
      net_travel - nose
    } else {
      min(estimate.earliest, net_travel + lead_mm - nose)
    }

    estimate.offset = max(estimate.offset, estimate.earliest)
  }

  if feeder.seen <= feeder.due <= reached
      and in_step(behind, feeder.due, ahead) is some(net_travel) {
    estimate.offset = net_travel - nose
  }

  estimate.earliest = min(estimate.earliest, estimate.offset)

  // The last crossing may be the furthest ahead, if the new belt has rolled back.
  last = (in_step(behind, reached, ahead) else ahead.travel()) - nose
  if ahead.net_travel() < ahead.travel() { estimate.earliest = min(estimate.earliest, last) }
  estimate.latest = max(estimate.latest, last)
  bag.feeder = if reached == feeder.clears_at {
    none
  } else {
    Feeder { ..feeder, seen: reached + 1 }
  }
}

// The least offset that a bag has on its new belt, if it got away from a jam on its feeder.
fn getaway_after(bag: Bag, behind: Odometer, ahead: Odometer) -> Int? {
  origin = try bag.feeder?.origin
  crosses = (try origin.estimate.getaway) + bag.nose_with_middle_at(origin.left_at)
  (try in_step(behind, crosses - lead(bag), ahead)) - bag.estimate.fixed_at
}

// The net travel of the belt `ahead`, as the belt `behind` moved on from `travel`.
fn in_step(behind: Odometer, travel: Int, ahead: Odometer) -> Int? {
  ahead.net_travel_at(try behind.time_leaving(travel))
}
