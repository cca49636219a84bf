// A bag, and where it's expected. Its place is kept as an offset: the belt's travel less the
// position of the bag's nose. That stays the same as the belt carries it, and makes no use of time.
import ./odometer { Time }

// How far from its predicted place a bag can be, and how much its measured length can vary.
pub const position_tolerance_mm = 150
const length_tolerance_mm = 60

// A slipping belt counts more than it carries, which makes bags later and their shadows longer.
const max_slip_percent = 8

// A shorter shadow is a strap or a flicker, and a longer one is a jam.
pub const min_length_mm = 100
pub const max_length_mm = 3_000

// A bag is measured at its first beam. If it had no clean shadow there, `mm` is only a guess.
pub data Length { mm: Int, is_measured: Bool }

pub const unknown_length = Length { mm: 700, is_measured: false }

fn Length.tolerance(self) -> Int { length_tolerance_mm + @mm * max_slip_percent / 100 }

pub fn Length.shortest(self) -> Int {
  if @is_measured { @mm - @tolerance() } else { min_length_mm }
}

pub fn Length.longest(self) -> Int {
  if @is_measured { @mm + @tolerance() } else { max_length_mm }
}

pub fn Length.fits(self, shadow_mm: Int) -> Bool { @shortest() <= shadow_mm <= @longest() }

// The belt's travel when a beam was blocked, and when it was clear again.
pub data Shadow { start: Int, end: Int }

pub fn Shadow.length(self) -> Int { @end - @start }

// The best guess at a bag's offset, and its bounds when the nose was at `fixed_at`.
pub data Estimate { offset: Int, earliest: Int, latest: Int, fixed_at: Int }

pub fn Estimate.exact(travel: Int, position: Int) -> Estimate {
  offset = travel - position
  Estimate { offset, earliest: offset, latest: offset, fixed_at: position }
}

// The travel at which the nose should reach a position, and the least and the most that it can be.
pub fn Estimate.due(self, position: Int) -> Int { @offset + position }

pub fn Estimate.opens(self, position: Int) -> Int { @earliest + position - position_tolerance_mm }

pub fn Estimate.closes(self, position: Int) -> Int {
  @latest + position + position_tolerance_mm + max(position - @fixed_at, 0) * max_slip_percent / 100
}

// The belt that a bag has just come from, and may really still be on. The rest is in that belt's
// travel: how far it has been allowed for, when the bag should cross, and when it must have.
pub data Feeder { belt: Text, seen: Int, due: Int, clears_at: Int }

pub data Bag {
  id: Int,
  tag: Text?,
  entered: Time,
  length: Length,
  last_beam: Text,
  passed: Int,  // The position of the last beam, diverter or join that it went by.
  estimate: Estimate,
  feeder: Feeder? = none,
}

// Whether all of the bag could have passed a beam at `position` during this shadow.
pub fn Bag.may_be_in(self, shadow: Shadow, position: Int) -> Bool {
  nose = max(@estimate.opens(position), shadow.start)
  nose <= @estimate.closes(position) and nose + @length.shortest() <= shadow.end
}

// Returns the position that the nose has when the bag's middle is at `position`.
pub fn Bag.nose_with_middle_at(self, position: Int) -> Int { position + @length.mm / 2 }
