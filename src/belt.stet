// One belt and the bags on it, and what its controller's reports do to them.
import server/store
import ./bag { Bag, Estimate, Length, max_length_mm, min_length_mm, Shadow, unknown_length }
import ./layout { BeamPlan, BeltPlan, Join }
import ./odometer { Odometer, Time }

// A blocked beam may be hiding a bag that's late. It's given up once the belt has run on this far.
const max_hidden_mm = 30_000

pub type Belt {
  pub readonly odometer: Odometer = Odometer(),
  pub readonly bags: List<Bag> = [],
  blocked_since: Map<Text, Int> = Map(),  // The travel at which each blocked beam was blocked.
}

pub Belt is store.Row

pub type Fate = overdue(beam: Text) | delivered | crossed(Join)

// A bag that's no longer on this belt.
pub data Departure { bag: Bag, fate: Fate }

pub fn Belt.new() -> Belt { Belt {} }

pub fn Belt.travel(self) -> Int { @odometer.travel() }

// ## Movement

pub fn Belt.advance(edit self, plan: BeltPlan, count: u32, time: Time) -> List<Departure> {
  // No bag disappears without a word.
  claim @bags.size + result.size == (old @bags).size

  // A stopped belt keeps all its bags just as they were, however much time passes.
  claim if @travel() == (old self).travel() { result.is_empty() and @bags == old @bags }

  if @odometer.record(count, plan.um_per_count, time) is not :moved { return [] }
  var departures = List<Departure>()
  for given in replace(edit @bags, []) {
    if @fate(plan, given) is some(fate) {
      departures.push(Departure { bag: given, fate })
    } else {
      @bags.push(given)
    }
  }

  departures
}

// Returns none if the bag stays on this belt.
fn Belt.fate(self, plan: BeltPlan, bag: Bag) -> Fate? {
  if plan.waypoint_after(bag.passed) is :beam(beam) {
    return if @is_overdue(bag, beam) { :overdue(beam.name) } else { none }
  }

  if @travel() <= bag.estimate.due(bag.nose_with_middle_at(plan.length_mm)) { return none }
  if plan.onto is some(join) { :crossed(join) } else { :delivered }
}

fn Belt.is_overdue(self, bag: Bag, beam: BeamPlan) -> Bool {
  deadline = bag.estimate.closes(beam.at_mm)
  may_be_hidden = @blocked_since.get(beam.name) is some(since) and since <= deadline
  @travel() > deadline + if may_be_hidden { max_hidden_mm } else { 0 }
}

// ## Beams

// A controller may repeat a beam's state, which changes nothing.
pub fn Belt.block(edit self, beam: BeamPlan) {
  if not @blocked_since.has(beam.name) { @blocked_since[beam.name] = @travel() }
}

// Adds the bag whose tag was read, unless it has already been read in this shadow.
pub fn Belt.read_tag(edit self, reader: BeamPlan, tag: Str, id: Int, time: Time) -> Bool {
  claim @bags.size == (old @bags).size + if result { 1 } else { 0 }

  if @bags.any(it => it.passed < reader.at_mm and it.tag == tag) { return false }
  @bags.push(Bag {
    id,
    tag,
    entered: time,
    length: unknown_length,
    last_beam: reader.name,
    passed: 0,
    estimate: Estimate.exact(@blocked_since.get(reader.name) else @travel(), reader.at_mm),
  })

  true
}

// Returns the shadow that has just ended, if it's long enough to be a bag's.
pub fn Belt.clear(edit self, beam: BeamPlan) -> Shadow? {
  start = try @blocked_since.swap_remove(beam.name)
  if @travel() - start < min_length_mm { none } else { Shadow { start, end: @travel() } }
}

// Gives the shadow to the bag that best explains it. Returns false if no bag does.
pub fn Belt.match_shadow(edit self, plan: BeltPlan, beam: BeamPlan, shadow: Shadow) -> Bool {
  claim @bags.size == (old @bags).size

  fitting = List.filled_by(@bags.size, i => i).filter(i => {
    is_due_at(plan, @bags[i], beam)
      and @bags[i].may_be_in(shadow, beam.at_mm)
      and @bags[i].length.fits(shadow.length())
  })

  index =
    fitting.min_by(i => (@bags[i].estimate.due(beam.at_mm) - shadow.start).abs()) else return false

  edit found = @bags[index]
  if beam.reader { found.length = length_of(shadow) }
  found.last_beam = beam.name
  found.passed = beam.at_mm
  found.estimate = Estimate.exact(shadow.start, beam.at_mm)
  true
}

// Adds a bag without a tag, for a shadow that no bag explains.
pub fn Belt.add_stranger(edit self, beam: BeamPlan, shadow: Shadow, id: Int, time: Time) {
  claim @bags.size == (old @bags).size + 1

  length = length_of(shadow)
  @bags.push(Bag {
    id,
    tag: none,
    entered: time,
    length,
    last_beam: beam.name,
    passed: beam.at_mm,
    estimate: Estimate.exact(shadow.end - length.mm, beam.at_mm),
  })
}

fn is_due_at(plan: BeltPlan, bag: Bag, beam: BeamPlan) -> Bool {
  plan.waypoint_after(bag.passed) is :beam(next) and next.at_mm == beam.at_mm
}

fn length_of(shadow: Shadow) -> Length {
  if shadow.length() > max_length_mm { return unknown_length }
  Length { mm: shadow.length(), is_measured: true }
}
