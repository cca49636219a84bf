// One belt and the bags on it, and what its controller's reports do to them.
part arrivals, belt_v1, flicker, getaways, matching, movement, riders, separation, tags, ways

import server/store
import ./bag {
  Bag, copies, could_cast, Estimate, grace_mm, is_evidence, is_on_time, is_split, keeps_doubts,
  keeps_marks, Label, max_length_mm, min_length_mm, position_tolerance_mm, Shadow, Sighting,
  take_where, unknown_length, Way,
}
import ./beams { Beam, Beams, Clearing, min_gap_mm, TagRead }
import ./crossing { Crossing }
import ./diverter { Diverter }
import ./incidents { Incident, Kind }
import ./layout { BeamPlan, BeltPlan, DiverterPlan, Join }
import ./odometer { Odometer, Time }
import ./rival { Rival, unknown_rival }
import ./shadows
import ./slip { Gauge }

pub type Belt {
  pub readonly odometer: Odometer = Odometer(),
  pub readonly bags: List<Bag> = [],
  pub readonly arriving: List<Crossing> = [],  // These wait for a count from after they crossed.
  pub readonly beams: Beams = Beams(),
  diverters: Map<Text, Diverter> = Map(),
}

pub Belt is store.Row {
  version = 2
  fn upgrade(take old: BeltV1) -> Belt { old.upgraded() }
}

// A bag is `unaligned` if it crossed at a time for which one of the two belts has no counts.
pub type Loss = overdue | unaligned | no_room | belt_removed

pub type Fate = lost(loss: Loss, place: Text) | delivered | crossed(belt: Text, Crossing)

// A bag that's no longer on this belt.
pub data Departure { bag: Bag, fate: Fate }

pub fn Belt.new() -> Belt { Belt {} }

pub fn Belt.travel(self) -> Int { @odometer.travel() }

pub fn Belt.beam(self, beam: BeamPlan) -> read Beam {
  from self

  @beams.get(beam.name)
}

fn Belt.shadow_start(self, beam: BeamPlan) -> Int? { @beam(beam).shadow_start(@odometer) }

pub fn Belt.bag_count(self) -> Int { @bags.size + @arriving.size }

pub fn Belt.all_bags(self) -> List<Bag> { @bags + @arriving.map(arrival => arrival.bag) }

pub fn Belt.ids(self) -> List<Int> { @bags.map(it => it.id) + @arriving.map(it => it.bag.id) }

pub spec fn Belt.held(self) -> [Bag] { @bags + @arriving.map(arrival => arrival.bag) }

// How many times the belt holds the bag with this number.
pub spec fn Belt.copies(self, id: Int) -> Int {
  copies(@bags, id) + @arriving.count(it => it.bag.id == id)
}

// This and the next three also give the count of all bags, which is what the totals are kept by.
pub spec fn Belt.has_same_bags(self, earlier: Belt) -> Bool {
  @bag_count() == earlier.bag_count() and every id: Int { @copies(id) == earlier.copies(id) }
}

// Whether it has just the bags that it had, and one more with the number `added`.
pub spec fn Belt.has_gained(self, earlier: Belt, added: Int) -> Bool {
  @bag_count() == earlier.bag_count() + 1 and every id: Int {
    @copies(id) == earlier.copies(id) + if id == added { 1 } else { 0 }
  }
}

pub spec fn Belt.has_gained_all(self, earlier: Belt, added: [Bag]) -> Bool {
  @bag_count() == earlier.bag_count() + added.size
    and every id: Int { @copies(id) == earlier.copies(id) + copies(added, id) }
}

// Whether each bag that it had is either still on it or among those that are `gone`, and no other
// is. One that has crossed is the same bag on the other side, with the same doubts.
pub spec fn Belt.accounts_for(self, earlier: Belt, gone: [Departure]) -> Bool {
  gone.all(it => it.is_one_bag())
    and @bag_count() + gone.size == earlier.bag_count()
    and every id: Int {
      @copies(id) + gone.count(it => it.bag.id == id) == earlier.copies(id)
    }
}

pub spec fn Departure.is_one_bag(self) -> Bool {
  if @fate is :crossed(_, arrival) { arrival.bag.keeps_doubts_of(@bag) } else { true }
}

pub spec fn Departure.has_waited(self) -> Bool {
  if @fate is :lost(:overdue, _) { @bag.feeder is none } else { true }
}

pub fn Belt.uncertain_bags(self) -> List<Label> {
  @bags.filter(it => it.is_uncertain()).map(it => it.label())
}

// Puts a bag on the belt, in the place that it has.
pub fn Belt.admit(edit self, take bag: Bag) {
  claim @has_gained(old self, bag.id)
  claim @bags == old @bags + [bag]

  @bags.push(bag)
}

// Takes a bag off the belt.
pub fn Belt.lift(edit self, id: Int) -> Bag {
  claim (old self).has_gained(self, id) and result.id == id

  @bags.remove(index_of(@bags, id))
}

fn index_of(bags: [Bag], id: Int) -> Int {
  bags.find_where(it => it.id == id) else panic("it's one of this belt's bags")
}

// ## Bags that enter

// Adds the bag whose tag was read, unless it has already been read in this shadow.
pub fn Belt.read_tag(edit self, reader: BeamPlan, tag: Str, id: Int, time: Time) -> Bool {
  claim if result { @has_gained(old self, id) } else { @has_same_bags(old self) }

  if @bags.any(it => it.tag == tag and @may_be_at(it, reader)) { return false }
  start = @beam(reader).blocked_since() else @beam(reader).next_start(@odometer)
  @bags.push(Bag {
    id,
    tag,
    entered: time,
    length: unknown_length,
    last_beam: reader.name,
    passed: 0,
    estimate: Estimate.exact(start, reader.at_mm),
  })

  true
}

// Whether a bag is yet to pass a reader, or the belt has rolled its tail back into it.
fn Belt.may_be_at(self, bag: Bag, reader: BeamPlan) -> Bool {
  clears_at = bag.estimate.due(reader.at_mm) + bag.length.longest()
  bag.passed < reader.at_mm or @odometer.net_travel() < min(clears_at, @travel())
}
