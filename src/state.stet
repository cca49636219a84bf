// The stored data, and the rules that every change to it has to follow.
part journey_v1

import server/saved_state
import server/store
import ./bag { Bag, copies, Length, unknown_length }
import ./belt { Belt, Loss }
import ./inbox { Progress }
import ./crossing { Crossing }
import ./incidents { Incident, Incidents }
import ./jams { Jams }
import ./odometer { Time }
import ./rival { Rival, unknown_rival }

// Older journeys are forgotten, but stay in the totals.
const max_journeys = 200_000

pub data Totals {
  entered: Int = 0,
  delivered: Int = 0,
  delivered_uncertain: Int = 0,  // These are among the delivered.
  lost: Int = 0,
  struck_off: Int = 0,  // These are no longer among the entered.
}

fn Totals.last_number(self) -> Int { @entered + @struck_off }

// Counts a journey, or with an `amount` of -1, takes it back.
fn Totals.count(edit self, journey: Journey, amount: Int) {
  match journey.outcome {
    :delivered => {
      @delivered += amount
      if journey.is_uncertain() { @delivered_uncertain += amount }
    }
    :lost(_) => @lost += amount
    :struck_off => {
      @struck_off += amount
      @entered -= amount
    }
  }
}

fn Totals.unfinished(self) -> Int { @entered - @delivered - @lost }

// A bag is `struck_off` if it had no tag, and turned out to be a lost bag's suitcase.
pub type Outcome = delivered | lost(Loss) | struck_off

// A bag that's no longer in transit. `place` is its exit, or where it was missed.
pub data Journey {
  tag: Text?,
  entered: Time,
  finished: Time,
  outcome: Outcome,
  place: Text,
  last_beam: Text,
  length: Length,
  shift: Int,           // The number of the shift that has this ending in its counts.
  rivals: List<Rival>,  // What its bag may be, if a checkpoint brings that back.
}

pub Journey is store.Row {
  version = 2
  fn upgrade(take old: JourneyV1) -> Journey { old.upgraded() }
}

pub fn Journey.is_uncertain(self) -> Bool { not @rivals.is_empty() }

// It stands for all of an uncertain bag's rivals, where those weren't kept.
const forgotten_rival = Rival.nameless(unknown_length)

// `earlier` has the part of the totals that's for journeys which ended in earlier shifts. Only
// their endings are used.
data Shift { number: Int = 0, earlier: Totals = Totals {} }

data JourneyIndexes { tag: store.Index<Text> }

JourneyIndexes is store.Indexes<Int, Journey> {
  fn add_keys(edit self, _id: Int, journey: Journey) {
    if journey.tag is some(tag) { @tag.add(tag) }
  }
}

pub type State {
  pub controllers: store.Table<Text, Progress> = store.Table(),
  pub belts: store.Table<Text, Belt> = store.Table(),
  pub incidents: Incidents = Incidents(),
  pub jams: Jams = Jams(),
  pub readonly totals: Totals = Totals {},
  shift: Shift = Shift {},
  journeys: store.Table<Int, Journey, store.InMemory, JourneyIndexes> = store.Table(),
}

pub State is store.Tables

pub const database = saved_state.Database<State>.new()

pub State is saved_state.Stored {
  // This runs after every change, and nothing is saved if a rule is broken.
  fn rules(before: State, after: State, edit tx: saved_state.Tx) {
    only_goes_on = after.controllers.all_changes(before.controllers, (_, earlier, later) => {
      last = earlier else return true
      later is some(next) and (next.run, next.number) >= (last.run, last.number)
    })

    tx.guard_rule("a controller's reports are never taken back", only_goes_on)

    more_on_belts = after.belts.total_change(before.belts, belt => belt.bag_count())
    more_unfinished = i128(after.totals.unfinished()) - i128(before.totals.unfinished())
    tx.guard_rule("every bag is in transit, delivered or lost", more_on_belts == more_unfinished)
    tx.guard_rule("no bag is dropped, doubled or exchanged", keeps_each_bag(before, after))
  }
}

// Whether the bags that have left belts, entered or been found are just those that have come onto
// belts or finished. It reads only the rows that changed.
fn keeps_each_bag(before: State, after: State) -> Bool {
  var sources = List<Int>(), places = List<Int>(), removed = Set<Int>()
  for id in before.totals.last_number() + 1..=after.totals.last_number() { sources.push(id) }
  _ = after.belts.all_changes(before.belts, (_, earlier, later) => {
    if earlier is some(belt) { sources.append(belt.ids()) }
    if later is some(belt) { places.append(belt.ids()) }
    true
  })

  // A journey that's gone has been forgotten, unless its bag is back on a belt.
  _ = after.journeys.all_changes(before.journeys, (id, earlier, later) => {
    if earlier is none { places.push(id) }
    if later is none { removed.add(id) }
    true
  })

  sources.append(places.filter(id => removed.swap_remove(id)))
  sources.sorted() == places.sorted()
}

pub fn State.new() -> State { State {} }

// ## Where each bag is counted

// How many places have the bag with this number: on a belt, or among the journeys that have ended.
pub spec fn State.places(self, id: Int) -> Int {
  @belts.sum(belt => belt.copies(id)) + if @journeys.row(id) is none { 0 } else { 1 }
}

// Each number that has been given out is owed one place. This is how many more it has.
pub spec fn State.surplus(self, id: Int) -> Int {
  @places(id) - if id <= @totals.entered + @totals.struck_off { 1 } else { 0 }
}

// How far the totals are from the bags on the belts, and from the journeys that are kept.
pub spec fn State.transit_gap(self) -> Int {
  @belts.sum(belt => belt.bags.size + belt.arriving.size)
    + @totals.delivered
    + @totals.lost
    - @totals.entered
}

spec fn State.delivered_gap(self) -> Int { @journeys.sum(as_delivered) - @totals.delivered }

spec fn State.lost_gap(self) -> Int { @journeys.sum(as_lost) - @totals.lost }

spec fn State.struck_gap(self) -> Int { @journeys.sum(as_struck) - @totals.struck_off }

// How far the current shift's counts are from the journeys that are kept, and that ended in it.
spec fn State.shift_gaps(self) -> (Int, Int, Int) {
  (number, earlier) = (@shift.number, @shift.earlier)
  (
    @journeys.sum(it => if it.shift == number { as_delivered(it) } else { 0 })
      - (@totals.delivered - earlier.delivered),
    @journeys.sum(it => if it.shift == number and it.is_uncertain() { as_delivered(it) } else { 0 })
      - (@totals.delivered_uncertain - earlier.delivered_uncertain),
    @journeys.sum(it => if it.shift == number { as_lost(it) } else { 0 })
      - (@totals.lost - earlier.lost),
  )
}

// Whether each bag has as many places as it had, each that has entered since has just one, and the
// totals have moved with them.
pub spec fn State.balances(self, earlier: State) -> Bool { @has_placed([], earlier) }

// The same, except that each of these bags had no place, and has been given one.
pub spec fn State.has_placed(self, bags: [Bag], earlier: State) -> Bool {
  @transit_gap() == earlier.transit_gap() + bags.size
    and @delivered_gap() == earlier.delivered_gap()
    and @lost_gap() == earlier.lost_gap()
    and @struck_gap() == earlier.struck_gap()
    and @shift.number == earlier.shift.number
    and @shift_gaps() == earlier.shift_gaps()
    and every id: Int { @surplus(id) == earlier.surplus(id) + copies(bags, id) }
}

spec fn as_delivered(journey: Journey) -> Int {
  if journey.outcome is :delivered { 1 } else { 0 }
}

spec fn as_lost(journey: Journey) -> Int {
  if journey.outcome is :lost(_) { 1 } else { 0 }
}

spec fn as_struck(journey: Journey) -> Int {
  if journey.outcome is :struck_off { 1 } else { 0 }
}

// ## Belts

// A belt has no row until something happens on it.
pub fn State.belt(self, name: Str) -> Belt { @belts.get(name) else Belt() }

pub fn State.belt_to_edit(edit self, name: Str) -> edit Belt {
  if not @belts.has(name) { @belts.insert(name, Belt()) }
  edit belt = @belts.get_to_edit(name) else panic("it has just been added")
  belt
}

// It reads every belt, but copies none.
pub fn State.belts_where(self, is_wanted: fn(Belt) -> Bool) -> List<Text> {
  var names = List<Text>()
  @belts.with_prefix("", (name, belt) => {
    if is_wanted(belt) { names.push(name) }
  })

  names
}

// ## Moving a bag by its tag

// Where a bag is counted. One that's `arriving` crossed at that time.
pub type Spot = riding(belt: Text) | arriving(belt: Text, time: Time) | ended(Journey)

pub fn Spot.is_lost(self) -> Bool { self is :ended(journey) and journey.outcome is :lost(_) }

pub data Located { bag: Bag, spot: Spot }

// Returns none if no tag can bring the bag back, since it was delivered as certain or struck off.
fn reopened(id: Int, journey: Journey) -> Located? {
  is_closed = journey.outcome is :delivered and not journey.is_uncertain()
  if is_closed or journey.outcome is :struck_off { return none }
  var bag = Bag.unplaced(id, journey.tag, journey.entered, journey.length, journey.last_beam)
  if journey.is_uncertain() { bag.doubt([unknown_rival] + journey.rivals) }
  Located { bag, spot: :ended(journey) }
}

// The latest of a belt's bags that are wanted.
fn latest_on(name: Str, belt: Belt, is_wanted: fn(Bag) -> Bool) -> Located? {
  riding = belt.bags.filter(is_wanted).map(bag => Located { bag, spot: :riding(name) })
  arriving = belt.arriving
    .filter(it => is_wanted(it.bag))
    .map(it => Located { bag: it.bag, spot: :arriving(name, it.time) })
  (riding + arriving).max_by(it => it.bag.id)
}

fn State.latest_in_transit(self, is_wanted: fn(Bag) -> Bool) -> Located? {
  names =
    @belts_where(belt => belt.bags.any(is_wanted) or belt.arriving.any(it => is_wanted(it.bag)))
  names.filter_map(name => latest_on(name, @belt(name), is_wanted)).max_by(it => it.bag.id)
}

// Returns none if the latest bag with this tag was delivered as certain.
pub fn State.latest_with(self, tag: Str) -> Located? {
  moving = @latest_in_transit(it => it.tag == tag)
  (id, journey) = @journeys_of(tag, 1).first() else return moving
  if moving is some(it) and it.bag.id > id { moving } else { reopened(id, journey) }
}

// The bag is likely to be on the belt `near`.
pub fn State.locate(self, id: Int, near: Str) -> Located? {
  if @journeys.get(id) is some(journey) { return reopened(id, journey) }
  if @belts.read(near, belt => latest_on(near, belt, it => it.id == id)) is some(some(found)) {
    return found
  }

  @latest_in_transit(it => it.id == id)
}

// Takes a bag from where it has been located.
pub fn State.withdraw(edit self, located: Located) -> Bag {
  claim (old self).has_placed([result], self) and result.id == located.bag.id

  match located.spot {
    :riding(name) => @belt_to_edit(name).lift(located.bag.id)
    :arriving(name, _) => @belt_to_edit(name).lift_arrival(located.bag.id)
    :ended(_) => {
      journey = @journeys.get(located.bag.id) else panic("it has just been located")
      @journeys.remove(located.bag.id)
      @count(journey, -1)
      located.bag
    }
  }
}

pub fn State.put(edit self, take bag: Bag, spot: Spot) {
  claim @has_placed([bag], old self)

  // An ending stays in its shift, whichever bag has it.
  claim if spot is :ended(journey) { @journeys.row(bag.id)?.shift == journey.shift }

  match spot {
    :riding(name) => @belt_to_edit(name).admit(bag)
    :arriving(name, time) => @belt_to_edit(name).receive(Crossing { bag, time })
    :ended(journey) =>
      @end(bag, journey.outcome, journey.place, journey.finished, journey.last_beam, journey.shift)
  }
}

// ## Journeys

// Bags are numbered as they enter. Call `count_entry` once this number has been given to one.
pub fn State.next_bag_id(self) -> Int { @totals.last_number() + 1 }

pub fn State.count_entry(edit self) { @totals.entered += 1 }

pub fn State.finish(edit self, bag: Bag, outcome: Outcome, place: Str, time: Time) {
  // No bag is given up as overdue while it may be standing on the belt before.
  proved require outcome is not :lost(:overdue) or bag.feeder is none

  // No bag with a tag is ever struck off.
  proved require outcome is not :struck_off or bag.tag is none

  claim @has_placed([bag], old self)
  claim identical(@belts, old @belts)
  claim outcome is :struck_off or @totals.entered == old @totals.entered
  claim @journeys.row(bag.id)?.shift == @shift.number

  if outcome is :lost(_) {
    @incidents.record(Incident {
      time,
      kind: :lost,
      place,
      after: bag.last_beam,
      bags: [bag.label()],
    })
  }

  @end(bag, outcome, place, time, bag.last_beam, @shift.number)
}

fn State.end(
  edit self,
  bag: Bag,
  outcome: Outcome,
  place: Str,
  time: Time,
  last_beam: Str,
  shift: Int,
) {
  claim @has_placed([bag], old self)
  claim identical(@belts, old @belts)
  claim outcome is :struck_off or @totals.entered == old @totals.entered

  // Only a lost bag's rivals are kept.
  is_forgotten = bag.is_uncertain() and outcome is not :lost(_)
  rivals: List<Rival> = if is_forgotten { [forgotten_rival] } else { bag.rivals }
  journey = Journey {
    tag: bag.tag,
    entered: bag.entered,
    finished: time,
    outcome,
    place,
    last_beam,
    length: bag.length,
    shift,
    rivals,
  }

  @count(journey, 1)
  @journeys.insert(bag.id, journey)
}

// A checkpoint can take back an earlier shift's ending, or pass it to another bag.
fn State.count(edit self, journey: Journey, amount: Int) {
  @totals.count(journey, amount)
  if journey.shift != @shift.number { @shift.earlier.count(journey, amount) }
}

// Call this at the start of a change, so that each bag that finishes in it still has its journey
// when the rules are checked.
pub fn State.forget_old_journeys(edit self, limit: Int = max_journeys) {
  excess = max(@journeys.size() - limit, 0)
  for id in @journeys.all().limit(excess).keys() { @journeys.remove(id) }
}

// Returns none unless that bag has been delivered.
pub fn State.exit_of(self, id: Int) -> Text? {
  journey = try @journeys.get(id)
  if journey.outcome is :delivered { journey.place } else { none }
}

// The latest come first.
pub fn State.journeys_of(self, tag: Str, limit: Int) -> List<(Int, Journey)> {
  @journeys.all_with_key(it => it.tag, tag).reversed().limit(limit).to_list()
}

// ## Shifts

// A shift has the bags that are in transit, whenever they entered, and those whose journeys ended
// in it.
pub fn State.shift_totals(self) -> Totals {
  // No bag in transit is left out.
  claim result.entered - result.delivered - result.lost
    == @totals.entered - @totals.delivered - @totals.lost

  earlier = @shift.earlier
  Totals {
    entered: @totals.entered - earlier.delivered - earlier.lost,
    delivered: @totals.delivered - earlier.delivered,
    delivered_uncertain: @totals.delivered_uncertain - earlier.delivered_uncertain,
    lost: @totals.lost - earlier.lost,
  }
}

pub fn State.start_shift(edit self) {
  // Nothing else changes, and the new shift has only the bags in transit.
  claim identical(self, State { ..old self, shift: @shift })
  claim @shift.number > old @shift.number
  claim @shift_totals() == Totals { entered: @totals.unfinished() }

  @shift = Shift { number: @shift.number + 1, earlier: @totals }
}
