// One belt and the bags on it, and what its controller's reports do to them.
part endings, readings, riders, separation, ways

import server/store
import ./bag {
  Bag, copies, could_cast, Estimate, grace_mm, is_evidence, is_on_time, keeps_doubts, keeps_marks,
  Label, max_length_mm, min_length_mm, position_tolerance_mm, Rival, Shadow, Sighting, take_where,
  unknown_length, unknown_rival, Way,
}
import ./crossing { Crossing }
import ./diverter { Diverter }
import ./incidents { Incident, Kind }
import ./jams { Symptom }
import ./layout { BeamPlan, BeltPlan, DiverterPlan, Join }
import ./odometer { Odometer, Time }
import ./shadows
import ./slip { Gauge }

// A blocked beam may be hiding a bag that's late. It's given up once the belt has run on this far.
const max_hidden_mm = 30_000

// A beam is starved when this many bags in a row have failed to reach it.
const starving_misses = 3

// Even a short belt has room for this many bags, since they pile up if its controller is silent.
const min_room = 500

pub type Belt {
  pub readonly odometer: Odometer = Odometer(),
  pub readonly bags: List<Bag> = [],
  pub readonly arriving: List<Crossing> = [],  // These wait for a count from after they crossed.
  pub readonly gauges: Map<Text, Gauge> = Map(),  // By the beam at the end of the stretch.
  misses: Map<Text, Int> = Map(),  // The bags lost at each beam since its last shadow.
  diverters: Map<Text, Diverter> = Map(),
  blocked_since: Map<Text, Int> = Map(),  // The travel at which each blocked beam was blocked.
  gone_mm: Map<Text, Int> = Map(),  // How much of each beam's last shadow has already ridden on.
  paused: Map<Text, Int> = Map(),  // The starts of the shadows that bags may have backed out of.
  cleared_at: Map<Text, Int> = Map(),  // The furthest that the belt has stood as each beam cleared.
  endings: Map<Text, Ending> = Map(),  // The shadows that have ended, but aren't final.
  readings: List<Reading> = [],
  gone_bags: Map<Text, List<Label>> = Map(),  // Those that have left each checkpoint's shadow.
}

pub Belt is store.Row

// A bag is `unaligned` if it crossed at a time for which one of the two belts has no counts.
pub type Loss = overdue | unaligned | no_room | belt_removed

pub type Fate = lost(loss: Loss, place: Text) | delivered | crossed(belt: Text, Crossing)

// A bag that's no longer on this belt.
pub data Departure { bag: Bag, fate: Fate }

pub fn Belt.new() -> Belt { Belt {} }

pub fn Belt.travel(self) -> Int { @odometer.travel() }

pub fn Belt.bag_count(self) -> Int { @bags.size + @arriving.size }

pub fn Belt.all_bags(self) -> List<Bag> { @bags + @arriving.map(arrival => arrival.bag) }

pub fn Belt.ids(self) -> List<Int> { @bags.map(it => it.id) + @arriving.map(it => it.bag.id) }

pub spec fn Belt.held(self) -> [Bag] { @bags + @arriving.map(arrival => arrival.bag) }

// How many times the belt holds the bag with this number.
pub spec fn Belt.copies(self, id: Int) -> Int {
  copies(@bags, id) + @arriving.count(it => it.bag.id == id)
}

pub spec fn Belt.has_same_bags(self, earlier: Belt) -> Bool {
  every id: Int { @copies(id) == earlier.copies(id) }
}

// Whether it has just the bags that it had, and one more with the number `added`.
pub spec fn Belt.has_gained(self, earlier: Belt, added: Int) -> Bool {
  every id: Int {
    @copies(id) == earlier.copies(id) + if id == added { 1 } else { 0 }
  }
}

// Whether each bag that it had is either still on it or among those that are `gone`, and no other
// is. One that has crossed is the same bag on the other side, with the same doubts.
pub spec fn Belt.accounts_for(self, earlier: Belt, gone: [Departure]) -> Bool {
  gone.all(it => it.is_one_bag()) and every id: Int {
    @copies(id) + gone.count(it => it.bag.id == id) == earlier.copies(id)
  }
}

pub spec fn Departure.is_one_bag(self) -> Bool {
  if @fate is :crossed(_, arrival) { arrival.bag.keeps_doubts_of(@bag) } else { true }
}

pub spec fn Departure.has_waited(self) -> Bool {
  if @fate is :lost(:overdue, _) { @bag.feeder is none } else { true }
}

spec fn Departure.is_decided(self) -> Bool { not @bag.is_sought() or @fate is :lost(:unaligned, _) }

spec fn Departure.is_marked(self, plan: BeltPlan) -> Bool {
  if @fate is :crossed(_, arrival) { arrival.bag.feeder?.belt == plan.name } else { true }
}

spec fn Departure.is_timed(self, plan: BeltPlan, odometer: Odometer) -> Bool {
  @fate is not :lost(:unaligned, _)
    or not odometer.reaches_back_to(@bag.estimate.offset + plan.length_mm)
    or plan.diverters.any(it => not odometer.reaches_back_to(@bag.estimate.offset + it.at_mm))
}

spec fn Departure.is_sound(self, plan: BeltPlan, odometer: Odometer) -> Bool {
  @is_one_bag()
    and @has_waited()
    and @is_decided()
    and @is_marked(plan)
    and @is_timed(plan, odometer)
}

spec fn Belt.doubts(self, id: Int) -> Bool { @held().any(it => it.id == id and it.is_uncertain()) }

pub fn Belt.uncertain_bags(self) -> List<Label> {
  @bags.filter(it => it.is_uncertain()).map(it => it.label())
}

// ## Movement

pub fn Belt.advance(edit self, plan: BeltPlan, count: u32, time: Time) -> List<Departure> {
  // No bag disappears without a word.
  claim @bag_count() + result.size == (old self).bag_count()
  claim @accounts_for(old self, result)

  // A stopped belt keeps all its bags just as they were, however much time passes.
  claim if @travel() == (old self).travel() { result.is_empty() and @bags == old @bags }

  // Nor is a bag overdue here while it may be standing on the belt before.
  claim result.all(it => it.has_waited())
  claim every each in old @bags {
    if each.feeder is not none and plan.waypoint_after(each.passed) is :beam(_) { @bags.has(each) }
  }

  // A bag that's sought on another belt too is neither overdue, delivered nor handed on.
  claim result.all(it => it.is_decided())

  // Moving ends no doubt.
  claim keeps_doubts(old @bags, @bags) and keeps_doubts(old @bags, result.map(it => it.bag))

  // Each bag that crosses is marked in that way. It's only unaligned if, by its estimate, it was at
  // a way off before this belt's first count.
  claim result.all(it => it.is_marked(plan) and it.is_timed(plan, @odometer))

  if @odometer.record(count, plan.um_per_count, time) is not :moved { return [] }
  @paused.clear()
  var departures = List<Departure>()
  for done, given in replace(edit @bags, []) {
    invariant every gone in departures {
      any earlier in old @bags { gone.bag.keeps_doubts_of(earlier) }
    }

    invariant every id: Int {
      copies(@bags, id) + departures.count(it => it.bag.id == id) == copies((old @bags)[..done], id)
    }

    var bag = given
    fate = if @may_be_stuck(bag) or @awaits_tags(plan, bag) {
      none
    } else {
      @check_in(plan, edit bag) else @carry(plan, edit bag)
    }

    // The bags from a jam that has been cleared by hand are uncertain, and aren't another jam.
    if fate is some(:lost(:overdue, beam)) and not bag.is_uncertain() { @misses.increment(beam) }
    if fate is some(found) {
      departures.push(Departure { bag, fate: found })
    } else {
      @bags.push(bag)
    }
  }

  @doubt_crossers(plan, edit departures)
  departures
}

fn Belt.doubt_crossers(self, plan: BeltPlan, edit departures: List<Departure>) {
  proved require departures.all(it => it.is_sound(plan, @odometer))
  claim departures.all(it => it.is_sound(plan, @odometer))
  claim departures.size == (old departures).size
  claim every i, gone in departures { gone.bag == (old departures)[i].bag }
  claim every id: Int {
    departures.count(it => it.bag.id == id) == (old departures).count(it => it.bag.id == id)
  }

  for edit gone in departures {
    if edit gone.fate is :crossed(_, arrival) { @doubt_hidden(edit arrival.bag) }
  }
}

// A bag that's waited for here may be hiding beside one that leaves. Other belts don't know of it,
// so no shadow there can rule it out.
fn Belt.doubt_hidden(self, edit leaving: Bag) {
  claim leaving.keeps_doubts_of(old leaving) and leaving.feeder == (old leaving).feeder

  for each in @bags {
    is_waited_for = each.feeder is not none or each.is_sought() or each.cover is none
    if each.host == leaving.id and each.may_be_hidden() and is_waited_for {
      leaving.doubt([Rival { id: each.id, length: unknown_length }])
    }
  }
}

// Looks for a bag that hasn't come to its next beam. Returns none unless it's lost.
fn Belt.check_in(self, plan: BeltPlan, edit bag: Bag) -> Fate? {
  :beam(beam) = plan.waypoint_after(bag.passed) else return none
  if bag.feeder is not none or bag.is_sought() { return none }
  if not @is_late(bag, beam, 0, @blocked_since.get(beam.name)) { return none }
  if bag.cover is some(shadow) {
    bag.pass_hidden(beam, shadow)
    return none
  }

  if @is_late(bag, beam, grace_mm, @shadow_start(beam)) { :lost(:overdue, beam.name) } else { none }
}

// Takes a bag past the diverters that it has reached. Returns none if it stays on this belt.
fn Belt.carry(self, plan: BeltPlan, edit bag: Bag) -> Fate? {
  claim bag == Bag { ..old bag, passed: bag.passed, ways: bag.ways }
  claim if result is some(:crossed(_, arrival)) { arrival.bag.keeps_doubts_of(bag) }
  claim if result is some(fate) and @odometer.is_current() {
    Departure { bag, fate }.is_sound(plan, @odometer)
  }

  claim if plan.waypoint_after((old bag).passed) is :beam(_) { result is none and bag == old bag }

  if bag.has_left() { return none }
  while plan.waypoint_after(bag.passed) is :diverter(next) {
    mark = crossing.leaves_after(bag, next.at_mm)
    if @travel() <= mark { return none }
    (diverter, window) = (@diverter(next), bag.middle_window(next.at_mm))
    is_in_doubt = diverter.moved_between(window.start, window.end)
      and @add_way(plan, edit bag, next.at_mm, next.onto, is_last: false)
    if not is_in_doubt and diverter.was_diverting(mark) {
      return @cross(plan, edit bag, next.at_mm, next.onto)
    }

    bag.passed = next.at_mm
  }

  if plan.waypoint_after(bag.passed) is not :end { return none }
  if @travel() <= crossing.leaves_after(bag, plan.length_mm) { return none }
  if plan.onto is some(join) { return @cross(plan, edit bag, plan.length_mm, join) }

  // A delivery can't be taken back, so it waits while a diverter could still take the bag.
  may_be_taken = plan.diverters.any(it => is_in_reach(bag, plan, it, @travel()))
  if bag.is_sought() or may_be_taken { none } else { :delivered }
}

// A bag that's sought elsewhere too stays here, with this as its last way.
fn Belt.cross(self, plan: BeltPlan, edit bag: Bag, position: Int, join: Join) -> Fate? {
  if bag.is_sought() and @add_way(plan, edit bag, position, join, is_last: true) { return none }
  begun = crossing.begin(bag, plan.name, @odometer, position, join)
    else return :lost(:unaligned, join.belt)
  :crossed(join.belt, begun)
}

fn Belt.is_late(self, bag: Bag, beam: BeamPlan, grace: Int, blocked: Int?) -> Bool {
  deadline = bag.estimate.closes(beam.at_mm) + grace
  may_be_hidden = blocked is some(since) and since <= deadline
  @travel() > deadline + if may_be_hidden { max_hidden_mm } else { 0 }
}

// Starts again from the next count. Returns the bags that this makes uncertain.
pub fn Belt.restart_count(edit self) -> List<Label> {
  claim @bag_count() == (old self).bag_count()
  claim @has_same_bags(old self)
  claim @bags.all(it => it.is_uncertain_for_good())
  claim @arriving.all(it => it.bag.is_uncertain_for_good())

  doubted = @all_bags().filter(it => not it.is_uncertain()).map(it => it.label())
  @odometer.forget_count()
  @readings.clear()
  for edit each in @bags { each.lose_bearings() }
  for edit arrival in @arriving { arrival.bag.lose_bearings() }

  doubted
}

// Returns whether it has moved.
pub fn Belt.set_diverter(edit self, name: Str, is_diverting: Bool) -> Bool {
  travel = @travel()
  @diverters.get_or_insert(name, Diverter {}).set(is_diverting, travel)
}

fn Belt.diverter(self, plan: DiverterPlan) -> Diverter {
  @diverters.get(plan.name) else Diverter {}
}

// ## Bags from other belts

pub fn Belt.receive(edit self, take arrival: Crossing) {
  claim @bag_count() == (old self).bag_count() + 1
  claim @has_gained(old self, arrival.bag.id)
  claim @arriving == old @arriving + [arrival] and @bags == old @bags

  @arriving.push(arrival)
}

// Places each arriving bag, once it's known where this belt was as it crossed.
pub fn Belt.land_arrivals(edit self, plan: BeltPlan) -> List<Departure> {
  claim @bag_count() + result.size == (old self).bag_count()
  claim @accounts_for(old self, result)
  claim result.all(it => it.fate is :lost(:unaligned, _))

  // A bag lands with its mark and its rivals.
  claim every later in @held() {
    any earlier in (old self).held() {
      later.keeps_doubts_of(earlier) and later.keeps_mark_of(earlier)
    }
  }

  // A bag is only unaligned if it crossed before this belt's first count.
  claim if (old @arriving).all(it => @odometer.had_begun(it.time)) { result.is_empty() }

  var departures = List<Departure>()
  for arrival in replace(edit @arriving, []) {
    if not @odometer.has_reached(arrival.time) {
      @arriving.push(arrival)
    } else if @odometer.position_at(arrival.time) is some(position) {
      @bags.push(arrival.landed(position))
    } else {
      departures.push(Departure { bag: arrival.bag, fate: :lost(:unaligned, plan.name) })
    }
  }

  departures
}

// The belts that some of this one's bags may still be on.
pub fn Belt.feeders(self) -> Set<Text> { Set.of(@bags.filter_map(it => it.feeder?.belt)) }

pub fn Belt.follow_feeder(edit self, plan: BeltPlan, name: Str, behind: Odometer) {
  claim @bag_count() == (old self).bag_count()
  claim @has_same_bags(old self)

  // A bag stays marked until its own feeder has run far enough.
  claim @bags.size == (old @bags).size
  claim every i, earlier in old @bags {
    @bags[i].keeps_doubts_of(earlier)
      and (@bags[i].keeps_mark_of(earlier)
        or (earlier.feeder is some(mark)
          and mark.belt == name
          and behind.travel() > mark.clears_at))
  }

  for index in 0..@bags.size {
    if @bags[index].feeder?.belt != name { continue }
    var bag = copy @bags[index]
    @follow(plan, edit bag, behind)
    @bags[index] = bag
  }
}

// Allows for how a bag's feeder, whose odometer is `behind`, has moved.
fn Belt.follow(self, plan: BeltPlan, edit bag: Bag, behind: Odometer) {
  was_missed = plan.waypoint_after(bag.passed) is :beam(beam)
    and crossing.skip_missed(
      edit bag,
      behind,
      @odometer,
      beam.at_mm,
      @shadow_start(beam) else @paused.get(beam.name) else @travel(),
    )
  crossing.follow_feeder(edit bag, behind, @odometer, was_missed)
}

// Stops waiting for a belt that no longer exists.
pub fn Belt.forget_feeder(edit self, name: Str) {
  claim @bag_count() == (old self).bag_count()
  claim @has_same_bags(old self)
  claim @bags.size == (old @bags).size
  claim every i, earlier in old @bags { earlier.feeder?.belt == name or @bags[i] == earlier }

  for edit each in @bags {
    if each.feeder?.belt == name { each.feeder = none }
  }
}

// Adds a bag that has been riding beside the bag `host`, which is on this belt.
pub fn Belt.put_beside(edit self, take hidden: Bag, host: Int) {
  claim @bag_count() == (old self).bag_count() + 1
  claim @has_gained(old self, hidden.id)

  // Both are uncertain, and no bag loses a rival.
  claim @doubts(hidden.id) and @doubts(host)
  claim keeps_doubts((old self).held() + [hidden], @held())

  var bag = hidden
  if edit @bags.first_where(it => it.id == host) is some(found) {
    ride_beside(edit bag, edit found)
    @bags.push(bag)
  } else {
    edit found =
      @arriving.first_where(it => it.bag.id == host) else panic("the host is on this belt")
    ride_beside(edit bag, edit found.bag)
    time = found.time
    @arriving.push(Crossing { bag, time })
  }
}

fn ride_beside(edit bag: Bag, edit host: Bag) {
  claim bag.is_uncertain() and bag.keeps_doubts_of(old bag)
  claim host.is_uncertain() and host.keeps_doubts_of(old host)

  bag = bag.beside(host)
  bag.doubt([host.as_rival()])
  host.doubt([bag.as_rival()])
}

// Gives up the newest bags, if there are too many.
pub fn Belt.shed_excess(edit self, plan: BeltPlan) -> List<Departure> {
  claim @bag_count() + result.size == (old self).bag_count()
  claim @accounts_for(old self, result)
  claim result.all(it => it.fate is :lost(:no_room, _))

  // No bag is given up while they could all fit end to end, at 100 mm each.
  claim if (old self).bag_count() * 100 <= plan.length_mm { result.is_empty() }

  room = max(min_room, plan.length_mm / min_length_mm)
  var departures = List<Departure>()
  while @bag_count() > room {
    bag = @arriving.pop()?.bag else @bags.pop() else panic("there are too many")
    departures.push(Departure { bag, fate: :lost(:no_room, plan.name) })
  }

  departures
}

// ## Beams

// A controller may repeat a beam's state, which changes nothing.
pub fn Belt.block(edit self, beam: BeamPlan) {
  claim @bag_count() == (old self).bag_count()
  claim @has_same_bags(old self)

  if @blocked_since.has(beam.name) { return }
  if @broken_shadow(beam) is not none and @endings.swap_remove(beam.name) is some(ending) {
    return @resume(beam, ending)
  }

  @blocked_since[beam.name] = @next_start(beam)
  _ = @paused.swap_remove(beam.name)
  _ = @gone_mm.swap_remove(beam.name)
}

// Where a shadow begins if the beam is blocked now. A belt that has rolled back brings its old bags
// through again, and they begin none. But one that has since come on may reach the beam too.
fn Belt.next_start(self, beam: BeamPlan) -> Int {
  position = @odometer.position()
  is_old = @cleared_at.get(beam.name) is some(end) and position < end + min_gap_mm
  if is_old { @paused.get(beam.name) else @travel() } else { position }
}

// Adds the bag whose tag was read, unless it has already been read in this shadow.
pub fn Belt.read_tag(edit self, reader: BeamPlan, tag: Str, id: Int, time: Time) -> Bool {
  claim @bag_count() == (old self).bag_count() + if result { 1 } else { 0 }
  claim if result { @has_gained(old self, id) } else { @has_same_bags(old self) }

  if @bags.any(it => it.tag == tag and @may_be_at(it, reader)) { return false }
  @bags.push(Bag {
    id,
    tag,
    entered: time,
    length: unknown_length,
    last_beam: reader.name,
    passed: 0,
    estimate: Estimate.exact(
      @blocked_since.get(reader.name) else @next_start(reader),
      reader.at_mm,
    ),
  })

  true
}

// Whether a bag is yet to pass a reader, or the belt has rolled its tail back into it.
fn Belt.may_be_at(self, bag: Bag, reader: BeamPlan) -> Bool {
  clears_at = bag.estimate.due(reader.at_mm) + bag.length.longest()
  bag.passed < reader.at_mm or @odometer.position() < min(clears_at, @travel())
}

// Where a beam's shadow began, if it's blocked or may be flickering.
fn Belt.shadow_start(self, beam: BeamPlan) -> Int? {
  @blocked_since.get(beam.name) else @broken_shadow(beam)?.start
}

// Returns none if the beam shows no sign of a jam.
pub fn Belt.symptom(self, beam: BeamPlan) -> Symptom? {
  // A beam shows a `blocked` jam just when it's blocked, and has been for over 3 m.
  claim (result is some(:blocked))
    == (@blocked_since.get(beam.name) is some(since) and @travel() - since > 3000)

  if @blocked_since.get(beam.name) is some(since) and @travel() - since > max_length_mm {
    return :blocked
  }

  if @misses.get(beam.name) is some(count) and count >= starving_misses { :starved } else { none }
}

// A jam outlasts a flicker, but ends at once if it's cleared while the belt stands.
pub fn Belt.may_still_be_jammed(self, beam: BeamPlan) -> Bool {
  was_jammed = @broken_shadow(beam) is some(shadow) and shadow.length() > max_length_mm
  was_jammed and not @odometer.is_still()
}

// Which bags may have been in a shadow.
pub type Match = nobody | one | early | late | several

// Gives the shadow to the bags that best explain it.
pub fn Belt.match_shadow(edit self, plan: BeltPlan, beam: BeamPlan, shadow: Shadow) -> Match {
  claim @bag_count() == (old self).bag_count()
  claim @has_same_bags(old self)

  // If two bags can have been in the shadow, they're still on the belt, and both are uncertain.
  claim if (old @bags).count(it => is_suspect(it, plan, beam, shadow, 0)) >= 2 {
    every before in old @bags {
      if is_suspect(before, plan, beam, shadow, 0) {
        any after in @bags { after.id == before.id and after.is_uncertain() }
      }
    }
  }

  // No bag becomes certain, unless one that was expected had the shadow to itself.
  claim if result is not :one {
    every after in @bags { after.is_uncertain() or (old @bags).has(after) }
  }

  claim if result is :one {
    (old @bags).count(it => is_suspect(it, plan, beam, shadow, 0)) == 1
  }

  // Even then, a bag only loses a rival if the shadow is evidence that separates the two.
  claim if result is :one {
    any owner in old @bags {
      is_suspect(owner, plan, beam, shadow, 0)
        and every later in @bags { is_fair(old @bags, later, owner, shadow) }
    }
  }

  // A shadow of a bag's length is only its own if it began on time.
  claim if result is :one {
    any owner in old @bags {
      is_suspect(owner, plan, beam, shadow, 0)
        and (is_on_time(owner.estimate, beam.at_mm, shadow) or not could_cast(owner.length, shadow))
    }
  }

  claim if result is not :one { keeps_doubts(old @bags, @bags) }

  // A bag that may be on its feeder stays marked, unless it's taken to have cast the shadow.
  claim keeps_marks(old @bags, @bags, beam.at_mm)

  // Bags that have ridden on cast some of this shadow, so it's no stranger's and nobody's own.
  gone_mm = @gone_from(beam)
  if gone_mm > 0 {
    rest = take_suspects(edit @bags, plan, beam, shadow, grace_mm)
    @match_several(rest, beam, shadow, false, gone_mm)
    return :several
  }

  punctual = @bags.filter(it => is_suspect(it, plan, beam, shadow, 0))
  grace = if @explains(plan, beam, shadow) or beam.reader { 0 } else { grace_mm }
  suspects = take_suspects(edit @bags, plan, beam, shadow, grace)

  match suspects[..] {
    [] => :nobody
    [only] => {
      spec others = @bags
      is_early = only.is_early_for(shadow, beam.at_mm)
      @match_one(only, beam, shadow, is_off_time: is_early or punctual.is_empty())
      prove every each in others + [only] { (old @bags).has(each) }
      prove every each in old @bags { (others + [only]).has(each) }
      prove every later in @bags { is_fair(old @bags, later, only, shadow) } by {
        fair_in_any_order(others + [only], old @bags, later, only, shadow)
      }

      prove if not punctual.is_empty() { punctual[0] == only }
      if punctual.is_empty() { :late } else if is_early { :early } else { :one }
    }
    else => {
      @match_several(suspects, beam, shadow, is_off_time: punctual.is_empty())
      :several
    }
  }
}

fn Belt.match_several(
  edit self,
  take suspects: List<Bag>,
  beam: BeamPlan,
  shadow: Shadow,
  is_off_time: Bool,
  gone_mm: Int = 0,
) {
  proved require suspects.size >= 2 or gone_mm > 0
  claim @bag_count() == (old self).bag_count() + suspects.size
  claim every id: Int { @copies(id) == (old self).copies(id) + copies(suspects, id) }
  claim keeps_marks(old @bags + suspects, @bags, beam.at_mm)
  claim every before in suspects {
    any after in @bags { after.id == before.id and after.is_uncertain() }
  }

  claim every after in @bags {
    (old @bags).has(after)
      or (after.is_uncertain() and any before in suspects { after.keeps_doubts_of(before) })
  }

  @bags.append(shadows.explain(suspects, shadow, beam, is_off_time, gone_mm))
}

fn Belt.gone_from(self, beam: BeamPlan) -> Int { @gone_mm.get(beam.name) else 0 }

// Whether the punctual bags are enough to make up a shadow.
pub fn Belt.explains(self, plan: BeltPlan, beam: BeamPlan, shadow: Shadow) -> Bool {
  punctual = @bags.filter(it => is_suspect(it, plan, beam, shadow, 0))
  punctual.sum(it => it.length.longest()) >= shadow.length()
}

// Puts back a bag that had a shadow to itself. That measures slip, and can separate it from others.
fn Belt.match_one(edit self, take given: Bag, beam: BeamPlan, shadow: Shadow, is_off_time: Bool) {
  claim @bag_count() == (old self).bag_count() + 1
  claim @has_gained(old self, given.id)
  claim if is_off_time {
    every after in @bags { after.is_uncertain() or (old @bags).has(after) }
  }

  claim keeps_marks(old @bags + [given], @bags, beam.at_mm)
  claim if is_off_time { keeps_doubts(old @bags + [given], @bags) }
  claim every later in @bags { is_fair(old @bags + [given], later, given, shadow) }

  var bag = given
  if bag.sighting is some(last) {
    edit gauge = @gauges.get_or_insert(beam.name, Gauge {})
    gauge.add(beam.at_mm - last.position, shadow.start - last.travel)
  }

  if not is_off_time and bag.length.fits(shadow.length()) { separate(edit bag, edit @bags, shadow) }

  sighting = Sighting { position: beam.at_mm, travel: shadow.start }
  @bags.append(shadows.explain([bag], shadow, beam, is_off_time).map(it => Bag { ..it, sighting }))
}

// Adds a bag without a tag, for a shadow that no bag explains.
pub fn Belt.add_stranger(edit self, beam: BeamPlan, shadow: Shadow, id: Int, time: Time) {
  claim @bag_count() == (old self).bag_count() + 1
  claim @has_gained(old self, id)

  length = shadows.measure(shadow, 1)
  @bags.push(Bag {
    id,
    tag: none,
    entered: time,
    length,
    last_beam: beam.name,
    passed: beam.at_mm,
    estimate: Estimate.exact(shadow.end - length.mm, beam.at_mm),
  })
}

fn take_suspects(
  edit bags: List<Bag>,
  plan: BeltPlan,
  beam: BeamPlan,
  shadow: Shadow,
  grace: Int,
) -> List<Bag> {
  proved require grace >= 0
  claim bags.size + result.size == (old bags).size
  claim every id: Int {
    copies(bags, id) + copies(result, id) == copies(old bags, id)
  }

  claim every each in bags + result { (old bags).has(each) }
  claim every each in old bags {
    result.has(each) or (bags.has(each) and not is_suspect(each, plan, beam, shadow, 0))
  }

  claim result.size >= (old bags).count(it => is_suspect(it, plan, beam, shadow, 0))

  suspects = bags.filter(it => is_suspect(it, plan, beam, shadow, grace))
  bags.retain(it => not is_suspect(it, plan, beam, shadow, grace))
  suspects
}

fn is_suspect(bag: Bag, plan: BeltPlan, beam: BeamPlan, shadow: Shadow, grace: Int) -> Bool {
  // No bag is overlooked that's due at this beam, and could have cast all or part of the shadow.
  claim every own: Shadow {
    if plan.waypoint_after(bag.passed) is :beam(next)
        and next.at_mm == beam.at_mm
        and grace >= 0
        and shadow.start <= own.start
        and own.end <= shadow.end
        and could_cast(bag.length, own)
        and is_on_time(bag.estimate, beam.at_mm, own) {
      result
    }
  }

  if not (plan.waypoint_after(bag.passed) is :beam(next) and next.at_mm == beam.at_mm) {
    return false
  }

  // The next belt can draw a long bag's tail through the beam, and this one doesn't count that.
  drawn = max(bag.length.mm / 2 - plan.run_out(beam), 0)
  bag.may_be_in(Shadow { ..shadow, end: shadow.end + drawn }, beam.at_mm, grace)
}
