// What a new count does to the bags: they ride on, leave by a diverter or the end, or are lost.
part of belt

// A blocked beam may be hiding a bag that's late. It's given up once the belt has run on this far.
const max_hidden_mm = 30_000

spec fn Departure.is_decided(self) -> Bool { not @bag.is_sought() or @fate is :lost(:unaligned, _) }

spec fn Departure.is_marked(self, plan: BeltPlan) -> Bool {
  if @fate is :crossed(_, arrival) { arrival.bag.feeder?.belt == plan.name } else { true }
}

spec fn Departure.is_timed(self, plan: BeltPlan, odometer: Odometer) -> Bool {
  @fate is not :lost(:unaligned, _)
    or not odometer.reaches_back_to(@bag.estimate.offset + plan.length_mm)
    or plan.diverters.any(it => not odometer.reaches_back_to(@bag.estimate.offset + it.at_mm))
}

spec fn Departure.is_sound(self, plan: BeltPlan, odometer: Odometer) -> Bool {
  @is_one_bag()
    and @has_waited()
    and @is_decided()
    and @is_marked(plan)
    and @is_timed(plan, odometer)
}

pub fn Belt.advance(edit self, plan: BeltPlan, count: u32, time: Time) -> List<Departure> {
  // No bag disappears without a word.
  claim @accounts_for(old self, result)

  // A stopped belt keeps all its bags just as they were, however much time passes.
  claim if @travel() == (old self).travel() { result.is_empty() and @bags == old @bags }

  // Nor is a bag overdue here while it may be standing on the belt before.
  claim result.all(it => it.has_waited())
  claim every each in old @bags {
    if each.feeder is not none and plan.waypoint_after(each.passed) is :beam(_) { @bags.has(each) }
  }

  // A bag that's sought on another belt too is neither overdue, delivered nor handed on.
  claim result.all(it => it.is_decided())

  // Moving ends no doubt.
  claim keeps_doubts(old @bags, @bags) and keeps_doubts(old @bags, result.map(it => it.bag))

  // Each bag that crosses is marked in that way. It's only unaligned if, by its estimate, it was at
  // a way off before this belt's first count.
  claim result.all(it => it.is_marked(plan) and it.is_timed(plan, @odometer))

  if @odometer.record(count, plan.um_per_count, time) is not :moved { return [] }
  @beams.note_travel()
  tagged = @tagged_beams(plan)
  var departures = List<Departure>()
  for done, given in replace(edit @bags, []) {
    invariant every id: Int {
      copies(@bags, id) + departures.count(it => it.bag.id == id) == copies((old @bags)[..done], id)
    }

    var bag = given
    fate = if @may_be_stuck(bag) or @awaits_tags(tagged, bag) {
      none
    } else {
      @check_in(plan, edit bag) else @carry(plan, edit bag)
    }

    // The bags from a jam that has been cleared by hand are uncertain, and aren't another jam.
    if fate is some(:lost(:overdue, beam)) and not bag.is_uncertain() { @beams.count_miss(beam) }
    if fate is some(found) {
      departures.push(Departure { bag, fate: found })
    } else {
      @bags.push(bag)
    }
  }

  @doubt_crossers(plan, edit departures)
  departures
}

fn Belt.doubt_crossers(self, plan: BeltPlan, edit departures: List<Departure>) {
  proved require departures.all(it => it.is_sound(plan, @odometer))
  claim departures.all(it => it.is_sound(plan, @odometer))
  claim departures.size == (old departures).size
  claim every i, gone in departures { gone.bag == (old departures)[i].bag }
  claim every id: Int {
    departures.count(it => it.bag.id == id) == (old departures).count(it => it.bag.id == id)
  }

  for edit gone in departures {
    if edit gone.fate is :crossed(_, arrival) { @doubt_hidden(edit arrival.bag) }
  }
}

// A bag that's waited for here may be hiding beside one that leaves. Other belts don't know of it,
// so no shadow there can rule it out.
fn Belt.doubt_hidden(self, edit leaving: Bag) {
  claim leaving.keeps_doubts_of(old leaving) and leaving.feeder == (old leaving).feeder

  for each in @bags {
    is_waited_for = each.feeder is not none or each.is_sought() or each.cover is none
    if each.host == leaving.id and each.may_be_hidden() and is_waited_for {
      leaving.doubt([Rival.hidden(each.id)])
    }
  }
}

// Looks for a bag that hasn't come to its next beam. Returns none unless it's lost.
fn Belt.check_in(self, plan: BeltPlan, edit bag: Bag) -> Fate? {
  :beam(beam) = plan.waypoint_after(bag.passed) else return none
  if bag.feeder is not none or bag.is_sought() { return none }
  if not @is_late(bag, beam, 0, @beam(beam).blocked_since()) { return none }
  if bag.cover is some(shadow) {
    bag.pass_hidden(beam, shadow)
    return none
  }

  if @is_late(bag, beam, grace_mm, @shadow_start(beam)) { :lost(:overdue, beam.name) } else { none }
}

// Takes a bag past the diverters that it has reached. Returns none if it stays on this belt.
fn Belt.carry(self, plan: BeltPlan, edit bag: Bag) -> Fate? {
  claim bag == Bag { ..old bag, passed: bag.passed, ways: bag.ways }
  claim if result is some(:crossed(_, arrival)) { arrival.bag.keeps_doubts_of(bag) }
  claim if result is some(fate) and @odometer.is_current() {
    Departure { bag, fate }.is_sound(plan, @odometer)
  }

  claim if plan.waypoint_after((old bag).passed) is :beam(_) { result is none and bag == old bag }

  if bag.is_only_sought_elsewhere() { return none }
  while plan.waypoint_after(bag.passed) is :diverter(next) {
    mark = crossing.leaves_after(bag, next.at_mm)
    if @travel() <= mark { return none }
    (diverter, window) = (@diverter(next), bag.middle_window(next.at_mm))
    is_in_doubt = diverter.moved_between(window.start, window.end)
      and @add_way(plan, edit bag, next.at_mm, next.onto, is_last: false)
    if not is_in_doubt and diverter.was_diverting(mark) {
      return @cross(plan, edit bag, next.at_mm, next.onto)
    }

    bag.passed = next.at_mm
  }

  if plan.waypoint_after(bag.passed) is not :end { return none }
  if @travel() <= crossing.leaves_after(bag, plan.length_mm) { return none }
  if plan.onto is some(join) { return @cross(plan, edit bag, plan.length_mm, join) }

  // A delivery can't be taken back, so it waits while a diverter could still take the bag.
  may_be_taken = plan.diverters.any(it => is_in_reach(bag, plan, it, @travel()))
  if bag.is_sought() or may_be_taken { none } else { :delivered }
}

// A bag that's sought elsewhere too stays here, with this as its last way.
fn Belt.cross(self, plan: BeltPlan, edit bag: Bag, position: Int, join: Join) -> Fate? {
  if bag.is_sought() and @add_way(plan, edit bag, position, join, is_last: true) { return none }
  begun = crossing.begin(bag, plan.name, @odometer, position, join)
    else return :lost(:unaligned, join.belt)
  :crossed(join.belt, begun)
}

fn Belt.is_late(self, bag: Bag, beam: BeamPlan, grace: Int, blocked: Int?) -> Bool {
  deadline = bag.estimate.closes(beam.at_mm) + grace
  may_be_hidden = blocked is some(since) and since <= deadline
  @travel() > deadline + if may_be_hidden { max_hidden_mm } else { 0 }
}

// Starts again from the next count. Returns the bags that this makes uncertain.
pub fn Belt.restart_count(edit self) -> List<Label> {
  claim @has_same_bags(old self)
  claim @bags.all(it => it.is_uncertain_for_good())
  claim @arriving.all(it => it.bag.is_uncertain_for_good())

  doubted = @all_bags().filter(it => not it.is_uncertain()).map(it => it.label())
  @odometer.forget_count()
  @beams.forget_tags()
  for edit each in @bags { each.lose_bearings() }
  for edit arrival in @arriving { arrival.bag.lose_bearings() }

  doubted
}

// Returns whether it has moved.
pub fn Belt.set_diverter(edit self, name: Str, is_diverting: Bool) -> Bool {
  travel = @travel()
  @diverters.get_or_insert(name, Diverter {}).set(is_diverting, travel)
}

fn Belt.diverter(self, plan: DiverterPlan) -> Diverter {
  @diverters.get(plan.name) else Diverter {}
}
