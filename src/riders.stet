// A bag isn't handed on while its shadow lasts, nor before its guessed place in a bunch has
// crossed. If its belt stops, it may be riding on the next one all the same, and a shadow there
// shows it. A bag can also ride on from a jam, to a beam on the next belt or on its own.
part of belt

// A bag of the belt `from`, as it would be on the next belt. It `is_likely` if it has crossed by
// the best guess at its place, and otherwise only if it was at the front of its bunch, or
// `is_getaway`, which means that it rode on while another stuck.
pub data Rider { from: Text, bag: Bag, is_likely: Bool, is_getaway: Bool }

// The bags that may have crossed to the belt `onto`, whose odometer is `ahead`. They're for a
// shadow there, which `is_stray` if its punctual bags don't explain it.
pub fn Belt.riders(
  self,
  plan: BeltPlan,
  onto: Str,
  ahead: Odometer,
  is_stray: Bool,
) -> List<Rider> {
  var riders = List<Rider>()
  for guessed in @guess_places(plan) {
    is_getaway = is_stray and guessed.estimate.getaway is not none
    each = if is_getaway { guessed.freed() } else { guessed }
    estimate = Estimate { ..each.estimate, offset: each.estimate.earliest }
    likely = if is_getaway { none } else { @way_onto(plan, each, onto) }
    arrival = likely else @way_onto(plan, Bag { ..each, estimate }, onto) else continue
    var bag = arrival.landed(ahead.position_at(arrival.time) else continue)
    crossing.follow_feeder(edit bag, @odometer, ahead, false)
    if likely is none {
      bag.estimate.offset = ahead.position() - bag.estimate.fixed_at
    }

    riders.push(Rider { from: plan.name, bag, is_likely: likely is not none, is_getaway })
  }

  riders
}

// The bags that may have got away from a jam, or from a bunch that's still in an earlier beam, and
// be coming to this one.
pub fn Belt.getaways(self, plan: BeltPlan, beam: BeamPlan) -> List<Rider> {
  bunched = plan.beams
    .map(earlier => @bags.filter(it => @is_in_beam(it, plan, earlier)).map(it => it.id))
    .filter(it => it.size > 1)
  @guess_places(plan).filter_map(each => {
    if each.estimate.getaway is none and not bunched.any(it => it.has(each.id)) { return none }
    bag = try @way_to(plan, each.freed(), beam)
    Rider { from: plan.name, bag, is_likely: false, is_getaway: true }
  })
}

// Takes a bag through any beams that are blocked, at its earliest. Returns none unless that brings
// it to `beam`.
fn Belt.way_to(self, plan: BeltPlan, given: Bag, beam: BeamPlan) -> Bag? {
  var bag = Bag {
    ..given,
    estimate: Estimate { ..given.estimate, offset: given.estimate.earliest },
  }

  while @carry(plan, edit bag) is none and plan.waypoint_after(bag.passed) is :beam(next) {
    if next == beam { return Bag { ..bag, estimate: given.estimate } }
    if @beam(next).blocked_since() is none { break }
    bag.pass(next, bag.estimate)
  }

  none
}

// Returns all the bags, with those in a blocked beam put past it.
fn Belt.guess_places(self, plan: BeltPlan) -> List<Bag> {
  var bags = @bags.filter(it => not plan.beams.any(beam => @is_in_beam(it, plan, beam)))
  for beam in plan.beams {
    shadow = Shadow { start: @beam(beam).blocked_since() else continue, end: @travel() }
    inside = @bags.filter(it => @is_in_beam(it, plan, beam))
    bags.append(shadows.guess(inside, shadow.after(@beam(beam).gone_mm), beam))
  }

  bags
}

// Whether any of a bag may have come to a beam since it was blocked.
fn Belt.is_in_beam(self, bag: Bag, plan: BeltPlan, beam: BeamPlan) -> Bool {
  start = @beam(beam).blocked_since() else return false
  is_suspect(bag, plan, beam, Shadow { start, end: @travel() + bag.length.shortest() }, grace_mm)
}

// Takes a bag through any beams that are blocked. Returns none unless it's then on the belt `onto`.
fn Belt.way_onto(self, plan: BeltPlan, take given: Bag, onto: Str) -> Crossing? {
  var bag = given
  loop {
    known = bag.ways.size
    found = @carry(plan, edit bag)
    if bag.ways[known..].first_where(it => it.belt == onto) is some(way) {
      return Crossing { bag: Bag { ..bag.on(way), ways: [] }, time: try way.crossed }
    }

    if found is some(fate) {
      return if fate is :crossed(name, arrival) and name == onto { arrival } else { none }
    }

    :beam(beam) = plan.waypoint_after(bag.passed) else return none
    if @beam(beam).blocked_since() is none { return none }
    bag.pass(beam, bag.estimate)
  }
}

// Picks the riders that were in a shadow on this belt, by trying the match with them.
pub fn Belt.choose_riders(
  self,
  plan: BeltPlan,
  beam: BeamPlan,
  shadow: Shadow,
  riders: [Rider],
) -> List<Rider> {
  var tried = riders.filter(it => it.is_likely or not it.bag.length.is_measured)
  is_as_guessed = @with_riders(tried).explains(plan, beam, shadow)
  if not is_as_guessed { tried = copy riders }

  var trial = @with_riders(tried)
  _ = trial.match_shadow(plan, beam, shadow)
  seen = trial.bags.filter(it => it.passed == beam.at_mm or (is_as_guessed and it.cover == shadow))
  chosen = tried.filter(rider => seen.any(it => it.id == rider.bag.id))
  if seen.size < 2 or seen.size > chosen.size or not chosen.all(it => it.is_getaway) {
    return chosen
  }

  getaways = riders.filter(it => it.is_getaway and is_suspect(it.bag, plan, beam, shadow, grace_mm))
  run = best_run(
    getaways.sorted_by(it => it.bag.estimate.getaway else it.bag.estimate.earliest),
    beam,
    shadow,
  )
  if Set.of(run.map(it => it.bag.id)) == Set.of(chosen.map(it => it.bag.id)) { chosen } else { run }
}

// Any bag of a jam can be the one that stuck, so those that got away needn't be at its front. This
// finds the neighbors whose lengths best add up to a shadow, and expects them in the middle of it.
fn best_run(riders: [Rider], beam: BeamPlan, shadow: Shadow) -> List<Rider> {
  var runs = List<(Int, Int, Int)>()
  for first in 0..riders.size {
    var total = 0
    for last in first..riders.size {
      total += riders[last].bag.length.mm
      runs.push(((total - shadow.length()).abs(), first, last))
      if total >= shadow.length() { break }
    }
  }

  (_, first, last) = runs.min() else return []
  var run = copy riders[first..=last]
  for edit each in run {
    each.bag.estimate.offset =
      (shadow.start + shadow.end) / 2 - each.bag.nose_with_middle_at(beam.at_mm)
  }

  run
}

fn Belt.with_riders(self, riders: [Rider]) -> Belt {
  others = @bags.filter(bag => not riders.any(it => it.bag.id == bag.id))
  Belt { ..self, bags: others + riders.map(it => it.bag) }
}

// Gives up a bag that has ridden on, and puts it in doubt with those that it shared a beam with.
pub fn Belt.release(edit self, plan: BeltPlan, take rider: Rider) -> Bag {
  claim @bag_count() == (old self).bag_count() - 1
  claim (old self).has_gained(self, result.id) and result.id == rider.bag.id

  // Neither it nor those that stay lose a rival.
  claim keeps_doubts(old @bags, @bags + [result]) and result.keeps_doubts_of(rider.bag)

  // If it has passed a beam that another bag is in, both are uncertain.
  claim if (old @bags).first_where(it => it.id == rider.bag.id) is some(stored) {
    every beam in passed_beams(plan, stored, rider.bag) {
      every other in old @bags {
        if other.id != stored.id and (old self).is_in_beam(other, plan, beam) {
          result.is_uncertain() and @bags.any(it => it.id == other.id and it.is_uncertain())
        }
      }
    }
  }

  spec chosen = rider.bag
  var bag = rider.bag
  places = @guess_places(plan)
  stored = @bags.remove(index_of(@bags, bag.id))

  // Another rider may have put it in doubt since it was chosen.
  bag.doubt(stored.rivals)
  @doubt_hidden(edit bag)
  spec others = @bags
  spec unchanged = self
  beams = passed_beams(plan, stored, bag)
  for done, beam in beams {
    invariant bag.keeps_doubts_of(stored) and bag.keeps_doubts_of(chosen)
    invariant identical(self, Belt { ..unchanged, bags: @bags, beams: @beams })
    invariant @beams.is_blocked_as(unchanged.beams)
    invariant every i in 0..others.size {
      @bags[i].keeps_doubts_of(others[i])
        and ((@bags[i].is_uncertain() and bag.is_uncertain())
          or (@bags[i] == others[i]
            and every j in 0..done { not unchanged.is_in_beam(others[i], plan, beams[j]) }))
    }

    @leave_beam(edit bag, plan, beam, places, rider.is_likely)
  }

  bag
}

// The beams that a bag has gone through in becoming a rider.
fn passed_beams(plan: BeltPlan, stored: Bag, rider: Bag) -> List<BeamPlan> {
  last = plan.beam(rider.last_beam)?.at_mm else return []
  plan.beams.filter(it => stored.passed < it.at_mm <= last)
}

// Notes that a rider cast part of a beam's shadow. `places` has the guess at each bag's place.
fn Belt.leave_beam(
  edit self,
  edit bag: Bag,
  plan: BeltPlan,
  beam: BeamPlan,
  places: [Bag],
  is_likely: Bool,
) {
  claim bag.keeps_doubts_of(old bag)
  claim identical(self, Belt { ..old self, bags: @bags, beams: @beams })
  claim @beams.is_blocked_as(old @beams)
  claim @bags.size == (old @bags).size
  claim every i, before in old @bags {
    if (old self).is_in_beam(before, plan, beam) {
      @bags[i].keeps_doubts_of(before) and @bags[i].is_uncertain() and bag.is_uncertain()
    } else {
      @bags[i] == before
    }
  }

  var gone_mm = bag.length.mm, left = List<Bag>()
  for index in 0..@bags.size {
    if not @is_in_beam(@bags[index], plan, beam) { continue }
    edit other = @bags[index]
    other.doubt([bag.as_rival()])
    bag.doubt([other.as_rival()])
    place = places[index_of(places, other.id)].estimate
    if is_likely and place.offset < places[index_of(places, bag.id)].estimate.offset {
      other.pass(beam, place)  // It's ahead of the rider, and went another way.
      gone_mm += other.length.mm
    } else {
      left.push(other)
    }
  }

  @beams.add_gone_mm(beam.name, gone_mm)

  // It only takes one to block the beam, so others may have gone with the rider or in its place.
  if left.size > 1 and left.any(it => it.length.shortest() <= bag.length.longest()) {
    bag.doubt([Rival { id: none, length: bag.length }])
  }
}
