// A bag isn't handed on while its shadow lasts, nor before its guessed place in a bunch has
// crossed. It may have ridden on all the same, if its belt has stopped or the rest of its bunch has
// stuck, and a shadow further on then shows it. getaways.stet has what's special about a jam.
part of belt

// What has to be true for a bag to have come so far.
// - likely: only that the best guess at its place is right.
// - front_of_bunch: that it was as far ahead in its bunch as it can have been.
// - getaway: that it rode on while another stuck.
pub type RiderKind = likely | front_of_bunch | getaway

// A bag of the belt `from`, as it would be on its way to the beam that has a shadow to explain.
pub data Rider { from: Text, bag: Bag, kind: RiderKind }

// ## Finding riders

// The bags that may have crossed to the belt `onto`, whose odometer is `ahead`. They're for a
// shadow there, which `is_stray` if its punctual bags don't explain it.
pub fn Belt.riders(
  self,
  plan: BeltPlan,
  onto: Str,
  ahead: Odometer,
  is_stray: Bool,
) -> List<Rider> {
  @guess_places(plan).filter_map(guessed => {
    (kind, arrival) = try @possible_crossing(plan, guessed, onto, is_stray)
    var bag = arrival.landed(try ahead.net_travel_at(arrival.time))
    crossing.follow_feeder(edit bag, @odometer, ahead, false)

    // One that isn't likely to have crossed yet is expected as late as it can be.
    if kind is not :likely {
      bag.estimate.offset = ahead.net_travel() - bag.estimate.fixed_at
    }

    Rider { from: plan.name, bag, kind }
  })
}

fn Belt.possible_crossing(
  self,
  plan: BeltPlan,
  bag: Bag,
  onto: Str,
  is_stray: Bool,
) -> (RiderKind, Crossing)? {
  if is_stray and bag.estimate.getaway is not none {
    return (:getaway, try @ride_onto(plan, bag.freed().at_earliest(), onto))
  }

  if @ride_onto(plan, bag, onto) is some(arrival) { return (:likely, arrival) }
  (:front_of_bunch, try @ride_onto(plan, bag.at_earliest(), onto))
}

// Returns none unless a bag that rides on through blocked beams can be on the belt `onto` by now.
fn Belt.ride_onto(self, plan: BeltPlan, take given: Bag, onto: Str) -> Crossing? {
  var bag = given
  loop {
    known = bag.ways.size
    fate = @carry(plan, edit bag)
    if bag.ways[known..].first_where(it => it.belt == onto) is some(way) {
      return Crossing { bag: Bag { ..bag.on(way), ways: [] }, time: try way.crossed }
    }

    if fate is some(:crossed(name, arrival)) and name == onto { return arrival }
    if fate is not none or not @pass_if_blocked(plan, edit bag) { return none }
  }
}

// A bag can go through a blocked beam unseen. Returns false unless one is the next thing for it.
fn Belt.pass_if_blocked(self, plan: BeltPlan, edit bag: Bag) -> Bool {
  :beam(beam) = plan.waypoint_after(bag.passed) else return false
  if not @is_blocked(beam) { return false }
  bag.pass(beam, bag.estimate)
  true
}

// Returns all the bags, with those in a blocked beam put past it.
fn Belt.guess_places(self, plan: BeltPlan) -> List<Bag> {
  blocked = plan.beams.filter(it => @is_blocked(it))
  var bags = @bags.filter(it => not blocked.any(beam => @is_in_beam(it, plan, beam)))
  for beam in blocked {
    start = @beam(beam).blocked_since() else panic("it's blocked")
    rest = Shadow { start, end: @travel() }.after(@beam(beam).gone_mm)
    bags.append(shadows.guess(@bags.filter(it => @is_in_beam(it, plan, beam)), rest, beam))
  }

  bags
}

fn Belt.is_blocked(self, beam: BeamPlan) -> Bool { @beam(beam).phase is :blocked(_) }

// Whether any of a bag may have come to a beam since it was blocked.
fn Belt.is_in_beam(self, bag: Bag, plan: BeltPlan, beam: BeamPlan) -> Bool {
  start = @beam(beam).blocked_since() else return false
  is_suspect(bag, plan, beam, Shadow { start, end: @travel() + bag.length.shortest() }, grace_mm)
}

// ## Choosing among them

// Picks the riders that were in a shadow on this belt, by trying the match with them.
pub fn Belt.choose_riders(
  self,
  plan: BeltPlan,
  beam: BeamPlan,
  shadow: Shadow,
  riders: [Rider],
) -> List<Rider> {
  var tried = riders.filter(it => it.kind is :likely or not it.bag.length.is_measured)
  is_as_guessed = @with_riders(tried).explains(plan, beam, shadow)
  if not is_as_guessed { tried = copy riders }

  var trial = @with_riders(tried)
  _ = trial.match_shadow(plan, beam, shadow)
  seen = trial.bags.filter(it => it.passed == beam.at_mm or (is_as_guessed and it.cover == shadow))
  chosen = tried.filter(rider => seen.any(it => it.id == rider.bag.id))
  if is_bunch_of_getaways(seen, chosen) {
    choose_getaways(plan, beam, shadow, riders, chosen)
  } else {
    chosen
  }
}

fn Belt.with_riders(self, riders: [Rider]) -> Belt {
  others = @bags.filter(bag => not riders.any(it => it.bag.id == bag.id))
  Belt { ..self, bags: others + riders.map(it => it.bag) }
}

// ## Letting one go

// Gives up a bag that has ridden on, and puts it in doubt with those that it shared a beam with.
pub fn Belt.release(edit self, plan: BeltPlan, take rider: Rider) -> Bag {
  claim (old self).has_gained(self, result.id) and result.id == rider.bag.id

  // Neither it nor those that stay lose a rival.
  claim keeps_doubts(old @bags, @bags + [result]) and result.keeps_doubts_of(rider.bag)

  // If it has passed a beam that another bag is in, both are uncertain.
  claim if (old @bags).first_where(it => it.id == rider.bag.id) is some(stored) {
    every beam in passed_beams(plan, stored, rider.bag) {
      every other in old @bags {
        if other.id != stored.id and (old self).is_in_beam(other, plan, beam) {
          result.is_uncertain() and @bags.any(it => it.id == other.id and it.is_uncertain())
        }
      }
    }
  }

  spec chosen = rider.bag
  var bag = rider.bag
  places = @guess_places(plan)
  stored = @bags.remove(index_of(@bags, bag.id))

  // Another rider may have put it in doubt since it was chosen.
  bag.doubt(stored.rivals)
  @doubt_hidden(edit bag)
  spec others = @bags
  spec unchanged = self
  beams = passed_beams(plan, stored, bag)
  for done, beam in beams {
    invariant bag.keeps_doubts_of(stored) and bag.keeps_doubts_of(chosen)
    invariant identical(self, Belt { ..unchanged, bags: @bags, beams: @beams })
    invariant @beams.differs_only_in_gone_mm(unchanged.beams)
    invariant every i in 0..others.size {
      @bags[i].keeps_doubts_of(others[i])
        and ((@bags[i].is_uncertain() and bag.is_uncertain())
          or (@bags[i] == others[i]
            and every j in 0..done { not unchanged.is_in_beam(others[i], plan, beams[j]) }))
    }

    @leave_beam(edit bag, plan, beam, places, rider.kind)
  }

  bag
}

// The beams that a bag has gone through in becoming a rider.
fn passed_beams(plan: BeltPlan, stored: Bag, rider: Bag) -> List<BeamPlan> {
  last = plan.beam(rider.last_beam)?.at_mm else return []
  plan.beams.filter(it => stored.passed < it.at_mm <= last)
}

// Notes that a rider cast part of a beam's shadow. `places` has the guess at each bag's place.
fn Belt.leave_beam(
  edit self,
  edit bag: Bag,
  plan: BeltPlan,
  beam: BeamPlan,
  places: [Bag],
  kind: RiderKind,
) {
  claim bag.keeps_doubts_of(old bag)
  claim identical(self, Belt { ..old self, bags: @bags, beams: @beams })
  claim @beams.differs_only_in_gone_mm(old @beams)
  claim @bags.size == (old @bags).size
  claim every i, before in old @bags {
    if (old self).is_in_beam(before, plan, beam) {
      @bags[i].keeps_doubts_of(before) and @bags[i].is_uncertain() and bag.is_uncertain()
    } else {
      @bags[i] == before
    }
  }

  var gone_mm = bag.length.mm, left = List<Bag>()
  for index in 0..@bags.size {
    if not @is_in_beam(@bags[index], plan, beam) { continue }
    edit other = @bags[index]
    other.doubt([bag.as_rival()])
    bag.doubt([other.as_rival()])
    place = places[index_of(places, other.id)].estimate
    if kind is :likely and place.offset < places[index_of(places, bag.id)].estimate.offset {
      other.pass(beam, place)  // It's ahead of the rider, and went another way.
      gone_mm += other.length.mm
    } else {
      left.push(other)
    }
  }

  @beams.add_gone_mm(beam.name, gone_mm)

  // It only takes one to block the beam, so others may have gone with the rider or in its place.
  if left.size > 1 and left.any(it => it.length.shortest() <= bag.length.longest()) {
    bag.doubt([Rival.stranger(bag.length)])
  }
}
