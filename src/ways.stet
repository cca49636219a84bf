// If a diverter moves while a bag could be at it, the bag is sought both ways. It stays on this
// belt, where it's counted and goes straight on, and keeps a Way for each other belt that it may be
// on. That lasts until some beam shows it, or all of them have missed it.
part of belt

// Adds a way off this belt. Returns false if the crossing can't be timed.
fn Belt.add_way(
  self,
  plan: BeltPlan,
  edit bag: Bag,
  position: Int,
  join: Join,
  is_last: Bool,
) -> Bool {
  claim bag == Bag { ..old bag, ways: bag.ways }
  claim bag.is_sought() == (result or (old bag).is_sought())

  begun = crossing.begin(bag, plan.name, @odometer, position, join) else return false
  bag.ways.push(Way { ..begun.bag.as_way(join.belt, position), crossed: begun.time, is_last })
  true
}

// Whether a diverter that moves now may or may not take this bag, which no beam has seen beyond it.
fn is_in_reach(bag: Bag, plan: BeltPlan, diverter: DiverterPlan, travel: Int) -> Bool {
  plan.beam(bag.last_beam) is some(beam)
    and beam.at_mm < diverter.at_mm
    and bag.middle_window(diverter.at_mm).holds(travel)
}

// Call this as a diverter moves, for the bags that were taken to have gone one way already.
pub fn Belt.reopen(edit self, plan: BeltPlan, diverter: DiverterPlan) {
  claim @has_same_bags(old self)

  for index in 0..@bags.size {
    if not is_in_reach(@bags[index], plan, diverter, @travel()) { continue }
    var bag = copy @bags[index]
    if edit bag.ways.first_where(it => it.left_at == diverter.at_mm) is some(way) {
      way.is_last = false
      bag.passed = max(bag.passed, diverter.at_mm)
    } else if bag.passed >= diverter.at_mm {
      _ = @add_way(plan, edit bag, diverter.at_mm, diverter.onto, is_last: false)
    }

    @bags[index] = bag
  }
}

// Call this as the belt makes up a rollback, having stood at `from`. A bag that went straight on at
// a diverter may be coming to it again, so each step that could take it there adds a way.
pub fn Belt.retrace(edit self, plan: BeltPlan, from: Int, time: Time) {
  claim @has_same_bags(old self)

  to = @odometer.net_travel()
  for diverter in plan.diverters.filter(it => from < to and @diverter(it).is_diverting) {
    for edit each in @bags {
      nearest = each.middle_due(diverter.at_mm).clamp(from, to)
      if each.passed >= diverter.at_mm and is_in_reach(each, plan, diverter, nearest) {
        add_second_way(edit each, diverter, to - from, time)
      }
    }
  }
}

// The bag may have crossed in the `step_mm` that ended at `time`.
fn add_second_way(edit bag: Bag, diverter: DiverterPlan, step_mm: Int, time: Time) {
  claim bag.id == (old bag).id

  // So that they can't pile up, it keeps none that's missed, and only two that are yet to land.
  bag.ways.retain(it => it.left_at != diverter.at_mm or not it.is_missed)
  waiting =
    bag.ways.last_items(2).count(it => it.left_at == diverter.at_mm and it.crossed is not none)
  if waiting == 2 { _ = bag.ways.pop() }

  estimate = Estimate.exact(0, bag.nose_with_middle_at(diverter.onto.at_mm))
  bag.ways.push(Way {
    belt: diverter.onto.belt,
    left_at: diverter.at_mm,
    passed: diverter.onto.at_mm,
    estimate: Estimate { ..estimate, earliest: estimate.earliest - step_mm },
    feeder: none,
    host: none,
    crossed: time,
  })
}

// Makes one way of those that a rollback has given a bag at one diverter.
fn merge_ways(take ways: List<Way>) -> List<Way> {
  var merged = List<Way>()
  for way in take ways {
    if edit merged.first_where(it => can_merge(it, way)) is some(first) {
      first.estimate.earliest = min(first.estimate.earliest, way.estimate.earliest)
      first.estimate.latest = max(first.estimate.latest, way.estimate.latest)
    } else {
      merged.push(way)
    }
  }

  merged
}

fn can_merge(one: Way, other: Way) -> Bool {
  one.left_at == other.left_at
    and [one, other].all(it => it.crossed is none and it.feeder is none and not it.is_missed)
}

// Gives back a bag that has been handed on to this belt, which is `name`, though it could still be
// at its feeder's diverter. It's returned as it was there, with this belt as its only way.
pub fn Belt.recall(
  edit self,
  name: Str,
  feeder: BeltPlan,
  diverter: DiverterPlan,
  travel: Int,
) -> Bag? {
  claim if result is some(bag) {
    (old self).has_gained(self, bag.id)
  } else {
    @has_same_bags(old self)
  }

  for index in 0..@bags.size {
    bag = recalled(@bags[index], name, none, feeder, diverter, travel) else continue
    _ = @bags.remove(index)
    return bag
  }

  for index in 0..@arriving.size {
    time = @arriving[index].time
    bag = recalled(@arriving[index].bag, name, time, feeder, diverter, travel) else continue
    _ = @arriving.remove(index)
    return bag
  }

  none
}

fn recalled(
  bag: Bag,
  belt: Str,
  crossed: Time?,
  feeder: BeltPlan,
  diverter: DiverterPlan,
  travel: Int,
) -> Bag? {
  claim if result is some(back) { back.id == bag.id }

  mark = try bag.feeder
  origin = try mark.origin
  if mark.belt != feeder.name or origin.left_at < diverter.at_mm { return none }
  back = Bag {
    ..bag,
    passed: origin.passed,
    estimate: origin.estimate,
    sighting: origin.sighting,
    feeder: none,
    cover: none,
    host: none,
    ways: [Way { ..bag.as_way(belt, origin.left_at), crossed, is_last: true }],
  }

  if is_in_reach(back, feeder, diverter, travel) { back } else { none }
}

// The belts on which some of this one's bags are still sought.
pub fn Belt.branches(self) -> Set<Text> {
  Set.of(@bags.flat_map(bag => bag.ways.filter(it => not it.is_missed).map(it => it.belt)))
}

// Brings the ways onto the belt `name` up to date. `plan` is none if the layout no longer has it.
pub fn Belt.follow_ways(edit self, name: Str, plan: BeltPlan?, ahead: Belt) {
  claim @has_same_bags(old self)

  for edit each in @bags {
    each.ways = merge_ways(each.ways.map(way => {
      if way.belt != name or way.is_missed { return way }
      ahead.followed(plan else return Way { ..way, is_missed: true }, each, way, @odometer)
    }))
  }
}

// A way onto this belt is landed, waited for and missed just as a bag would be.
fn Belt.followed(self, plan: BeltPlan, bag: Bag, way: Way, behind: Odometer) -> Way {
  // Once it has landed, only this belt's travel can rule it out, and not time. That has to be 2 m
  // past the bag's window, which is open for as long as it may be standing on its feeder.
  claim if result.is_missed
      and way.crossed is none
      and plan.waypoint_after(way.passed) is :beam(next) {
    result.feeder is none and @travel() > result.estimate.latest + next.at_mm + 150 + 2000
  }

  missed = Way { ..way, is_missed: true }
  :beam(beam) = plan.waypoint_after(way.passed) else return missed
  var there = bag.on(way)
  if way.crossed is some(time) {
    if not @odometer.has_reached(time) { return way }
    there = Crossing { bag: there, time }.landed(@odometer.net_travel_at(time) else return missed)
  }

  @follow(plan, edit there, behind)
  is_missed = there.feeder is none and @is_late(there, beam, grace_mm, @shadow_start(beam))
  Way { ..there.as_way(way.belt, way.left_at), is_last: way.is_last, is_missed }
}

// The bags that may have cast a shadow on the belt `ahead`, each with its likeliest way there.
pub fn Belt.sought_in(self, ahead: BeltPlan, beam: BeamPlan, shadow: Shadow) -> List<(Int, Way)> {
  @bags.filter_map(bag => {
    ways = bag.ways.filter(it => {
      it.belt == ahead.name
        and it.crossed is none
        and is_suspect(bag.on(it).freed(), ahead, beam, shadow, grace_mm)
    })

    (bag.id, try ways.min_by(it => (it.estimate.due(beam.at_mm) - shadow.start).abs()))
  })
}

// The belt `name` has moved by an unknown amount. Returns the bags that this makes uncertain.
pub fn Belt.lose_bearings_on(edit self, name: Str) -> List<Label> {
  claim @has_same_bags(old self)

  var doubted = List<Label>()
  for edit each in @bags {
    if not each.ways.any(it => it.belt == name and not it.is_missed) { continue }
    if not each.is_uncertain() { doubted.push(each.label()) }
    each.doubt([unknown_rival])
    for edit way in each.ways {
      if way.belt == name { way.estimate.loosen() }
    }
  }

  doubted
}

// Ends the search for each bag that every way has missed, so that it's lost or delivered like any
// other. Returns those that should first be moved, each with the way that it most likely went.
pub fn Belt.end_searches(edit self, plan: BeltPlan) -> List<(Int, Way)> {
  claim @has_same_bags(old self)

  // No search ends while any way is open, and no doubt ends with it.
  claim @bags.size == (old @bags).size
  claim every i, before in old @bags {
    @bags[i].keeps_doubts_of(before) and (@bags[i] == before or before.ways.all(it => it.is_missed))
  }

  // A bag that was sought is only left to be delivered unseen as uncertain.
  claim every i, before in old @bags {
    if before.is_sought()
        and not before.is_only_sought_elsewhere()
        and plan.waypoint_after(before.passed) is :end {
      @bags[i].is_sought() or @bags[i].is_uncertain()
    }
  }

  var moves = List<(Int, Way)>()
  for index in 0..@bags.size {
    if not @is_missed_everywhere(plan, @bags[index]) { continue }
    var bag = copy @bags[index]
    if not bag.is_only_sought_elsewhere() and plan.waypoint_after(bag.passed) is :end {
      bag.doubt([unknown_rival])
    } else if bag.host is not none {
      bag.cover = none  // It's too late to pass the beam, so it goes to wherever its host is now.
    } else if @likeliest_way(plan, bag) is some(way) {
      moves.push((bag.id, way))
    }

    bag.ways.clear()
    @bags[index] = bag
  }

  moves
}

fn Belt.is_missed_everywhere(self, plan: BeltPlan, bag: Bag) -> Bool {
  if not bag.is_sought() or bag.ways.any(it => not it.is_missed) { return false }
  bag.is_only_sought_elsewhere() or match plan.waypoint_after(bag.passed) {
    :beam(beam) => @is_late(bag, beam, grace_mm, @shadow_start(beam))
    :diverter(_) => false
    :end => @travel() > crossing.leaves_after(bag, plan.length_mm)
  }
}

// Returns none for straight on.
fn Belt.likeliest_way(self, plan: BeltPlan, bag: Bag) -> Way? {
  ways = bag.ways.filter(it => it.crossed is none).sorted_by(it => it.left_at)
  ways.first_where(it => it.host is not none) else ways.first_where(way => {
    way.is_last or plan.diverters.any(it => {
      it.at_mm == way.left_at and @diverter(it).was_diverting(bag.middle_due(it.at_mm))
    })
  })
}

// Takes off a bag that was lent to this belt by `way`, unless a beam has since shown it to be here.
// It's returned as it is at `home`, with what has been learned.
pub fn Belt.give_back(edit self, home: Bag, way: Way) -> Bag? {
  claim if result is some(bag) {
    (old self).has_gained(self, bag.id)
  } else {
    @has_same_bags(old self)
  }

  // It takes any doubt that it has gained here with it.
  claim if result is some(bag) { keeps_doubts(old @bags, @bags + [bag]) }

  if not @bags[index_of(@bags, home.id)].is_sought() { return none }
  lent = @lift(home.id)

  // No later shadow here can rule out that it's hiding beside its host.
  for edit each in @bags {
    if lent.host == each.id { each.doubt([Rival.hidden(lent.id)]) }
  }

  learned = Way { ..way, estimate: lent.estimate, host: lent.host }
  Bag {
    ..home,
    rivals: lent.rivals,
    ways: home.ways.map(it => if it == way { learned } else { it }),
  }
}
