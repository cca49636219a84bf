// The bags that come onto a belt from others, and may really still be on those.
part of belt

// Even a short belt has room for this many bags, since they pile up if its controller is silent.
const min_room = 500

pub fn Belt.receive(edit self, take arrival: Crossing) {
  claim @has_gained(old self, arrival.bag.id)
  claim @arriving == old @arriving + [arrival] and @bags == old @bags

  @arriving.push(arrival)
}

// Places each arriving bag, once it's known where this belt was as it crossed.
pub fn Belt.land_arrivals(edit self, plan: BeltPlan) -> List<Departure> {
  claim @accounts_for(old self, result)
  claim result.all(it => it.fate is :lost(:unaligned, _))

  // A bag lands with its mark and its rivals.
  claim every later in @held() {
    any earlier in (old self).held() {
      later.keeps_doubts_of(earlier) and later.keeps_mark_of(earlier)
    }
  }

  // A bag is only unaligned if it crossed before this belt's first count.
  claim if (old @arriving).all(it => @odometer.had_begun(it.time)) { result.is_empty() }

  var departures = List<Departure>()
  for arrival in replace(edit @arriving, []) {
    if not @odometer.has_reached(arrival.time) {
      @arriving.push(arrival)
    } else if @odometer.net_travel_at(arrival.time) is some(net_travel) {
      @bags.push(arrival.landed(net_travel))
    } else {
      departures.push(Departure { bag: arrival.bag, fate: :lost(:unaligned, plan.name) })
    }
  }

  departures
}

// The belts that some of this one's bags may still be on.
pub fn Belt.feeders(self) -> Set<Text> { Set.of(@bags.filter_map(it => it.feeder?.belt)) }

pub fn Belt.follow_feeder(edit self, plan: BeltPlan, name: Str, behind: Odometer) {
  claim @has_same_bags(old self)

  // A bag stays marked until its own feeder has run far enough.
  claim @bags.size == (old @bags).size
  claim every i, earlier in old @bags {
    @bags[i].keeps_doubts_of(earlier)
      and (@bags[i].keeps_mark_of(earlier)
        or (earlier.feeder is some(mark)
          and mark.belt == name
          and behind.travel() > mark.clears_at))
  }

  for index in 0..@bags.size {
    if @bags[index].feeder?.belt != name { continue }
    var bag = copy @bags[index]
    @follow(plan, edit bag, behind)
    @bags[index] = bag
  }
}

// Allows for how a bag's feeder, whose odometer is `behind`, has moved.
fn Belt.follow(self, plan: BeltPlan, edit bag: Bag, behind: Odometer) {
  was_missed = plan.waypoint_after(bag.passed) is :beam(beam)
    and crossing.skip_missed(
      edit bag,
      behind,
      @odometer,
      beam.at_mm,
      @shadow_start(beam) else @beam(beam).backed_out_of() else @travel(),
    )
  crossing.follow_feeder(edit bag, behind, @odometer, was_missed)
}

// Stops waiting for a belt that no longer exists.
pub fn Belt.forget_feeder(edit self, name: Str) {
  claim @has_same_bags(old self)
  claim @bags.size == (old @bags).size
  claim every i, earlier in old @bags { earlier.feeder?.belt == name or @bags[i] == earlier }

  for edit each in @bags {
    if each.feeder?.belt == name { each.feeder = none }
  }
}

spec fn Belt.doubts(self, id: Int) -> Bool { @held().any(it => it.id == id and it.is_uncertain()) }

// Adds a bag that has been riding beside the bag `host`, which is on this belt.
pub fn Belt.put_beside(edit self, take hidden: Bag, host: Int) {
  claim @has_gained(old self, hidden.id)

  // Both are uncertain, and no bag loses a rival.
  claim @doubts(hidden.id) and @doubts(host)
  claim keeps_doubts((old self).held() + [hidden], @held())

  var bag = hidden
  if edit @bags.first_where(it => it.id == host) is some(found) {
    ride_beside(edit bag, edit found)
    @bags.push(bag)
  } else {
    edit found =
      @arriving.first_where(it => it.bag.id == host) else panic("the host is on this belt")
    ride_beside(edit bag, edit found.bag)
    time = found.time
    @arriving.push(Crossing { bag, time })
  }
}

fn ride_beside(edit bag: Bag, edit host: Bag) {
  claim bag.is_uncertain() and bag.keeps_doubts_of(old bag)
  claim host.is_uncertain() and host.keeps_doubts_of(old host)

  bag = bag.beside(host)
  bag.doubt([host.as_rival()])
  host.doubt([bag.as_rival()])
}

// Gives up the newest bags, if there are too many.
pub fn Belt.shed_excess(edit self, plan: BeltPlan) -> List<Departure> {
  claim @accounts_for(old self, result)
  claim result.all(it => it.fate is :lost(:no_room, _))

  // No bag is given up while they could all fit end to end, at 100 mm each.
  claim if (old self).bag_count() * 100 <= plan.length_mm { result.is_empty() }

  room = max(min_room, plan.length_mm / min_length_mm)
  var departures = List<Departure>()
  while @bag_count() > room {
    bag = @arriving.pop()?.bag else @bags.pop() else panic("there are too many")
    departures.push(Departure { bag, fate: :lost(:no_room, plan.name) })
  }

  departures
}
