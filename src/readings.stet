// The tags that a checkpoint reads wait here until their shadow is final, since what they do can't
// be taken back after a flicker.
part of belt

// `position` is where the belt stood.
pub data Reading { beam: Text, tag: Text, position: Int, time: Time }

pub fn Belt.note_reading(edit self, beam: BeamPlan, tag: Str, time: Time) {
  (position, start) = (@odometer.position(), @shadow_start(beam) else @travel())
  if position < start { return }  // The belt has rolled an earlier bag back.
  @readings.retain(it => it.beam != beam.name or (it.tag != tag and it.position >= start))
  @readings.push(Reading { beam: beam.name, tag, position, time })
}

// Returns what was read in a shadow that has become final, unless it's too short to be a bag's.
pub fn Belt.take_readings(edit self, beam: BeamPlan, shadow: Shadow) -> List<Reading> {
  taken = @readings.filter(it => it.beam == beam.name and it.position >= shadow.start)
  @readings.retain(it => it.beam != beam.name)
  if shadow.length() < min_length_mm { [] } else { taken }
}

fn Belt.has_readings(self, beam: BeamPlan) -> Bool { @readings.any(it => it.beam == beam.name) }

// Whether the match put a bag in the shadow, either to cast it or to be hidden there.
fn Ending.holds(self, beam: BeamPlan, id: Int) -> Bool {
  @matched.any(((before, after)) => {
    after.id == id and (before.passed < beam.at_mm <= after.passed or after.cover == @shadow)
  })
}

// A bag stays in place until the tags in its shadow have said which it is.
fn Belt.awaits_tags(self, plan: BeltPlan, bag: Bag) -> Bool {
  not @readings.is_empty() and plan.beams.any(beam => {
    @endings.get(beam.name) is some(ending) and @has_readings(beam) and ending.holds(beam, bag.id)
  })
}

// The bags that the beams put in a shadow. One that's sought both ways is kept on another belt.
pub fn Belt.bags_in(self, beam: BeamPlan, ending: Ending) -> List<Bag> {
  sought = ending.matched.map(it => it.1).filter(it => it.is_sought() and not @ids().has(it.id))
  (@bags + sought).filter(it => ending.holds(beam, it.id))
}

// The numbers of the other bags that a shadow may belong to.
pub fn Belt.contenders(
  self,
  plan: BeltPlan,
  beam: BeamPlan,
  shadow: Shadow,
  inside: [Bag],
) -> List<Int> {
  rivals = inside.flat_map(bag => bag.rivals.filter_map(it => it.id))
  late = @bags.filter(it => is_suspect(it, plan, beam, shadow, grace_mm)).map(it => it.id)
  Set.of(rivals + late).keys().filter(id => not inside.any(it => it.id == id))
}

// Takes off the bag that was wrongly given a shadow, and forgets the slip that it seemed to show.
pub fn Belt.unmatch(edit self, beam: BeamPlan, ending: Ending, id: Int) -> Bag {
  claim @bag_count() == (old self).bag_count() - 1
  claim (old self).has_gained(self, id) and result.id == id

  @gauges[beam.name] = ending.gauge else Gauge {}
  @lift(id)
}

// Returns a bag in the place that it had before it was matched.
pub fn Ending.waiting(self, take bag: Bag) -> Bag {
  pair = @matched.first_where(it => it.0.id == bag.id) else panic("it was in the shadow")
  bag.beside(pair.0)
}

// Puts more bags in a shadow, with those that are `inside`. Returns the ones that were certain.
pub fn Belt.share(
  edit self,
  beam: BeamPlan,
  shadow: Shadow,
  inside: [Int],
  take joining: List<Bag>,
) -> List<Label> {
  claim @bag_count() == (old self).bag_count() + joining.size
  claim every id: Int { @copies(id) == (old self).copies(id) + copies(joining, id) }

  present = @bags.filter(it => inside.has(it.id))
  @bags.retain(it => not inside.has(it.id))
  doubted = (present + joining).filter(it => not it.is_uncertain()).map(it => it.label())
  @bags.append(shadows.join(present, joining, shadow.after(@gone_from(beam)), beam))
  doubted
}

// Takes off a bag that's yet to land.
pub fn Belt.lift_arrival(edit self, id: Int) -> Bag {
  claim @bag_count() == (old self).bag_count() - 1
  claim (old self).has_gained(self, id) and result.id == id

  index = @arriving.find_where(it => it.bag.id == id) else panic("it's one of this belt's bags")
  @arriving.remove(index).bag
}

// A bag that has taken the place of the bag `id` takes its part in any shadow that isn't final.
pub fn Belt.substitute(edit self, bag: Bag, id: Int) {
  for _, edit ending in @endings {
    ending.matched = ending.matched.map(((before, after)) => {
      if before.id == id { (bag.beside(before), bag.beside(after)) } else { (before, after) }
    })
  }
}

pub fn Belt.has_rival(self, id: Int) -> Bool {
  @bags.any(it => it.has_rival(id)) or @arriving.any(it => it.bag.has_rival(id))
}

// A checkpoint has shown where the bag `id` is. Returns the bags that this makes certain.
pub fn Belt.rule_out(edit self, id: Int) -> List<Label> {
  claim @bag_count() == (old self).bag_count()
  claim @has_same_bags(old self)

  doubted = @all_bags().filter(it => it.is_uncertain()).map(it => it.id)
  for edit each in @bags { each.rule_out(id) }
  for edit arrival in @arriving { arrival.bag.rule_out(id) }
  for _, edit ending in @endings {
    for edit pair in ending.matched {
      pair.0.rule_out(id)
      pair.1.rule_out(id)
    }
  }

  @all_bags().filter(it => not it.is_uncertain() and doubted.has(it.id)).map(it => it.label())
}
