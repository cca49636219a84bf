// What a checkpoint's tags do to one belt's bags. They wait until their shadow is final, since that
// can't be taken back after a flicker.
part of belt

pub fn Belt.note_tag(edit self, beam: BeamPlan, tag: Str, time: Time) {
  @beams.note_tag(beam.name, tag, @odometer, time)
}

// A checkpoint's shadow that's final, and in which tags were read. The beams put some bags `inside`
// it, and any that are `gone` have already ridden on from it.
pub data Check {
  clearing: Clearing,
  tags: List<TagRead>,
  inside: List<Bag>,
  gone: List<Label>,
  is_whole: Bool,  // Whether none of it was cast by a bag that has gone.
}

// Returns none if no tag was read in the shadow, or it's too short to be a bag's.
pub fn Belt.take_check(edit self, beam: BeamPlan, clearing: Clearing) -> Check? {
  (tags, gone) = @beams.take_tags(beam.name, clearing.shadow)
  if tags.is_empty() or clearing.shadow.length() < min_length_mm { return none }
  is_whole = gone.is_empty() and @beam(beam).gone_mm == 0
  Check { clearing, tags, inside: @bags_in(beam, clearing), gone, is_whole }
}

pub fn Check.has_gone(self, id: Int) -> Bool { @gone.any(it => it.id == id) }

pub fn Belt.forget_earlier(edit self, later: TagRead) { @beams.forget_earlier(later) }

// The checkpoints whose shadows have ended, with tags that are yet to take effect.
fn Belt.tagged_beams(self, plan: BeltPlan) -> List<BeamPlan> {
  if not @beams.has_any_tag() { return [] }
  @cleared_beams(plan).filter(it => @beams.has_tags(it.name))
}

// A bag stays in place until the tags in its shadow have said which it is.
fn Belt.awaits_tags(self, tagged: [BeamPlan], bag: Bag) -> Bool {
  tagged.any(beam => @beam(beam).clearing() is some(clearing) and clearing.holds(beam, bag.id))
}

// Whether the belt has stopped before a shadow's tags took effect, and its one bag is long enough
// to be riding on the next belt.
pub fn Belt.is_drawn_off(self, plan: BeltPlan, beam: BeamPlan) -> Bool {
  clearing = @beam(beam).clearing() else return false
  @beams.has_tags(beam.name)
    and @odometer.is_still()
    and clearing.shadow.length() >= 2 * plan.run_out(beam)
    and @bags_in(beam, clearing).size <= 1
    and not may_be_front(@bags, plan, beam, clearing.shadow)
}

// Notes the bags that left checkpoints' shadows as `rider` was released from among `earlier`.
pub fn Belt.note_gone(edit self, plan: BeltPlan, earlier: [Bag], rider: Bag) {
  claim @bags == old @bags and @arriving == old @arriving

  for beam in plan.beams.filter(it => it.role is :checkpoint) {
    gone = earlier.filter(it => @rode_out_of(plan, beam, it, rider)).map(it => it.label())
    if not gone.is_empty() { @beams.add_gone_bags(beam.name, gone) }
  }
}

// Whether a bag left a beam's shadow as the rider itself, or ahead of it.
fn Belt.rode_out_of(self, plan: BeltPlan, beam: BeamPlan, before: Bag, rider: Bag) -> Bool {
  if before.id != rider.id {
    return @bags.any(it => it.id == before.id and before.passed < beam.at_mm <= it.passed)
  }

  passed_beams(plan, before, rider).has(beam)
    or (@beam(beam).clearing() is some(clearing) and clearing.holds(beam, rider.id))
}

// The bags that the beams put in a shadow. One that's sought both ways is kept on another belt.
fn Belt.bags_in(self, beam: BeamPlan, clearing: Clearing) -> List<Bag> {
  sought = clearing.matched.map(it => it.1).filter(it => it.is_sought() and not @ids().has(it.id))
  (@bags + sought).filter(it => clearing.holds(beam, it.id))
}

// The numbers of the other bags that a shadow may belong to.
pub fn Belt.contenders(self, plan: BeltPlan, beam: BeamPlan, check: Check) -> List<Int> {
  rivals = check.inside.flat_map(bag => bag.rivals.filter_map(it => it.id()))
  late = @bags.filter(it => is_suspect(it, plan, beam, check.clearing.shadow, grace_mm))
  ids = Set.of(check.gone.map(it => it.id) + rivals + late.map(it => it.id))
  ids.keys().filter(id => not check.inside.any(it => it.id == id))
}

// Takes off the bag that was wrongly given a shadow, and forgets the slip that it seemed to show.
pub fn Belt.unmatch(edit self, beam: BeamPlan, clearing: Clearing, id: Int) -> Bag {
  claim (old self).has_gained(self, id) and result.id == id

  @beams.restore_gauge(beam.name, clearing)
  @lift(id)
}

// Puts more bags in a shadow, with those that are `inside`. Returns the ones that were certain.
pub fn Belt.share(
  edit self,
  beam: BeamPlan,
  shadow: Shadow,
  inside: [Int],
  take joining: List<Bag>,
) -> List<Label> {
  claim @has_gained_all(old self, joining)

  // Each is uncertain afterward. Any other bag on the belt is one that was there, and isn't inside.
  claim every each in @bags {
    each.is_uncertain() or ((old @bags).has(each) and not inside.has(each.id))
  }

  present = take_where(edit @bags, it => inside.has(it.id))
  doubted = (present + joining).filter(it => not it.is_uncertain()).map(it => it.label())
  @bags.append(shadows.join(present, joining, shadow.after(@beam(beam).gone_mm), beam))
  doubted
}

// Takes off a bag that's yet to land.
pub fn Belt.lift_arrival(edit self, id: Int) -> Bag {
  claim (old self).has_gained(self, id) and result.id == id

  index = @arriving.find_where(it => it.bag.id == id) else panic("it's one of this belt's bags")
  @arriving.remove(index).bag
}

// A bag that has taken the place of the bag `id` takes its part in any shadow that isn't final.
pub fn Belt.substitute(edit self, bag: Bag, id: Int) {
  claim @bags == old @bags and @arriving == old @arriving

  @beams.edit_matches(matched => {
    matched = matched.map(((before, after)) => {
      if before.id == id { (bag.beside(before), bag.beside(after)) } else { (before, after) }
    })
  })
}

// A bag that a tag has moved has no part in any shadow that isn't final.
pub fn Belt.forget_matches(edit self, id: Int) {
  claim @bags == old @bags and @arriving == old @arriving

  @beams.edit_matches(matched => matched.retain(it => it.0.id != id))
}

pub fn Belt.has_rival(self, id: Int) -> Bool {
  @bags.any(it => it.has_rival(id)) or @arriving.any(it => it.bag.has_rival(id))
}

// A checkpoint has shown where the bag `id` is. Returns the bags that this makes certain.
pub fn Belt.rule_out(edit self, id: Int, heirs: [Rival]) -> List<Label> {
  claim @has_same_bags(old self)

  // No other doubt ends with it, and that one passes to its heirs.
  claim @bags.size == (old @bags).size
  claim every i, before in old @bags { @bags[i].inherits(before, id, heirs) }

  doubted = @all_bags().filter(it => it.is_uncertain()).map(it => it.id)
  for edit each in @bags { each.rule_out(id, heirs) }
  for edit arrival in @arriving { arrival.bag.rule_out(id, heirs) }
  @beams.edit_matches(matched => {
    for edit pair in matched {
      pair.0.rule_out(id, heirs)
      pair.1.rule_out(id, heirs)
    }
  })

  @all_bags().filter(it => not it.is_uncertain() and doubted.has(it.id)).map(it => it.label())
}
