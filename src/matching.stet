// Finds the bags that may have cast a shadow, and gives it to them.
part of belt

// Which bags may have been in a shadow.
pub type Match = nobody | one | early | late | several

// Gives the shadow to the bags that best explain it.
pub fn Belt.match_shadow(edit self, plan: BeltPlan, beam: BeamPlan, shadow: Shadow) -> Match {
  claim @has_same_bags(old self)

  // If two bags can have been in the shadow, they're still on the belt, and both are uncertain.
  claim if (old @bags).count(it => is_suspect(it, plan, beam, shadow, 0)) >= 2 {
    every before in old @bags {
      if is_suspect(before, plan, beam, shadow, 0) {
        any after in @bags { after.id == before.id and after.is_uncertain() }
      }
    }
  }

  // No bag becomes certain, unless one that was expected had the shadow to itself.
  claim if result is not :one {
    every after in @bags { after.is_uncertain() or (old @bags).has(after) }
  }

  claim if result is :one {
    (old @bags).count(it => is_suspect(it, plan, beam, shadow, 0)) == 1
  }

  // Even then, a bag only loses a rival if the shadow is evidence that separates the two.
  claim if result is :one {
    any owner in old @bags {
      is_suspect(owner, plan, beam, shadow, 0)
        and every later in @bags { is_fair(old @bags, later, owner, shadow) }
    }
  }

  // A shadow of a bag's length is only its own if it began on time.
  claim if result is :one {
    any owner in old @bags {
      is_suspect(owner, plan, beam, shadow, 0)
        and (is_on_time(owner.estimate, beam.at_mm, shadow) or not could_cast(owner.length, shadow))
    }
  }

  claim if result is not :one { keeps_doubts(old @bags, @bags) }

  // A bag that may be on its feeder stays marked, unless it's taken to have cast the shadow.
  claim keeps_marks(old @bags, @bags, beam.at_mm)

  // Bags that have ridden on cast some of this shadow, so it's no stranger's and nobody's own.
  gone_mm = @beam(beam).gone_mm
  if gone_mm > 0 {
    rest = take_suspects(edit @bags, plan, beam, shadow, grace_mm)
    @match_several(rest, beam, shadow, false, gone_mm)
    return :several
  }

  punctual = @bags.filter(it => is_suspect(it, plan, beam, shadow, 0))
  grace = if @explains(plan, beam, shadow) or beam.role is :entry { 0 } else { grace_mm }
  suspects = take_suspects(edit @bags, plan, beam, shadow, grace)

  match suspects[..] {
    [] => :nobody
    [only] => {
      spec others = @bags
      is_early = only.is_early_for(shadow, beam.at_mm)
      @match_one(only, beam, shadow, is_off_time: is_early or punctual.is_empty())
      prove every each in others + [only] { (old @bags).has(each) }
      prove every each in old @bags { (others + [only]).has(each) }
      prove every later in @bags { is_fair(old @bags, later, only, shadow) } by {
        fair_in_any_order(others + [only], old @bags, later, only, shadow)
      }

      prove if not punctual.is_empty() { punctual[0] == only }
      if punctual.is_empty() { :late } else if is_early { :early } else { :one }
    }
    else => {
      @match_several(suspects, beam, shadow, is_off_time: punctual.is_empty())
      :several
    }
  }
}

fn Belt.match_several(
  edit self,
  take suspects: List<Bag>,
  beam: BeamPlan,
  shadow: Shadow,
  is_off_time: Bool,
  gone_mm: Int = 0,
) {
  proved require suspects.size >= 2 or gone_mm > 0
  claim @has_gained_all(old self, suspects)
  claim keeps_marks(old @bags + suspects, @bags, beam.at_mm)
  claim every before in suspects {
    any after in @bags { after.id == before.id and after.is_uncertain() }
  }

  claim every after in @bags {
    (old @bags).has(after)
      or (after.is_uncertain() and any before in suspects { after.keeps_doubts_of(before) })
  }

  spec given = suspects
  explained = shadows.explain(suspects, shadow, beam, is_off_time, gone_mm)
  prove every before in given {
    copies(given, before.id) > 0 and copies(explained, before.id) > 0
  }

  @bags.append(explained)
}

// Whether the punctual bags are enough to make up a shadow.
pub fn Belt.explains(self, plan: BeltPlan, beam: BeamPlan, shadow: Shadow) -> Bool {
  punctual = @bags.filter(it => is_suspect(it, plan, beam, shadow, 0))
  punctual.sum(it => it.length.longest()) >= shadow.length()
}

// Puts back a bag that had a shadow to itself. That measures slip, and can separate it from others.
fn Belt.match_one(edit self, take given: Bag, beam: BeamPlan, shadow: Shadow, is_off_time: Bool) {
  claim @has_gained(old self, given.id)
  claim if is_off_time {
    every after in @bags { after.is_uncertain() or (old @bags).has(after) }
  }

  claim keeps_marks(old @bags + [given], @bags, beam.at_mm)
  claim if is_off_time { keeps_doubts(old @bags + [given], @bags) }
  claim every later in @bags { is_fair(old @bags + [given], later, given, shadow) }

  var bag = given
  if bag.sighting is some(last) {
    @beams.measure_slip(beam.name, beam.at_mm - last.position, shadow.start - last.travel)
  }

  if not is_off_time and bag.length.fits(shadow.length()) { separate(edit bag, edit @bags, shadow) }

  sighting = Sighting { position: beam.at_mm, travel: shadow.start }
  @bags.append(shadows.explain([bag], shadow, beam, is_off_time).map(it => Bag { ..it, sighting }))
}

// Adds a bag without a tag, for a shadow that no bag explains.
pub fn Belt.add_stranger(edit self, beam: BeamPlan, shadow: Shadow, id: Int, time: Time) {
  claim @has_gained(old self, id)

  length = shadows.measure(shadow, 1)
  @bags.push(Bag {
    id,
    tag: none,
    entered: time,
    length,
    last_beam: beam.name,
    passed: beam.at_mm,
    estimate: Estimate.exact(shadow.end - length.mm, beam.at_mm),
  })
}

fn take_suspects(
  edit bags: List<Bag>,
  plan: BeltPlan,
  beam: BeamPlan,
  shadow: Shadow,
  grace: Int,
) -> List<Bag> {
  proved require grace >= 0
  claim is_split(old bags, bags, result)
  claim every each in bags + result { (old bags).has(each) }
  claim every each in old bags {
    result.has(each) or (bags.has(each) and not is_suspect(each, plan, beam, shadow, 0))
  }

  claim result.size >= (old bags).count(it => is_suspect(it, plan, beam, shadow, 0))

  suspects = bags.filter(it => is_suspect(it, plan, beam, shadow, grace))
  bags.retain(it => not is_suspect(it, plan, beam, shadow, grace))
  prove bags.size + suspects.size == (old bags).size
  suspects
}

fn is_suspect(bag: Bag, plan: BeltPlan, beam: BeamPlan, shadow: Shadow, grace: Int) -> Bool {
  // No bag is overlooked that's due at this beam, and could have cast all or part of the shadow.
  claim every own: Shadow {
    if plan.waypoint_after(bag.passed) is :beam(next)
        and next.at_mm == beam.at_mm
        and grace >= 0
        and shadow.start <= own.start
        and own.end <= shadow.end
        and could_cast(bag.length, own)
        and is_on_time(bag.estimate, beam.at_mm, own) {
      result
    }
  }

  if not (plan.waypoint_after(bag.passed) is :beam(next) and next.at_mm == beam.at_mm) {
    return false
  }

  // The next belt can draw a long bag's tail through the beam, and this one doesn't count that.
  drawn = max(bag.length.mm / 2 - plan.run_out(beam), 0)
  bag.may_be_in(Shadow { ..shadow, end: shadow.end + drawn }, beam.at_mm, grace)
}
