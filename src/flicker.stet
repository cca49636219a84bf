// A beam that has just cleared may only be flickering. Its shadow is matched at once all the same,
// since the belt may stop there while the bags ride on. If the beam is blocked again too soon, that
// match is taken back. What can't be taken back, a stranger or an incident, waits until it's final.
part of belt

// If the beam only flickered, this takes its match back. A bag that has moved on since it was
// matched stays as it is, like one that has ridden on from a blocked beam.
pub fn Belt.block(edit self, beam: BeamPlan) {
  claim @has_same_bags(old self)

  clearing = @beams.block(beam.name, @odometer) else return
  for (before, after) in take clearing.matched {
    // One that was hidden in the shadow may have been taken to pass with it, once the beam cleared.
    var hidden = copy after
    if after.cover == clearing.shadow { hidden.pass_hidden(beam, clearing.shadow) }

    if edit @bags.first_where(it => it.id == before.id and (it == after or it == hidden))
        is some(found) {
      found = before
    } else if after.passed == beam.at_mm {
      @beams.add_gone_mm(beam.name, after.length.mm)
    }
  }
}

// Returns the shadow so far, if it's long enough to be a bag's.
pub fn Belt.clear(edit self, beam: BeamPlan, time: Time) -> Shadow? {
  @beams.clear(beam.name, @odometer, time)
}

// Matches the shadow that `clear` has just returned, and keeps what's needed to take that back.
pub fn Belt.match_for_now(edit self, plan: BeltPlan, beam: BeamPlan, shadow: Shadow, time: Time) {
  claim @has_same_bags(old self)

  before = Map.of(@bags, it => (it.id, it))
  incidents = @match_and_report(plan, beam, shadow, time)
  matched = @bags.filter_map(after => {
    earlier = try before.get(after.id)
    if earlier == after { return none }

    // One that was only lent to this belt won't be given back now.
    was_lent = earlier.ways.any(it => it.belt == plan.name)
    (if was_lent { Bag { ..earlier, ways: [] } } else { earlier }, after)
  })

  @beams.keep_match(beam.name, incidents, matched)
}

// Returns what staff should be told of the match, or none if no bag explains the shadow.
pub fn Belt.match_and_report(
  edit self,
  plan: BeltPlan,
  beam: BeamPlan,
  shadow: Shadow,
  time: Time,
) -> List<Incident>? {
  claim @has_same_bags(old self)

  before = @uncertain_bags()
  kind: Kind = match @match_shadow(plan, beam, shadow) {
    :several => :bunched
    :early => :early
    :late => :late
    :one => :stretched
    :nobody => return none
  }

  (after, place) = (@uncertain_bags(), beam.name)
  [
    Incident { time, kind, place, bags: after.filter(it => not before.has(it)) },
    Incident { time, kind: :separated, place, bags: before.filter(it => not after.has(it)) },
  ]
}

// A shadow that's longer than its bags is a jam's. They stay where they are while it may go on.
fn Belt.may_be_stuck(self, bag: Bag) -> Bool {
  clearing = @beams.get(bag.last_beam).clearing() else return false
  passed = clearing.matched.filter(it => it.1.last_beam == bag.last_beam)
  @travel() < clearing.final_at
    and passed.any(it => it.1.id == bag.id)
    and passed.sum(it => it.1.length.longest()) < clearing.shadow.length()
}

// The beams whose shadows have ended, and are yet to be settled.
pub fn Belt.cleared_beams(self, plan: BeltPlan) -> List<BeamPlan> {
  plan.beams.filter(it => @beam(it).phase is :cleared(_))
}

pub fn Belt.take_clearing(edit self, beam: BeamPlan, is_forced: Bool) -> Clearing? {
  @beams.take_clearing(beam.name, @odometer, is_forced)
}

// A stranger that's long enough to be leaving the belt can't wait, or it would enter again on the
// next. Returns whether this shadow is one, which the caller then has to add.
pub fn Belt.take_long_stranger(edit self, plan: BeltPlan, beam: BeamPlan) -> Bool {
  claim @bags == old @bags and @arriving == old @arriving

  if @beams.has_tags(beam.name) { return false }
  clearing = @beam(beam).clearing() else return false
  shadow = clearing.shadow
  middle = shadow.length() / 2 + min_gap_mm + position_tolerance_mm
  if not clearing.is_unexplained or middle < plan.run_out(beam) { return false }
  if may_be_front(@bags, plan, beam, shadow) { return false }
  @beams.note_early_stranger(beam.name)
  true
}

// Whether a shadow may be the front of a bag that's longer still.
fn may_be_front(bags: [Bag], plan: BeltPlan, beam: BeamPlan, shadow: Shadow) -> Bool {
  longer = Shadow { ..shadow, end: shadow.end + max_length_mm }
  bags.any(it => it.length.mm > shadow.length() and is_suspect(it, plan, beam, longer, 0))
}
