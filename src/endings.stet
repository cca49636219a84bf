// A beam that has just cleared may only be flickering. Its shadow is matched at once all the same,
// since the belt may stop there while the bags ride on. If the beam is blocked again too soon, that
// match is taken back. What can't be taken back, a stranger or an incident, waits until it's final.
part of belt

// A beam that's blocked again within less travel than this has one shadow.
const min_gap_mm = 50

pub data Ending {
  shadow: Shadow,
  time: Time,
  final_at: Int,  // Where the belt stands once it can no longer be a flicker.
  is_unexplained: Bool = false,
  incidents: List<Incident> = [],
  matched: List<(Bag, Bag)> = [],  // Each bag that the match changed, before and after.
  gauge: Gauge? = none,            // The beam's, before the match.
}

// Returns the shadow so far, if it's long enough to be a bag's. It isn't if the belt has rolled
// back to its start, and then it goes on if the beam is blocked before that's made up.
pub fn Belt.clear(edit self, beam: BeamPlan, time: Time) -> Shadow? {
  shadow = Shadow { start: try @blocked_since.swap_remove(beam.name), end: @odometer.position() }
  @cleared_at[beam.name] = max(@cleared_at.get(beam.name) else shadow.end, shadow.end)
  is_short = shadow.length() < min_length_mm
  if is_short and shadow.end < @travel() {
    @paused[beam.name] = shadow.start
    return none
  }

  final_at = shadow.end + min_gap_mm
  @endings[beam.name] = Ending { shadow, time, final_at, gauge: @gauges.get(beam.name) }
  if is_short { return none }
  _ = @misses.swap_remove(beam.name)
  shadow
}

// Matches the shadow that `clear` has just returned, and keeps what's needed to take that back.
pub fn Belt.match_for_now(edit self, plan: BeltPlan, beam: BeamPlan, shadow: Shadow, time: Time) {
  claim @bag_count() == (old self).bag_count()
  claim @has_same_bags(old self)

  before = Map.of(@bags, it => (it.id, it))
  incidents = @match_and_report(plan, beam, shadow, time)
  matched = @bags.filter_map(after => {
    earlier = try before.get(after.id)
    if earlier == after { return none }

    // One that was only lent to this belt won't be given back now.
    was_lent = earlier.ways.any(it => it.belt == plan.name)
    (if was_lent { Bag { ..earlier, ways: [] } } else { earlier }, after)
  })

  edit ending = @endings.get(beam.name) else panic("the beam has just cleared")
  ending.is_unexplained = incidents is none
  ending.incidents = incidents else []
  ending.matched = matched
}

// Returns what staff should be told of the match, or none if no bag explains the shadow.
pub fn Belt.match_and_report(
  edit self,
  plan: BeltPlan,
  beam: BeamPlan,
  shadow: Shadow,
  time: Time,
) -> List<Incident>? {
  claim @bag_count() == (old self).bag_count()
  claim @has_same_bags(old self)

  before = @uncertain_bags()
  kind: Kind = match @match_shadow(plan, beam, shadow) {
    :several => :bunched
    :early => :early
    :late => :late
    :one => :stretched
    :nobody => return none
  }

  (after, place) = (@uncertain_bags(), beam.name)
  [
    Incident { time, kind, place, bags: after.filter(it => not before.has(it)) },
    Incident { time, kind: :separated, place, bags: before.filter(it => not after.has(it)) },
  ]
}

// Goes on with a shadow whose beam only flickered. A bag that has moved on since it was matched
// stays as it is, like one that has ridden on from a blocked beam.
fn Belt.resume(edit self, beam: BeamPlan, take ending: Ending) {
  claim @bag_count() == (old self).bag_count()
  claim @has_same_bags(old self)

  @blocked_since[beam.name] = ending.shadow.start
  @gauges[beam.name] = ending.gauge else Gauge {}
  for (before, after) in take ending.matched {
    // One that was hidden in the shadow may have been taken to pass with it, once the beam cleared.
    var hidden = copy after
    if after.cover == ending.shadow { hidden.pass_hidden(beam, ending.shadow) }

    if edit @bags.first_where(it => it.id == before.id and (it == after or it == hidden))
        is some(found) {
      found = before
    } else if after.passed == beam.at_mm {
      @gone_mm.get_or_insert(beam.name, 0) += after.length.mm
    }
  }
}

// The shadow of a beam that may be flickering.
fn Belt.broken_shadow(self, beam: BeamPlan) -> Shadow? {
  ending = try @endings.get(beam.name)
  if @odometer.position() < ending.final_at { ending.shadow } else { none }
}

// A shadow that's longer than its bags is a jam's. They stay where they are while it may go on.
fn Belt.may_be_stuck(self, bag: Bag) -> Bool {
  ending = @endings.get(bag.last_beam) else return false
  passed = ending.matched.filter(it => it.1.last_beam == bag.last_beam)
  @travel() < ending.final_at
    and passed.any(it => it.1.id == bag.id)
    and passed.sum(it => it.1.length.longest()) < ending.shadow.length()
}

// Returns a beam's last shadow if that has just become final, as it does early if `is_forced`.
pub fn Belt.take_ending(edit self, beam: BeamPlan, is_forced: Bool) -> Ending? {
  if @broken_shadow(beam) is none or is_forced { @endings.swap_remove(beam.name) } else { none }
}

// A stranger that's long enough to be leaving the belt can't wait, or it would enter again on the
// next. Returns whether this shadow is one, which the caller then has to add.
pub fn Belt.take_long_stranger(edit self, plan: BeltPlan, beam: BeamPlan) -> Bool {
  claim @bags == old @bags and @arriving == old @arriving

  if @has_readings(beam) { return false }
  edit ending = @endings.get(beam.name) else return false
  shadow = ending.shadow
  middle = shadow.length() / 2 + min_gap_mm + position_tolerance_mm
  if not ending.is_unexplained or middle < plan.run_out(beam) { return false }
  if may_be_front(@bags, plan, beam, shadow) { return false }
  ending.is_unexplained = false
  @gone_mm[beam.name] = shadow.length()
  true
}

// Whether a shadow may be the front of a bag that's longer still.
fn may_be_front(bags: [Bag], plan: BeltPlan, beam: BeamPlan, shadow: Shadow) -> Bool {
  longer = Shadow { ..shadow, end: shadow.end + max_length_mm }
  bags.any(it => it.length.mm > shadow.length() and is_suspect(it, plan, beam, longer, 0))
}
