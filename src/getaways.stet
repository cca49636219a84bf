// A getaway is a bag that rides on while another of its bunch sticks in a beam. Any of the bunch
// may be the one that stuck, so they're only looked for when a later shadow is stray.
part of belt

// The bags that may have got away from a jam, or from a bunch that's still in an earlier beam, and
// be coming to this one.
pub fn Belt.getaways(self, plan: BeltPlan, beam: BeamPlan) -> List<Rider> {
  bunches = plan.beams
    .filter(it => @is_blocked(it))
    .map(earlier => @bags.filter(it => @is_in_beam(it, plan, earlier)).map(it => it.id))
    .filter(it => it.size > 1)
  @guess_places(plan).filter_map(each => {
    if each.estimate.getaway is none and not bunches.any(it => it.has(each.id)) { return none }
    freed = each.freed()
    var bag = freed.at_earliest()
    while @carry(plan, edit bag) is none {
      if plan.waypoint_after(bag.passed) is :beam(next) and next == beam {
        bag.estimate = freed.estimate
        return Rider { from: plan.name, bag, kind: :getaway }
      }

      if not @pass_if_blocked(plan, edit bag) { break }
    }

    none
  })
}

// Whether a match put several bags in a shadow, and they're all among the `chosen` getaways. It
// takes the bags that are predicted nearest until they cover the shadow. But a getaway is predicted
// as if it had stuck, so those may be the wrong ones.
fn is_bunch_of_getaways(seen: [Bag], chosen: [Rider]) -> Bool {
  2 <= seen.size <= chosen.size and chosen.all(it => it.kind is :getaway)
}

// Chooses again by lengths. If that agrees with the bags that were `matched`, they keep their
// places. Otherwise the new ones are expected in the middle of the shadow, so that they take it.
fn choose_getaways(
  plan: BeltPlan,
  beam: BeamPlan,
  shadow: Shadow,
  riders: [Rider],
  take matched: List<Rider>,
) -> List<Rider> {
  in_order = riders
    .filter(it => it.kind is :getaway and is_suspect(it.bag, plan, beam, shadow, grace_mm))
    .sorted_by(it => it.bag.estimate.getaway else it.bag.estimate.earliest)
  var chosen = best_neighbors(in_order, shadow)
  if Set.of(chosen.map(it => it.bag.id)) == Set.of(matched.map(it => it.bag.id)) { return matched }

  middle = (shadow.start + shadow.end) / 2
  for edit each in chosen {
    each.bag.estimate.offset = middle - each.bag.nose_with_middle_at(beam.at_mm)
  }

  chosen
}

// The riders from `first` to `last`, and how far their lengths are from adding up to a shadow's.
data Neighbors { first: Int, last: Int, misfit_mm: Int }

// Those that got away together were neighbors, but needn't have been at the front of their bunch.
fn best_neighbors(riders: [Rider], shadow: Shadow) -> List<Rider> {
  var choices = List<Neighbors>()
  for first in 0..riders.size {
    var total = 0
    for last in first..riders.size {
      total += riders[last].bag.length.mm
      choices.push(Neighbors { first, last, misfit_mm: (total - shadow.length()).abs() })
      if total >= shadow.length() { break }
    }
  }

  best = choices.min_by(it => it.misfit_mm) else return []
  copy riders[best.first..=best.last]
}
