// A checkpoint's tags say which bags were in a shadow, once the beams have made their own match.
part of tracking

fn apply_check(edit state: State, plan: BeltPlan, beam: BeamPlan, check: Check) {
  claim state.balances(old state)

  // If a shadow has two tags or two bags, then those that the beams put in it are uncertain.
  claim if check.tags.size >= 2 or check.inside.size >= 2 { doubts_all(state, plan, check) }

  for tag_read in check.tags { forget_earlier(edit state, tag_read) }

  candidates = candidates_for(state, plan, beam, check)
  if check.tags[..] is [only] and check.inside.size <= 1 and check.is_whole {
    meant = meant_by(state, only.tag, candidates)
    if check.clearing.shadow.length() <= (meant?.bag.length else unknown_length).longest() {
      taker = copy state.belt_to_edit(plan.name).bags.first_where(it => check.inside.has(it))
      return give_to_owner(edit state, plan, beam, check.clearing, only, meant, taker)
    }
  }

  share(edit state, plan, beam, check, candidates)
}

spec fn doubts_all(state: State, plan: BeltPlan, check: Check) -> Bool {
  state.belts.row(plan.name) is some(belt) and every bag in belt.bags {
    bag.is_uncertain() or not check.inside.any(it => it.id == bag.id)
  }
}

// The same tag may still be waiting on a belt that has stopped, and mustn't call its bag back.
fn forget_earlier(edit state: State, tag_read: TagRead) {
  claim state.balances(old state)

  for name in state.belts_where(it => it.beams.has_earlier(tag_read)) {
    state.belt_to_edit(name).forget_earlier(tag_read)
  }
}

// A bag that has been drawn off a stopped feeder has to be named before the next belt can take it.
fn settle_feeders(edit state: State, plant: Layout, beam: BeamPlan) {
  claim state.balances(old state)

  feeders = plant.feeders.get(beam.name) else return
  for name in feeders { settle_drawn_off(edit state, plant.plan(name)) }
}

fn settle_drawn_off(edit state: State, feeder: BeltPlan) {
  claim state.balances(old state)

  for beam in feeder.beams {
    if beam.role is not :checkpoint { continue }
    if state.belts.read(feeder.name, it => it.is_drawn_off(feeder, beam)) == true {
      settle_shadow(edit state, feeder, beam, is_forced: true)
    }
  }
}

// The bags that a shadow may belong to, the likeliest first.
fn candidates_for(state: State, plan: BeltPlan, beam: BeamPlan, check: Check) -> List<Located> {
  mm = check.clearing.shadow.length()
  ids = state.belts.read(plan.name, it => it.contenders(plan, beam, check)) else []
  others = ids
    .filter_map(id => state.locate(id, near: plan.name))
    .filter(it => it.bag.length.shortest() <= mm)
    .sorted_by(it => not it.bag.length.fits(mm))
  check.inside.filter_map(it => state.locate(it.id, near: plan.name)) + others
}

// Returns none if the tag is a new bag's. A bag that took it at an earlier checkpoint may have a
// lower number than the one that was delivered with it.
fn meant_by(state: State, tag: Str, candidates: [Located]) -> Located? {
  state.latest_with(tag)
    else candidates.first_where(it => it.bag.tag == tag)
    else candidates.first_where(it => it.bag.tag is none)
}

// Takes a tag's bag from wherever it is, or enters a new one. The caller has to give it a place.
fn fetch(edit state: State, tag_read: TagRead, meant: Located?, time: Time) -> Bag {
  claim (old state).has_placed([result], state)
  claim result.tag == tag_read.tag and result.id == (meant?.bag.id else (old state).next_bag_id())

  if meant is some(located) {
    bag = Bag { ..state.withdraw(located), tag: tag_read.tag }
    if located.spot.is_lost() {
      record(edit state, :found, tag_read.beam, [bag.label()], time)
    }

    return bag
  }

  id = state.next_bag_id()
  state.count_entry()
  Bag.unplaced(id, tag_read.tag, tag_read.time, unknown_length, tag_read.beam)
}

// Gives a shadow to the bag whose own it is. The beams gave it to the bag `taker`.
fn give_to_owner(
  edit state: State,
  plan: BeltPlan,
  beam: BeamPlan,
  clearing: Clearing,
  tag_read: TagRead,
  meant: Located?,
  taker: Bag?,
) {
  claim state.balances(old state)

  // The tag's bag is then on this belt, past the checkpoint and certain, under its own number.
  claim state.belts.row(plan.name) is some(belt) and any bag in belt.bags {
    bag.id == (meant?.bag.id else (old state).next_bag_id())
      and bag.tag == tag_read.tag
      and bag.passed >= beam.at_mm
      and not bag.is_uncertain()
  }

  heirs = meant.map(it => heirs_of(it.bag, provenance_of(state, it, taker))) else []
  var owner = fetch(edit state, tag_read, meant, clearing.time)
  var separated: List<Label> = if owner.is_uncertain() { [owner.label()] } else { [] }
  if taker is some(other) and other.id != owner.id {
    is_struck_off = displace(edit state, plan, beam, clearing, other.id, owner, meant?.spot)

    // Then the owner's suitcase had two numbers, and the doubts about that one have to end too.
    if is_struck_off {
      separated.append(rule_out(edit state, other.id, joint_partners(owner, other)))
    }
  }

  if taker?.id != owner.id { leave_shadows(edit state, meant) }

  // The owner is here, so no other bag can be it.
  separated.append(rule_out(edit state, owner.id, heirs))
  record(edit state, :separated, beam.name, separated, clearing.time)
  owner.identify(beam, clearing.shadow, was_matched: taker?.id == owner.id)
  admit(edit state, plan.name, owner)
}

// Where a shadow's owner came from. NOTES.md has a rule for each, under "Checkpoints". The last two
// hold the bag that the beams gave its shadow to.
type Provenance = in_place | turned_up | from_elsewhere | renumbered(read Bag) | exchanged(read Bag)

fn provenance_of(state: State, owner: Located, taker: Bag?) -> Provenance {
  match taker {
    none => if is_missing(state, owner) { :turned_up } else { :from_elsewhere }
    some(other) if other.id == owner.bag.id => :in_place
    some(other) if not would_be_struck_off(other, owner.spot) => :exchanged(other)

    // A stranger that entered before the owner went missing needn't be the suitcase that did.
    some(other) if owner.spot is :ended(loss) and other.entered < loss.finished => :from_elsewhere
    some(other) => :renumbered(other)
  }
}

// What a bag may still be, if it may have been a shadow's owner. Its doubt was really about
// whichever suitcase went by the owner's number, and that needn't be the one that was read.
fn heirs_of(owner: Bag, provenance: Provenance) -> List<Rival> {
  match provenance {
    :in_place | :turned_up => owner.partners()
    :from_elsewhere => [Rival.nameless(owner.length)]
    :renumbered(other) => joint_partners(owner, other)
    :exchanged(other) => [other.as_rival()]
  }
}

// An untagged bag that would take a lost bag's ending is taken to have been that one's suitcase.
fn would_be_struck_off(displaced: Bag, vacated: Spot) -> Bool {
  vacated.is_lost() and displaced.tag is none
}

// Whether the beams are a suitcase short, which a read elsewhere would account for.
fn is_missing(state: State, located: Located) -> Bool {
  :riding(name) = located.spot else return located.spot.is_lost()
  id = located.bag.id
  state.belts.read(
    name,
    belt => belt.bags.any(it => it.is_unseen and (it.id == id or it.has_rival(id))),
  ) == true
}

// The partners of two bags that were one suitcase.
fn joint_partners(one: Bag, other: Bag) -> List<Rival> {
  (one.partners() + other.partners()).filter(it => it.id() != one.id and it.id() != other.id)
}

// Puts the bag `id` in the spot that a shadow's owner has left, which is none if the owner is new.
// Returns whether it was the owner's own suitcase, and has been struck off instead.
fn displace(
  edit state: State,
  plan: BeltPlan,
  beam: BeamPlan,
  clearing: Clearing,
  id: Int,
  owner: Bag,
  vacated: Spot?,
) -> Bool {
  claim state.balances(old state)

  var bag = state.belt_to_edit(plan.name).unmatch(beam, clearing, id)
  if bag.tag is not none and not bag.is_uncertain() {
    record(edit state, :misnamed, beam.name, [bag.label()], clearing.time)
  }

  bag.doubt([unknown_rival] + owner.partners().filter(it => it.id() != id))
  prove (old state).has_placed([bag], state)
  match vacated {
    none => admit(edit state, plan.name, clearing.waiting(bag))
    some(spot) if would_be_struck_off(bag, spot) => {
      state.finish(bag, :struck_off, beam.name, clearing.time)
      return true
    }
    some(spot) => take_place(edit state, bag, owner, spot)
  }

  false
}

fn take_place(edit state: State, take bag: Bag, owner: Bag, spot: Spot) {
  claim state.has_placed([bag], old state)

  if spot is :riding(name) { state.belt_to_edit(name).substitute(bag, owner.id) }
  prove state.balances(old state)
  state.put(bag.instead_of(owner), spot)
}

// The beams may have just put a tag's bag in another shadow, whose own tags are yet to take effect.
fn leave_shadows(edit state: State, moved: Located?) {
  claim state.balances(old state)

  if moved is some(it) and it.spot is :riding(name) {
    state.belt_to_edit(name).forget_matches(it.bag.id)
  }
}

// Adds each tag's bag to those that the beams put in a shadow. One that has ridden on from it stays
// where it is, or a stop would count it twice.
fn share(
  edit state: State,
  plan: BeltPlan,
  beam: BeamPlan,
  check: Check,
  take candidates: List<Located>,
) {
  claim state.balances(old state)
  claim doubts_all(state, plan, check)

  (inside, time) = (check.inside.map(it => it.id), check.clearing.time)
  var unnamed = candidates, joining = List<Bag>()
  is_guess = unnamed.count(it => it.bag.tag is none) > 1
  for tag_read in check.tags {
    invariant (old state).has_placed(joining, state)

    if check.gone.any(it => it.tag == tag_read.tag) { continue }
    meant = meant_by(state, tag_read.tag, unnamed)
    unnamed.retain(it => it.bag.id != meant?.bag.id)
    var bag = fetch(edit state, tag_read, meant, time)

    // If it may have taken another's tag, its length can't say which it is.
    if is_guess and meant is some(it) and it.bag.tag is none { bag.doubt([unknown_rival]) }
    has_passed = inside.has(bag.id) and bag.passed >= beam.at_mm and not bag.is_sought()
    if meant is some(it) and (has_passed or check.has_gone(bag.id)) and not it.spot.is_lost() {
      state.put(bag, it.spot)
    } else if inside.has(bag.id) and not bag.is_sought() {
      joining.push(bag)
    } else {
      leave_shadows(edit state, meant)
      if not inside.has(bag.id) { strand(edit state, plan, beam, check.clearing.shadow, meant) }
      joining.push(Bag { ..bag, estimate: Estimate.exact(tag_read.net_travel, beam.at_mm) })
    }
  }

  is_alone = check.is_whole and Set.of(inside + joining.map(it => it.id)).size == 1
  doubted = state.belt_to_edit(plan.name).share(beam, check.clearing.shadow, inside, joining)
  record(edit state, if is_alone { :stretched } else { :bunched }, beam.name, doubted, time)
}

// A bag that a tag brings to a shared shadow from far away may leave a suitcase behind. Its rivals
// may be that one, wherever the bag is read next.
fn strand(edit state: State, plan: BeltPlan, beam: BeamPlan, shadow: Shadow, moved: Located?) {
  claim state.balances(old state)

  Located { bag, spot } = moved else return
  was_due = spot == :riding(plan.name) and bag.may_be_in(shadow, beam.at_mm, grace_mm)
  if not was_due and not spot.is_lost() {
    _ = rule_out(edit state, bag.id, [Rival.nameless(bag.length)])
  }
}

// Each bag that may have been the bag `id` may now be any of the `heirs` instead. Returns those
// that this makes certain.
fn rule_out(edit state: State, id: Int, heirs: [Rival]) -> List<Label> {
  claim state.balances(old state)

  var separated = List<Label>()
  for name in state.belts_where(it => it.has_rival(id)) {
    separated.append(state.belt_to_edit(name).rule_out(id, heirs))
  }

  separated
}

fn record(edit state: State, kind: Kind, place: Str, take bags: List<Label>, time: Time) {
  state.incidents.record(Incident { time, kind, place, bags })
}
