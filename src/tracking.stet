// Applies a report to the state. Nothing here waits or reads a clock.
part checkpoints, searches

import ./bag { Bag, copies, Estimate, grace_mm, Label, Shadow, unknown_length, Way }
import ./beams { Clearing, TagRead }
import ./belt { Check, Departure, Rider }
import ./crossing { Crossing }
import ./inbox { Progress }
import ./incidents { Incident, Kind }
import ./jams { Alarm }
import ./layout { BeamPlan, BeltPlan, DiverterPlan, Layout }
import ./odometer { Time }
import ./report { BeltReport, Change, Report }
import ./rival { Rival, unknown_rival }
import ./state { Located, Spot, State }

// Does nothing unless this is the controller's next report. It may not be, after a save that seemed
// to fail but didn't.
pub fn apply(edit state: State, plant: Layout, report: Report) {
  // No bag is dropped, doubled or exchanged for another, on its way between belts or as it ends.
  claim state.balances(old state)

  // A report that's repeated, or has overtaken another, changes nothing. The next one is noted as
  // applied, so it's a repeat from then on.
  claim if is_due(report, (old state).controllers.row(report.controller)) {
    state.controllers.row(report.controller) is some(now)
      and now.run == report.run
      and now.number == report.number
  } else {
    identical(state, old state)
  }

  last = state.controllers.get(report.controller)
  if not inbox.is_next(report, last) { return }
  time = report.time
  state.controllers.put(report.controller, Progress {
    run: report.run,
    number: report.number,
    time,
  })

  if last is some(earlier) and earlier.run != report.run {
    for _, plan in plant.belts {
      if plan.controller == report.controller { restart_count(edit state, plant, plan, time) }
    }
  }

  // Every belt moves first, since a beam may be reporting a bag that has just crossed to its belt.
  for part in report.belts { move_belt(edit state, plant, part, time) }

  for part in report.belts { apply_changes(edit state, plant, part, time) }
}

// Each run is higher than the last, and numbers its reports from 1.
spec fn is_due(report: Report, progress: Progress?) -> Bool {
  (run, number) = (progress?.run else 0, progress?.number else 0)
  report.run >= run and report.number == if report.run == run { number + 1 } else { 1 }
}

fn move_belt(edit state: State, plant: Layout, part: BeltReport, time: Time) {
  claim state.balances(old state)

  plan = plant.plan(part.belt)
  if state.belt_to_edit(part.belt).odometer.is_jump(part.count, plan.um_per_count) {
    restart_count(edit state, plant, plan, time)
  }

  edit belt = state.belt_to_edit(part.belt)
  (stood_at, travel) = (belt.odometer.net_travel(), belt.travel())
  departures = belt.advance(plan, part.count, time)
  if stood_at < travel { belt.retrace(plan, stood_at, time) }
  send_on(edit state, plant, part.belt, departures, time)
}

fn apply_changes(edit state: State, plant: Layout, part: BeltReport, time: Time) {
  claim state.balances(old state)

  plan = plant.plan(part.belt)
  send_on(edit state, plant, part.belt, state.belt_to_edit(part.belt).land_arrivals(plan), time)
  prove state.balances(old state)
  follow_feeders(edit state, plan)
  settle_shadows(edit state, plan, is_forced: false)
  for change in part.changes {
    invariant state.balances(old state)

    apply_change(edit state, plant, plan, change, time)
  }

  end_searches(edit state, plant, plan)
  shed_excess(edit state, plant, plan, time)
  watch_for_jams(edit state, plant, plan, time)
}

fn shed_excess(edit state: State, plant: Layout, plan: BeltPlan, time: Time) {
  claim state.balances(old state)

  send_on(edit state, plant, plan.name, state.belt_to_edit(plan.name).shed_excess(plan), time)
}

// Settles what was saved under an earlier layout, for belts and beams that have since gone.
pub fn adopt_layout(edit state: State, plant: Layout, time: Time) {
  claim state.balances(old state)

  for name in state.belts.all().keys() {
    if not plant.belts.has(name) { remove_belt(edit state, name, time) }
  }

  for beam in state.jams.beams() {
    if plant.belts.all((_, plan) => plan.beam(beam) is none) { state.jams.release(beam, time) }
  }
}

fn remove_belt(edit state: State, name: Str, time: Time) {
  claim state.balances(old state)

  bags = state.belt(name).all_bags()
  for done, each in bags {
    invariant state.has_placed(bags[..done], old state) and identical(state.belts, old state.belts)

    state.finish(each, :lost(:belt_removed), name, time)
  }

  state.belts.remove(name)
}

fn restart_count(edit state: State, plant: Layout, plan: BeltPlan, time: Time) {
  claim state.balances(old state)

  settle_shadows(edit state, plan, is_forced: true)
  var bags = state.belt_to_edit(plan.name).restart_count()
  prove state.balances(old state)
  bags.append(doubt_sought(edit state, plant, plan))
  state.incidents.record(Incident { time, kind: :recounted, place: plan.name, bags })
}

// Passes each bag that has left the belt `from` to its next belt, or else ends its journey.
fn send_on(
  edit state: State,
  plant: Layout,
  from: Str,
  take departures: List<Departure>,
  time: Time,
) {
  proved require departures.all(it => it.is_one_bag() and it.has_waited())
  claim state.has_placed(departures.map(it => it.bag), old state)

  var hidden = List<(Bag, Text)>()
  spec given = departures
  spec var placed = List<Bag>()
  for done, Departure { bag, fate } in take departures {
    invariant hidden.all(it => it.0.is_uncertain() and it.0.feeder is none)
      and placed.size + hidden.size == done
    invariant state.has_placed(placed, old state)
    invariant every id: Int {
      copies(placed, id) + hidden.count(it => it.0.id == id)
        == given[..done].count(it => it.bag.id == id)
    }

    spec placed = if fate is :lost(:overdue, _) and bag.may_be_hidden() {
      placed
    } else {
      placed + [bag]
    }

    match take fate {
      :lost(:overdue, place) if bag.may_be_hidden() => hidden.push((bag, place))
      :delivered => state.finish(bag, :delivered, from, time)
      :lost(loss, place) => state.finish(bag, :lost(loss), place, time)
      :crossed(name, arrival) => hand_over(edit state, plant.plan(name), arrival, time)
    }
  }

  // These come last, since their hosts may have just left too.
  for done, (bag, place) in hidden {
    invariant state.has_placed(placed + hidden[..done].map(it => it.0), old state)

    if not join_host(edit state, bag, time) { state.finish(bag, :lost(:overdue), place, time) }
  }
}

fn hand_over(edit state: State, plan: BeltPlan, take arrival: Crossing, time: Time) {
  claim state.has_placed([arrival.bag], old state)

  edit next = state.belt_to_edit(plan.name)
  next.receive(arrival)
  excess = next.shed_excess(plan)
  spec shed = state
  for done, gone in excess {
    invariant state.has_placed(excess[..done].map(it => it.bag), shed)

    state.finish(gone.bag, :lost(:no_room), plan.name, time)
  }
}

// A bag that seemed to be hidden beside another may have waited on a stopped feeder instead. If it
// hasn't come since the restart, it was hidden after all. Returns false if its host has been lost.
fn join_host(edit state: State, bag: Bag, time: Time) -> Bool {
  // It's only delivered without a shadow of its own as uncertain.
  proved require bag.is_uncertain()
  claim if result { state.has_placed([bag], old state) } else { identical(state, old state) }

  host = bag.host else return false
  if state.exit_of(host) is some(exit) {
    state.finish(bag, :delivered, exit, time)
    return true
  }

  for name in state.belts.all().keys() {
    if state.belts.read(name, belt => belt.all_bags().any(it => it.id == host)) == true {
      state.belt_to_edit(name).put_beside(bag, host)
      return true
    }
  }

  false
}

// Whether each of a belt's bags keeps its mark, unless that feeder has run far enough or is gone.
spec fn waits_for_feeders(earlier: State, later: State, name: Text) -> Bool {
  before = earlier.belts.row(name) else return true
  later.belts.row(name) is some(after)
    and after.bags.size == before.bags.size
    and every i, bag in before.bags {
      if bag.feeder is some(mark)
          and earlier.belts.row(mark.belt) is some(behind)
          and behind.travel() <= mark.clears_at {
        after.bags[i].keeps_mark_of(bag)
      }
    }
}

fn follow_feeders(edit state: State, plan: BeltPlan) {
  claim state.balances(old state)
  claim waits_for_feeders(old state, state, plan.name)

  for name in state.belt_to_edit(plan.name).feeders() {
    invariant state.balances(old state)
    invariant waits_for_feeders(old state, state, plan.name)
    invariant state.belts.differs_only_at(old state.belts, plan.name)
    invariant if (old state).belts.row(plan.name) is some(before) {
      state.belts.row(plan.name) is some(after) and after.travel() == before.travel()
    }

    follow_feeder(edit state, plan, name)
  }
}

fn follow_feeder(edit state: State, plan: BeltPlan, name: Text) {
  claim state.balances(old state)
  claim waits_for_feeders(old state, state, plan.name)
  claim state.belts.differs_only_at(old state.belts, plan.name)
  claim if (old state).belts.row(plan.name) is some(before) {
    state.belts.row(plan.name) is some(after) and after.travel() == before.travel()
  }

  behind = state.belts.read(name, feeder => feeder.odometer)
  edit belt = state.belt_to_edit(plan.name)
  match behind {
    some(odometer) => belt.follow_feeder(plan, name, odometer)
    none => belt.forget_feeder(name)
  }
}

fn apply_change(edit state: State, plant: Layout, plan: BeltPlan, change: Change, time: Time) {
  claim state.balances(old state)

  match change {
    :divert(name) => move_diverter(edit state, plan, name, true)
    :straight(name) => move_diverter(edit state, plan, name, false)
    :blocked(name) => state.belt_to_edit(plan.name).block(beam_of(plan, name))
    :clear(name) => end_shadow(edit state, plant, plan, beam_of(plan, name), time)
    :tag(name, tag) if beam_of(plan, name).role is :checkpoint =>
      state.belt_to_edit(plan.name).note_tag(beam_of(plan, name), tag, time)
    :tag(name, tag) => {
      id = state.next_bag_id()
      if state.belt_to_edit(plan.name).read_tag(beam_of(plan, name), tag, id, time) {
        state.count_entry()
      }
    }
  }
}

fn end_shadow(edit state: State, plant: Layout, plan: BeltPlan, beam: BeamPlan, time: Time) {
  claim state.balances(old state)

  shadow = state.belt_to_edit(plan.name).clear(beam, time) else return
  prove state.balances(old state)

  // This comes first, since a tag mustn't move a bag that's on loan.
  settle_feeders(edit state, plant, beam)
  loans = borrow_sought(edit state, plant, plan, beam, shadow)
  fetch_riders(edit state, plant, plan, beam, shadow, time)
  state.belt_to_edit(plan.name).match_for_now(plan, beam, shadow, time)
  prove state.balances(old state)
  for loan in loans {
    invariant state.balances(old state)

    give_back(edit state, loan)
  }

  enter_long_stranger(edit state, plan, beam, shadow, time)
}

fn enter_long_stranger(
  edit state: State,
  plan: BeltPlan,
  beam: BeamPlan,
  shadow: Shadow,
  time: Time,
) {
  claim state.balances(old state)

  if not state.belt_to_edit(plan.name).take_long_stranger(plan, beam) { return }
  prove state.balances(old state)
  explain_shadow(edit state, plan, beam, shadow, time)
}

// Does what had to wait until a belt's shadows were final.
fn settle_shadows(edit state: State, plan: BeltPlan, is_forced: Bool) {
  claim state.balances(old state)

  cleared = state.belts.read(plan.name, it => it.cleared_beams(plan)) else []
  for beam in cleared { settle_shadow(edit state, plan, beam, is_forced) }
}

fn settle_shadow(edit state: State, plan: BeltPlan, beam: BeamPlan, is_forced: Bool) {
  claim state.balances(old state)

  edit belt = state.belt_to_edit(plan.name)
  clearing = belt.take_clearing(beam, is_forced) else return
  check = belt.take_check(beam, clearing)
  for incident in clearing.incidents { state.incidents.record(incident) }

  if check is some(tagged) {
    apply_check(edit state, plan, beam, tagged)
  } else if clearing.is_unexplained {
    explain_shadow(edit state, plan, beam, clearing.shadow, clearing.time)
  }
}

// It's a stranger's, unless its bag has just entered at a beam that's a little way back.
fn explain_shadow(edit state: State, plan: BeltPlan, beam: BeamPlan, shadow: Shadow, time: Time) {
  claim state.balances(old state)

  id = state.next_bag_id()
  edit belt = state.belt_to_edit(plan.name)
  if belt.match_and_report(plan, beam, shadow, time) is some(incidents) {
    for incident in incidents { state.incidents.record(incident) }

    return
  }

  belt.add_stranger(beam, shadow, id, time)
  state.count_entry()
  kind: Kind = if beam.role is :entry { :unread } else { :appeared }
  bags: List<Label> = [Label { id, tag: none }]
  state.incidents.record(Incident { time, kind, place: beam.name, bags })
}

// Takes over the bags that a shadow shows to have ridden on from a feeder or a jam, so that they
// can match it.
fn fetch_riders(
  edit state: State,
  plant: Layout,
  plan: BeltPlan,
  beam: BeamPlan,
  shadow: Shadow,
  time: Time,
) {
  claim state.balances(old state)

  for chosen in riders_in(state, plant, plan, beam, shadow) {
    take_over(edit state, plant, plan, chosen, time)
  }
}

fn riders_in(
  state: State,
  plant: Layout,
  plan: BeltPlan,
  beam: BeamPlan,
  shadow: Shadow,
) -> List<Rider> {
  // A jam's bags are likelier to be stuck, so they're only wanted for a stray shadow.
  is_stray = state.belts.read(plan.name, it => it.explains(plan, beam, shadow)) == false
  if not is_stray and not plant.feeders.has(beam.name) { return [] }
  belt = state.belt(plan.name)
  var riders: List<Rider> = if is_stray { belt.getaways(plan, beam) } else { [] }
  for name in plant.feeders.get(beam.name) else Set() {
    is_jammed = plant.plan(name).beams.any(it => state.jams.has_beam(it.name))
    if is_jammed and not is_stray { continue }
    riders.append(state.belt(name).riders(plant.plan(name), plan.name, belt.odometer, is_stray))
  }

  if riders.is_empty() { [] } else { belt.choose_riders(plan, beam, shadow, riders) }
}

// Moves a rider to this belt from its home, which is a feeder, or this very belt for a getaway.
fn take_over(edit state: State, plant: Layout, plan: BeltPlan, rider: Rider, time: Time) {
  claim state.balances(old state)

  edit home = state.belt_to_edit(rider.from)
  before = home.uncertain_bags()
  (home_plan, earlier) = (plant.plan(rider.from), copy home.bags)
  bag = home.release(home_plan, rider)
  home.note_gone(home_plan, earlier, bag)
  var doubted = home.uncertain_bags()
  if bag.is_uncertain() { doubted.insert(0, bag.label()) }
  doubted.retain(it => not before.has(it))
  prove (old state).has_placed([bag], state)
  state.incidents.record(Incident { time, kind: :bunched, place: bag.last_beam, bags: doubted })
  prove (old state).has_placed([bag], state)
  state.belt_to_edit(plan.name).admit(bag)
}

fn watch_for_jams(edit state: State, plant: Layout, plan: BeltPlan, time: Time) {
  claim state.balances(old state)

  for beam in plan.beams {
    edit belt = state.belt_to_edit(plan.name)
    seen = belt.beam(beam)
    match seen.symptom(belt.travel()) {
      none => if not seen.may_still_be_jammed(belt.odometer) { state.jams.release(beam.name, time) }
      some(symptom) => if not state.jams.has_beam(beam.name) {
        leads_to = plant.beams_after(plan, beam.at_mm)
        state.jams.raise(Alarm { beam: beam.name, symptom, leads_to }, time)
      }
    }
  }
}

fn beam_of(plan: BeltPlan, name: Str) -> read BeamPlan {
  from plan

  plan.beam(name) else panic("the parser checked the beam")
}
