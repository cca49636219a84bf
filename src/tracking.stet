// Applies a report to the state. Nothing here waits or reads a clock.
import ./bag { Bag, Label, Shadow }
import ./belt { Departure, Rider }
import ./inbox { Progress }
import ./incidents { Incident, Kind }
import ./jams { Alarm }
import ./layout { BeamPlan, BeltPlan, Layout }
import ./odometer { Time }
import ./report { Change, Report }
import ./state { State }

// Does nothing unless this is the controller's next report. It may not be, after a save that seemed
// to fail but didn't.
pub fn apply(edit state: State, plant: Layout, report: Report) {
  last = state.controllers.get(report.controller)
  if not inbox.is_next(report, last) { return }
  time = report.time
  state.controllers.put(report.controller, Progress {
    run: report.run,
    number: report.number,
    time,
  })

  if last is some(earlier) and earlier.run != report.run {
    for name, plan in plant.belts {
      if plan.controller == report.controller { restart_count(edit state, name, time) }
    }
  }

  // Every belt moves first, since a beam may be reporting a bag that has just crossed to its belt.
  for part in report.belts {
    plan = plant.plan(part.belt)
    if state.belt_to_edit(part.belt).odometer.is_jump(part.count, plan.um_per_count) {
      restart_count(edit state, part.belt, time)
    }

    departures = state.belt_to_edit(part.belt).advance(plan, part.count, time)
    send_on(edit state, plant, part.belt, departures, time)
  }

  for part in report.belts {
    plan = plant.plan(part.belt)
    send_on(edit state, plant, part.belt, state.belt_to_edit(part.belt).land_arrivals(plan), time)
    follow_feeders(edit state, plan)
    for change in part.changes { apply_change(edit state, plant, plan, change, time) }

    send_on(edit state, plant, part.belt, state.belt_to_edit(part.belt).shed_excess(plan), time)
    watch_for_jams(edit state, plant, plan, time)
  }
}

// Settles what was saved under an earlier layout, for belts and beams that have since gone.
pub fn adopt_layout(edit state: State, plant: Layout, time: Time) {
  for name in state.belts.all().keys() {
    if plant.belts.has(name) { continue }
    for each in state.belt(name).all_bags() { state.finish(each, :lost(:belt_removed), name, time) }
    state.belts.remove(name)
  }

  for beam in state.jams.beams() {
    if plant.belts.all((_, plan) => plan.beam(beam) is none) { state.jams.release(beam, time) }
  }
}

fn restart_count(edit state: State, belt: Str, time: Time) {
  bags = state.belt_to_edit(belt).restart_count()
  state.incidents.record(Incident { time, kind: :recounted, place: belt, bags })
}

// Passes each bag that has left the belt `from` to its next belt, or else ends its journey.
fn send_on(
  edit state: State,
  plant: Layout,
  from: Str,
  take departures: List<Departure>,
  time: Time,
) {
  var hidden = List<(Bag, Text)>()
  for Departure { bag, fate } in take departures {
    match take fate {
      :lost(:overdue, place) if bag.may_be_hidden() => hidden.push((bag, place))
      :delivered => state.finish(bag, :delivered, from, time)
      :lost(loss, place) => state.finish(bag, :lost(loss), place, time)
      :crossed(name, arrival) => {
        edit next = state.belt_to_edit(name)
        next.receive(arrival)
        for excess in next.shed_excess(plant.plan(name)) {
          state.finish(excess.bag, :lost(:no_room), name, time)
        }
      }
    }
  }

  // These come last, since their hosts may have just left too.
  for (bag, place) in hidden {
    if not join_host(edit state, bag, time) { state.finish(bag, :lost(:overdue), place, time) }
  }
}

// A bag that seemed to be hidden beside another may have waited on a stopped feeder instead. If it
// hasn't come since the restart, it was hidden after all. Returns false if its host has been lost.
fn join_host(edit state: State, bag: Bag, time: Time) -> Bool {
  // It's only delivered without a shadow of its own as uncertain.
  proved require bag.is_uncertain()

  host = bag.host else return false
  if state.exit_of(host) is some(exit) {
    state.finish(bag, :delivered, exit, time)
    return true
  }

  for name in state.belts.all().keys() {
    if state.belts.read(name, belt => belt.all_bags().any(it => it.id == host)) == true {
      state.belt_to_edit(name).put_beside(bag, host)
      return true
    }
  }

  false
}

fn follow_feeders(edit state: State, plan: BeltPlan) {
  for name in state.belt_to_edit(plan.name).feeders() {
    match state.belts.read(name, feeder => feeder.odometer) {
      some(behind) => state.belt_to_edit(plan.name).follow_feeder(plan, name, behind)
      none => state.belt_to_edit(plan.name).forget_feeder(name)
    }
  }
}

fn apply_change(edit state: State, plant: Layout, plan: BeltPlan, change: Change, time: Time) {
  match change {
    :divert(name) => state.belt_to_edit(plan.name).set_diverter(name, true)
    :straight(name) => state.belt_to_edit(plan.name).set_diverter(name, false)
    :blocked(name) => state.belt_to_edit(plan.name).block(beam_of(plan, name))
    :clear(name) => end_shadow(edit state, plant, plan, beam_of(plan, name), time)
    :tag(name, tag) => {
      id = state.next_bag_id()
      if state.belt_to_edit(plan.name).read_tag(beam_of(plan, name), tag, id, time) {
        state.count_entry()
      }
    }
  }
}

fn end_shadow(edit state: State, plant: Layout, plan: BeltPlan, beam: BeamPlan, time: Time) {
  shadow = state.belt_to_edit(plan.name).clear(beam) else return
  fetch_riders(edit state, plant, plan, beam, shadow, time)
  id = state.next_bag_id()
  edit belt = state.belt_to_edit(plan.name)
  before = belt.uncertain_bags()
  found = belt.match_shadow(plan, beam, shadow)
  after = belt.uncertain_bags()

  place = beam.name
  kind: Kind = match found {
    :several => :bunched
    :late => :late
    :one => :stretched
    :nobody => {
      belt.add_stranger(beam, shadow, id, time)
      state.count_entry()
      bags: List<Label> = [Label { id, tag: none }]
      origin: Kind = if beam.reader { :unread } else { :appeared }
      return state.incidents.record(Incident { time, kind: origin, place, bags })
    }
  }

  doubted = after.filter(it => not before.has(it))
  separated = before.filter(it => not after.has(it))
  state.incidents.record(Incident { time, kind, place, bags: doubted })
  state.incidents.record(Incident { time, kind: :separated, place, bags: separated })
}

// Takes over the bags that a shadow shows to have ridden on from a feeder, so that they can match
// it.
fn fetch_riders(
  edit state: State,
  plant: Layout,
  plan: BeltPlan,
  beam: BeamPlan,
  shadow: Shadow,
  time: Time,
) {
  feeders = plant.feeders.get(beam.name) else return
  belt = state.belt(plan.name)
  var riders = List<Rider>()
  for name in feeders {
    // A jam's bags are likelier to be stuck, so they're only wanted for a stray shadow.
    is_jammed = plant.plan(name).beams.any(it => state.jams.has_beam(it.name))
    if is_jammed and belt.explains(plan, beam, shadow) { continue }
    riders.append(state.belt(name).riders(plant.plan(name), plan.name, belt.odometer))
  }

  if riders.is_empty() { return }
  for chosen in belt.choose_riders(plan, beam, shadow, riders) {
    edit feeder = state.belt_to_edit(chosen.from)
    before = feeder.uncertain_bags()
    bag = feeder.release(plant.plan(chosen.from), chosen)
    var doubted = feeder.uncertain_bags()
    if bag.is_uncertain() { doubted.insert(0, bag.label()) }
    doubted.retain(it => not before.has(it))
    state.incidents.record(Incident { time, kind: :bunched, place: bag.last_beam, bags: doubted })
    state.belt_to_edit(plan.name).admit(bag)
  }
}

fn watch_for_jams(edit state: State, plant: Layout, plan: BeltPlan, time: Time) {
  for beam in plan.beams {
    match state.belt_to_edit(plan.name).symptom(beam) {
      none => state.jams.release(beam.name, time)
      some(symptom) => if not state.jams.has_beam(beam.name) {
        leads_to = plant.beams_after(plan, beam.at_mm)
        state.jams.raise(Alarm { beam: beam.name, symptom, leads_to }, time)
      }
    }
  }
}

fn beam_of(plan: BeltPlan, name: Str) -> read BeamPlan {
  from plan

  plan.beam(name) else panic("the parser checked the beam")
}
