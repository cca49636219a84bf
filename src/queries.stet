// The questions that staff can ask, and the rows that answer them.
import ./bag { Bag, Label }
import ./belt { Belt }
import ./incidents { Incident, Tally }
import ./jams { Jam }
import ./layout { BeltPlan, Layout }
import ./odometer { Time }
import ./state { Journey, State, Totals }

// The most rows of history in one answer.
const page_size = 100

pub type Query =
  | counts
  | all_counts
  | belts
  | belt(name: Text)
  | bag(tag: Text)
  | slip
  | jams
  | losses
  | incidents(before: Int)
  | controllers

pub data NoSuchBelt {}

pub fn parse(line: [u8]) -> Query? {
  match (try line.utf8()).words().list() {
    ["counts"] => :counts
    ["counts", "all"] => :all_counts
    ["belts"] => :belts
    ["belt", name] => :belt(name)
    ["bag", tag] => :bag(tag)
    ["slip"] => :slip
    ["jams"] => :jams
    ["losses"] => :losses
    ["incidents"] => :incidents(Int.max_value())
    ["incidents", before] => :incidents(try before.parse_digits(10))
    ["controllers"] => :controllers
    else => none
  }
}

pub fn answer(state: State, plant: Layout, query: Query) -> List<Text> fails NoSuchBelt {
  match query {
    :counts => [counts_row(state, state.shift_totals())]
    :all_counts => [counts_row(state, state.totals)]
    :belts => plant.belts.map((name, _) => belt_row(name, state.belt(name)))
    :belt(name) => {
      plan = plant.belts.get(name) else fail NoSuchBelt {}
      transit_rows(plan, state.belt(name), _ => true)
    }
    :bag(tag) => bag_rows(state, plant, tag)
    :slip => slip_rows(state, plant)
    :jams => state.jams.list(page_size).map(((id, jam)) => jam_row(id, jam))
    :losses => state.incidents.worst_places(page_size).map(tally_row)
    :incidents(before) =>
      state.incidents.latest(before, page_size).map(((n, it)) => incident_row(n, it))
    :controllers => plant.controllers.map((name, _) => controller_row(state, name))
  }
}

// Starts the next shift, and returns the closing row of the one that it ends.
pub fn close_shift(edit state: State) -> Text {
  row = counts_row(state, state.shift_totals())
  state.start_shift()
  row
}

// The bags in transit are counted where they are, and not worked out from the other numbers.
fn counts_row(state: State, totals: Totals) -> Text {
  var in_transit = 0, uncertain = 0
  for row in state.belts.all() {
    belt = row.value()
    in_transit += belt.bag_count()
    uncertain += belt.bags.count(it => it.is_uncertain())
      + belt.arriving.count(it => it.bag.is_uncertain())
  }

  "entered={totals.entered} in_transit={in_transit} delivered={totals.delivered} lost={totals.lost}"
    + " uncertain_in_transit={uncertain} uncertain_delivered={totals.delivered_uncertain}"
}

fn belt_row(name: Str, belt: Belt) -> Text {
  "{name} travel_mm={belt.travel()} bags={belt.bag_count()}"
}

fn bag_rows(state: State, plant: Layout, tag: Str) -> List<Text> {
  var rows = List<Text>()
  for row in state.belts.all() {
    rows.append(transit_rows(plant.plan(row.key()), row.value(), it => it.tag == tag))
  }

  finished = state.journeys_of(tag, page_size).map(((id, journey)) => journey_row(id, journey))
  copy (rows + finished).first_items(page_size)
}

// The bag that's furthest along comes first.
fn transit_rows(plan: BeltPlan, belt: Belt, is_wanted: fn(Bag) -> Bool) -> List<Text> {
  riding = belt.bags.filter(is_wanted).sorted_by(it => it.estimate.offset).map(it => {
    // One that's sought both ways stays listed here for as long as a branch stands.
    carried = belt.travel() - it.estimate.offset
    position = if it.is_sought() { min(carried, plan.length_mm) } else { carried }
    next = match plan.waypoint_after(it.passed) {
      :beam(beam) => " next={beam.name} due_in_mm={beam.at_mm - position}"
      :diverter(diverter) => " next={diverter.name}"
      :end => " next=end"
    }

    ways = it.ways.filter(way => not way.is_missed).map(way => way.belt)
    others = if ways.is_empty() { "" } else { " also_sought_on={ways.join(",")}" }
    "{transit_row(plan, it)} nose_mm={position}{next}{others}"
  })

  arriving = belt.arriving.filter(it => is_wanted(it.bag))
  riding + arriving.map(it => "{transit_row(plan, it.bag)} arriving")
}

fn transit_row(plan: BeltPlan, bag: Bag) -> Text {
  length = if bag.length.is_measured { "{bag.length.mm}" } else { "?" }
  "{bag.label().text()} {certainty(bag.is_uncertain())} in_transit belt={plan.name}"
    + " length_mm={length} last_beam={bag.last_beam}"
}

fn journey_row(id: Int, journey: Journey) -> Text {
  outcome = match journey.outcome {
    :delivered => "delivered"
    :lost(loss) => "lost why={loss.name}"
    :struck_off => panic("it has no tag to be asked for by")
  }

  "{Label { id, tag: journey.tag }.text()} {certainty(journey.is_uncertain())} {outcome}"
    + " place={journey.place} last_beam={journey.last_beam}"
    + " entered={date(journey.entered)} at={date(journey.finished)}"
}

// The worst stretch comes first, and the belts with no measured stretch come last.
fn slip_rows(state: State, plant: Layout) -> List<Text> {
  var measured = List<(Int, Text)>(), unmeasured = List<Text>()
  for name, plan in plant.belts {
    belt = state.belt(name)
    rows_before = measured.size
    for index in 1..plan.beams.size {
      (from, to) = (plan.beams[index - 1].name, plan.beams[index].name)
      (word, permille) = match belt.beams.get(to).gauge.verdict() {
        :unmeasured => continue
        :sound(amount) => ("sound", amount)
        :slipping(amount) => ("slipping", amount)
      }

      percent = (F64(permille) / 10.0).to_fixed(1)
      measured.push((permille, "{name} {word} from={from} to={to} percent={percent}"))
    }

    if measured.size == rows_before { unmeasured.push("{name} unmeasured") }
  }

  measured.sorted_by(it => -it.0).map(it => it.1) + unmeasured
}

fn jam_row(id: Int, jam: Jam) -> Text {
  status = if jam.ended is none { "current" } else { "ended" }
  var row = "{id} {status} {jam.origin.symptom.name} place={jam.origin.beam}"
  if not jam.spread.is_empty() { row.add(" spread={jam.spread.join(",")}") }
  row.add(" began={date(jam.began)}")
  if jam.ended is some(time) { row.add(" ended={date(time)}") }
  row
}

fn tally_row(tally: Tally) -> Text {
  "{tally.kind.name} {location(tally.place, tally.after)} bags={tally.bags}"
    + " latest={date(tally.latest)}"
}

fn incident_row(number: Int, incident: Incident) -> Text {
  bags = incident.bags.map(label => label.text()).join(",")
  "{number} {incident.kind.name} {location(incident.place, incident.after)} bags={bags}"
    + " at={date(incident.time)}"
}

fn controller_row(state: State, name: Str) -> Text {
  last = state.controllers.get(name) else return "{name} never_heard"
  "{name} run={last.run} report={last.number} at={date(last.time)}"
}

fn location(place: Str, after: Text?) -> Text {
  if after is some(beam) { "place={place} last_beam={beam}" } else { "place={place}" }
}

fn certainty(is_uncertain: Bool) -> Str {
  if is_uncertain { "uncertain" } else { "certain" }
}

fn date(time: Time) -> Moment { Moment.from_ms(time) }
