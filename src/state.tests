import ./simulator { Airport }

// The bags #1 and #2 have been delivered, #3 is on east and #4 is on west.
fn sample_state() -> State {
  var airport = Airport()
  for tag in ["a", "b"] {
    airport.put(tag, 700)
    airport.run(2s)
  }

  airport.run(25s)
  airport.put("c", 700)
  airport.put("d", 700, "west")
  airport.run(2s)
  airport.state
}

test "the oldest journeys are forgotten, and stay in the totals" {
  var state = sample_state()
  state.forget_old_journeys(2)
  expect state.exit_of(1) == "main"
  state.forget_old_journeys(1)
  expect state.exit_of(1) is none and state.exit_of(2) == "main"
  expect state.totals.delivered == 2
}

test "a journey that an earlier release saved is as certain as it was, with any rivals it kept" {
  certain = JourneyV1 {
    tag: "a",
    entered: 0,
    finished: 1,
    outcome: each(Outcome.delivered, Outcome.lost(:overdue)),
    is_uncertain: false,
    place: "main",
    last_beam: "main-3",
  }

  kept: List<Rival> = [Rival.numbered(2, unknown_length)]
  expect not certain.upgraded().is_uncertain()
  expect JourneyV1 { ..certain, is_uncertain: true }.upgraded().rivals == [forgotten_rival]
  expect JourneyV1 { ..certain, is_uncertain: true, rivals: kept }.upgraded().rivals == kept
}

// ## The rules on each save

// Returns the name of the first rule that an edit breaks.
fn broken_rule(make_edit: fn(edit State)) -> Text? {
  before = sample_state()
  var after = copy before, tx = saved_state.fake_tx("", Moment.epoch())
  make_edit(edit after)
  saved_state.run_rules(before, after, edit tx)
  tx.broken_rule.map(it => Text(it.text()))
}

// Takes the only bag off a belt, and leaves no record of it.
fn State.lift(edit self, belt: Str) -> Bag {
  bag = copy @belt(belt).bags[0]
  @belts.remove(belt)
  bag
}

// Moves #3 to main, where it has this number.
fn State.move_as(edit self, id: Int) {
  bag = @lift("east")
  @belt_to_edit("main").admit(Bag { ..bag, id })
}

test "a bag may move to another belt, finish or enter, and its journey may be forgotten" {
  expect broken_rule(state => state.move_as(3)) is none
  expect broken_rule(state => {
    bag = state.lift("east")
    state.finish(bag, :delivered, "main", 0)
  }) is none

  expect broken_rule(state => state.forget_old_journeys(0)) is none
  expect broken_rule(state => {
    bag = Bag { ..state.belt("east").bags[0], id: state.next_bag_id() }
    state.belt_to_edit("main").admit(bag)
    state.count_entry()
  }) is none
}

// Takes back the delivery of #1, as a checkpoint would if it were uncertain.
fn State.revive(edit self) -> Bag {
  journey = @journeys.get(1) else panic("it was delivered")
  uncertain = Journey { ..journey, rivals: [forgotten_rival] }
  @withdraw(reopened(1, uncertain) else panic("it's uncertain"))
}

test "a bag may come back from its ending, but only once and under its own number" {
  expect broken_rule(state => {
    bag = state.revive()
    state.put(bag, :riding("main"))
  }) is none

  expect broken_rule(state => { _ = state.revive() }) is not none
  expect broken_rule(state => {
    bag = state.revive()
    state.put(Bag { ..bag, id: 2 }, :riding("main"))
  }) == "no bag is dropped, doubled or exchanged"

  expect broken_rule(state => {
    (bag, _) = (state.revive(), state.lift("east"))
    for belt in ["main", "spur"] { state.put(bag, :riding(belt)) }
  }) == "no bag is dropped, doubled or exchanged"
}

test "a bag can't vanish, or be counted twice" {
  rule = "every bag is in transit, delivered or lost"
  expect broken_rule(state => { _ = state.lift("east") }) == rule
  expect broken_rule(state => state.count_entry()) == rule
  expect broken_rule(state => state.finish(state.belt("east").bags[0], :delivered, "main", 0))
    == rule
}

// The counts add up in each of these.
test "one bag can't stand in for another" {
  rule = "no bag is dropped, doubled or exchanged"
  for id in [1, 4, 5] { expect broken_rule(state => state.move_as(id)) == rule }
  expect broken_rule(state => {
    _ = state.lift("east")
    state.finish(state.belt("west").bags[0], :lost(:overdue), "west-2", 0)
  }) == rule
}

test "a controller's reports can go on, but can't be taken back" {
  rule = "a controller's reports are never taken back"
  expect broken_rule(state => state.controllers.put("plc-1", Progress {
    run: 2,
    number: 1,
    time: 0,
  })) is none

  expect broken_rule(state => state.controllers.put("plc-1", Progress {
    run: 1,
    number: 1,
    time: 0,
  })) == rule

  expect broken_rule(state => state.controllers.remove("plc-1")) == rule
}

// ## Shifts

// A slow model of a shift's counts, which goes by the times at which journeys ended. It needs every
// journey to have been kept, and the reports' times to be in order.
pub fn counts_since(state: State, handover: Time) -> Text {
  moving = state.belts.all().values().flat_map(belt => belt.all_bags())
  ended = state.journeys.all().values().filter(it => it.finished > handover)
  delivered = ended.filter(it => it.outcome is :delivered)
  lost = ended.count(it => it.outcome is :lost(_))
  "entered={moving.size + delivered.size + lost} in_transit={moving.size}"
    + " delivered={delivered.size} lost={lost}"
    + " uncertain_in_transit={moving.count(it => it.is_uncertain())}"
    + " uncertain_delivered={delivered.count(it => it.is_uncertain())}"
}

test "a shift's counts outlast its journeys" {
  var state = sample_state()
  state.start_shift()
  bag = state.lift("east")
  state.finish(bag, :lost(:overdue), "east-2", 0)
  state.forget_old_journeys(0)
  expect state.shift_totals() == Totals { entered: 2, lost: 1 }
}
