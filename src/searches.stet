// The steps of seeking a bag both ways that involve two belts. The bag is only ever on one of them.
part of tracking

fn move_diverter(edit state: State, plan: BeltPlan, name: Str, is_diverting: Bool) {
  claim state.balances(old state)

  if not state.belt_to_edit(plan.name).set_diverter(name, is_diverting) { return }
  diverter = plan.diverters.first_where(it => it.name == name) else panic("the parser checked it")
  travel = state.belt_to_edit(plan.name).travel()
  for join in plan.joins() {
    invariant state.balances(old state)

    while recall(edit state, plan, diverter, join.belt, travel) {
      invariant state.balances(old state)
    }
  }

  state.belt_to_edit(plan.name).reopen(plan, diverter)
}

// Returns false if the belt `from` has no more bags that the diverter could still take.
fn recall(
  edit state: State,
  plan: BeltPlan,
  diverter: DiverterPlan,
  from: Text,
  travel: Int,
) -> Bool {
  claim state.balances(old state)

  bag = state.belt_to_edit(from).recall(from, plan, diverter, travel) else return false
  prove (old state).has_placed([bag], state)
  admit(edit state, plan.name, bag)
  true
}

fn admit(edit state: State, belt: Str, take bag: Bag) {
  claim state.has_placed([bag], old state)
  claim state.belts.row(belt) is some(after) and after.bags.has(bag)

  state.belt_to_edit(belt).admit(bag)
}

fn follow_ways(edit state: State, plant: Layout, from: Str) {
  claim state.balances(old state)

  for name in state.belt_to_edit(from).branches() {
    invariant state.balances(old state)

    follow_ways_onto(edit state, from, name, plant.belts.get(name))
  }
}

fn follow_ways_onto(edit state: State, from: Str, name: Text, plan: BeltPlan?) {
  claim state.balances(old state)

  ahead = state.belt(name)
  state.belt_to_edit(from).follow_ways(name, plan, ahead)
}

fn end_searches(edit state: State, plant: Layout, plan: BeltPlan) {
  claim state.balances(old state)

  follow_ways(edit state, plant, plan.name)
  for (id, way) in state.belt_to_edit(plan.name).end_searches(plan) {
    if plant.belts.has(way.belt) { _ = send_along(edit state, plan.name, id, way) }
  }
}

// Moves a bag to the belt that a way leads onto, and returns it as it was.
fn send_along(edit state: State, from: Str, id: Int, way: Way) -> Bag {
  claim state.balances(old state)

  bag = state.belt_to_edit(from).lift(id)
  prove (old state).has_placed([bag], state)
  admit(edit state, way.belt, bag.on(way))
  bag
}

// The feeders of a beam that seek some of their bags on its belt.
fn seekers(state: State, plant: Layout, plan: BeltPlan, beam: BeamPlan) -> List<Text> {
  feeders = plant.feeders.get(beam.name) else return []
  feeders.filter(name => state.belts.read(name, it => it.branches().has(plan.name)) == true).keys()
}

// A bag of the belt `from`, as it was there, that has been put on another to be matched.
data Loan { from: Text, home: Bag, way: Way }

fn borrow_sought(
  edit state: State,
  plant: Layout,
  plan: BeltPlan,
  beam: BeamPlan,
  shadow: Shadow,
) -> List<Loan> {
  claim state.balances(old state)

  var loans = List<Loan>()
  for from in seekers(state, plant, plan, beam) {
    follow_ways(edit state, plant, from)
    for (id, way) in state.belt(from).sought_in(plan, beam, shadow) {
      loans.push(Loan { from, home: send_along(edit state, from, id, way), way })
    }
  }

  loans
}

fn give_back(edit state: State, loan: Loan) {
  claim state.balances(old state)

  bag = state.belt_to_edit(loan.way.belt).give_back(loan.home, loan.way) else return
  prove (old state).has_placed([bag], state)
  admit(edit state, loan.from, bag)
}

// Returns the bags that are made uncertain, since they're sought on a belt that's recounted.
fn doubt_sought(edit state: State, plant: Layout, plan: BeltPlan) -> List<Label> {
  claim state.balances(old state)

  var doubted = List<Label>()
  for name in plan.beams.flat_map(beam => seekers(state, plant, plan, beam)) {
    invariant state.balances(old state)

    doubted.append(state.belt_to_edit(name).lose_bearings_on(plan.name))
  }

  doubted
}
