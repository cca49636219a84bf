// The steps of seeking a bag both ways that involve two belts. The bag is only ever on one of them.
part of tracking

fn move_diverter(edit state: State, plan: BeltPlan, name: Str, is_diverting: Bool) {
  claim state.balances(old state)

  if not state.belt_to_edit(plan.name).set_diverter(name, is_diverting) { return }
  diverter = plan.diverters.first_where(it => it.name == name) else panic("the parser checked it")
  travel = state.belt_to_edit(plan.name).travel()
  for join in plan.joins() {
    while state.belt_to_edit(join.belt).recall(join.belt, plan, diverter, travel) is some(bag) {
      state.belt_to_edit(plan.name).admit(bag)
    }
  }

  state.belt_to_edit(plan.name).reopen(plan, diverter)
}

fn follow_ways(edit state: State, plant: Layout, from: Str) {
  claim state.balances(old state)

  for name in state.belt_to_edit(from).branches() {
    ahead = state.belt(name)
    state.belt_to_edit(from).follow_ways(name, plant.belts.get(name), ahead)
  }
}

fn end_searches(edit state: State, plant: Layout, plan: BeltPlan) {
  claim state.balances(old state)

  follow_ways(edit state, plant, plan.name)
  for (id, way) in state.belt_to_edit(plan.name).end_searches(plan) {
    if plant.belts.has(way.belt) { _ = send_along(edit state, plan.name, id, way) }
  }
}

// Moves a bag to the belt that a way leads onto, and returns it as it was.
fn send_along(edit state: State, from: Str, id: Int, way: Way) -> Bag {
  claim state.balances(old state)

  bag = state.belt_to_edit(from).lift(id)
  state.belt_to_edit(way.belt).admit(bag.on(way))
  bag
}

// The feeders of a beam that seek some of their bags on its belt.
fn seekers(state: State, plant: Layout, plan: BeltPlan, beam: BeamPlan) -> List<Text> {
  feeders = plant.feeders.get(beam.name) else return []
  feeders.filter(name => state.belts.read(name, it => it.branches().has(plan.name)) == true).keys()
}

// A bag of the belt `from`, as it was there, that has been put on another to be matched.
data Loan { from: Text, home: Bag, way: Way }

fn borrow_sought(
  edit state: State,
  plant: Layout,
  plan: BeltPlan,
  beam: BeamPlan,
  shadow: Shadow,
) -> List<Loan> {
  claim state.balances(old state)

  var loans = List<Loan>()
  for from in seekers(state, plant, plan, beam) {
    follow_ways(edit state, plant, from)
    for (id, way) in state.belt_to_edit(from).sought_in(plan, beam, shadow) {
      loans.push(Loan { from, home: send_along(edit state, from, id, way), way })
    }
  }

  loans
}

fn give_back(edit state: State, loan: Loan) {
  claim state.balances(old state)

  bag = state.belt_to_edit(loan.way.belt).give_back(loan.home, loan.way) else return
  state.belt_to_edit(loan.from).admit(bag)
}
