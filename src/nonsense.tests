// A report that panics or breaks a rule is never saved, and would be resent forever along with
// every other controller's. So any report that parses has to apply, however little sense it makes.
import random
import server/saved_state
import ./jams
import ./layout { BeltPlan, DiverterPlan, FileBeam, FileBelt, Join, Layout, LayoutFile }
import ./queries { Query }
import ./report { BeltReport, Change, Report }
import ./state { State }
import ./tracking

// Nothing leads onto b0, where bags enter. The other two may make a loop.
fn random_belt(edit rng: random.Rng, number: Int) -> FileBelt {
  var plan = FileBelt {
    name: "b{number}",
    controller: "plc-{rng.below(2)}",
    length_mm: 3000 + 1000 * rng.below(5),
    um_per_count: 1000,
    beams: [],
  }

  for i in 0..1 + rng.below(3) {
    at_mm = 500 * (1 + rng.below(10))
    reader = (number == 0 and i == 0) or rng.below(2) == 0
    plan.beams.push(FileBeam { name: "beam-{number}-{i}", at_mm, reader })
  }

  for i in 0..rng.below(3) {
    (at_mm, onto) = (500 * (1 + rng.below(12)), random_join(edit rng))
    plan.diverters.push(DiverterPlan { name: "pusher-{number}-{i}", at_mm, onto })
  }

  if rng.below(4) > 0 { plan.onto = random_join(edit rng) }
  plan
}

fn random_join(edit rng: random.Rng) -> Join {
  Join { belt: "b{1 + rng.below(2)}", at_mm: 1000 * rng.below(3) }
}

fn random_layout(edit rng: random.Rng) -> Layout {
  loop {
    belts = List.filled_by(3, number => random_belt(edit rng, number))
    return Layout(LayoutFile { belts }) catch _ { continue }
  }
}

// How far a count moves: by a jump, a rollback, nothing or a little.
fn random_step(edit rng: random.Rng) -> Int {
  match rng.below(100) {
    0 => rng.below(200_000) - 50_000
    1..=3 => -rng.below(1000)
    4..=40 => 0
    else => rng.below(400)
  }
}

fn random_changes(edit rng: random.Rng, plan: BeltPlan) -> List<Change> {
  var changes = List<Change>()
  for beam in plan.beams {
    match rng.below(10) {
      0 | 1 => changes.push(:blocked(beam.name))
      2 => changes.push(:clear(beam.name))
      3 if beam.reads_tags() => changes.push(:tag(beam.name, "t{rng.below(50)}"))
      else => {}
    }
  }

  for diverter in plan.diverters {
    match rng.below(16) {
      0 => changes.push(:divert(diverter.name))
      1 => changes.push(:straight(diverter.name))
      else => {}
    }
  }

  changes
}

fn play_nonsense(seed: u64) {
  var rng = random.new(seed), plant = random_layout(edit rng), state = State.new()
  var counts = Map<Text, Int>(), blocked = Set<Text>(), time = 1_000_000
  for _ in 0..600 {
    before = copy state
    time += if rng.below(100) == 0 { rng.below(20_000) - 10_000 } else { rng.below(150) }
    if rng.below(300) == 0 {
      plant = random_layout(edit rng)
      tracking.adopt_layout(edit state, plant, time)
    }

    controller = plant.plan("b{rng.below(3)}").controller
    var belts = List<BeltReport>()
    for belt, plan in plant.belts {
      if plan.controller != controller or rng.below(20) == 0 { continue }
      edit count = counts.get_or_insert(belt, 0)
      count += random_step(edit rng)
      belts.push(BeltReport {
        belt,
        count: u32.wrap(count),
        changes: random_changes(edit rng, plan),
      })
    }

    last = state.controllers.get(controller)
    (run, number) = (last?.run else 1, (last?.number else 0) + 1)
    next = Report { controller, run, number, time, belts }
    restarted = Report { ..next, run: run + 1, number: 1 }
    tracking.apply(edit state, plant, if rng.below(200) == 0 { restarted } else { next })

    // No `blocked` jam begins at a beam that's clear, or spreads to one.
    for change in belts.flat_map(it => copy it.changes) {
      if change is :blocked(beam) { blocked.add(beam) }
      if change is :clear(beam) { blocked.swap_remove(beam) }
    }

    for beam in state.jams.beams().filter(it => not before.jams.has_beam(it)) {
      expect blocked.has(beam) or jams.symptom_at(state.jams, beam) == :starved
    }

    var tx = saved_state.fake_tx("", Moment.epoch())
    saved_state.run_rules(before, state, edit tx)
    expect tx.broken_rule is none
  }

  questions: List<Query> = [
    :counts,
    :slip,
    :jams,
    :losses,
    :incidents(999),
    :bag("t1"),
    :belt("b1"),
  ]
  for question in questions { expect queries.answer(state, plant, question) succeeds }
}

test "any reports can be applied, saved and shown, through any changes of layout" (seed: u64) {
  set_time_limit(120s)
  play_nonsense(seed)
}

test "a tag on a stopped feeder doesn't move a bag that's on loan to the next belt" {
  play_nonsense(6489255884318445299)
}
