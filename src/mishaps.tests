// Bags on the demo's conveyors snag, fall off, change places and are put on midway, while belts
// stop and readers miss tags. Each checkpoint's shadows are judged by what the simulator knows was
// in them.
import random
import server/saved_state
import ./helpers { demo_layout, pick }
import ./identity { Cast }
import ./queries { close_shift }
import ./simulator { Airport }
import ./state { counts_since, State }
import ./tracking

const checkpoints: List<Text> = ["west-2", "main-1", "main-2", "main-3", "spur-1"]

data Shift {
  airport: Airport,
  numbers: Map<Text, Text> = Map(),  // The number that each tag was first seen with.
  judged: Set<(Text, Int)> = Set(),  // Each shadow's beam and end.
}

fn Shift.new(chosen: [Text]) -> Shift {
  Shift { airport: Airport.of(demo_layout(checkpoints: chosen)) }
}

// The judge of the plain beams excuses this bag, since these mishaps are meant to fool them.
fn Shift.put(edit self, tag: Str, length: Int, belt: Str, nose: Int = 900) {
  is_clear = @airport.suitcases.all(it => {
    it.belt != belt or (it.middle_um / 1000 - nose + length / 2).abs() > 1200
  })

  if not is_clear { return }
  @airport.put(tag, length, belt, nose)
  @airport.judge.fooled[tag] = :lookalike
}

// Every controller reports in each tenth of a second.
fn Shift.run(edit self, tenths: Int) {
  for _ in 0..tenths {
    before = copy @airport.state
    @airport.run(100ms)
    var tx = saved_state.fake_tx("", Moment.epoch())
    saved_state.run_rules(before, @airport.state, edit tx)
    expect tx.broken_rule is none

    for cast in @airport.last_casts.values() {
      is_final = @airport.drive(cast.belt).count >= cast.end + 50
        and not (@airport.reported.has(cast.beam)
          and @airport.blocked_at.get(cast.beam) == cast.start)
      if is_final and @judged.add((cast.beam, cast.end)) { @judge(cast) }
    }
  }
}

fn Shift.judge(edit self, cast: Cast) {
  if not @airport.is_at_checkpoint(cast) or cast.end - cast.start < 100 { return }
  bags = @airport.state.belt(cast.belt).bags
  read = cast.tags.filter(it => not @airport.unread.has((it, cast.beam)))
  for tag in read {
    // The tag keeps its one bag, unless a lookalike has been delivered as certain under its name.
    rows = @airport.ask("bag {tag}")
    expect rows.count(it => not it.contains(" certain delivered ")) <= 1
    number = copy @numbers.get_or_insert(tag, rows[0].cut('/').0)
    expect rows.any(it => it.starts_with("{number}/"))

    // It's at the checkpoint, unless it was at the front of a bunch, and has ridden on.
    here = bags.first_where(it => it.tag == tag)
    if here is none and cast.tags.size > 1 and not rows[0].contains(" lost ") { continue }
    bag = here else panic("it isn't on the belt")
    expect bag.last_beam == cast.beam
    if read.size > 1 { expect bag.is_uncertain() }

    // Alone, it's certain, unless the beams put another bag there too, or it was measured shorter.
    has_company = bags.any(other => {
      is_due = cast.start - 150 <= other.middle_due(cast.position) <= cast.end + 150
      other.id != bag.id and (is_due or other.cover?.end == cast.end)
    })

    // A bag that was sought both ways, and may be hidden here, leaves a rival of unknown length.
    may_hide = bag.partners().any(it => not it.length.is_measured)
    if has_company or (may_hide and cast.belt == "spur") { continue }
    if cast.tags.size == 1 and cast.end - cast.start <= bag.length.longest() {
      expect not bag.is_uncertain()
    }
  }
}

fn random_shift(seed: u64) -> Shift {
  var rng = random.new(seed)
  var shift = Shift(checkpoints.filter(_ => rng.below(3) > 0))
  for index in 0..60 {
    tag = "t{index}"
    length = pick(edit rng, [700, 700, 400, 900])
    for reader in checkpoints + ["east-1", "west-1"] {
      if rng.below(8) == 0 { shift.airport.unread.add((tag, reader)) }
    }

    match rng.below(20) {
      0..=9 => shift.put(tag, length, pick(edit rng, ["east", "west"]))
      10 => shift.put(tag, length, "main", 6000)
      11 | 12 => shift.airport.drive(pick(edit rng, ["east", "west", "main"])).speed =
        pick(edit rng, [0, 10, 15])
      13 => if not shift.airport.diverting.swap_remove("pusher") {
        shift.airport.diverting.add("pusher")
      }
      else => shift.have_mishap(edit rng)
    }

    shift.run(1 + rng.below(16))
  }

  for _, edit drive in shift.airport.drives { drive.speed = 10 }
  for edit each in shift.airport.suitcases { each.is_stuck = false }
  shift.run(450)
  shift
}

// It only befalls a suitcase that's between beams.
fn Shift.have_mishap(edit self, edit rng: random.Rng) {
  for edit each in @airport.suitcases { each.is_stuck = false }
  free = @airport.suitcases.filter(it => {
    @airport.plant.plan(it.belt).beams.all(beam => (it.middle_um / 1000 - beam.at_mm).abs() > 600)
      and it.middle_um > 1_600_000
  })

  one = rng.choice(free) else return
  match rng.below(4) {
    0 => @airport.remove(one.tag)
    1 | 2 => @airport.suitcase(one.tag).is_stuck = true
    else => {
      other = free.first_where(it => {
        it.tag != one.tag
          and it.belt == one.belt
          and (it.middle_um - one.middle_um).abs() < 2_000_000
      }) else return

      if @airport.plant.plan(one.belt).beams.any(it => {
        (it.at_mm * 1000 < one.middle_um) != (it.at_mm * 1000 < other.middle_um)
      }) {
        return
      }

      @airport.suitcase(one.tag).middle_um = other.middle_um
      @airport.suitcase(other.tag).middle_um = one.middle_um
    }
  }
}

test "whatever befalls a bag, a checkpoint that reads it has it there, under its number" (
  seed: u64,
) {
  set_time_limit(120s)
  expect random_shift(seed).airport.ask("counts")[0].contains(" in_transit=0 ")
}

test "a bag that's read at one checkpoint leaves the shadow that it was just given at another" {
  expect random_shift(2032116).airport.ask("counts")[0].contains(" in_transit=0 ")
}

// ## Handovers

// Every answer but that of `counts`.
fn other_answers(airport: Airport) -> List<List<Text>> {
  lines: List<Text> = ["counts all", "losses", "incidents", "slip", "jams", "belts", "controllers"]
  belts = airport.plant.belts.keys().map(name => "belt {name}")
  (lines + belts + List.filled_by(60, i => "bag t{i}")).map(line => airport.ask(line))
}

test "handovers at any moments give each shift its own endings, and change no other answer" (
  seed: u64,
) {
  set_time_limit(120s)
  plain = random_shift(seed).airport
  var again = Airport { ..plain, state: State.new() }, rng = random.new(seed), handover = 0
  for moment in plain.reports.chunks_by(it => it.time) {
    for report in moment { tracking.apply(edit again.state, again.plant, report) }
    row = counts_since(again.state, handover)
    expect again.ask("counts") == [row]
    if rng.below(60) == 0 {
      expect close_shift(edit again.state) == row
      handover = moment[0].time
    }
  }

  expect other_answers(again) == other_answers(plain)
}
