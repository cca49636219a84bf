import ./helpers { demo_layout }

// The belt east, which has a reader at 1000, a beam at 6000 and its end at 8000.
type Bench {
  plan: BeltPlan,
  belt: Belt = Belt(),
  time: Time = 0,
  entered: Int = 0,
  gone: List<Text> = [],  // Each departure, as in "a overdue".
}

fn Bench.new() -> Bench {
  var bench = Bench { plan: demo_layout().plan("east") }
  bench.run_to(0)
  bench
}

fn Bench.run_to(edit self, travel: Int) {
  @time += 100
  for Departure { bag, fate } in @belt.advance(@plan, u32(travel), @time) {
    word = match fate {
      :lost(:overdue, _) => "overdue"
      else => "left"
    }

    @gone.push("{bag.tag else "?"} {word}")
  }
}

fn Bench.shadow(edit self, name: Str, start: Int, length: Int, tags: [Str] = []) {
  beam = copy (@plan.beam(name) else panic("it's in the demo"))
  @run_to(start)
  @belt.block(beam)
  for tag in tags {
    if @belt.read_tag(beam, tag, @entered + 1, @time) { @entered += 1 }
  }

  @run_to(start + length)
  shadow = @belt.clear(beam, @time) else return
  if @belt.match_shadow(@plan, beam, shadow) is :nobody {
    @entered += 1
    @belt.add_stranger(beam, shadow, @entered, @time)
  }
}

// Each bag on the belt, and the last beam that saw it.
fn Bench.seen(self) -> List<Text> { @belt.bags.map(it => "{it.tag else "?"} {it.last_beam}") }

fn bench_with_bag() -> Bench {
  var bench = Bench()
  bench.shadow("east-1", 100, 700, ["a"])
  bench
}

test "a bag is matched within its window, and leaves when its middle reaches the end" {
  var bench = bench_with_bag()
  start = each(4950, 5100, 5650, 7650)
  bench.shadow("east-2", start, 700)
  expect bench.seen() == ["a east-2"]
  bench.run_to(start + 2000)
  expect bench.gone.is_empty()
  bench.run_to(start + 2351)
  expect bench.gone == ["a left"]
}

test "a shadow in the wrong place or of the wrong length is a stranger's" {
  var bench = bench_with_bag()
  (start, length) = each((4000, 700), (7651, 700), (5100, 583))
  bench.shadow("east-2", start, length)
  bench.run_to(8400)
  expect bench.gone.has("a overdue") and bench.entered == 2
}

test "a bag is overdue by travel, and never by time" {
  var bench = bench_with_bag()
  bench.run_to(7650)
  bench.time += 1_000_000_000
  bench.run_to(7650)
  expect bench.gone.is_empty()
  bench.run_to(7651)
  expect bench.gone == ["a overdue"]
}

test "a beam that stays blocked hides a bag, but not forever" {
  var bench = bench_with_bag()
  bench.run_to(5100)
  bench.belt.block(bench.plan.beams[1])
  bench.run_to(7650 + max_hidden_mm)
  expect bench.gone.is_empty()
  bench.run_to(7651 + max_hidden_mm)
  expect bench.gone == ["a overdue"]
}

test "a flicker is no bag, and a tag that's read twice in one shadow is one" {
  var bench = Bench()
  bench.shadow("east-1", 100, 99)
  bench.shadow("east-1", 300, 700, ["a", "a"])
  bench.shadow("east-1", 1500, 700)
  expect bench.seen() == ["a east-1", "? east-1"]
}

test "the bag after one that vanished keeps its own name" {
  var bench = bench_with_bag()
  bench.shadow("east-1", 1200, 700, ["b"])
  bench.shadow("east-2", 6200, 700)
  bench.run_to(7700)
  expect bench.gone == ["a overdue"] and bench.seen() == ["b east-2"]
}

test "a belt that's given more bags than it could hold gives up the newest" {
  var bench = Bench()
  for id in 0..=min_room { _ = bench.belt.read_tag(bench.plan.beams[0], "t{id}", id, 0) }
  expect bench.belt.shed_excess(bench.plan).map(it => it.bag.id) == [min_room]
}

test "a long belt keeps all the bags that are really on it" {
  plan = BeltPlan { ..demo_layout().plan("east"), length_mm: 800_000 }
  var bench = Bench { plan: BeltPlan { ..plan, beams: [plan.beams[0]] } }
  for i in 0..520 { bench.shadow("east-1", 1200 * i, 700, ["t{i}"]) }
  expect bench.belt.shed_excess(bench.plan).size == 0 and bench.belt.bags.size == 520
}

test "a shadow that's longer than any bag's is no evidence against an unknown rival" {
  var bench = Bench()
  bench.shadow("east-1", 100, 2900, ["a"])
  _ = bench.belt.restart_count()
  bench.run_to(3000)
  bench.shadow("east-2", 5100, 3050)
  expect bench.seen() == ["a east-2"] and bench.belt.bags[0].is_uncertain()
}

test "a belt that an earlier release saved keeps all that each beam had" {
  clearing = Clearing { shadow: Shadow { start: 10, end: 710 }, time: 710, final_at: 760 }
  (gone, gauge) = (Label { id: 1, tag: "a" }, Gauge { samples: [7] })
  tag_read = TagRead { beam: "z", tag: "a", net_travel: 20, time: 20 }
  belt = BeltV1 {
    gauges: Map.of_pairs([("x", gauge)]),
    misses: Map.of_pairs([("y", 2)]),
    blocked_since: Map.of_pairs([("x", 300)]),
    gone_mm: Map.of_pairs([("x", 600)]),
    paused: Map.of_pairs([("y", 400)]),
    cleared_at: Map.of_pairs([("y", 390), ("z", 710)]),
    endings: Map.of_pairs([("z", clearing)]),
    readings: [tag_read],
    gone_bags: Map.of_pairs([("x", [gone])]),
  }.upgraded()

  by_name = Map.of_pairs([
    ("x", Beam { phase: :blocked(300), gone_mm: 600, gone_bags: [gone], gauge }),
    ("y", Beam { phase: :backed_out(400), last_end: 390, misses: 2 }),
    ("z", Beam { phase: :cleared(clearing), last_end: 710 }),
  ])

  for name, beam in by_name { expect belt.beams.get(name) == beam }
  var beams = copy belt.beams
  expect beams.take_tags("z", clearing.shadow).0 == [tag_read]
}
