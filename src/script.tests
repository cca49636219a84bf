// Plays reports that are written out by hand, for one controller whose counts are in millimeters.
import ./helpers { layout_with }
import ./layout { FileBelt }
import ./report { BeltReport, Change, Report }
import ./simulator { Airport }
import ./tracking

pub data Script {
  airport: Airport,
  changes: List<(Int, Text, Change)> = [],  // Each with its time and its belt.

  // A belt's count goes straight from each time and count to the next, and after the last, or if it
  // has none, gains 1 each millisecond.
  counts: Map<Text, List<(Int, Int)>> = Map(),
}

// A line is like "divert d 500", or like "a-1 1000-1700 A, 2000-2700" for two shadows, the first
// with the tag A. Those are times.
pub fn Script.new(take belts: List<FileBelt>, lines: [Str]) -> Script {
  var script = Script { airport: Airport.of(layout_with(belts)) }
  for line in lines {
    match line.words().list() {
      ["divert", name, time] => script.add(time, name, :divert(name))
      ["straight", name, time] => script.add(time, name, :straight(name))
      else => script.add_shadows(line)
    }
  }

  script
}

fn Script.add_shadows(edit self, line: Str) {
  (beam, shadows) = line.cut(' ')
  for shadow in (shadows else "").split(',') {
    (times, tag) = shadow.trim().cut(' ')
    (start, end) = times.cut('-')
    @add(start, beam, :blocked(beam))
    if tag is some(read) { @add(start, beam, :tag(beam, read)) }
    @add(end else "", beam, :clear(beam))
  }
}

fn Script.add(edit self, time: Str, fixture: Str, take change: Change) {
  plans = @airport.plant.belts.values()
  plan = plans.first_where(it => {
    it.beam(fixture) is not none or it.diverters.any(each => each.name == fixture)
  }) else panic("no belt has it")

  @changes.push((time.to_int() else panic("it isn't a time"), plan.name, change))
}

fn Script.count(self, belt: Str, time: Int) -> Int {
  var last = (0, 0)
  for next in @counts.get(belt) else [] {
    if time < next.0 {
      return last.1 + (next.1 - last.1) * (time - last.0) / (next.0 - last.0)
    }

    last = next
  }

  last.1 + time - last.0
}

// Reports every 100 ms, and at each change.
pub fn Script.run_to(edit self, end: Int) {
  while @airport.time < end {
    (now, tick) = (@airport.time, @airport.time / 100 * 100 + 100)
    time = min(@changes.map(it => it.0).filter(it => it > now).min() else tick, tick)
    belts = @airport.plant.belts.keys().map(belt => {
      changes = @changes.filter(it => it.0 == time and it.1 == belt).map(it => it.2)
      BeltReport { belt, count: u32.wrap(@count(belt, time)), changes }
    })

    number = (@airport.state.controllers.get("p")?.number else 0) + 1
    report = Report { controller: "p", run: 1, number, time, belts }
    tracking.apply(edit @airport.state, @airport.plant, report)
    @airport.time = time
  }
}

pub fn Script.ask(self, question: Str) -> List<Text> { @airport.ask_untimed(question) }

// The counts of bags that entered, were delivered and were lost.
pub fn Script.totals(self) -> (Int, Int, Int) {
  totals = @airport.state.totals
  (totals.entered, totals.delivered, totals.lost)
}
