// Parses a controller's datagram, which describes some of its belts at one moment. Every name in a
// Report has been checked against the layout.
import ./layout { BeltPlan, Layout }
import ./odometer { Time }

pub const max_datagram_size = 8_192

// How far a controller's clock may be ahead of the server's.
const max_clock_lead_ms = 60_000

pub type Serial = Int where 1 <= it <= 1 << 53

pub type Change =
  | blocked(beam: Text)
  | clear(beam: Text)
  | tag(beam: Text, tag: Text)
  | divert(diverter: Text)
  | straight(diverter: Text)

// The changes happened at this count, in this order.
pub data BeltReport { belt: Text, count: u32, changes: List<Change> = [] }

// A controller begins a new, higher run whenever it restarts, and numbers that run's reports
// from 1.
pub data Report {
  controller: Text,
  run: Serial,
  number: Serial,
  time: Time,
  belts: List<BeltReport>,
}

pub type Problem =
  | syntax
  | unknown_controller
  | clock_ahead
  | not_your_belt
  | repeated_belt
  | no_such_beam
  | no_such_reader
  | no_such_diverter

pub data Refusal { line: Int, problem: Problem }

pub fn parse(datagram: [u8], plant: Layout, now: Moment) -> Report fails Refusal {
  lines = (datagram.utf8() else fail Refusal { line: 1, problem: :syntax }).lines()
  var report = parse_header(lines.first() else "", plant, now) catch problem {
    fail Refusal { line: 1, problem }
  }

  for index in 1..lines.size {
    add_line(edit report, lines[index], plant) catch problem {
      fail Refusal { line: index + 1, problem }
    }
  }

  report
}

fn parse_header(line: Str, plant: Layout, now: Moment) -> Report fails Problem {
  ["report", controller, run, number, time] = line.words().list()[..] else fail :syntax
  report = Report {
    controller,
    run: Serial.of(parse_number(run)) else fail :syntax,
    number: Serial.of(parse_number(number)) else fail :syntax,
    time: Time.of(parse_number(time)) else fail :syntax,
    belts: [],
  }

  if not plant.controllers.has(controller) { fail :unknown_controller }
  if report.time > now.ms() + max_clock_lead_ms { fail :clock_ahead }
  report
}

fn add_line(edit report: Report, line: Str, plant: Layout) fails Problem {
  words = line.words().list()
  if words[..] is ["belt", name, count] {
    plan = plant.belts.get(name) else fail :not_your_belt
    if plan.controller != report.controller { fail :not_your_belt }
    if report.belts.any(it => it.belt == name) { fail :repeated_belt }
    report.belts.push(BeltReport {
      belt: name,
      count: u32.of(parse_number(count)) else fail :syntax,
    })

    return
  }

  edit current = report.belts.last() else fail :syntax
  current.changes.push(parse_change(words, plant.plan(current.belt)))
}

fn parse_change(words: [Str], plan: BeltPlan) -> Change fails Problem {
  match words {
    ["blocked" | "clear", beam] if plan.beam(beam) is none => fail :no_such_beam
    ["blocked", beam] => :blocked(beam)
    ["clear", beam] => :clear(beam)
    ["tag", beam, _] if not (plan.beam(beam) is some(it) and it.reads_tags()) =>
      fail :no_such_reader
    ["tag", beam, tag] if layout.is_name(tag) => :tag(beam, tag)
    ["divert" | "straight", name] if not plan.diverters.any(it => it.name == name) =>
      fail :no_such_diverter
    ["divert", name] => :divert(name)
    ["straight", name] => :straight(name)
    else => fail :syntax
  }
}

fn parse_number(word: Str) -> Int fails Problem { word.parse_digits(10) else fail :syntax }
