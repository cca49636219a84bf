import json
import random
import ./layout { DiverterPlan, FileBeam, FileBelt, Join, Layout, LayoutFile }
import ./odometer { Odometer, Time }

// The belts east and west merge onto main, from which a pusher can send bags to spur.
const demo_bytes: [u8] = embed "../demo/layout.json"

pub fn demo_json() -> Text { demo_bytes.utf8_lossy() }

pub fn layout_of(text: Str) -> Layout { Layout(json.decode_strict<LayoutFile>(text)) }

pub fn demo_layout(checkpoints: [Text] = []) -> Layout {
  file = json.decode_strict<LayoutFile>(demo_json()) catch _ { panic("the demo's layout is valid") }
  layout_with(file.belts, checkpoints)
}

// Each beam that's named in `checkpoints` is given a reader.
pub fn layout_with(take given: List<FileBelt>, checkpoints: [Text] = []) -> Layout {
  var belts = given
  for edit plan in belts {
    for edit beam in plan.beams {
      if checkpoints.has(beam.name) { beam.reader = true }
    }
  }

  Layout(LayoutFile { belts }) catch _ { panic("the layout is valid") }
}

// Its counts are in millimeters. Its beams are NAME-1, NAME-2 and so on, and those at the positions
// in `readers` read tags. It's an exit, unless it leads `onto` a belt, at `join_mm` along that.
pub fn belt_of(
  name: Str,
  length_mm: Int,
  beams: [Int],
  readers: [Int] = [],
  onto: Str = "",
  join_mm: Int = 0,
  controller: Str = "p",
) -> FileBelt {
  var plan = FileBelt { name, controller, length_mm, um_per_count: 1000, beams: [] }
  for i, at_mm in beams {
    plan.beams.push(FileBeam { name: "{name}-{i + 1}", at_mm, reader: readers.has(at_mm) })
  }

  if onto != "" { plan.onto = Join { belt: onto, at_mm: join_mm } }
  plan
}

// The two belts that most tests use.
pub fn entry_belt(name: Str, onto: Str = "", join_mm: Int = 0, controller: Str = "p") -> FileBelt {
  belt_of(name, 8000, [1000, 6000], readers: [1000], onto, join_mm, controller)
}

pub fn later_belt(name: Str, onto: Str = "", controller: Str = "p") -> FileBelt {
  belt_of(name, 8000, [1500, 5000], onto: onto, controller: controller)
}

pub fn diverter_of(name: Str, at_mm: Int, onto: Str) -> DiverterPlan {
  DiverterPlan { name, at_mm, onto: Join { belt: onto } }
}

// Each reading is a time and a count of millimeters.
pub fn odometer_after(readings: [(Time, u32)]) -> Odometer {
  var made = Odometer()
  for (time, count) in readings { _ = made.record(count, 1000, time) }
  made
}

pub fn pick<T: Copy>(edit rng: random.Rng, choices: [T]) -> T { choices[rng.below(choices.size)] }
