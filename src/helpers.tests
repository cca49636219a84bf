import json
import ./layout { BeamPlan, BeltPlan, Join, Layout, LayoutFile }

// The belts east and west merge onto main, from which a pusher can send bags to spur.
const demo_bytes: [u8] = embed "../demo/layout.json"

pub fn demo_json() -> Text { demo_bytes.utf8_lossy() }

pub fn layout_of(text: Str) -> Layout { Layout(json.decode_strict<LayoutFile>(text)) }

pub fn demo_layout() -> Layout {
  layout_of(demo_json()) catch _ { panic("the demo's layout is valid") }
}

pub fn layout_with(take belts: List<BeltPlan>) -> Layout {
  Layout(LayoutFile { belts }) catch _ { panic("the layout is valid") }
}

// A belt of 8 m, with a reader at 1 m and a beam at 6 m.
pub fn entry_belt(name: Str, controller: Str, onto: Join? = none) -> BeltPlan {
  beams: List<BeamPlan> = [
    BeamPlan { name: "{name}-1", at_mm: 1000, reader: true },
    BeamPlan { name: "{name}-2", at_mm: 6000 },
  ]

  BeltPlan { name, controller, length_mm: 8000, um_per_count: 1000, beams, onto }
}

// A belt of 8 m, with beams at 1.5 m and 5 m.
pub fn later_belt(name: Str, controller: Str, onto: Join? = none) -> BeltPlan {
  beams: List<BeamPlan> = [
    BeamPlan { name: "{name}-1", at_mm: 1500 },
    BeamPlan { name: "{name}-2", at_mm: 5000 },
  ]

  BeltPlan { ..entry_belt(name, controller, onto), beams }
}
