// The plan of the conveyors, as the operator's layout file gives it. Distances are in millimeters,
// and a position is measured from the start of its belt.
import json { Json }

const max_belts = 2_000

pub fn is_name(text: Str) -> Bool {
  1 <= text.size <= 32 and text.bytes.all(c => c.is_letter() or c.is_digit() or c is '-' | '_')
}

pub type Name = Text where is_name(it), "must be 1 to 32 letters, digits, - or _"
pub type Position = Int where 0 <= it <= 1_000_000
pub type CountSize = Int where 1 <= it <= 100_000

pub data BeltPlan { name: Name, controller: Name, length_mm: Position, um_per_count: CountSize }

pub data LayoutFile is Json { belts: List<BeltPlan> }

pub data InvalidLayout { reason: Text }

// A layout that has been checked.
pub type Layout { pub readonly belts: Map<Text, BeltPlan> }

pub fn Layout.new(file: LayoutFile) -> Layout fails InvalidLayout {
  if not (1 <= file.belts.size <= max_belts) { refuse("there must be 1 to {max_belts} belts") }
  var belts = Map<Text, BeltPlan>()
  for plan in file.belts {
    if belts.has(plan.name) { refuse("the name {plan.name} is used twice") }
    belts[plan.name] = plan
  }

  Layout { belts }
}

fn refuse(reason: Str) -> never fails InvalidLayout { fail InvalidLayout { reason } }
