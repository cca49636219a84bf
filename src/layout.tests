import ./helpers { demo_json, demo_layout, layout_of }

// Returns why the demo's layout is refused once `old_text` has been replaced.
fn refusal_with(old_text: Str, new_text: Str) -> Text {
  _ = layout_of(demo_json().replace(old_text, new_text)) catch InvalidLayout(e) { return e.reason }
  "accepted"
}

test "a bag meets a belt's beams and diverters in order, and then its end" {
  demo = demo_layout()
  plan = demo.belts.get("main") else panic("it's in the demo")
  expect plan.waypoint_after(0) is :beam(beam) and beam.name == "main-1"
  expect plan.waypoint_after(10_000) is :diverter(diverter) and diverter.name == "pusher"
  expect plan.waypoint_after(12_000) is :beam(last) and last.name == "main-3"
  expect plan.waypoint_after(14_000) is :end
}

test "a beam leads to the next one on each way that a bag can go" {
  demo = demo_layout()
  expect demo.beams_after(demo.plan("west"), 6000) == ["main-1"]
  expect demo.beams_after(demo.plan("main"), 10_000) == ["spur-1", "main-3"]
  expect demo.beams_after(demo.plan("main"), 14_000).is_empty()
}

test "beams can be listed in any order" {
  moved = layout_of(demo_json().replace(`"main-1", "at_mm": 4000`, `"main-1", "at_mm": 10500`))
  plan = moved.belts.get("main") else panic("it's in the demo")
  expect plan.beams.map(beam => beam.at_mm) == [10_000, 10_500, 14_000]
}

test "a layout that bags couldn't be followed through is refused" {
  expect refusal_with(`"west-2"`, `"east"`) == "the name east is used twice"
  expect refusal_with(`"belt": "spur"`, `"belt": "spar"`) == "main leads to spar, which is no belt"
  expect refusal_with(`"belt": "spur"`, `"belt": "main"`) == "main leads onto itself"
  expect refusal_with(`{"name": "spur-1", "at_mm": 2000}`, "") == "spur has no beam"
  expect refusal_with("14000", "16000") == "16000 isn't a place on main"
  expect refusal_with("14000", "12000") == "main has two things at 12000"
  expect refusal_with("10000", "11001")
    == "main-2 is less than 1000 mm before where bags leave its belt"
  expect refusal_with(`"main", "at_mm": 2000`, `"main", "at_mm": 3001`)
    == "main-1 is less than 1000 mm after where bags join its belt"
  expect refusal_with(`"main", "at_mm": 2000`, `"main", "at_mm": 11000`)
    == "no beam is the next thing after the join at 11000 on main"
  expect layout_of(`{"belts": []}`) fails InvalidLayout { .. }
}

fn Layout.beams_in(self, role: Role) -> List<Text> {
  @belts.values()
    .flat_map(plan => plan.beams.filter(it => it.role == role).map(it => Text(it.name)))
}

fn checkpoints_with(old_text: Str, new_text: Str) -> List<Text> {
  layout_of(demo_json().replace(old_text, new_text)).beams_in(:checkpoint)
}

test "a reader is a checkpoint if a beam, a diverter or a join comes before it" {
  expect demo_layout().beams_in(:checkpoint).is_empty()
  expect demo_layout().beams_in(:entry) == ["east-1", "west-1"]
  expect checkpoints_with(`"east-2", "at_mm": 6000`, `"east-2", "at_mm": 500`) == ["east-1"]
  expect checkpoints_with(`"belt": "spur"`, `"belt": "east"`) == ["east-1"]
  expect checkpoints_with(`"belt": "spur"`, `"belt": "east", "at_mm": 3000`).is_empty()
  expect checkpoints_with(
    `{"name": "east-1", "at_mm": 1000, "reader": true}, {"name": "east-2", "at_mm": 6000}]`,
    `{"name": "east-1", "at_mm": 3000, "reader": true}],`
      + `"diverters": [{"name": "d", "at_mm": 1000, "onto": {"belt": "spur"}}]`,
  ) == ["east-1"]
}

test "a beam is refused where it would see bags that don't go through it" {
  expect refusal_with("14000", "12200")
    == "main-3 is less than 1000 mm after where bags leave its belt"
  expect refusal_with(`{"name": "main-1"`, `{"name": "x", "at_mm": 1800}, {"name": "main-1"`)
    == "x is less than 1000 mm before where bags join its belt"
}
