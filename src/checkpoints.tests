// The belt a leads onto the exit b, whose second beam is a checkpoint.
import ./helpers { entry_belt, later_belt, layout_with }
import ./layout { BeltPlan, Join }
import ./simulator { Airport }

fn exit_belt() -> BeltPlan {
  var plan = later_belt("b", "p")
  plan.beams[1].reader = true
  plan
}

fn line(later: [BeltPlan] = [exit_belt()]) -> Airport {
  Airport.of(layout_with([entry_belt("a", "p", Join { belt: "b" })] + later))
}

// Runs until a suitcase's middle has come this far along a belt.
fn Airport.run_to(edit self, tag: Str, belt: Str, middle: Int) {
  while @suitcase(tag).belt != belt or @suitcase(tag).middle_um < middle * 1000 { @run(10ms) }
}

// Runs until every bag is off the belts and past being overdue, and returns the totals.
fn Airport.run_out(edit self) -> Text {
  while not @suitcases.is_empty() { @run(1s) }
  @run(10s)
  @ask("counts")[0].replace(" in_transit=0", "").replace(" uncertain_in_transit=0", "")
}

// A and B are read with a gap of 300 mm, which closes before a-2.
fn Airport.put_bunch(edit self, b_speed: Int) {
  @drive("b").speed = b_speed
  @put("A", 700, "a")
  @put("B", 700, "a", -100)
  @run_to("A", "a", 3000)
  @shove("A", -300)
}

test "a checkpoint that reads no tag is a plain beam" {
  var airport = line()
  airport.unread.extend([("A", "b-2"), ("B", "b-2")])
  airport.put_bunch(b_speed: 20)
  expect airport.run_out() == "entered=2 delivered=2 lost=0 uncertain_delivered=2"
  expect airport.ask_untimed("incidents") == ["1 bunched place=a-2 bags=#1/A,#2/B"]
}

test "a stranger at a checkpoint has appeared, and isn't unread" {
  var airport = line()
  airport.unread.add(("A", "b-2"))
  airport.put("A", 700, "b", 3000)
  expect airport.run_out() == "entered=1 delivered=1 lost=0 uncertain_delivered=0"
  expect airport.ask_untimed("incidents") == ["1 appeared place=b-2 bags=#1/?"]
}
