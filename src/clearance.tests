// One bag goes each way through the demo's conveyors, with an extra beam somewhere on main.
import ./helpers { demo_json, layout_of }
import ./simulator { Airport }

test "wherever a layout may have a beam, an ordinary bag is followed past it" {
  set_time_limit(120s)
  beam = `{"name": "extra", "at_mm": ` + "{each(0..40) * 400 + 200}" + `}, {"name": "main-1"`
  plant = layout_of(demo_json().replace(`{"name": "main-1"`, beam)) catch _ { return }
  var airport = Airport.of(plant)
  airport.put("straight", 1000, "east")
  airport.run(25s)
  airport.diverting.add("pusher")
  airport.put("diverted", 1000, "west")
  airport.run(25s)
  expect airport.ask("counts")
    == ["entered=2 in_transit=0 delivered=2 lost=0 uncertain_in_transit=0 uncertain_delivered=0"]
}
