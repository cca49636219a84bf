// Applies a report to the state. Nothing here waits or reads a clock.
import ./inbox { Progress }
import ./layout { Layout }
import ./report { Report }
import ./state { State }

// Does nothing unless this is the controller's next report. It may not be, after a save that seemed
// to fail but didn't.
pub fn apply(edit state: State, plant: Layout, report: Report) {
  if not inbox.is_next(report, state.controllers.get(report.controller)) { return }
  progress = Progress { run: report.run, number: report.number, time: report.time }
  state.controllers.put(report.controller, progress)

  for part in report.belts {
    _ = state.belt_to_edit(part.belt).advance(plant.plan(part.belt), part.count, report.time)
  }
}
