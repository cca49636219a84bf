import ./bag { Length }
import ./helpers { odometer_after }

// Hands on a bag whose middle is due at the end of its belt at a travel of 2300, to the start of a
// belt that runs at 2 m/s. The feeder runs at 1 m/s.
fn handed_on(behind: Odometer, was_missed: Bool = false) -> Bag {
  ahead = odometer_after([(0, 0), (20_000, 40_000)])
  bag = Bag {
    id: 1,
    tag: none,
    entered: 0,
    length: Length { mm: 600, is_measured: true },
    last_beam: "last",
    passed: 6000,
    estimate: Estimate.exact(0, 6000),
  }

  begun = begin(bag, "feeder", behind, 8000, Join { belt: "next" }) else panic("it has crossed")
  var landed = begun.landed(ahead.net_travel_at(begun.time) else panic("that time was reported"))
  follow_feeder(edit landed, odometer_after([(0, 0), (2200, 2200)]), ahead, false)
  follow_feeder(edit landed, behind, ahead, was_missed)
  landed
}

test "a bag takes up the new belt's speed as its middle crosses" {
  landed = handed_on(odometer_after([(0, 0), (3000, 3000)]))
  expect landed.estimate.due(300) == 4600 and landed.feeder is none
}

test "a bag that stops on the brink may have crossed, and stays tied to its feeder" {
  landed = handed_on(odometer_after([(0, 0), (2200, 2200), (9000, 2200)]))
  expect landed.feeder is not none
  expect landed.estimate.opens(300) == 4300 and landed.estimate.closes(300) == 4600
}

test "a bag that didn't come while its feeder stood is expected only from the restart" {
  restarted = odometer_after([(0, 0), (2200, 2200), (9000, 2200), (10_000, 3200)])
  landed = handed_on(restarted, was_missed: true)
  expect landed.estimate.opens(300) == 17_850 and landed.estimate.due(300) == 18_200
  expect handed_on(restarted).estimate.opens(300) == 4300
}
