// A simulated shift's reports are sent again, over a link that fails, to an inbox and a new state.
// All times are in milliseconds from the start.
import random
import ./helpers { diverter_of, entry_belt, later_belt, layout_with, pick }
import ./inbox { Inbox }
import ./layout { FileBelt }
import ./report { Report }
import ./simulator { Airport }
import ./state { State }
import ./tracking

const tick_ms = 50
const resend_ms = 1000
const max_outstanding = 256
const epoch_ms = 1_700_000_000_000

// For a time, all of a controller's datagrams are dropped.
data Outage { controller: Text, from: Int, until: Int }

// `lag` is how long its oldest report has gone without being acknowledged.
data Sender {
  reports: List<Report>,
  sent: Int = 0,
  acked: Int = 0,
  lag: Int = 0,
  worst_lag: Int = 0,
}

// Its new reports, and each second all that are outstanding.
fn Sender.send(edit self, now: Int) -> List<Report> {
  first = if now % resend_ms == 0 { @acked } else { @sent }
  @sent = min(@reports.partition_point(it => it.time <= now), @acked + max_outstanding)
  @lag = max(now - (@reports.get(@acked)?.time else now), 0)
  @worst_lag = max(@worst_lag, @lag)
  @reports[first..@sent].map(it => Report { ..it, time: epoch_ms + it.time })
}

data Replay { airport: Airport, senders: Map<Text, Sender> }

fn Replay.sender(self, name: Str) -> Sender { @senders.get(name) else panic("no such controller") }

fn replay(shift: Airport, outage: Outage) -> Replay {
  start = Clock.monotonic()
  names = shift.plant.controllers.keys()
  var state = State.new()
  var inbox = Inbox(shift.plant.controllers.map((name, feeders) => (name, feeders, none)), start)
  var senders = Map.of(names, name => {
    (name, Sender { reports: shift.reports.filter(it => it.controller == name) })
  })

  for now in 0..=shift.time by tick_ms {
    clock = start + Duration.from_ms(now)
    for name, edit sender in senders {
      is_down = name == outage.controller and outage.from <= now < outage.until
      for sent in sender.send(now).filter(_ => not is_down) { _ = inbox.offer(sent, clock) }
    }

    for taken in inbox.take_due(clock, 2000) {
      edit sender = senders.get(taken.controller) else panic("it sent the report")
      sender.acked = taken.number
      tracking.apply(edit state, shift.plant, Report { ..taken, time: taken.time - epoch_ms })
    }
  }

  Replay { airport: Airport { ..shift, state }, senders }
}

// The belt a, on p, leads onto the exit b, on q. The belt c, on r, has nothing to do with them.
fn twelve_bags() -> Airport {
  var airport = Airport.of(layout_with([
    entry_belt("a", onto: "b"),
    later_belt("b", controller: "q"),
    entry_belt("c", controller: "r"),
  ]))

  for i in 0..12 {
    airport.put("t{i}", 700, "a")
    airport.run(2s)
  }

  airport.run(66s)
  airport
}

test "a feeder's link that's down for under a minute changes no answer" {
  outage = Outage { controller: "p", from: 9100, until: 9100 + 1000 * each(8, 25, 55) }
  again = replay(twelve_bags(), outage)
  expect again.airport.ask("counts")
    == ["entered=12 in_transit=0 delivered=12 lost=0 uncertain_in_transit=0 uncertain_delivered=0"]
  expect again.airport.ask("incidents").is_empty() and again.airport.ask("jams").is_empty()
  expect again.sender("r").worst_lag <= 3000 + tick_ms
}

test "if the feeder never comes back, the next belt goes on after a minute, and catches up" {
  again = replay(twelve_bags(), Outage { controller: "p", from: 9100, until: 1_000_000 })
  expect 60_000 <= again.sender("q").worst_lag <= 60_000 + 3 * tick_ms
  expect again.sender("q").lag <= tick_ms
  expect again.sender("r").worst_lag <= 3000 + tick_ms
}

test "a bag that's sought both ways is found, whichever belt's link is down" {
  a = FileBelt { ..entry_belt("a"), diverters: [diverter_of("d", 7000, "s")] }
  var shift = Airport.of(layout_with([a, later_belt("s", controller: "q")]))
  shift.put("A", 700, "a")
  shift.run(6350ms)
  shift.diverting.add("d")
  shift.run(40s)
  again =
    replay(shift, Outage { controller: each("p", "q"), from: each(5000, 7000), until: 30_000 })
  expect again.airport.status("A") == "certain delivered place=s"
  expect again.airport.state.totals.entered == 1
}

// ## Drawn outages

// The belt east leads by way of mid onto the exit main, and west joins one of those two. Any belts
// may share a controller, and any may stop. The first minute has the bags.
fn random_shift(edit rng: random.Rng) -> Airport {
  owners = List.filled_by(5, _ => "plc-{rng.below(5)}")
  var airport = Airport.of(layout_with([
    entry_belt("east", onto: "mid", controller: owners[0]),
    entry_belt("west", onto: pick(edit rng, ["mid", "main"]), join_mm: 3000, controller: owners[1]),
    later_belt("mid", onto: "main", controller: owners[2]),
    later_belt("main", controller: owners[3]),
    entry_belt("apart", controller: owners[4]),
  ]))

  belts = airport.plant.belts.keys()
  for i in 0..30 {
    belt = pick(edit rng, ["east", "west", "apart"])
    if airport.suitcases.all(it => it.belt != belt or it.middle_um > 2_200_000) {
      airport.put("t{i}", 300 + rng.below(900), belt)
    }

    airport.drive(belts[rng.below(belts.size)]).speed = pick(edit rng, [0, 10, 10, 15])
    airport.run(100ms * (1 + rng.below(30)))
  }

  for _, edit drive in airport.drives { drive.speed = 10 }
  airport.run(1ms * (125_000 - airport.time))
  airport
}

// What staff would read, without the numbers of bags, which go by the order of the whole site.
fn Airport.answers(self) -> List<Text> {
  bags = @exits.keys().map(tag => "{tag} {@status(tag, 5)}")
  @ask("counts") + @ask("losses").sorted() + @ask("slip") + @ask("jams") + bags
}

// The controllers of the belts that bags can get to from those of `controller`, its own included.
// A controller's reports are taken whole, so holding one of its belts holds them all.
fn Airport.downstream_of(self, controller: Str) -> Set<Text> {
  var found = Set.of([Text(controller)])
  for _ in 0..@plant.belts.size {
    for _, plan in @plant.belts {
      next = plan.onto else continue
      if found.has(plan.controller) { found.add(@plant.plan(next.belt).controller) }
    }
  }

  found
}

test "any link that's back within a minute changes no answer, and only holds up those it feeds" (
  seed: u64,
) {
  set_time_limit(120s)
  var rng = random.new(seed)
  shift = random_shift(edit rng)
  names = shift.plant.controllers.keys()
  (controller, from) = (names[rng.below(names.size)], rng.below(50_000))
  again = replay(shift, Outage { controller, from, until: from + rng.below(58_500) })
  expect again.airport.answers() == shift.answers()
  for name, sender in again.senders {
    expect sender.lag <= tick_ms

    // One that's heard again just in time is also waited for until it resends.
    is_fed = shift.downstream_of(controller).has(name)
    if not is_fed { expect sender.worst_lag <= 3000 + resend_ms + tick_ms }
  }
}
