// Controllers keep to README.md's protocol over links that fail, and an inbox takes their reports
// every 50 ms. All times are in milliseconds from the start.
import random
import ./inbox { Inbox }
import ./report { Report }

const tick_ms = 50
const resend_ms = 500
const max_outstanding = 256
const epoch_ms = 1_700_000_000_000

// What goes wrong with a controller, from some moment on. A `stuck` one goes on sending, but one of
// its reports is always refused.
type Trouble = dead | stuck | clock_off(ms: Int) | clock_frozen | clock_slow

// For a time, a link loses every datagram, or else just every copy of one report.
data Fault { from: Int, until: Int, is_total: Bool }

data Controller {
  name: Text,
  interval_ms: Int,
  phase_ms: Int,  // When it resends, within each `resend_ms`.
  trouble: (Int, Trouble)? = none,
  fault: Fault? = none,
  window: Int = max_outstanding,
  sent: Int = 0,
  acked: Int = 0,
}

// Returns none for a report that doesn't get as far as the inbox.
fn Controller.report(self, number: Int, now: Int) -> Report? {
  made = number * @interval_ms
  if @fault is some(fault) and fault.from <= now < fault.until {
    if fault.is_total or fault.from <= made < fault.from + @interval_ms { return none }
  }

  var clock = made
  if @trouble is some((since, trouble)) {
    if trouble is :dead and now >= since { return none }
    if trouble is :stuck and since <= made < since + @interval_ms { return none }
    clock = match trouble {
      :clock_off(ms) if made >= since => made + ms
      :clock_frozen => min(made, since)
      :clock_slow => (made + min(made, since)) / 2
      else => made
    }
  }

  Report { controller: @name, run: 1, number, time: epoch_ms + clock, belts: [] }
}

// Its new reports, and now and then all that are outstanding.
fn Controller.send(edit self, now: Int) -> List<Report> {
  first = 1 + if now % resend_ms == @phase_ms { @acked } else { @sent }
  @sent = min(now / @interval_ms, @acked + @window)
  List.filled_by(@sent + 1 - first, i => first + i).filter_map(number => @report(number, now))
}

fn Controller.lag_ms(self, now: Int) -> Int { now - @acked * @interval_ms }

data Site { controllers: List<Controller>, inbox: Inbox, start: MonotonicTime, now: Int = 0 }

// Which controllers' belts lead onto which. In a chain a feeds b, which feeds c, and in a ring c
// also feeds a.
type Plan = apart | chain | ring

table feeder_of(plan: Plan, controller: Str) -> Text? {
  :chain or :ring | "b" => "a"
  :chain or :ring | "c" => "b"
  :ring           | _   => "c"
  _               | _   => none
}

// Three controllers, each of which is idle, running or busy.
fn Site.new(edit rng: random.Rng, plan: Plan = :apart) -> Site {
  names: List<Text> = ["a", "b", "c"]
  feeders = names.map(name => Set.of(names.filter(it => feeder_of(plan, name) == it)))
  start = Clock.monotonic()
  Site {
    controllers: names.map(name => Controller {
      name,
      interval_ms: [1000, 100, 20][rng.below(3)],
      phase_ms: tick_ms * rng.below(resend_ms / tick_ms),
    }),
    inbox: Inbox(List.filled_by(3, i => (names[i], feeders[i], none)), start),
    start,
  }
}

// Returns the times of the reports that were taken.
fn Site.tick(edit self) -> List<Int> {
  @now += tick_ms
  clock = @start + Duration.from_ms(@now)
  for edit controller in @controllers {
    for sent in controller.send(@now) { _ = @inbox.offer(sent, clock) }
  }

  var times = List<Int>()
  for taken in @inbox.take_due(clock, 2000) {
    edit sender = @controllers.first_where(it => it.name == taken.controller) else panic("it sent")
    sender.acked = taken.number
    times.push(taken.time - epoch_ms)
  }

  times
}

test "whatever goes wrong with one controller, the others keep up" (seed: u64) {
  set_time_limit(120s)
  plan = each(Plan.all)
  var rng = random.new(seed), site = Site(edit rng, plan)
  troubles: List<Trouble> = [
    :dead,
    :stuck,
    :clock_frozen,
    :clock_slow,
    :clock_off(-3_600_000),
    :clock_off(rng.below(60_000) - 30_000),
  ]

  since = [0, rng.below(10_000)][rng.below(2)]
  trouble = troubles[rng.below(troubles.size)]
  site.controllers[0].trouble = (since, trouble)

  // Only a silent feeder is waited for any longer.
  pause = if plan is not :apart and trouble is :dead | :stuck { 65_000 } else { 15_000 }
  while site.now < 100_000 {
    _ = site.tick()

    // A clock that's under 3 s behind is still waited for, and its reports can be 1 s apart.
    limit = if site.now < 90_000 { pause } else { 5000 }
    for healthy in site.controllers[1..] { expect healthy.lag_ms(site.now) <= limit }
  }
}

// Runs until the controllers have caught up with `until`. Those reports that came just before a
// link failed at `cut` can't be kept for a controller that may never come back.
fn Site.expect_order(edit self, until: Int, cut: Int = 0) {
  var latest = 0
  while @controllers.any(it => it.acked * it.interval_ms < until) {
    expect @now < 10 * until
    for time in @tick() {
      expect time >= latest or latest <= cut
      latest = max(latest, time)
    }
  }
}

test "reports stay in order if one is lost for seconds, or a link fails briefly" (seed: u64) {
  set_time_limit(120s)
  var rng = random.new(seed), site = Site(edit rng)
  (from, is_total) = (1000 * (1 + rng.below(5)), rng.below(2) == 0)
  until = from + rng.below(if is_total { 1500 } else { 8000 })
  site.controllers[0].fault = Fault { from, until, is_total }
  site.expect_order(20_000)
}

test "a feeder's reports stay in order with those it feeds, if they come within a minute" (
  seed: u64,
) {
  set_time_limit(120s)
  var rng = random.new(seed), site = Site(edit rng, each(:chain, :ring))
  from = 1000 * (1 + rng.below(5))
  until = from + rng.below(58_000)
  site.controllers[0].fault = Fault { from, until, is_total: rng.below(2) == 0 }
  for edit each in site.controllers { each.window = [4, max_outstanding][rng.below(2)] }

  site.expect_order(until + 5000, cut: from)
}

test "a feeder that's silent and has its clock behind causes no lasting delay" (seed: u64) {
  set_time_limit(120s)
  var rng = random.new(seed), site = Site(edit rng, :chain)
  until = rng.below(58_000)
  site.controllers[0].fault = Fault { from: 0, until, is_total: true }
  site.controllers[0].trouble = (0, :clock_off(-rng.below(60_000)))
  while site.now < until + 80_000 { _ = site.tick() }

  for healthy in site.controllers[1..] { expect healthy.lag_ms(site.now) <= 5000 }
}

// The controllers come back up to a second apart, unless the failure was too brief to be noticed.
// One with a small window takes longer over its backlog.
test "reports stay in order after the server's link has failed for any time" (seed: u64) {
  set_time_limit(120s)
  var rng = random.new(seed), site = Site(edit rng)
  from = rng.below(5000)
  until = from + rng.below([5000, 60_000][rng.below(2)])
  for edit each in site.controllers {
    delay = if until - from > 1500 { rng.below(1000) } else { 0 }
    each.fault = Fault { from, until: until + delay, is_total: true }
    each.window = [4, max_outstanding][rng.below(2)]
  }

  site.expect_order(until + 5000, cut: from)
}
