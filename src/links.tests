// Controllers keep to README.md's protocol over links that fail, and an inbox takes their reports
// every 50 ms. All times are in milliseconds from the start.
import random
import ./inbox { Inbox }
import ./report { Report }

const tick_ms = 50
const resend_ms = 500
const max_outstanding = 256
const epoch_ms = 1_700_000_000_000

// What goes wrong with a controller, from some moment on. A `stuck` one goes on sending, but one of
// its reports is always refused.
type Trouble = dead | stuck | clock_off(ms: Int) | clock_frozen | clock_slow

data Controller {
  name: Text,
  interval_ms: Int,
  phase_ms: Int,  // When it resends, within each `resend_ms`.
  trouble: (Int, Trouble)? = none,
  sent: Int = 0,
  acked: Int = 0,
}

// Returns none for a report that doesn't get as far as the inbox.
fn Controller.report(self, number: Int, now: Int) -> Report? {
  made = number * @interval_ms
  var clock = made
  if @trouble is some((since, trouble)) {
    if trouble is :dead and now >= since { return none }
    if trouble is :stuck and since <= made < since + @interval_ms { return none }
    clock = match trouble {
      :clock_off(ms) if made >= since => made + ms
      :clock_frozen => min(made, since)
      :clock_slow => (made + min(made, since)) / 2
      else => made
    }
  }

  Report { controller: @name, run: 1, number, time: epoch_ms + clock, belts: [] }
}

// Its new reports, and now and then all that are outstanding.
fn Controller.send(edit self, now: Int) -> List<Report> {
  first = 1 + if now % resend_ms == @phase_ms { @acked } else { @sent }
  @sent = min(now / @interval_ms, @acked + max_outstanding)
  List.filled_by(@sent + 1 - first, i => first + i).filter_map(number => @report(number, now))
}

fn Controller.lag_ms(self, now: Int) -> Int { now - @acked * @interval_ms }

data Site { controllers: List<Controller>, inbox: Inbox, start: MonotonicTime, now: Int = 0 }

// Three controllers, each of which is idle, running or busy.
fn Site.new(edit rng: random.Rng) -> Site {
  names: List<Text> = ["a", "b", "c"]
  start = Clock.monotonic()
  Site {
    controllers: names.map(name => Controller {
      name,
      interval_ms: [1000, 100, 20][rng.below(3)],
      phase_ms: tick_ms * rng.below(resend_ms / tick_ms),
    }),
    inbox: Inbox(names.map(name => (name, none)), start),
    start,
  }
}

fn Site.tick(edit self) {
  @now += tick_ms
  clock = @start + Duration.from_ms(@now)
  for edit controller in @controllers {
    for sent in controller.send(@now) { _ = @inbox.offer(sent, clock) }
  }

  while @inbox.take_next(clock) is some(taken) {
    edit sender = @controllers.first_where(it => it.name == taken.controller) else panic("it sent")
    sender.acked = taken.number
  }
}

test "whatever goes wrong with one controller, the others keep up" (seed: u64) {
  set_time_limit(120s)
  var rng = random.new(seed), site = Site(edit rng)
  troubles: List<Trouble> = [
    :dead,
    :stuck,
    :clock_frozen,
    :clock_slow,
    :clock_off(-3_600_000),
    :clock_off(rng.below(60_000) - 30_000),
  ]

  site.controllers[0].trouble = (rng.below(10_000), troubles[rng.below(troubles.size)])
  while site.now < 70_000 {
    site.tick()
    for healthy in site.controllers[1..] { expect healthy.lag_ms(site.now) < 15_000 }
  }
}
