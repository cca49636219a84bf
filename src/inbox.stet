// Puts reports back in order: by number within a controller, and by time among controllers, so that
// a bag leaves one belt before the next belt's beam sees it. Nothing here is saved or acknowledged,
// so after a crash the controllers just send it again.
import ./odometer { Time }
import ./report { Report, Serial }

// How many of a controller's reports can be held. Later ones are dropped, and have to be resent.
pub const window = 256

// The others stop waiting for a controller that hasn't been heard for this long, while they have.
pub const max_silence = 3s

// But those that it sends bags to wait until they're set back this far, or they'd count the bags
// twice. No setback lasts longer than this either, unless it's being made up.
const max_outage = 60s

// Every controller reports each second, so one that's heard after a longer gap was cut off.
const max_gap = 1.5s

// A controller whose clock is behind keeps sending earlier reports. They set another back this far.
const max_wait = 10s

// Reports are taken in batches, so a wait can overrun. More than this is a stall of the server's.
const max_overrun = 1s

// Once a controller has got this far ahead of another, their order is past saving, and it stops
// waiting until the gap closes.
const max_lead_ms = 3_000

// The last report that was taken from a controller.
pub data Progress { run: Serial, number: Serial, time: Time }

pub fn is_next(report: Report, progress: Progress?) -> Bool {
  last = progress else return report.number == 1
  if report.run == last.run {
    report.number == last.number + 1
  } else {
    report.run > last.run and report.number == 1
  }
}

data Held { report: Report, arrived: MonotonicTime }

// How far waiting has set a controller back. `outage` is the part that was for a silent feeder, and
// `ordinary` is the rest.
data Setback { ordinary: Duration = 0s, outage: Duration = 0s }

fn Setback.total(self) -> Duration { @ordinary + @outage }

// `taken`, `time` and `arrived` are those of the last report taken. The first two are 0 until there
// has been one.
type Stream {
  feeders: Set<Text>,  // The controllers whose belts lead straight onto its own.
  run: Int,
  taken: Int,
  time: Int,
  arrived: MonotonicTime,
  taken_at: MonotonicTime,
  setback: Setback = Setback {},  // As it was then.
  on_hold_at: MonotonicTime,      // When it was last found waiting for a silent feeder.
  lasted_ms: Int = 0,             // How long it has been reporting with much the same setback.
  hurries_until: Int = 0,         // Its reports up to this time only wait for a silent feeder.
  heard_at: MonotonicTime,
  heard_since: MonotonicTime,  // The end of its last gap.
  held: Map<Int, Held> = Map(),
}

fn Stream.head(self) -> read Held? { @held.get(@taken + 1) }

// A controller is set back while its next report waits, and makes that up as its reports' times go
// on. One report's age wouldn't do: in a backlog it's old though all is well, and behind a full
// window it's young however late it is.
fn Stream.setback_at(self, head: Held, now: MonotonicTime) -> Setback {
  made_up = Duration.from_ms(max(head.report.time - @time, 0))
  began = max(head.arrived, @taken_at)
  resumed = max(began, @on_hold_at)
  Setback {
    ordinary: max(@setback.ordinary - made_up, 0s) + (now - resumed),
    outage: max(@setback.outage - max(made_up - @setback.ordinary, 0s), 0s) + (resumed - began),
  }
}

// Whether a report from this time is recent enough to be kept in order with its own.
fn Stream.is_near(self, time: Int) -> Bool { @time - max_lead_ms <= time }

// Whether `other` has yet to send a report from before `time`, that's worth keeping in order.
fn Stream.misses(self, other: Stream, time: Time) -> Bool {
  other.time < time and @is_near(other.time) and other.head() is none
}

fn Stream.waits_for(self, other: Stream, time: Time, now: MonotonicTime) -> Bool {
  @misses(other, time) and now - max(other.heard_at, @heard_since) < max_silence
}

fn Stream.take_head(edit self, now: MonotonicTime) -> Report {
  head = @held.swap_remove(@taken + 1) else panic("its next report is due")
  setback = @setback_at(head, now)

  // A setback that lasts comes of a wrong clock. Making it all up leaves that clock behind.
  is_steady = setback.total() >= max_silence and setback.outage == @setback.outage
  interval_ms = (head.report.time - @time).clamp(0, max_gap.ms())  // A clock's jump takes no time.
  @lasted_ms = if is_steady { @lasted_ms + interval_ms } else { 0 }
  if @lasted_ms >= max_outage.ms() { @hurries_until = head.report.time + setback.total().ms() }

  @setback = Setback {
    ordinary: min(setback.ordinary, max_wait + max_overrun),
    outage: min(setback.outage, max_outage + max_overrun),
  }

  @taken += 1
  @time = head.report.time
  @arrived = head.arrived
  @taken_at = now
  head.report
}

pub type Inbox { streams: Map<Text, Stream> }

// Each controller is given with its feeders, and its last report that was saved.
pub fn Inbox.new(controllers: [(Text, Set<Text>, Progress?)], now: MonotonicTime) -> Inbox {
  streams = Map.of(
    controllers,
    ((name, feeders, last)) => (
      name,
      Stream {
        feeders,
        run: last?.run else 0,
        taken: last?.number else 0,
        time: last?.time else 0,
        arrived: now,
        taken_at: now,
        on_hold_at: now,
        heard_at: now,
        heard_since: now,
      },
    ),
  )
  Inbox { streams }
}

// Whether nothing can be taken until another report is offered.
pub fn Inbox.is_idle(self) -> Bool { @streams.all((_, stream) => stream.head() is none) }

pub type Receipt = held | repeated | outside_window | old_run

pub fn Inbox.offer(edit self, take report: Report, now: MonotonicTime) -> Receipt {
  edit stream = @streams.get(report.controller) else panic("the parser checked the controller")
  if report.run < stream.run { return :old_run }
  if report.run > stream.run {
    stream = Stream { ..stream, run: report.run, taken: 0, held: Map() }
  }

  if now - stream.heard_at > max_gap { stream.heard_since = now }
  stream.heard_at = now

  number = report.number
  if number <= stream.taken or stream.held.has(number) { return :repeated }
  if number > stream.taken + window { return :outside_window }
  stream.held[number] = Held { report, arrived: now }
  :held
}

// Takes up to `limit` reports, earliest first, and passes over those that should wait for an
// earlier one. So a controller that's held by a silent feeder only holds up those that it feeds.
pub fn Inbox.take_due(edit self, now: MonotonicTime, limit: Int) -> List<Report> {
  var due = List<Report>(), heads = Heap<Head>(), on_hold = Set<Text>(), waiting: Time? = none
  for name, stream in @streams { queue(edit heads, name, stream) }
  while due.size < limit and heads.pop(is_earlier) is some((time, name)) {
    sender = @stream(name)
    setback = sender.setback_at(sender.head() else panic("it was queued"), now)
    is_patient =
      setback.ordinary < max_wait and setback.total() < max_outage and time > sender.hurries_until
    if @has_outage(sender, time, setback, on_hold, now) {
      @stream(name).on_hold_at = now
      on_hold.add(name)
    } else if (waiting is some(earlier) and sender.is_near(earlier))
        or (is_patient and @streams.any((_, other) => sender.waits_for(other, time, now))) {
      waiting = time
    } else {
      if sender.time == 0 { @begin_at(time) }
      due.push(@stream(name).take_head(now))
      queue(edit heads, name, @stream(name))
    }
  }

  due
}

fn Inbox.stream(self, controller: Str) -> edit Stream {
  from self

  @streams.get(controller) else panic("it's one of the layout's controllers")
}

// Whether a report should wait for a feeder that's silent, or that's `on_hold` for one of its own.
// It's silent if its next report doesn't come, even if later ones do.
fn Inbox.has_outage(
  self,
  sender: Stream,
  time: Time,
  setback: Setback,
  on_hold: Set<Text>,
  now: MonotonicTime,
) -> Bool {
  sender.feeders.any(name => {
    feeder = @stream(name)
    if feeder.head() is some(head) {
      return on_hold.has(name) and sender.is_near(head.report.time)
    }

    sender.misses(feeder, time)
      and now - feeder.arrived >= max_silence
      and setback.total() < max_outage
  })
}

// The controllers that have yet to report start level with the first, and not decades behind it.
fn Inbox.begin_at(edit self, time: Time) {
  for _, edit stream in @streams {
    if stream.time == 0 { stream.time = time }
  }
}

// The time of a controller's next report, and its name.
type Head = (Time, Text)

fn is_earlier(one: Head, other: Head) -> Bool { one < other }

fn queue(edit heads: Heap<Head>, controller: Str, stream: Stream) {
  if stream.head() is some(head) { heads.push((head.report.time, controller), is_earlier) }
}
