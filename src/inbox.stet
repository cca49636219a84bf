// Puts reports back in order: by number within a controller, and by time among controllers, so that
// a bag leaves one belt before the next belt's beam sees it. Nothing here is saved or acknowledged,
// so after a crash the controllers just send it again.
import ./odometer { Time }
import ./report { Report, Serial }

// How many of a controller's reports can be held. Later ones are dropped, and have to be resent.
pub const window = 256

// The others stop waiting for a controller that hasn't been heard for this long, while they have.
pub const max_silence = 3s

// Every controller reports each second, so one that's heard after a longer gap was cut off.
const max_gap = 1.5s

// A controller whose clock is behind keeps sending earlier reports. They set another back this far.
const max_wait = 10s

// Reports are taken in batches, so a wait can overrun. More than this is a stall of the server's.
const max_setback = max_wait + 1s

// Once a controller has got this far ahead of another, their order is past saving, and it stops
// waiting until the gap closes.
const max_lead_ms = 3_000

// The last report that was taken from a controller.
pub data Progress { run: Serial, number: Serial, time: Time }

pub fn is_next(report: Report, progress: Progress?) -> Bool {
  last = progress else return report.number == 1
  if report.run == last.run {
    report.number == last.number + 1
  } else {
    report.run > last.run and report.number == 1
  }
}

data Held { report: Report, arrived: MonotonicTime }

// `taken` and `time` are those of the last report taken, or 0 until there has been one.
type Stream {
  run: Int,
  taken: Int,
  time: Int,
  taken_at: MonotonicTime,
  setback: Duration = 0s,  // How far waiting had set it back by then.
  heard_at: MonotonicTime,
  heard_since: MonotonicTime,  // The end of its last gap.
  held: Map<Int, Held> = Map(),
}

fn Stream.head(self) -> read Held? { @held.get(@taken + 1) }

// A controller is set back while its next report waits, and makes that up as its reports' times go
// on. One report's age wouldn't do: in a backlog it's old though all is well, and behind a full
// window it's young however late it is.
fn Stream.setback_at(self, head: Held, now: MonotonicTime) -> Duration {
  made_up = Duration.from_ms(max(head.report.time - @time, 0))
  max(@setback - made_up, 0s) + (now - max(head.arrived, @taken_at))
}

// Whether it's worth waiting for `other` to send a report from before `time`.
fn Stream.waits_for(self, other: Stream, time: Time, now: MonotonicTime) -> Bool {
  other.head() is none
    and @time - max_lead_ms <= other.time < time
    and now - max(other.heard_at, @heard_since) < max_silence
}

pub type Inbox { streams: Map<Text, Stream> }

pub fn Inbox.new(controllers: [(Text, Progress?)], now: MonotonicTime) -> Inbox {
  streams = Map.of(
    controllers,
    ((name, last)) => (
      name,
      Stream {
        run: last?.run else 0,
        taken: last?.number else 0,
        time: last?.time else 0,
        taken_at: now,
        heard_at: now,
        heard_since: now,
      },
    ),
  )
  Inbox { streams }
}

// Whether nothing can be taken until another report is offered.
pub fn Inbox.is_idle(self) -> Bool { @streams.all((_, stream) => stream.head() is none) }

pub type Receipt = held | repeated | outside_window | old_run

pub fn Inbox.offer(edit self, take report: Report, now: MonotonicTime) -> Receipt {
  edit stream = @streams.get(report.controller) else panic("the parser checked the controller")
  if report.run < stream.run { return :old_run }
  if report.run > stream.run {
    stream = Stream { ..stream, run: report.run, taken: 0, held: Map() }
  }

  if now - stream.heard_at > max_gap { stream.heard_since = now }
  stream.heard_at = now

  number = report.number
  if number <= stream.taken or stream.held.has(number) { return :repeated }
  if number > stream.taken + window { return :outside_window }
  stream.held[number] = Held { report, arrived: now }
  :held
}

// Takes the earliest report, unless it's worth waiting for an earlier one.
pub fn Inbox.take_next(edit self, now: MonotonicTime) -> Report? {
  controller = try @earliest()
  sender = @streams.get(controller) else panic("it has the earliest report")
  head = sender.head() else panic("it's the earliest report")
  (time, setback) = (head.report.time, sender.setback_at(head, now))
  if setback < max_wait and @streams.any((_, other) => sender.waits_for(other, time, now)) {
    return none
  }

  if sender.time == 0 { @begin_at(time) }
  edit stream = @streams.get(controller) else panic("it has the earliest report")
  stream.setback = min(setback, max_setback)
  stream.taken += 1
  stream.time = time
  stream.taken_at = now
  held = stream.held.swap_remove(stream.taken) else panic("it's the earliest report")
  held.report
}

// The controllers that have yet to report start level with the first, and not decades behind it.
fn Inbox.begin_at(edit self, time: Time) {
  for _, edit stream in @streams {
    if stream.time == 0 { stream.time = time }
  }
}

// The controller whose next report is the earliest.
fn Inbox.earliest(self) -> Text? {
  var best: (Text, Time)? = none
  for name, stream in @streams {
    head = stream.head() else continue
    if best is some((_, time)) and time <= head.report.time { continue }
    best = (name, head.report.time)
  }

  best?.0
}
