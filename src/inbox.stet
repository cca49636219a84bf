// Puts reports back in order: by number within a controller, and by time among controllers, so that
// a bag leaves one belt before the next belt's beam sees it. Nothing here is saved or acknowledged,
// so after a crash the controllers just send it again.
import ./odometer { Time }
import ./report { Report, Serial }

// How many of a controller's reports can be held. Later ones are dropped, and have to be resent.
pub const window = 256

// The others stop waiting for a controller whose next report is this late.
pub const max_silence = 3s

// A controller whose clock is behind keeps sending earlier reports. They hold up another this long.
const max_wait = 10s

// The last report that was taken from a controller.
pub data Progress { run: Serial, number: Serial, time: Time }

pub fn is_next(report: Report, progress: Progress?) -> Bool {
  last = progress else return report.number == 1
  if report.run == last.run {
    report.number == last.number + 1
  } else {
    report.run > last.run and report.number == 1
  }
}

data Held { report: Report, arrived: MonotonicTime }

// `run` and `taken` are 0 until there has been one.
type Stream {
  run: Int,
  taken: Int,
  time: Int,
  taken_at: MonotonicTime,
  held: Map<Int, Held> = Map(),
}

fn Stream.head(self) -> read Held? { @held.get(@taken + 1) }

// Whether this controller may be about to send a report from before `time`.
fn Stream.may_precede(self, time: Time, now: MonotonicTime) -> Bool {
  @head() is none and @time < time and now - @taken_at < max_silence
}

pub type Inbox { streams: Map<Text, Stream> }

pub fn Inbox.new(controllers: [(Text, Progress?)], now: MonotonicTime) -> Inbox {
  streams = Map.of(
    controllers,
    ((name, last)) => (
      name,
      Stream {
        run: last?.run else 0,
        taken: last?.number else 0,
        time: last?.time else 0,
        taken_at: now,
      },
    ),
  )
  Inbox { streams }
}

// Whether nothing can be taken until another report is offered.
pub fn Inbox.is_idle(self) -> Bool { @streams.all((_, stream) => stream.head() is none) }

pub type Receipt = held | repeated | outside_window | old_run

pub fn Inbox.offer(edit self, take report: Report, now: MonotonicTime) -> Receipt {
  edit stream = @streams.get(report.controller) else panic("the parser checked the controller")
  if report.run < stream.run { return :old_run }
  if report.run > stream.run {
    stream = Stream { run: report.run, taken: 0, time: stream.time, taken_at: now }
  }

  number = report.number
  if number <= stream.taken or stream.held.has(number) { return :repeated }
  if number > stream.taken + window { return :outside_window }
  stream.held[number] = Held { report, arrived: now }
  :held
}

// Takes the earliest report, unless it's worth waiting for an earlier one.
pub fn Inbox.take_next(edit self, now: MonotonicTime) -> Report? {
  (controller, time, arrived) = try @earliest()
  is_waiting = @streams.any((_, stream) => stream.may_precede(time, now))
  if is_waiting and now - arrived < max_wait { return none }

  edit stream = @streams.get(controller) else panic("it has the earliest report")
  stream.taken += 1
  stream.time = time
  stream.taken_at = now
  held = stream.held.swap_remove(stream.taken) else panic("it's the earliest report")
  held.report
}

fn Inbox.earliest(self) -> (Text, Time, MonotonicTime)? {
  var best: (Text, Time, MonotonicTime)? = none
  for name, stream in @streams {
    head = stream.head() else continue
    if best is some((_, time, _)) and time <= head.report.time { continue }
    best = (name, head.report.time, head.arrived)
  }

  best
}
