// Receives the controllers' datagrams, and acknowledges each report once its effects are on disk.
import net
import tasks
import server/rules
import ./access { Signer }
import ./inbox { Inbox }
import ./layout { Layout }
import ./report { Report }
import ./state { database, State }
import ./tracking

// Reports are gathered for this long, and then saved as one change.
const batch_interval = 50ms
const max_batch_size = 2_000
const save_timeout = 30s
const pause_after_failure = 1s

type Collector {
  signer: Signer,
  inbox: Inbox,
  peers: Map<Text, net.Peer> = Map(),  // Where each controller last sent from.
  owed_acks: Set<Text> = Set(),
}

// Runs until it's canceled.
pub fn run(socket: net.Socket, signer: Signer, plant: Layout) {
  var collector = Collector { signer, inbox: inbox_after_saved_reports(plant) }
  while not tasks.is_canceled() {
    collector.gather(socket, plant)
    collector.save_batch(plant)
    collector.acknowledge(socket)
  }
}

fn inbox_after_saved_reports(plant: Layout) -> Inbox {
  saved = database.state()
  known = plant.controllers.map((name, feeders) => (name, feeders, saved.controllers.get(name)))
  Inbox(known, Clock.monotonic())
}

// The first wait has no limit while there's nothing to save, so that an idle server sleeps.
fn Collector.gather(edit self, socket: net.Socket, plant: Layout) {
  if @inbox.is_idle() { _ = @receive(socket, plant) }
  tasks.limit_waits(batch_interval, () => {
    while @receive(socket, plant) {}
  })
}

// Returns false if the wait was interrupted.
fn Collector.receive(edit self, socket: net.Socket, plant: Layout) -> Bool {
  var datagram = List<u8>()
  match Udp.receive(socket, edit datagram, report.max_datagram_size) {
    :ok(_, sender) => {
      if @accept(datagram, sender, plant) is some(error) {
        _ = Udp.reply(socket, sender, @signer.sign("error {error}\n"))
      }

      true
    }
    :refused => true
    :timed_out | :canceled => false
    :closed | :malformed => {
      Log.line("the controllers' socket failed")
      tasks.quit(1)
    }
  }
}

// Returns what's wrong with the datagram, if its sender should be told.
fn Collector.accept(edit self, datagram: [u8], sender: net.Peer, plant: Layout) -> Text? {
  message = @signer.verify(datagram) else return none

  // Two servers that replied to each other's errors would never stop.
  if not message.starts_with("report ") { return none }
  given = report.parse(message, plant, Clock.now()) catch refusal {
    return "{refusal.problem.name} line {refusal.line}"
  }

  controller = given.controller
  match @inbox.offer(given, Clock.monotonic()) {
    :old_run => return "old_run line 1"
    :held => {}
    :repeated | :outside_window => @owed_acks.add(controller)  // It may have missed the last one.
  }

  @peers[controller] = sender
  none
}

fn Collector.save_batch(edit self, plant: Layout) {
  batch = @inbox.take_due(Clock.monotonic(), max_batch_size)
  if batch.is_empty() { return }

  // A panic ends only this save, so staff can still read what was tracked before it.
  tasks.uncanceled(save_timeout, () => tasks.isolated(() => save(batch, plant))) catch e {
    Log.line("can't save reports, so they'll have to be resent: {e}")
    _ = tasks.sleep(pause_after_failure)
    @inbox = inbox_after_saved_reports(plant)
    return
  }

  for saved in batch { @owed_acks.add(saved.controller) }
}

fn save(batch: [Report], plant: Layout) {
  // No test runs long enough to notice if journeys piled up.
  claim before tracking.apply(_, _, _) { State.forget_old_journeys called }

  database.change(rules.no_caller(), (state, _) => {
    state.forget_old_journeys()
    for next in batch { tracking.apply(edit state, plant, next) }
  })
}

// An acknowledgment is read from the saved state, so it can't run ahead of the disk.
fn Collector.acknowledge(edit self, socket: net.Socket) {
  for controller in replace(edit @owed_acks, Set()) {
    peer = @peers.get(controller) else panic("it has sent a report")
    (run, number) = match database.state().controllers.get(controller) {
      some(last) => (last.run, last.number)
      none => (0, 0)
    }

    _ = Udp.reply(socket, peer, @signer.sign("ack {controller} {run} {number}\n"))
  }
}
