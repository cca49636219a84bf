// Groups jammed beams into jams. Bags pile up backward, so a jam began at the furthest of its beams
// downstream, even if that wasn't the first to show it.
import server/store
import ./odometer { Time }

const max_ended_jams = 10_000

// A beam is `blocked` if bags are stuck in it, and `starved` if they're stuck before it.
pub type Symptom = blocked | starved

// `leads_to` has the beams that bags come to next.
pub data Alarm { beam: Text, symptom: Symptom, leads_to: List<Text> }

// `began` is when it first showed. `spread` has the beams that it backed up to.
pub data Jam { origin: Alarm, began: Time, spread: List<Text> = [], ended: Time? = none }

fn Jam.beams(self) -> List<Text> { [@origin.beam] + @spread }

pub type Jams {
  opened: Int = 0,
  current: store.Table<Int, Jam> = store.Table(),
  ended: store.Table<Int, Jam> = store.Table(),
  members: store.Table<Text, Int> = store.Table(),   // The jam that each jammed beam is part of.
  alarms: store.Table<Text, Alarm> = store.Table(),  // Each jammed beam's.
}

pub Jams is store.Tables

pub fn Jams.new() -> Jams { Jams {} }

pub fn Jams.has_beam(self, beam: Str) -> Bool { @members.has(beam) }

pub fn Jams.beams(self) -> List<Text> { @members.all().keys() }

// Call this for a beam that isn't part of a jam yet. If it touches several, they become the oldest.
pub fn Jams.raise(edit self, take alarm: Alarm, time: Time) {
  behind = @alarms.all().values().filter(it => it.leads_to.has(alarm.beam)).map(it => it.beam)
  touched = Set.of((behind + alarm.leads_to).filter_map(it => @members.get(it))).keys().sorted()
  id = touched.first() else @open(alarm, time)
  var jam = @current_jam(id), beams = jam.beams()
  for other in touched.filter(it => it != id) {
    beams.append(@current_jam(other).beams())
    @current.remove(other)
    for beam in @beams().filter(it => @members.get(it) == other) { @members.put(beam, id) }
  }

  beams.push(alarm.beam)
  @members.insert(alarm.beam, id)
  @alarms.insert(alarm.beam, alarm)
  jam.origin = @furthest_from(jam.origin, id)
  jam.spread = Set.of(beams).keys().filter(it => it != jam.origin.beam)
  @current.put(id, jam)
}

fn Jams.open(edit self, alarm: Alarm, time: Time) -> Int {
  @opened += 1
  @current.insert(@opened, Jam { origin: alarm, began: time })
  @opened
}

fn Jams.current_jam(self, id: Int) -> Jam {
  @current.get(id) else panic("a jam with a member is current")
}

// Follows a jam's beams downstream. One that goes right round a loop has no furthest beam, so it
// keeps its `origin`.
fn Jams.furthest_from(self, take origin: Alarm, id: Int) -> Alarm {
  var furthest = origin, passed = Set<Text>()
  while passed.add(furthest.beam) {
    ahead = furthest.leads_to.filter(it => @members.get(it) == id).filter_map(it => @alarms.get(it))
    furthest = ahead.first() else return furthest
  }

  origin
}

// A jam ends when the last of its beams is free.
pub fn Jams.release(edit self, beam: Str, time: Time) {
  id = @members.get(beam) else return
  @members.remove(beam)
  @alarms.remove(beam)
  if @members.all().values().has(id) { return }

  jam = @current_jam(id)
  @current.remove(id)
  @ended.insert(id, Jam { ..jam, ended: time })
  if @ended.size() > max_ended_jams {
    for oldest in @ended.all().limit(1).keys() { @ended.remove(oldest) }
  }
}

// Returns the current jams, oldest first, and then the ended ones, latest first.
pub fn Jams.list(self, limit: Int) -> List<(Int, Jam)> {
  current = @current.all().limit(limit).to_list()
  current + @ended.all().reversed().limit(limit - current.size).to_list()
}
