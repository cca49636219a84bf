// Groups jammed beams into jams. Bags pile up backward, so a jam began at the furthest of its beams
// downstream, even if that wasn't the first to show it.
import server/store
import ./odometer { Time }

const max_ended_jams = 10_000

// A beam is `blocked` if bags are stuck in it, and `starved` if they're stuck before it.
pub type Symptom = blocked | starved

// `leads_to` has the beams that bags come to next.
pub data Alarm { beam: Text, symptom: Symptom, leads_to: List<Text> }

// `began` is when it first showed. `spread` has the beams that it backed up to.
pub data Jam { origin: Alarm, began: Time, spread: List<Text> = [], ended: Time? = none }

pub type Jams {
  opened: Int = 0,
  current: store.Table<Int, Jam> = store.Table(),
  ended: store.Table<Int, Jam> = store.Table(),
  members: store.Table<Text, Int> = store.Table(),  // The jam that each jammed beam is part of.
}

pub Jams is store.Tables

pub fn Jams.new() -> Jams { Jams {} }

pub fn Jams.has_beam(self, beam: Str) -> Bool { @members.has(beam) }

pub fn Jams.beams(self) -> List<Text> { @members.all().keys() }

// Call this for a beam that isn't part of a jam yet.
pub fn Jams.raise(edit self, take alarm: Alarm, time: Time) {
  beam = alarm.beam
  if alarm.leads_to.filter_map(next => @members.get(next)).min() is some(id) {
    @members.insert(beam, id)
    edit jam = @current.get_to_edit(id) else panic("a jam with a member is current")
    if jam.origin.beam != beam { _ = jam.spread.push_unique(beam) }
  } else if @jam_just_behind(beam) is some(id) {
    @members.insert(beam, id)
    edit jam = @current.get_to_edit(id) else panic("it has just been found")
    _ = jam.spread.push_unique(jam.origin.beam)
    jam.origin = alarm
  } else {
    @opened += 1
    @members.insert(beam, @opened)
    @current.insert(@opened, Jam { origin: alarm, began: time })
  }
}

fn Jams.jam_just_behind(self, beam: Str) -> Int? {
  @current.all().to_list().first_where(((_, jam)) => jam.origin.leads_to.has(beam))?.0
}

// A jam ends when the last of its beams is free.
pub fn Jams.release(edit self, beam: Str, time: Time) {
  id = @members.get(beam) else return
  @members.remove(beam)
  if @members.all().values().has(id) { return }

  jam = @current.get(id) else panic("a jam with a member is current")
  @current.remove(id)
  @ended.insert(id, Jam { ..jam, ended: time })
  if @ended.size() > max_ended_jams {
    for oldest in @ended.all().limit(1).keys() { @ended.remove(oldest) }
  }
}

// Returns the current jams, oldest first, and then the ended ones, latest first.
pub fn Jams.list(self, limit: Int) -> List<(Int, Jam)> {
  current = @current.all().limit(limit).to_list()
  current + @ended.all().reversed().limit(limit - current.size).to_list()
}
