// What went wrong with bags' identities: a log of the latest incidents, and totals for each place.
import server/store
import ./bag { Label }
import ./odometer { Time }

const max_incidents = 100_000

// - lost: a bag didn't come.
// - bunched: bags shared a shadow, or may have, and became uncertain.
// - stretched: a bag's shadow was too long to be its alone, and it became uncertain.
// - early: a bag's shadow began before it could be due, and it became uncertain.
// - late: a bag came later than slip allows, and became uncertain.
// - separated: uncertain bags were told apart.
// - appeared: a shadow came that no bag explains.
// - unread: a bag passed a reader without its tag being read.
// - recounted: a belt's count was restarted, and its bags became uncertain.
// - misnamed: a checkpoint showed that a certain bag had been given another's shadow.
// - found: a checkpoint read a lost bag's tag.
pub type Kind =
  | lost
  | bunched
  | stretched
  | early
  | late
  | separated
  | appeared
  | unread
  | recounted
  | misnamed
  | found

// `after` is the last beam that saw a lost bag.
pub data Incident { time: Time, kind: Kind, place: Text, after: Text? = none, bags: List<Label> }

pub data Tally { kind: Kind, place: Text, after: Text?, bags: Int, latest: Time }

pub type Incidents {
  recorded: Int = 0,
  log: store.Table<Int, Incident> = store.Table(),
  tallies: store.Table<(Text, Text, Text), Tally> = store.Table(),
}

pub Incidents is store.Tables

pub fn Incidents.new() -> Incidents { Incidents {} }

// An incident that involves no bag isn't one.
pub fn Incidents.record(edit self, take incident: Incident) {
  if incident.bags.is_empty() { return }
  Incident { time, kind, place, after, .. } = incident
  if kind is not :separated | :found {
    key = (place, after else "", Text(kind.name))
    bags = (@tallies.get(key)?.bags else 0) + incident.bags.size
    @tallies.put(key, Tally { kind, place, after, bags, latest: time })
  }

  @recorded += 1
  @log.insert(@recorded, incident)
  @log.remove(@recorded - max_incidents)
}

// Returns incidents with their numbers, the latest first.
pub fn Incidents.latest(self, before: Int, limit: Int) -> List<(Int, Incident)> {
  @log.all().before(before).reversed().limit(limit).to_list()
}

pub fn Incidents.worst_places(self, limit: Int) -> List<Tally> {
  copy @tallies.all().values().sorted_by(tally => -tally.bags).first_items(limit)
}

test "old incidents are forgotten, but stay in their place's total" {
  var incidents = Incidents()
  for id in 0..=max_incidents {
    incidents.record(Incident { time: 0, kind: :lost, place: "x", bags: [Label { id, tag: none }] })
  }

  expect incidents.latest(3, 9).map(it => it.0) == [2]
  expect incidents.worst_places(9).map(it => it.bags) == [max_incidents + 1]
}
