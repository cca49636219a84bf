// Judges the names that the tracking gives, by what the simulator knows really happened. NOTES.md
// allows that beams can be fooled. So a wrong name is put down to chance if the truth shows just
// such a coincidence, for that bag, and is otherwise a broken rule.
import ./bag { Bag }
import ./simulator { Airport }

// In the first three, a bag took another suitcase's shadow, which had its length and was on time.
// The bag whose shadow it took may then be fooled in turn.
// - lookalike: its own suitcase was missing.
// - cut_short: the other was lifted off partway through the beam.
// - pile_up: one of the two had been in a pile-up, or was taken to have been, and the other hadn't
//   been in it.
// - unseen: a missing bag was supposed to be hidden beside another, until that one's shadow ruled
//   it out. Its name is right, but its last beam is a guess.
pub type Chance = lookalike | cut_short | pile_up | unseen

pub type BrokenRule = certain_in_bunch(tag: Text, beam: Text) | misnamed(tag: Text, beam: Text)

// A shadow as it really was, by its belt's count. `tags` has every suitcase that was in it, and
// `position` is the beam's.
pub data Cast { belt: Text, beam: Text, position: Int, start: Int, end: Int, tags: List<Text> }

pub data Judge {
  companions: Set<(Text, Text)> = Set(),  // Each two tags that have shared a shadow, both ways.
  fooled: Map<Text, Chance> = Map(),  // The bags that have taken another's shadow by chance.
  excused: Set<(Text, Chance)> = Set(),  // Those that would otherwise have broken a rule.
  has_mix_up: Bool = false,  // Whether a stop has led to a shadow going to the wrong bag.
  extra_bags: Int = 0,  // How many bags too many the checkpoints' shared shadows may have left.
}

pub fn Judge.has_bunched(self, tag: Str) -> Bool { @companions.any(it => it.0 == tag) }

// Returns false unless `cause` has taken another's shadow by chance.
fn Judge.excuse(edit self, tag: Str, cause: Str) -> Bool {
  @excused.add((tag, @fooled.get(cause) else return false))
  true
}

// Call this at the end of each shadow. `earlier` has the belt's bags from before that report.
pub fn check_shadow(edit airport: Airport, cast: Cast, earlier: [Bag]) {
  // A suitcase that was taken off partway through has left no trace of its length.
  whole = cast.tags.filter(tag => airport.has_suitcase(tag))
  for one in whole {
    for other in whole.filter(it => it != one) { airport.judge.companions.add((one, other)) }
  }

  bags = airport.state.belt(cast.belt).bags
  check_takers(edit airport, cast, earlier.filter(it => it.passed < cast.position), bags)
  check_last_beams(edit airport, earlier, bags)
  if is_mix_up(cast, earlier, bags) { airport.judge.has_mix_up = true }
  airport.judge.extra_bags += extra_bags(airport, cast, bags)

  // Those that shared it are uncertain, unless the others' names have gone to other shadows.
  sharing = bags.filter(it => it.passed <= cast.position and it.tag is some(tag) and whole.has(tag))
  for each in sharing.filter(it => whole.size > 1 and not it.is_uncertain()) {
    tag = each.tag else continue
    others =
      (sharing + left_behind(airport, whole)).filter_map(it => it.tag).filter(it => it != tag)
    if others.is_empty() or airport.judge.excuse(tag, tag) { continue }
    for other in others {
      if not airport.judge.excuse(tag, other) { fail BrokenRule.certain_in_bunch(tag, cast.beam) }
    }
  }
}

// Those of these bags that are waited for on any belt, and that may be hidden beside another.
fn left_behind(airport: Airport, tags: [Text]) -> List<Bag> {
  bags = airport.state.belts.all().values().flat_map(it => it.all_bags())
  bags.filter(it => it.host is not none and it.tag is some(tag) and tags.has(tag))
}

// A bag that's given the shadow for certain has cast it.
fn check_takers(edit airport: Airport, cast: Cast, waiting: [Bag], bags: [Bag]) {
  for before in waiting {
    after = bags.first_where(it => it.id == before.id and it.passed == cast.position) else continue
    tag = before.tag else continue
    if cast.tags.has(tag) { continue }
    if coincidence(airport, tag, cast, waiting) is some(chance) {
      _ = airport.judge.fooled.get_or_insert(tag, chance)
    }

    if not after.is_uncertain() and not airport.judge.excuse(tag, tag) {
      fail BrokenRule.misnamed(tag, cast.beam)
    }
  }
}

// Whether the shadow went to the wrong bag, when a feeder's stop had left one of the two adrift. A
// bag that may still be on its feeder has to give way to one that's known to be on the belt.
fn is_mix_up(cast: Cast, earlier: [Bag], bags: [Bag]) -> Bool {
  takers = bags.filter(it => it.passed == cast.position).filter_map(it => it.tag)
  missed = cast.tags.filter(it => not takers.has(it)).map(it => bearings(it, cast, earlier))
  wrong = takers.filter(it => not cast.tags.has(it)).map(it => bearings(it, cast, earlier))
  wrong.has(:wide) or (wrong.any(it => it is not :past) and missed.any(it => it is :wide | :feeder))
}

// No bag is displaced from a shared shadow. So if the beams put a wrong bag there, it stays beside
// the one that's brought by its tag, and README.md gives that as a limit.
fn extra_bags(airport: Airport, cast: Cast, bags: [Bag]) -> Int {
  if not airport.is_at_checkpoint(cast) { return 0 }
  placed = bags.filter(it => cast.start <= it.middle_due(cast.position) <= cast.end)
  everywhere = airport.state.belts.all().values().flat_map(it => it.bags)
  hides_one = everywhere.any(bag => {
    placed.any(it => bag.host == it.id or bag.ways.any(way => way.host == it.id))
  })

  if cast.tags.size == 1 and not hides_one { return 0 }
  wrong = placed.count(it => it.tag is some(tag) and not cast.tags.has(tag))
  min(wrong, cast.tags.count(tag => {
    not airport.unread.has((tag, cast.beam))
      and not placed.any(it => it.tag == tag and it.passed == cast.position)
  }))
}

// Where a bag was thought to be: past the beam, in a known place before it, anywhere in over a
// meter, or perhaps still on a feeder. The last two are adrift.
type Bearings = past | known | wide | feeder

fn bearings(tag: Str, cast: Cast, earlier: [Bag]) -> Bearings {
  bag = earlier.first_where(it => it.tag == tag) else return :feeder
  if bag.passed >= cast.position { return :past }
  if bag.feeder is not none { return :feeder }
  if bag.estimate.latest - bag.estimate.earliest > 1000 { :wide } else { :known }
}

// A bag that's certain has really been at the beam where it was last seen.
fn check_last_beams(edit airport: Airport, earlier: [Bag], bags: [Bag]) {
  for each in bags.filter(it => not it.is_uncertain()) {
    tag = each.tag else continue
    if airport.touched.has((tag, each.last_beam)) or airport.judge.excuse(tag, tag) { continue }
    was_in_doubt = earlier.any(it => it.id == each.id and it.is_uncertain())
      or airport.judge.excused.has((tag, :unseen))
    if not (was_in_doubt and each.sighting is none and is_missing(airport, tag, each.last_beam)) {
      fail BrokenRule.misnamed(tag, each.last_beam)
    }

    airport.judge.excused.add((tag, :unseen))
  }
}

// Why a bag might fairly be given a shadow that its suitcase had no part in.
fn coincidence(airport: Airport, tag: Str, cast: Cast, waiting: [Bag]) -> Chance? {
  candidates = waiting.filter(it => looks_like(it, cast))
  if not candidates.any(it => it.tag == tag) { return none }
  if not cast.tags.all(it => airport.has_suitcase(it)) { return :cut_short }
  if cast.tags[..] is [other] and airport.judge.fooled.get(other) is some(chance) { return chance }
  if cast.tags.any(it => airport.judge.companions.has((tag, it))) { return none }
  if airport.judge.has_bunched(tag) { return :pile_up }

  // The tracking has to doubt a shadow that two bags look like, whichever of them is missing.
  if candidates.size > 1 { return none }
  if is_missing(airport, tag, cast.beam) { return :lookalike }
  [other] = cast.tags[..] else return none
  if waiting.any(it => it.tag == other) { return none }
  if airport.ask("bag {other}").any(it => it.contains(" uncertain ")) { :pile_up } else { none }
}

// Whether a shadow has a bag's length, and is where it was expected. The limits are those in
// NOTES.md, and are written out so that a slip in the tracking's own can't excuse itself.
fn looks_like(bag: Bag, cast: Cast) -> Bool {
  tolerance = 60 + bag.length.mm * 8 / 100
  slip = (cast.position - bag.estimate.fixed_at) * 8 / 100
  (cast.end - cast.start - bag.length.mm).abs() <= tolerance
    and bag.estimate.earliest - 150
      <= cast.start - cast.position
      <= bag.estimate.latest + 150 + slip
}

// Whether a suitcase has been taken off, or has gone another way than through this beam.
fn is_missing(airport: Airport, tag: Str, beam: Str) -> Bool {
  if not airport.has_suitcase(tag) and not airport.exits.has(tag) { return true }
  if airport.touched.has((tag, beam)) { return false }
  found = airport.suitcases.first_where(it => it.tag == tag) else return true
  not airport.plant.beams_after(airport.plant.plan(found.belt), found.middle_um / 1000).has(beam)
}

// Two bags of one length have passed the reader on east, with `gap` between them.
fn twins(gap: Duration) -> Airport {
  var airport = Airport()
  airport.put("a", 700)
  airport.run(700ms + gap)
  airport.put("b", 700)
  airport.run(1500ms)
  airport
}

// To the judge, changing the truth is just like a slip in the tracking.
test "two bags whose names are exchanged are a broken rule, however alike they are" {
  var airport = twins(1s)
  (airport.suitcases[0].tag, airport.suitcases[1].tag) = ("b", "a")
  airport.touched.extend([("a", "east-1"), ("b", "east-1")])
  expect airport.run(10s) fails BrokenRule.misnamed("a", "east-2")
}

test "a bag that's certain while it's hidden beside another is a broken rule" {
  var airport = twins(1s)
  airport.shove("b", 1700)
  expect airport.run(10s) fails BrokenRule.certain_in_bunch("b", "east-2")
}

test "a lookalike in a missing bag's place is chance" {
  var airport = twins(1s)
  airport.suitcase("a").tag = "stranger"
  airport.run(25s)
  expect airport.status("a") == "certain delivered place=main"
  expect airport.judge.excused.keys() == [("a", :lookalike)]
}
