// A bag, and where it's expected. Its place is kept as an offset: the belt's travel less the
// position of the bag's nose. That stays the same as the belt carries it, and makes no use of time.
import ./layout { BeamPlan }
import ./odometer { Time }
import ./rival { Rival, unknown_rival }

// How far from its predicted place a bag can be, and how much its measured length can vary.
pub const position_tolerance_mm = 150
const length_tolerance_mm = 60

// A slipping belt counts more than it carries, which makes bags later and their shadows longer.
const max_slip_percent = 8

// A bag that's later than slip allows may have been held up. For this much further, it can still be
// matched to a shadow that no punctual bag explains.
pub const grace_mm = 2_000

const max_rivals = 8

// A shorter shadow is a strap or a flicker, and a longer one is a jam.
pub const min_length_mm = 100
pub const max_length_mm = 3_000

// A bag is measured at its first beam. If it had no clean shadow there, `mm` is only a guess.
pub data Length { mm: Int, is_measured: Bool }

pub const unknown_length = Length { mm: 700, is_measured: false }

fn Length.tolerance(self) -> Int { length_tolerance_mm + @mm * max_slip_percent / 100 }

pub fn Length.shortest(self) -> Int {
  if @is_measured { @mm - @tolerance() } else { min_length_mm }
}

pub fn Length.longest(self) -> Int {
  if @is_measured { @mm + @tolerance() } else { max_length_mm }
}

pub fn Length.fits(self, shadow_mm: Int) -> Bool { @shortest() <= shadow_mm <= @longest() }

// The belt's travel when a beam was blocked, and when it was clear again.
pub data Shadow { start: Int, end: Int }

pub fn Shadow.length(self) -> Int { @end - @start }

pub fn Shadow.holds(self, travel: Int) -> Bool { @start <= travel <= @end }

// What's left of it after its first `mm`, which is at least enough to be a bag's.
pub fn Shadow.after(self, mm: Int) -> Shadow {
  Shadow { start: max(min(@start + mm, @end - min_length_mm), @start), end: @end }
}

// The best guess at a bag's offset, and its bounds when the nose was at `fixed_at`. If it was in a
// jam with others, `getaway` is the least that its offset can be if it rode on while they stuck.
pub data Estimate { offset: Int, earliest: Int, latest: Int, fixed_at: Int, getaway: Int? = none }

pub fn Estimate.exact(travel: Int, position: Int) -> Estimate {
  offset = travel - position
  Estimate { offset, earliest: offset, latest: offset, fixed_at: position }
}

// The travel at which the nose should reach a position, and the least and the most that it can be.
pub fn Estimate.due(self, position: Int) -> Int { @offset + position }

pub fn Estimate.opens(self, position: Int) -> Int { @earliest + position - position_tolerance_mm }

pub fn Estimate.closes(self, position: Int) -> Int {
  @latest + position + position_tolerance_mm + max(position - @fixed_at, 0) * max_slip_percent / 100
}

// Returns it with room for any getaway. That's unlikely, so it's only for a stray shadow.
pub fn Estimate.freed(self) -> Estimate {
  Estimate { ..self, earliest: min(@earliest, @getaway else @earliest) }
}

// Allows for a movement of its belt that wasn't counted.
pub fn Estimate.loosen(edit self) { @earliest = min(@earliest, @offset - grace_mm) }

// The belt that a bag has just come from, and may really still be on. The rest is in that belt's
// travel: how far it has been allowed for, when the bag should cross, and when it must have.
pub data Feeder { belt: Text, seen: Int, due: Int, clears_at: Int, origin: Origin? = none }

// Where a bag left its feeder, and its place there, in case a diverter moves and it's called back.
pub data Origin { left_at: Int, passed: Int, estimate: Estimate, sighting: Sighting? }

// Another belt that a bag may have gone onto, and its place there if it has.
pub data Way {
  belt: Text,
  left_at: Int,  // The position at which it would have left its own belt.
  passed: Int,
  estimate: Estimate,
  feeder: Feeder?,
  host: Int?,
  crossed: Time? = none,  // Until it has landed, as in a Crossing.
  is_last: Bool = false,  // Whether it can't have gone straight on from there.
  is_missed: Bool = false,
}

// The travel at which a bag's nose reached the beam at `position`.
pub data Sighting { position: Int, travel: Int }

pub data Bag {
  id: Int,
  tag: Text?,
  entered: Time,
  length: Length,
  last_beam: Text,
  passed: Int,  // The position of the last beam, diverter or join that it went by.
  estimate: Estimate,
  feeder: Feeder? = none,
  sighting: Sighting? = none,  // At its last beam, if that was on this belt and it was alone.
  rivals: List<Rival> = [],
  cover: Shadow? = none,  // Another bag's shadow at the next beam, which may have hidden this one.
  host: Int? = none,  // The bag that it would be beside. This outlasts `cover` if a feeder stops.
  is_unseen: Bool = false,  // Whether it was only supposed to be hidden at its last beam.
  ways: List<Way> = [],  // Where else it's sought, since a diverter moved as it came by.
}

// A bag that's about to be given its place on a belt.
pub fn Bag.unplaced(
  id: Int,
  take tag: Text?,
  entered: Time,
  length: Length,
  last_beam: Str,
) -> Bag {
  Bag { id, tag, entered, length, last_beam, passed: 0, estimate: Estimate.exact(0, 0) }
}

// ## Position

// Whether it still waits for any feeder that it did, and for just as far.
pub spec fn Bag.keeps_mark_of(self, earlier: Bag) -> Bool {
  mark = earlier.feeder else return true
  @feeder is some(kept) and kept.belt == mark.belt and kept.clears_at == mark.clears_at
}

// Whether each bag does, unless it has been put past the beam at `position`.
pub spec fn keeps_marks(before: [Bag], after: [Bag], position: Int) -> Bool {
  every later in after {
    any earlier in before {
      later.id == earlier.id and (later.passed == position or later.keeps_mark_of(earlier))
    }
  }
}

// Whether all of the bag could have passed a beam at `position` during this shadow.
pub fn Bag.may_be_in(self, shadow: Shadow, position: Int, grace: Int) -> Bool {
  nose = max(@estimate.opens(position), shadow.start)
  nose <= @estimate.closes(position) + grace and nose + @length.shortest() <= shadow.end
}

// Whether a shadow began too soon for the bag, and isn't long enough to hold another ahead of it.
pub fn Bag.is_early_for(self, shadow: Shadow, position: Int) -> Bool {
  shadow.start < @estimate.opens(position) and shadow.length() <= @length.longest()
}

// Returns the position that the nose has when the bag's middle is at `position`.
pub fn Bag.nose_with_middle_at(self, position: Int) -> Int { position + @length.mm / 2 }

pub fn Bag.middle_due(self, position: Int) -> Int { @estimate.due(@nose_with_middle_at(position)) }

// The least and the most travel at which its middle can be at a position.
pub fn Bag.middle_window(self, position: Int) -> Shadow {
  nose = @nose_with_middle_at(position)
  Shadow { start: @estimate.freed().opens(nose), end: @estimate.closes(nose) }
}

pub fn Bag.freed(self) -> Bag { Bag { ..self, estimate: @estimate.freed() } }

// Returns it as far along as it can be.
pub fn Bag.at_earliest(self) -> Bag {
  Bag { ..self, estimate: Estimate { ..@estimate, offset: @estimate.earliest } }
}

pub fn Bag.is_sought(self) -> Bool { not @ways.is_empty() }

// Whether it can't have gone straight on, along the belt that has it.
pub fn Bag.is_only_sought_elsewhere(self) -> Bool { @ways.any(it => it.is_last) }

// Returns this bag as it is if it went that way.
pub fn Bag.on(self, way: Way) -> Bag {
  Bag {
    ..self,
    passed: way.passed,
    estimate: way.estimate,
    feeder: way.feeder,
    host: way.host,
    cover: none,
    sighting: none,
  }
}

// Its place on `belt`, as a way that it may have gone.
pub fn Bag.as_way(self, belt: Str, left_at: Int) -> Way {
  Way { belt, left_at, passed: @passed, estimate: @estimate, feeder: @feeder, host: @host }
}

pub fn Bag.pass(edit self, beam: BeamPlan, estimate: Estimate) {
  @last_beam = beam.name
  @passed = beam.at_mm
  @estimate = estimate
  @feeder = none
  @cover = none
  @host = none
  @sighting = none
  @is_unseen = false
  @ways = []
}

// Passes a beam somewhere in a shadow, and probably with its nose there at the travel `nose`.
pub fn Bag.pass_within(edit self, beam: BeamPlan, shadow: Shadow, nose: Int) {
  last = max(shadow.end - @length.mm, shadow.start)
  @pass(beam, Estimate {
    offset: nose.clamp(shadow.start, last) - beam.at_mm,
    earliest: shadow.start - beam.at_mm,
    latest: last - beam.at_mm,
    fixed_at: beam.at_mm,
  })
}

// Passes a beam in another bag's shadow, since it has cast none of its own.
pub fn Bag.pass_hidden(edit self, beam: BeamPlan, cover: Shadow) {
  @pass_within(beam, cover, @estimate.due(beam.at_mm))
  @is_unseen = true
}

// Returns this bag as it is if it has been riding beside another.
pub fn Bag.beside(take self, host: Bag) -> Bag {
  Bag {
    ..host,
    id: @id,
    tag: @tag,
    entered: @entered,
    length: @length,
    rivals: @rivals,
    sighting: none,
  }
}

// Returns this bag in the place that another has left. If that one was beside this, it's now the
// host.
pub fn Bag.instead_of(take self, other: Bag) -> Bag {
  host = if other.host == @id { other.id } else { other.host }
  Bag { ..@beside(other), host }
}

// ## Identity

// A tag can enter more than once, so staff see a bag's number too.
pub data Label { id: Int, tag: Text? }

pub fn Label.text(self) -> Text { "#{@id}/{@tag else "?"}" }

pub fn Bag.label(self) -> Label { Label { id: @id, tag: @tag } }

// How many of these bags have this number. If that's the same for every number, then no bag has
// been dropped, doubled or exchanged for another.
pub spec fn copies(bags: [Bag], id: Int) -> Int { bags.count(it => it.id == id) }

pub spec fn same_bags(one: [Bag], other: [Bag]) -> Bool {
  one.size == other.size and every id: Int { copies(one, id) == copies(other, id) }
}

// Whether two lists have just the bags of `whole` between them.
pub spec fn is_split(whole: [Bag], one: [Bag], other: [Bag]) -> Bool {
  one.size + other.size == whole.size
    and every id: Int { copies(one, id) + copies(other, id) == copies(whole, id) }
}

// Takes the bags that are wanted out of a list.
pub fn take_where(edit bags: List<Bag>, is_wanted: pure fn(Bag) -> Bool) -> List<Bag> {
  claim is_split(old bags, bags, result)
  claim every each in bags { (old bags).has(each) and not is_wanted(each) }

  var taken = List<Bag>()
  for each in replace(edit bags, []) {
    if is_wanted(each) { taken.push(each) } else { bags.push(each) }
  }

  taken
}

pub fn Bag.is_uncertain(self) -> Bool { not @rivals.is_empty() }

// One that has become certain has been told apart from its host.
pub fn Bag.may_be_hidden(self) -> Bool { @host is not none and @is_uncertain() }

pub fn Bag.as_rival(self) -> Rival { Rival.numbered(@id, @length) }

// Records that this bag may be any of these. One with too many rivals to keep stays uncertain.
pub fn Bag.doubt(edit self, rivals: [Rival]) {
  claim if (old self).is_uncertain() or not rivals.is_empty() { @is_uncertain() }
  claim @keeps_doubts_of(old self) and every rival in rivals { @may_be(rival) }

  for rival in rivals {
    if @rivals.has(rival) { continue }
    if @rivals.size >= max_rivals {
      @rivals = [unknown_rival, Rival.nameless(unknown_length)]
      return
    }

    @rivals.push(rival)
  }
}

// Its belt has moved by an unknown amount, so the next shadow in its place may be any bag's.
pub fn Bag.lose_bearings(edit self) {
  claim @is_uncertain_for_good() and @id == old @id

  @doubt([unknown_rival])
  @estimate.loosen()
  @sighting = none
}

// A checkpoint has read its tag in a shadow of its own, which the beams gave to it if
// `was_matched`.
pub fn Bag.identify(edit self, beam: BeamPlan, shadow: Shadow, was_matched: Bool) {
  claim @label() == (old self).label() and not @is_uncertain() and @passed >= beam.at_mm

  is_moved = not was_matched or @passed < beam.at_mm
  if is_moved { @pass(beam, Estimate.exact(shadow.start, beam.at_mm)) }
  if @passed == beam.at_mm {
    @sighting = Sighting { position: beam.at_mm, travel: shadow.start }
  }

  // With a wrong length, it would be lost at the next beam.
  if not @length.is_measured or (is_moved and not @length.fits(shadow.length())) {
    @length = Length { mm: shadow.length(), is_measured: true }
  }

  @rivals = []
}

pub fn Bag.has_rival(self, id: Int) -> Bool { @rivals.any(it => it.id() == id) }

// The bags that it may have changed places with. A suitcase can go from one to another through it.
pub fn Bag.partners(self) -> List<Rival> { @rivals.filter(it => it.is_partner()) }

// A checkpoint has shown where the bag `id` is, so this isn't that one. It may still be any of the
// `heirs`, whose suitcase may have been going by that number. And if it's waited for and may be
// hidden beside that one, it stays in doubt, or it would be lost when it doesn't come.
pub fn Bag.rule_out(edit self, id: Int, heirs: [Rival]) {
  claim self == Bag { ..old self, rivals: @rivals }
  claim @inherits(old self, id, heirs)

  if not @has_rival(id) { return }
  if @host != id and @ways.all(it => it.host != id) { @rivals.retain(it => it.id() != id) }
  own = @id
  @doubt(heirs.filter(it => it.id() != own))
}

// Whether it has lost no doubt but one about the bag `id`, and has the `heirs` in place of that.
pub spec fn Bag.inherits(self, earlier: Bag, id: Int, heirs: [Rival]) -> Bool {
  (every rival in earlier.rivals { rival.id() == id or @may_be(rival) })
    and (not earlier.has_rival(id) or every heir in heirs { heir.id() == @id or @may_be(heir) })
}

// Call this for a shadow that fits this bag, and in which no other was expected. It drops each
// rival that the shadow is evidence against, and returns their ids. `nearby` has the bags on its
// belt.
pub fn Bag.rule_out_rivals(edit self, shadow: Shadow, nearby: [Int]) -> List<Int> {
  claim every rival in old @rivals {
    @rivals.has(rival) != is_evidence(shadow, rival, rival.id() is some(id) and nearby.has(id))
  }

  claim every id in result {
    any rival in old @rivals {
      rival.id() == id and is_evidence(shadow, rival, nearby.has(id))
    }
  }

  ids = @rivals.filter(it => it.is_ruled_out(shadow, nearby)).filter_map(it => it.id())
  @rivals.retain(it => not it.is_ruled_out(shadow, nearby))
  ids
}

// ## Evidence, as NOTES.md gives it

spec fn slack(length: Length) -> Int { 60 + length.mm * 8 / 100 }

pub spec fn could_cast(length: Length, shadow: Shadow) -> Bool {
  mm = shadow.end - shadow.start
  if length.is_measured { (mm - length.mm).abs() <= slack(length) } else { 100 <= mm <= 3000 }
}

// Whether a shadow begins within 150 mm of a prediction, or later by 8% of the way from the last
// beam.
pub spec fn is_on_time(estimate: Estimate, position: Int, shadow: Shadow) -> Bool {
  slip = max(position - estimate.fixed_at, 0) * 8 / 100
  estimate.earliest - 150 <= shadow.start - position <= estimate.latest + 150 + slip
}

// Whether a shadow shows that a rival had no part in it. The rival's length is known, and it's too
// long, or else it's too short and isn't nearby to hide there.
pub spec fn is_evidence(shadow: Shadow, rival: Rival, is_nearby: Bool) -> Bool {
  excess = rival.length.mm - (shadow.end - shadow.start)
  rival.length.is_measured
    and (excess > slack(rival.length) or (excess < -slack(rival.length) and not is_nearby))
}

pub spec fn Bag.is_uncertain_for_good(self) -> Bool { @rivals.has(unknown_rival) }

// A bag with the unknown rival may be any other.
pub spec fn Bag.may_be(self, rival: Rival) -> Bool {
  @rivals.has(rival) or @is_uncertain_for_good()
}

// Whether this is the same bag, and may still be any that it may have been.
pub spec fn Bag.keeps_doubts_of(self, earlier: Bag) -> Bool {
  @id == earlier.id and every rival in earlier.rivals { @may_be(rival) }
}

pub spec fn keeps_doubts(before: [Bag], after: [Bag]) -> Bool {
  every later in after {
    any earlier in before { later.keeps_doubts_of(earlier) }
  }
}
