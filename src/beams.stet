// The life of each shadow at a belt's beams. Nothing here moves a bag.
//
// - `block` begins a shadow, and `clear` ends it.
// - An ended shadow isn't final until the belt has run a little further, since the beam may only be
//   flickering. If it's blocked again before that, the same shadow goes on.
// - Once it's final, `take_clearing` hands it over, and `take_tags` hands over what a checkpoint
//   read in it. The beam is then idle.
// - If a rollback clears the beam before the shadow is long enough to be a bag's, the bag has
//   backed out. Its shadow goes on if the beam is blocked again before `note_travel`.
import server/store
import ./bag { Bag, Label, max_length_mm, min_length_mm, Shadow }
import ./incidents { Incident }
import ./jams { Symptom }
import ./layout { BeamPlan }
import ./odometer { Odometer, Time }
import ./slip { Gauge }

// A beam that's blocked again within less travel than this has one shadow.
pub const min_gap_mm = 50

// A beam is starved when this many bags in a row have failed to reach it.
const starving_misses = 3

// `start` is the travel at which the shadow began.
pub type Phase = idle | blocked(start: Int) | backed_out(start: Int) | cleared(Clearing)

// A shadow whose beam has cleared, with what's needed to take its match back after a flicker.
pub data Clearing {
  shadow: Shadow,
  time: Time,
  final_at: Int,  // The net travel at which it can no longer be a flicker.
  is_unexplained: Bool = false,
  incidents: List<Incident> = [],
  matched: List<(Bag, Bag)> = [],  // Each bag that the match changed, before and after.
  gauge: Gauge? = none,            // The beam's, before the match.
}

pub data Beam {
  phase: Phase = :idle,

  // The furthest that any shadow has ended. It's never reset.
  last_end: Int? = none,

  // How much of the shadow was cast by bags that have ridden on. A new shadow resets it.
  gone_mm: Int = 0,

  // At a checkpoint, which bags those were. Taking the shadow's tags resets it.
  gone_bags: List<Label> = [],

  // How many bags in a row were lost here. The end of a shadow that could be a bag's resets it.
  misses: Int = 0,

  // The slip of the stretch that ends here. Taking a match back restores it.
  gauge: Gauge = Gauge {},
}

const unused_beam = Beam {}

// A tag that a checkpoint has read. `net_travel` is its belt's, at that time.
pub data TagRead { beam: Text, tag: Text, net_travel: Int, time: Time }

pub TagRead is store.Row { net_travel as "position" }

pub type Beams {
  by_name: Map<Text, Beam> = Map(),

  // These wait until their shadows are final. They're in one list, since every read is looked for
  // on every belt, and most belts have none.
  tags: List<TagRead> = [],
}

pub Beams is store.Row

pub fn Beams.new(take by_name: Map<Text, Beam> = Map(), take tags: List<TagRead> = []) -> Beams {
  Beams { by_name, tags }
}

pub fn Beams.get(self, name: Str) -> read Beam {
  from self

  @by_name.get(name) else unused_beam
}

fn Beams.to_edit(edit self, name: Str) -> edit Beam {
  from self

  @by_name.get_or_insert_by(name, () => Beam {})
}

// ## Where a shadow begins

pub fn Beam.blocked_since(self) -> Int? {
  if @phase is :blocked(start) { start } else { none }
}

pub fn Beam.backed_out_of(self) -> Int? {
  if @phase is :backed_out(start) { start } else { none }
}

pub fn Beam.clearing(self) -> read Clearing? {
  if @phase is :cleared(clearing) { clearing } else { none }
}

// The shadow of a beam that may be flickering.
fn Beam.broken_shadow(self, odometer: Odometer) -> Shadow? {
  :cleared(clearing) = @phase else return none
  if odometer.net_travel() < clearing.final_at { clearing.shadow } else { none }
}

// Where its shadow began, if it's blocked or may be flickering.
pub fn Beam.shadow_start(self, odometer: Odometer) -> Int? {
  @blocked_since() else @broken_shadow(odometer)?.start
}

// Where a new shadow begins if the beam is blocked now. A belt that has rolled back brings its old
// bags through again, and they begin none. But one that has since come on may reach the beam too.
pub fn Beam.next_start(self, odometer: Odometer) -> Int {
  net_travel = odometer.net_travel()
  is_old = @last_end is some(end) and net_travel < end + min_gap_mm
  if is_old { @backed_out_of() else odometer.travel() } else { net_travel }
}

// ## From one phase to the next

// If the beam only flickered, this returns its clearing, whose match the caller has to take back. A
// controller may repeat a beam's state, which changes nothing.
pub fn Beams.block(edit self, name: Str, odometer: Odometer) -> Clearing? {
  edit beam = @to_edit(name)
  if beam.phase is :blocked(_) { return none }
  if beam.broken_shadow(odometer) is some(shadow) {
    clearing = try beam.leave_cleared(:blocked(shadow.start))
    @restore_gauge(name, clearing)
    return clearing
  }

  beam.phase = :blocked(beam.next_start(odometer))
  beam.gone_mm = 0
  none
}

// Returns the shadow so far, if it's long enough to be a bag's.
pub fn Beams.clear(edit self, name: Str, odometer: Odometer, time: Time) -> Shadow? {
  edit beam = @by_name.get(name) else return none
  shadow = Shadow { start: try beam.blocked_since(), end: odometer.net_travel() }
  beam.last_end = max(beam.last_end else shadow.end, shadow.end)
  is_short = shadow.length() < min_length_mm
  if is_short and shadow.end < odometer.travel() {
    beam.phase = :backed_out(shadow.start)
    return none
  }

  final_at = shadow.end + min_gap_mm
  beam.phase = :cleared(Clearing { shadow, time, final_at, gauge: beam.gauge })
  if is_short { return none }
  beam.misses = 0
  shadow
}

// Returns a beam's clearing if that has just become final, as it does early if `is_forced`.
pub fn Beams.take_clearing(edit self, name: Str, odometer: Odometer, is_forced: Bool) -> Clearing? {
  edit beam = @by_name.get(name) else return none
  is_final = is_forced or beam.broken_shadow(odometer) is none
  if beam.phase is :cleared(_) and is_final { beam.leave_cleared(:idle) } else { none }
}

fn Beam.leave_cleared(edit self, take next: Phase) -> Clearing? {
  if replace(edit @phase, next) is :cleared(clearing) { clearing } else { none }
}

// Call this as the belt's travel grows, by when any bag that backed out would have come back.
pub fn Beams.note_travel(edit self) {
  for _, edit beam in @by_name {
    if beam.phase is :backed_out(_) { beam.phase = :idle }
  }
}

// ## The match of a shadow that isn't final

// `incidents` is none if no bag explains the shadow.
pub fn Beams.keep_match(
  edit self,
  name: Str,
  take incidents: List<Incident>?,
  take matched: List<(Bag, Bag)>,
) {
  edit beam = @to_edit(name)
  :cleared(clearing) = edit beam.phase else panic("the beam has just cleared")
  clearing.is_unexplained = incidents is none
  clearing.incidents = incidents else []
  clearing.matched = matched
}

// Whether the match put a bag in the shadow, either to cast it or to be hidden there.
pub fn Clearing.holds(self, beam: BeamPlan, id: Int) -> Bool {
  @matched.any(((before, after)) => {
    after.id == id and (before.passed < beam.at_mm <= after.passed or after.cover == @shadow)
  })
}

// Returns a bag in the place that it had before it was matched.
pub fn Clearing.waiting(self, take bag: Bag) -> Bag {
  pair = @matched.first_where(it => it.0.id == bag.id) else panic("it was in the shadow")
  bag.beside(pair.0)
}

// A checkpoint can change any bag, and then has to change it in each match that may be taken back.
pub fn Beams.edit_matches(edit self, change: fn(edit List<(Bag, Bag)>)) {
  for _, edit beam in @by_name {
    if edit beam.phase is :cleared(clearing) { change(edit clearing.matched) }
  }
}

// The shadow's stranger has entered early. If the shadow goes on, that one has already left it.
pub fn Beams.note_early_stranger(edit self, name: Str) {
  edit beam = @to_edit(name)
  :cleared(clearing) = edit beam.phase else panic("the beam has just cleared")
  clearing.is_unexplained = false
  beam.gone_mm = clearing.shadow.length()
}

// ## Bags that ride on from a shadow

pub fn Beams.add_gone_mm(edit self, name: Str, mm: Int) {
  claim @differs_only_in_gone_mm(old self)

  @to_edit(name).gone_mm += mm
}

pub spec fn Beams.differs_only_in_gone_mm(self, other: Beams) -> Bool {
  @tags == other.tags and every name: Text {
    identical(@get(name), Beam { ..other.get(name), gone_mm: @get(name).gone_mm })
  }
}

pub fn Beams.add_gone_bags(edit self, name: Str, take bags: List<Label>) {
  @to_edit(name).gone_bags.append(bags)
}

// ## A checkpoint's tags

pub fn Beams.note_tag(edit self, name: Str, tag: Str, odometer: Odometer, time: Time) {
  (beam, net_travel) = (@get(name), odometer.net_travel())
  start = beam.shadow_start(odometer) else beam.next_start(odometer)
  if net_travel < start { return }  // The belt has rolled an earlier bag back.
  @tags.retain(it => it.beam != name or (it.tag != tag and it.net_travel >= start))
  @tags.push(TagRead { beam: name, tag, net_travel, time })
}

// Returns the tags that were read in a shadow that's final, and the bags that have gone from it.
pub fn Beams.take_tags(edit self, name: Str, shadow: Shadow) -> (List<TagRead>, List<Label>) {
  tags = @tags.filter(it => it.beam == name and it.net_travel >= shadow.start)
  @tags.retain(it => it.beam != name)
  (tags, replace(edit @to_edit(name).gone_bags, []))
}

pub fn Beams.has_any_tag(self) -> Bool { not @tags.is_empty() }

pub fn Beams.has_tags(self, name: Str) -> Bool { @tags.any(it => it.beam == name) }

pub fn Beams.has_earlier(self, later: TagRead) -> Bool { @tags.any(it => it.precedes(later)) }

pub fn Beams.forget_earlier(edit self, later: TagRead) {
  @tags.retain(it => not it.precedes(later))
}

fn TagRead.precedes(self, other: TagRead) -> Bool { @tag == other.tag and @time < other.time }

// After a recount, nobody knows which shadow a tag was read in.
pub fn Beams.forget_tags(edit self) { @tags.clear() }

// ## Slip and jams

pub fn Beams.measure_slip(edit self, name: Str, distance_mm: Int, counted_mm: Int) {
  @to_edit(name).gauge.add(distance_mm, counted_mm)
}

// Forgets the slip that a shadow's match seemed to show.
pub fn Beams.restore_gauge(edit self, name: Str, clearing: Clearing) {
  @to_edit(name).gauge = clearing.gauge else Gauge {}
}

pub fn Beams.count_miss(edit self, name: Str) { @to_edit(name).misses += 1 }

// Returns none if the beam shows no sign of a jam.
pub fn Beam.symptom(self, travel: Int) -> Symptom? {
  // A beam shows a `blocked` jam just when it's blocked, and has been for over 3 m.
  claim (result is some(:blocked)) == (@phase is :blocked(start) and travel - start > 3000)

  if @blocked_since() is some(start) and travel - start > max_length_mm { return :blocked }
  if @misses >= starving_misses { :starved } else { none }
}

// A jam outlasts a flicker, but ends at once if it's cleared while the belt stands.
pub fn Beam.may_still_be_jammed(self, odometer: Odometer) -> Bool {
  was_jammed = @broken_shadow(odometer) is some(shadow) and shadow.length() > max_length_mm
  was_jammed and not odometer.is_still()
}
