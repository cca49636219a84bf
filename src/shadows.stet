// Decides which bags cast a shadow, and which of them can still be named with certainty.
import ./bag {
  Bag, copies, Estimate, keeps_doubts, keeps_marks, Length, max_length_mm, min_length_mm,
  position_tolerance_mm, same_bags, Shadow, take_where, unknown_length,
}
import ./layout { BeamPlan }
import ./rival { Rival, unknown_rival }

// Returns the suspects as they are after this shadow. Those that were in it have passed the beam,
// and the others still wait for a shadow of their own. If none was on time, it may be a stranger's.
// The first `gone_mm` of it was cast by bags that have since ridden on.
pub fn explain(
  take suspects: List<Bag>,
  shadow: Shadow,
  beam: BeamPlan,
  is_off_time: Bool,
  gone_mm: Int = 0,
) -> List<Bag> {
  claim same_bags(suspects, result) and keeps_doubts(suspects, result)
  claim keeps_marks(suspects, result, beam.at_mm)
  claim if suspects.size >= 2 or is_off_time or gone_mm > 0 { result.all(it => it.is_uncertain()) }

  var others = List<Rival>()
  if is_off_time { others.push(Rival.stranger(measure(shadow, 1))) }
  if gone_mm <= 0 { return confuse(place(suspects, shadow, beam), others) }

  others.push(Rival.stranger(Length { mm: gone_mm, is_measured: true }))
  confuse(place_rest(suspects, shadow, beam, gone_mm), others)
}

// Puts the suspects behind the bags that have gone, though they may have overlapped them.
fn place_rest(take suspects: List<Bag>, shadow: Shadow, beam: BeamPlan, gone_mm: Int) -> List<Bag> {
  claim same_bags(suspects, result) and keeps_doubts(suspects, result)
  claim keeps_marks(suspects, result, beam.at_mm)

  rest = shadow.after(gone_mm)
  var bags = place(suspects, rest, beam)
  for edit each in bags {
    if each.passed >= beam.at_mm {
      each.estimate.earliest = shadow.start - beam.at_mm
      if beam.role is :entry { each.length.is_measured = false }
    } else if each.cover == rest or shadow.holds(each.middle_due(beam.at_mm)) {
      each.cover = shadow
      each.estimate.offset = max(each.estimate.offset, rest.start - beam.at_mm)
    }
  }

  bags
}

// Guesses where the bags in a beam are, from the shadow so far. The last may be only partly in it.
pub fn guess(take suspects: List<Bag>, shadow: Shadow, beam: BeamPlan) -> List<Bag> {
  var bags = suspects, covered = position_tolerance_mm, count = 0
  if beam.role is :entry {
    length = Length { ..measure(shadow, bags.size), is_measured: false }
    for edit each in bags { each.length = length }
  }

  // The shadow has no middle yet, so the likeliest are the least late.
  bags.sort_by(it => it.estimate.offset)
  for each in reverse bags {
    if covered >= shadow.length() and beam.role is not :entry { break }
    covered += (shadow.end - each.estimate.due(beam.at_mm)).clamp(0, each.length.mm)
    count += 1
  }

  var likely = bags.split_off(bags.size - count)
  for edit each in bags { each.pass_within(beam, shadow, shadow.end) }
  pass_together(edit likely, shadow, beam)
  bags.append(likely)
  for edit each in bags { each.estimate.latest = shadow.end - beam.at_mm }

  confuse(bags, [])
}

// Returns the bags that the beams put in a shadow, and those that are `joining` them by their tags.
// Those are hidden beside the others, unless the shadow is long enough to need them.
pub fn join(
  take present: List<Bag>,
  take joining: List<Bag>,
  shadow: Shadow,
  beam: BeamPlan,
) -> List<Bag> {
  claim same_bags(present + joining, result)
  claim result.all(it => it.is_uncertain())

  var bags = present, passing = joining
  if passing.is_empty() or bags.sum(it => it.length.longest()) >= shadow.length() {
    for edit each in passing {
      each.pass_within(beam, shadow, each.estimate.due(beam.at_mm))
    }
  } else {
    passing.append(take_where(edit bags, it => it.passed == beam.at_mm))
    pass_together(edit passing, shadow, beam)
  }

  bags = confuse(bags + passing, [])
  for edit each in bags {
    if not each.is_uncertain() { each.doubt([unknown_rival]) }
  }

  bags
}

// Records that each bag may be any of the rest, or any of `others`.
fn confuse(take given: List<Bag>, others: [Rival]) -> List<Bag> {
  claim same_bags(given, result) and keeps_doubts(given, result)
  claim every i, each in result { each == Bag { ..given[i], rivals: each.rivals } }
  claim if given.size >= 2 or not others.is_empty() { result.all(it => it.is_uncertain()) }

  var bags = given
  rivals = bags.map(it => it.as_rival()) + others
  for index, edit each in bags { each.doubt(rivals[..index] + rivals[index + 1..]) }

  bags
}

fn place(take suspects: List<Bag>, shadow: Shadow, beam: BeamPlan) -> List<Bag> {
  claim same_bags(suspects, result) and keeps_doubts(suspects, result)
  claim keeps_marks(suspects, result, beam.at_mm)

  var bags = suspects
  if beam.role is :entry {
    length = measure(shadow, bags.size)
    for edit each in bags { each.length = length }
  }

  // The likeliest come first, and as many are taken as it needs to make up the shadow's length.
  // One that may be on another belt gives way, as it's only looked for there if it's left out.
  bags.sort_by(it => {
    (
      not it.length.fits(shadow.length()),
      it.feeder is not none or it.is_sought(),
      distance(it, shadow, beam),
    )
  })

  var left_out =
    bags.split_off(if beam.role is :entry { bags.size } else { count_to_cover(bags, shadow) })
  latest = bags.map(it => it.estimate.latest).max()
  front = copy bags.sorted_by(it => it.estimate.offset).first_items(1)
  var room = shadow.length() + position_tolerance_mm - bags.sum(it => it.length.mm)
  for edit each in left_out {
    // One unmeasured bag is enough for any shadow, so the rest go by their guessed lengths.
    has_room = not each.length.is_measured and each.length.mm <= room
    if has_room or is_likely_hidden(each, bags, shadow, beam) {
      each.cover = shadow
      room -= each.length.mm
    }

    // Going by the front bag alone leaves out one that's just behind the shadow, on a stopped belt.
    // One that's sought elsewhere will be too late to use its cover.
    is_beside = each.is_sought() and each.cover == shadow
    if has_room or is_beside or is_likely_hidden(each, front, shadow, beam) {
      each.host = front.first()?.id
    }

    // If this was really its shadow, then the one that's still to come is the other bag's.
    if each.length.fits(shadow.length()) and latest is some(other) {
      each.estimate.latest = max(each.estimate.latest, other)
    }
  }

  pass_together(edit bags, shadow, beam)
  bags + left_out
}

// A bag that a shadow doesn't need may still be in it, beside the others. That's likely if its
// middle falls in the shadow, either on time or as late as they are.
fn is_likely_hidden(bag: Bag, others: [Bag], shadow: Shadow, beam: BeamPlan) -> Bool {
  // Places within a bunch are guesses. So if it hasn't shrunk, its lateness goes by its front.
  spread = bag.estimate.latest - bag.estimate.earliest
  is_whole = shadow.length() >= spread + bag.length.shortest()
  middle = bag.middle_due(beam.at_mm)
  shadow.holds(middle) or others.any(other => {
    offset = if is_whole { other.estimate.earliest } else { other.estimate.offset }
    shadow.holds(middle + shadow.start - offset - beam.at_mm)
  })
}

// The length of each of `count` bags that are first seen in this shadow.
pub fn measure(shadow: Shadow, count: Int) -> Length {
  if count < 1 or shadow.length() > max_length_mm { return unknown_length }
  Length { mm: max(shadow.length() / count, min_length_mm), is_measured: count == 1 }
}

// How far the bag's middle is expected to be from the shadow's.
fn distance(bag: Bag, shadow: Shadow, beam: BeamPlan) -> Int {
  (bag.middle_due(beam.at_mm) - shadow.start - shadow.length() / 2).abs()
}

fn count_to_cover(bags: [Bag], shadow: Shadow) -> Size {
  claim result <= bags.size

  var covered = 0
  for index, each in bags {
    if covered >= shadow.length() { return index }
    covered += each.length.longest()
  }

  bags.size
}

// Puts the bags that were in the shadow past the beam.
fn pass_together(edit bags: List<Bag>, shadow: Shadow, beam: BeamPlan) {
  claim same_bags(old bags, bags) and keeps_doubts(old bags, bags)
  claim bags.all(it => it.passed == beam.at_mm)

  if edit bags[..] is [only] and only.length.fits(shadow.length()) {
    return only.pass(beam, Estimate.exact(shadow.start, beam.at_mm))
  }

  bags.sort_by(it => it.estimate.offset)
  getaways = getaway_offsets(bags, shadow, beam)
  line_up(edit bags, shadow, beam)
  for index, edit each in bags { each.estimate.getaway = getaways.get(index) }
}

// Passes the bags nose to tail, in this order. A shadow that's longer than they are either holds
// another, or was cast by a bag that stuck, and then only its end says where they are.
fn line_up(edit bags: List<Bag>, shadow: Shadow, beam: BeamPlan) {
  total = bags.sum(it => it.length.mm)
  may_hold_another = is_too_long(shadow, bags)
  extra = Length { mm: shadow.length() - total, is_measured: true }
  moving = Shadow { ..shadow, start: max(shadow.start, shadow.end - max(total, max_length_mm)) }
  var nose = max(shadow.start, shadow.end - total)
  for edit each in bags {
    each.pass_within(beam, moving, nose)
    if may_hold_another { each.doubt([Rival.stranger(extra)]) }
    nose += each.length.mm
  }
}

fn is_too_long(shadow: Shadow, bags: [Bag]) -> Bool {
  bags.sum(it => it.length.longest()) < shadow.length()
}

// If one of several bags stuck, the others may have ridden on at any time since the shadow began.
// Returns the least offset that each could then have, or nothing if there's no sign of that.
fn getaway_offsets(bags: [Bag], shadow: Shadow, beam: BeamPlan) -> List<Int> {
  is_jam = shadow.length() > max(bags.sum(it => it.length.mm), max_length_mm)
  if bags.size < 2 or not (is_jam or is_too_long(shadow, bags)) { return [] }
  bags.map(it => max(shadow.start - beam.at_mm, it.estimate.freed().earliest))
}
