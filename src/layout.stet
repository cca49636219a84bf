// The plan of the conveyors, as the operator's layout file gives it. Distances are in millimeters,
// and a position is measured from the start of its belt.
import json { Json }

const max_belts = 2_000
const max_fixtures = 64  // The beams and diverters on one belt.

// A shadow is measured by the count of the beam's belt, so a bag has to ride on that belt for as
// long as it blocks the beam. And one that blocks a beam has to go right through it.
const clearance_mm = 1_000

pub fn is_name(text: Str) -> Bool {
  1 <= text.size <= 32 and text.bytes.all(c => c.is_letter() or c.is_digit() or c is '-' | '_')
}

pub type Name = Text where is_name(it), "must be 1 to 32 letters, digits, - or _"
pub type Position = Int where 0 <= it <= 1_000_000
pub type CountSize = Int where 1 <= it <= 100_000

// Where the middle of a bag lands on another belt.
pub data Join { belt: Name, at_mm: Position = 0 }

pub data DiverterPlan { name: Name, at_mm: Position, onto: Join }

// ## As the file gives it

pub data FileBeam { name: Name, at_mm: Position, reader: Bool = false }

pub data FileBelt {
  name: Name,
  controller: Name,
  length_mm: Position,
  um_per_count: CountSize,
  beams: List<FileBeam>,
  diverters: List<DiverterPlan> = [],
  onto: Join? = none,
}

pub data LayoutFile is Json { belts: List<FileBelt> }

// ## Once it has been checked

// A reader is an `entry`, where bags get their tags, unless they can have come by a beam, a
// diverter or a join before it. Then it's a `checkpoint`. A `plain` beam has no reader.
pub type Role = plain | entry | checkpoint

pub data BeamPlan { name: Name, at_mm: Position, role: Role }

pub fn BeamPlan.reads_tags(self) -> Bool { @role is not :plain }

// Its beams and diverters are in order of position. A belt that leads onto no other is an exit, and
// delivers its bags.
pub data BeltPlan {
  name: Name,
  controller: Name,
  length_mm: Position,
  um_per_count: CountSize,
  beams: List<BeamPlan>,
  diverters: List<DiverterPlan>,
  onto: Join?,
}

pub type Layout {
  pub readonly belts: Map<Text, BeltPlan>,
  pub readonly controllers: Map<Text, Set<Text>>,  // For each, the others that send it bags.
  pub readonly feeders: Map<Text, Set<Text>>,  // For each beam after a join, the belts that join.
}

pub fn Layout.plan(self, belt: Str) -> read BeltPlan {
  from self

  @belts.get(belt) else panic("a belt's name is checked where it comes in")
}

// The next thing that a bag comes to.
pub type Waypoint = beam(read BeamPlan) | diverter(read DiverterPlan) | end

pub fn BeltPlan.waypoint_after(self, position: Int) -> Waypoint {
  beam_index = @beams.find_where(beam => beam.at_mm > position)
  diverter_index = @diverters.find_where(diverter => diverter.at_mm > position)
  match (beam_index, diverter_index) {
    (some(b), some(d)) if @diverters[d].at_mm < @beams[b].at_mm => :diverter(@diverters[d])
    (some(b), _) => :beam(@beams[b])
    (none, some(d)) => :diverter(@diverters[d])
    (none, none) => :end
  }
}

pub fn BeltPlan.beam(self, name: Str) -> read BeamPlan? {
  @beams.first_where(beam => beam.name == name)
}

// How far it is from a beam to the first place where bags can leave its belt.
pub fn BeltPlan.run_out(self, beam: BeamPlan) -> Int {
  (@diverters.first_where(it => it.at_mm > beam.at_mm)?.at_mm else @length_mm) - beam.at_mm
}

// The beams that a bag can come to next, once it's past this position.
pub fn Layout.beams_after(self, plan: BeltPlan, position: Int) -> List<Text> {
  var beams = List<Text>(), passed = position
  while plan.waypoint_after(passed) is :diverter(diverter) {
    beams.push(@beam_after_join(diverter.onto))
    passed = diverter.at_mm
  }

  if plan.waypoint_after(passed) is :beam(beam) {
    beams.push(beam.name)
  } else if plan.onto is some(join) {
    beams.push(@beam_after_join(join))
  }

  beams
}

fn Layout.beam_after_join(self, join: Join) -> Text {
  :beam(beam) = @plan(join.belt).waypoint_after(join.at_mm) else panic("each join was checked")
  beam.name
}

pub fn BeltPlan.joins(self) -> List<Join> {
  var joins = @diverters.map(diverter => diverter.onto)
  if @onto is some(join) { joins.push(join) }
  joins
}

// ## Checking it

pub data InvalidLayout { reason: Text }

pub fn Layout.new(file: LayoutFile) -> Layout fails InvalidLayout {
  if not (1 <= file.belts.size <= max_belts) { refuse("there must be 1 to {max_belts} belts") }
  var belts = Map<Text, BeltPlan>(), names = Set<Text>()
  for given in file.belts {
    plan = plan_of(given)
    for name in [plan.name] + plan.beams.map(it => it.name) + plan.diverters.map(it => it.name) {
      if not names.add(name) { refuse("the name {name} is used twice") }
    }

    check_belt(plan)
    belts[plan.name] = plan
  }

  var feeders = Map<Text, Set<Text>>()
  var controllers = Map.of(file.belts, plan => (Text(plan.controller), Set<Text>()))
  for _, plan in belts {
    for join in plan.joins() {
      target =
        belts.get(join.belt) else refuse("{plan.name} leads to {join.belt}, which is no belt")
      if target.name == plan.name { refuse("{plan.name} leads onto itself") }
      feeders.get_or_insert(check_join(target, join.at_mm), Set()).add(plan.name)
      if target.controller != plan.controller {
        controllers.get_or_insert(target.controller, Set()).add(plan.controller)
      }
    }
  }

  for _, edit plan in belts {
    first = plan.first_position()
    for edit beam in plan.beams {
      if beam.reads_tags() and (beam.at_mm > first or feeders.has(beam.name)) {
        beam.role = :checkpoint
      }
    }
  }

  Layout { belts, controllers, feeders }
}

// It takes every reader for an entry, since the checkpoints aren't known until the joins are.
fn plan_of(belt: FileBelt) -> BeltPlan {
  beams = belt.beams.map(it => {
    BeamPlan { name: it.name, at_mm: it.at_mm, role: if it.reader { :entry } else { :plain } }
  })

  BeltPlan {
    name: belt.name,
    controller: belt.controller,
    length_mm: belt.length_mm,
    um_per_count: belt.um_per_count,
    beams: beams.sorted_by(it => it.at_mm),
    diverters: belt.diverters.sorted_by(it => it.at_mm),
    onto: belt.onto,
  }
}

fn BeltPlan.first_position(self) -> Int {
  min(@beams[0].at_mm, @diverters.first()?.at_mm else @length_mm)
}

fn check_belt(plan: BeltPlan) fails InvalidLayout {
  positions = (plan.beams.map(it => it.at_mm) + plan.diverters.map(it => it.at_mm)).sorted()
  if plan.beams.is_empty() { refuse("{plan.name} has no beam") }
  if positions.size > max_fixtures {
    refuse("{plan.name} has over {max_fixtures} beams and diverters")
  }

  for i, position in positions {
    if not (0 < position < plan.length_mm) { refuse("{position} isn't a place on {plan.name}") }
    if positions.get(i + 1) == position { refuse("{plan.name} has two things at {position}") }
  }

  for beam in plan.beams {
    for way_off in plan.diverters.map(it => it.at_mm) + [plan.length_mm] {
      check_clearance(beam, way_off, "leave")
    }
  }
}

// Every bag has to pass a beam on each belt that it rides, or it could be delivered unseen. Returns
// that beam's name.
fn check_join(target: BeltPlan, at_mm: Int) -> Text fails InvalidLayout {
  :beam(beam) = target.waypoint_after(at_mm)
    else refuse("no beam is the next thing after the join at {at_mm} on {target.name}")
  for each in target.beams { check_clearance(each, at_mm, "join") }

  beam.name
}

fn check_clearance(beam: BeamPlan, position: Int, verb: Str) fails InvalidLayout {
  if (beam.at_mm - position).abs() >= clearance_mm { return }
  side = if beam.at_mm < position { "before" } else { "after" }
  refuse("{beam.name} is less than {clearance_mm} mm {side} where bags {verb} its belt")
}

fn refuse(reason: Str) -> never fails InvalidLayout { fail InvalidLayout { reason } }
