// A layout's conveyors as physical things, with controllers that report on them. It shares nothing
// with the tracking but the layout, and knows the truth that the tracking has to work out.
import ./helpers { demo_layout }
import ./identity { Cast, Judge }
import ./layout { BeltPlan, Layout }
import ./queries
import ./report { BeltReport, Change, Report }
import ./state { State }
import ./tracking

const tick_ms = 10
const report_interval_ms = 100

// A speed of 10 is 1 m/s.
pub data Drive { speed: Int = 10, slip_percent: Int = 0, count: Int = 0 }

pub data Suitcase {
  tag: Text,
  length: Int,
  belt: Text,
  middle_um: Int,
  is_stuck: Bool = false,
  behind: (Text, Int)? = none,  // The belt that it came from, and where this one starts along that.
  holes: List<Hole> = [],
}

// A beam shines through a suitcase for `mm`, once `after` of it has gone by.
pub data Hole { beam: Text, after: Int, mm: Int }

pub fn Suitcase.is_in(self, hole: Hole, plan: BeltPlan) -> Bool {
  beam = plan.beam(hole.beam) else return false
  @belt == plan.name
    and hole.after < @middle_um / 1000 + @length / 2 - beam.at_mm <= hole.after + hole.mm
}

// Its tail can still be in a beam of the belt behind.
fn Suitcase.covers(self, belt: Str, position: Int) -> Bool {
  if @behind is some((name, start)) and name == belt and position < start {
    return @covers(@belt, position - start)
  }

  @belt == belt and (@middle_um - position * 1000).abs() * 2 < @length * 1000
}

pub data Airport {
  plant: Layout,
  drives: Map<Text, Drive>,
  state: State = State.new(),
  time: Int = 0,
  suitcases: List<Suitcase> = [],
  exits: Map<Text, Text> = Map(),  // Where each suitcase really came out.
  diverting: Set<Text> = Set(),
  reported: Set<Text> = Set(),  // The beams and diverters last reported as blocked or diverting.
  touched: Set<(Text, Text)> = Set(),  // Each tag, with each beam that its suitcase has blocked.
  unread: Set<(Text, Text)> = Set(),  // Each tag, with each reader that misses it.
  shading: Map<Text, List<Text>> = Map(),  // The tags in each beam's current shadow.
  blocked_at: Map<Text, Int> = Map(),  // The count at which each beam's shadow began.
  last_casts: Map<Text, Cast> = Map(),
  judge: Judge = Judge {},
  is_judged: Bool = true,  // The judge takes each shadow to be cast once, going forward.
  numbers: Map<Text, Int> = Map(),
  reports: List<Report> = [],  // All that its controllers have made.
}

pub fn Airport.new() -> Airport { Airport.of(demo_layout()) }

pub fn Airport.of(take plant: Layout) -> Airport {
  var airport = Airport { plant, drives: Map.of(plant.belts.keys(), name => (name, Drive {})) }
  airport.report()
  airport
}

// Puts a suitcase on a belt, with its nose at `nose`.
pub fn Airport.put(edit self, tag: Str, length: Int, belt: Str = "east", nose: Int = 900) {
  @suitcases.push(Suitcase { tag, length, belt, middle_um: nose * 1000 - length * 500 })
}

pub fn Airport.drive(edit self, belt: Str) -> edit Drive {
  from self

  edit drive = @drives.get(belt) else panic("no such belt")
  drive
}

pub fn Airport.suitcase(edit self, tag: Str) -> edit Suitcase {
  from self

  edit found = @suitcases.first_where(it => it.tag == tag) else panic("no such suitcase")
  found
}

pub fn Airport.has_suitcase(self, tag: Str) -> Bool { @suitcases.any(it => it.tag == tag) }

// Moves a suitcase along its belt, where no count shows it.
pub fn Airport.shove(edit self, tag: Str, mm: Int) { @suitcase(tag).middle_um += mm * 1000 }

pub fn Airport.remove(edit self, tag: Str) { @suitcases.retain(it => it.tag != tag) }

pub fn Airport.run(edit self, duration: Duration) {
  for _ in 0..duration.ms() / tick_ms {
    @time += tick_ms
    for _, edit drive in @drives { drive.count += drive.speed }
    for suitcase in replace(edit @suitcases, []) { @move(suitcase) }
    @report()
  }
}

fn Airport.move(edit self, take given: Suitcase) {
  drive = @drives.get(given.belt) else panic("no such belt")
  step_um = if given.is_stuck { 0 } else { drive.speed * 100_000 / (100 + drive.slip_percent) }
  middle_um = given.middle_um + step_um
  plan = @plant.plan(given.belt)

  pusher = plan.diverters.first_where(it => {
    @diverting.has(it.name) and given.middle_um < it.at_mm * 1000 <= middle_um
  })

  if pusher is none and middle_um < plan.length_mm * 1000 {
    @suitcases.push(Suitcase { ..given, middle_um })
  } else if (pusher?.onto else plan.onto) is some(join) {
    behind = (given.belt, (pusher?.at_mm else plan.length_mm) - join.at_mm)
    @suitcases.push(Suitcase { ..given, belt: join.belt, middle_um: join.at_mm * 1000, behind })
  } else {
    @exits[given.tag] = given.belt
  }
}

fn Airport.report(edit self) {
  for controller in @plant.controllers.keys() {
    var belts = List<BeltReport>()
    for name, plan in @plant.belts {
      if plan.controller != controller { continue }
      var changes =
        sense(plan, @diverting, @suitcases, edit @touched, edit @shading, edit @reported)
      changes.retain(it => @is_noticed(it, plan))
      drive = @drives.get(name) else panic("no such belt")
      belts.push(BeltReport { belt: name, count: u32(drive.count), changes })
    }

    if @time % report_interval_ms != 0 and belts.all(it => it.changes.is_empty()) { continue }
    @numbers.increment(controller)
    number = @numbers.get(controller) else panic("it has just been counted")
    casts = belts.filter(_ => @is_judged).flat_map(part => @ended_shadows(part))
    earlier = casts.map(cast => @state.belt(cast.belt).bags)
    made = Report { controller, run: 1, number, time: @time, belts }
    tracking.apply(edit @state, @plant, made)
    @reports.push(made)

    // Every test checks the rules about identity, at the end of each shadow.
    for index, cast in casts { identity.check_shadow(edit self, cast, earlier[index]) }
  }
}

// A tag goes by every beam, but only a reader can notice it.
fn Airport.is_noticed(self, change: Change, plan: BeltPlan) -> Bool {
  :tag(name, tag) = change else return true
  plan.beam(name) is some(beam) and beam.reads_tags() and not @unread.has((tag, name))
}

pub fn Airport.is_at_checkpoint(self, cast: Cast) -> Bool {
  @plant.plan(cast.belt).beam(cast.beam)?.role == :checkpoint
}

// A shadow goes on if its beam is blocked again within 50 mm.
fn Airport.ended_shadows(edit self, part: BeltReport) -> List<Cast> {
  var casts = List<Cast>()
  for change in part.changes {
    if change is :blocked(beam) {
      @blocked_at[beam] = part.count
      if @last_casts.get(beam) is some(last) and part.count - last.end < 50 {
        @blocked_at[beam] = last.start
        @shading.get_or_insert(beam, []).extend(last.tags)
      }
    }

    :clear(beam) = change else continue
    start = @blocked_at.get(beam) else panic("it was blocked before it was clear")
    tags = @shading.swap_remove(beam) else []
    position = @plant.plan(part.belt).beam(beam)?.at_mm else panic("it has just reported")
    cast = Cast { belt: part.belt, beam, position, start, end: part.count, tags }
    @last_casts[beam] = cast

    // The names that are given during a flicker are only for now.
    if not @suitcases.any(it => it.covers(part.belt, position)) { casts.push(cast) }
  }

  casts
}

fn sense(
  plan: BeltPlan,
  diverting: Set<Text>,
  suitcases: [Suitcase],
  edit touched: Set<(Text, Text)>,
  edit shading: Map<Text, List<Text>>,
  edit reported: Set<Text>,
) -> List<Change> {
  var changes = List<Change>()
  for beam in plan.beams {
    is_blocked = suitcases.any(it => {
      it.covers(plan.name, beam.at_mm)
        and not it.holes.any(hole => hole.beam == beam.name and it.is_in(hole, plan))
    })

    if is_blocked and reported.add(beam.name) { changes.push(:blocked(beam.name)) }
    if not is_blocked and reported.swap_remove(beam.name) { changes.push(:clear(beam.name)) }
    for suitcase in suitcases {
      is_new = suitcase.covers(plan.name, beam.at_mm) and touched.add((suitcase.tag, beam.name))
      if not is_new { continue }
      shading.get_or_insert(beam.name, []).push(suitcase.tag)
      changes.push(:tag(beam.name, suitcase.tag))
    }
  }

  for it in plan.diverters {
    if diverting.has(it.name) {
      if reported.add(it.name) { changes.push(:divert(it.name)) }
    } else if reported.swap_remove(it.name) {
      changes.push(:straight(it.name))
    }
  }

  changes
}

// The rows that staff would get.
pub fn Airport.ask(self, question: Str) -> List<Text> {
  query = queries.parse(question) else panic("no such command")
  queries.answer(@state, @plant, query) catch _ { panic("no such belt") }
}

// The start of a tag's only row, as in "#1/A certain delivered place=main".
pub fn Airport.row(self, tag: Str, words: Int = 4) -> Text {
  [row] = @ask("bag {tag}")[..] else panic("one bag has the tag")
  row.words().list().first_items(words).join(" ")
}

// The same without the bag's name, as in "certain delivered place=main".
pub fn Airport.status(self, tag: Str, words: Int = 3) -> Text {
  @row(tag, words + 1).cut(' ').1 else panic("a row has more than a name")
}

// Expects that A was the only bag, and was delivered without an incident.
pub fn Airport.expect_one_delivered(self, status: Str) {
  expect @ask("counts")[0].starts_with("entered=1 in_transit=0 delivered=1 lost=0 ")
  expect @row("A") == "#1/A {status}" and @ask("incidents").is_empty()
}

// The rows of an answer, without the times at their ends.
pub fn Airport.ask_untimed(self, question: Str) -> List<Text> {
  @ask(question).map(row => row.words().filter(word => not word.contains("=1970-")).join(" "))
}
