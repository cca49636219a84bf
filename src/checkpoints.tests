// The belt a leads onto the exit b, whose second beam is a checkpoint.
import ./helpers { belt_of, diverter_of, entry_belt, later_belt, layout_with }
import ./layout { FileBelt }
import ./queries { close_shift }
import ./report
import ./simulator { Airport }
import ./tracking

fn line(later: [FileBelt] = [later_belt("b")]) -> Airport {
  Airport.of(layout_with([entry_belt("a", onto: "b")] + later, checkpoints: ["b-2"]))
}

// Runs until a suitcase's middle has come this far along a belt.
fn Airport.run_to(edit self, tag: Str, belt: Str, middle: Int) {
  while @suitcase(tag).belt != belt or @suitcase(tag).middle_um < middle * 1000 { @run(10ms) }
}

// Runs until every bag is off the belts and past being overdue, and returns the totals.
fn Airport.run_out(edit self) -> Text {
  while not @suitcases.is_empty() { @run(1s) }
  @run(10s)
  @ask("counts")[0].replace(" in_transit=0", "").replace(" uncertain_in_transit=0", "")
}

// A and B are read with a gap of 300 mm, which closes before a-2.
fn Airport.put_bunch(edit self, b_speed: Int) {
  @drive("b").speed = b_speed
  @put("A", 700, "a")
  @put("B", 700, "a", -100)
  @run_to("A", "a", 3000)
  @shove("A", -300)
}

// The lookalikes A and B change places as A comes this far.
fn Airport.swap_at(edit self, belt: Str, middle: Int) {
  @run_to("A", belt, middle)
  (@suitcases[0].tag, @suitcases[1].tag) = ("B", "A")
}

// The kinds of the incidents, the oldest first.
fn Airport.kinds(self) -> List<Text> {
  @ask("incidents").reversed().map(row => Text(row.words().list()[1]))
}

test "a checkpoint that reads no tag is a plain beam" {
  var airport = line()
  airport.unread.extend([("A", "b-2"), ("B", "b-2")])
  airport.put_bunch(b_speed: 20)
  expect airport.run_out() == "entered=2 delivered=2 lost=0 uncertain_delivered=2"
  expect airport.ask_untimed("incidents") == ["1 bunched place=a-2 bags=#1/A,#2/B"]
}

test "a stranger at a checkpoint has appeared, and isn't unread" {
  var airport = line()
  airport.unread.add(("A", "b-2"))
  airport.put("A", 700, "b", 3000)
  expect airport.run_out() == "entered=1 delivered=1 lost=0 uncertain_delivered=0"
  expect airport.ask_untimed("incidents") == ["1 appeared place=b-2 bags=#1/?"]
}

// ## A shadow of its own

test "reading one or both of two lookalikes that have parted makes both certain" {
  var airport = line()
  if each(false, true) { airport.unread.add(("B", "b-2")) }
  airport.put_bunch(b_speed: 20)
  expect airport.run_out() == "entered=2 delivered=2 lost=0 uncertain_delivered=0"
  expect airport.ask_untimed("incidents")
    == ["2 separated place=b-2 bags=#1/A,#2/B", "1 bunched place=a-2 bags=#1/A,#2/B"]
}

test "a bag that changed places is displaced, and is uncertain until it's read" {
  var airport = line()
  is_read = each(false, true)
  if not is_read { airport.unread.add(("A", "b-2")) }
  airport.put_bunch(b_speed: 20)
  airport.swap_at("a", 7500)
  _ = airport.run_out()
  expect airport.row("B") == "#2/B certain delivered place=b"
  expect airport.row("A")
    == "#1/A {if is_read { "certain" } else { "uncertain" }} delivered place=b"
  expect airport.ask_untimed("losses") == ["bunched place=a-2 bags=2"]
}

test "a bag that entered unread takes its tag, and keeps its number" {
  var airport = line()
  airport.unread.add(("X", "a-1"))
  airport.put("X", 700, "a")
  expect airport.run_out() == "entered=1 delivered=1 lost=0 uncertain_delivered=0"
  expect airport.row("X") == "#1/X certain delivered place=b"
}

test "it does so though the beams gave its shadow to a rival" {
  var airport = line()
  airport.unread.add(("B", "a-1"))
  airport.put_bunch(b_speed: 20)
  airport.swap_at("a", 7500)
  expect airport.run_out() == "entered=2 delivered=2 lost=0 uncertain_delivered=0"
  expect airport.row("B") == "#2/B certain delivered place=b"
}

test "a new bag in another's place enters, and the other is misnamed and then lost" {
  var airport = line()
  airport.put("A", 700, "a")
  airport.run_to("A", "b", 3000)
  airport.suitcase("A").tag = "Z"
  expect airport.run_out() == "entered=2 delivered=1 lost=1 uncertain_delivered=0"
  expect airport.row("Z") == "#2/Z certain delivered place=b"
  expect airport.ask_untimed("incidents")
    == ["2 lost place=b-2 last_beam=b-1 bags=#1/A", "1 misnamed place=b-2 bags=#1/A"]
}

test "a bag is fetched from another belt, and leaves nothing behind" {
  var airport = line()
  airport.put("A", 700, "a")
  airport.run_to("A", "a", 3000)
  airport.remove("A")
  airport.put("A", 700, "b", 4900)
  airport.run(900ms)
  expect airport.row("A") == "#1/A certain in_transit belt=b"
  expect airport.run_out() == "entered=1 delivered=1 lost=0 uncertain_delivered=0"
  expect airport.ask("incidents").is_empty()
}

test "a bag that was read with another is measured, and is certain from then on" {
  var airport = line()
  airport.drive("b").speed = 20
  airport.put("A", 600, "a")
  airport.put("B", 800, "a", 300)
  airport.run_to("B", "b", 6000)

  // The simulator's beams see a bag as one step of its belt shorter than it is.
  expect airport.ask("bag B")[0].starts_with("#2/B certain in_transit belt=b length_mm=780 ")
  expect airport.run_out() == "entered=2 delivered=2 lost=0 uncertain_delivered=0"
}

test "a bag that's moved by its tag adds nothing to the slip" {
  var airport = line()
  is_exchanged = each(false, true)
  for i in 0..5 {
    airport.put("t{i}", 700, "a")
    airport.run_to("t{i}", "b", 3000)
    if is_exchanged and i == 2 { airport.suitcase("t2").tag = "Z" }
  }

  _ = airport.run_out()
  expect airport.ask("slip").has("b unmeasured") == is_exchanged
}

// ## Journeys that had ended

// A diverter on b leads onto the exit s, long before the checkpoint.
fn sorter(has_second: Bool = false) -> Airport {
  beams: List<Int> = if has_second { [1500, 15_000, 18_000] } else { [1500, 15_000] }
  var b = belt_of("b", 20_000, beams, readers: [18_000])
  b.diverters.push(diverter_of("d", 3000, "s"))
  var airport = line([b, belt_of("s", 4000, [2000])])
  airport.drive("s").speed = 20
  airport
}

test "a bag that was delivered as uncertain gives that ending to the one that it displaces" {
  var airport = sorter()
  if each(false, true) { airport.unread.add(("A", "a-1")) }
  airport.diverting.add("d")
  airport.put_bunch(b_speed: 20)
  airport.swap_at("a", 7500)
  airport.run_to("B", "s", 700)
  airport.diverting.clear()
  expect airport.run_out() == "entered=2 delivered=2 lost=0 uncertain_delivered=1"
  expect airport.row("A") == "#1/A certain delivered place=b"
  expect airport.row("B") == "#2/B uncertain delivered place=s"
  expect not airport.kinds().has("misnamed") and not airport.kinds().has("found")
}

// The bag A snags for 4 m, with its middle at 3 m on this belt.
fn snagged_on(belt: Str) -> Airport {
  var airport = line()
  airport.put("A", 700, "a")
  airport.run_to("A", belt, 3000)
  airport.suitcase("A").is_stuck = true
  airport.run(4s)
  airport.suitcase("A").is_stuck = false
  airport
}

test "a lost bag is found, and the stranger that was its suitcase is struck off" {
  var airport = snagged_on("a")
  expect airport.run_out() == "entered=1 delivered=1 lost=0 uncertain_delivered=0"
  expect airport.row("A") == "#1/A certain delivered place=b"
  expect airport.ask_untimed("incidents") == [
    "3 found place=b-2 bags=#1/A",
    "2 appeared place=a-2 bags=#2/?",
    "1 lost place=a-2 last_beam=a-1 bags=#1/A",
  ]
  expect airport.ask_untimed("losses")
    == ["appeared place=a-2 bags=1", "lost place=a-2 last_beam=a-1 bags=1"]

  airport.put("B", 700, "a")
  expect airport.run_out() == "entered=2 delivered=2 lost=0 uncertain_delivered=0"
  expect airport.row("B") == "#3/B certain delivered place=b"
}

test "a bag that's lost at the checkpoint itself is found there, and no stranger appears" {
  var airport = snagged_on("b")
  expect airport.run_out() == "entered=1 delivered=1 lost=0 uncertain_delivered=0"
  expect airport.row("A") == "#1/A certain delivered place=b"
  expect airport.kinds() == ["lost", "found"]
}

test "a row that slips by its spacing hands one lost ending back, until nobody has it" {
  var airport = line()
  tags: List<Text> = ["T1", "T2", "T3"]
  for i, tag in tags { airport.put(tag, 700, "a", 900 - 1200 * i) }
  airport.run_to("T1", "a", 5000)
  for tag in tags { airport.shove(tag, -1200) }

  // The plain beams are fooled, as README.md says that they are.
  for tag in tags[1..] { airport.judge.fooled[tag] = :lookalike }

  expect airport.run_out() == "entered=3 delivered=3 lost=0 uncertain_delivered=0"
  for i, tag in tags {
    expect airport.row(tag) == "#{i + 1}/{tag} certain delivered place=b"
  }

  kinds = airport.kinds()
  expect kinds.count(it => it == "lost") == 1 and kinds.count(it => it == "found") == 3
  expect airport.ask_untimed("losses").has("misnamed place=b-2 bags=2")
  expect airport.ask_untimed("incidents")
      .filter(it => it.contains("misnamed"))
      .map(it => it.cut_last('=').1 else "")
    == ["#3/T3", "#2/T2"]
}

test "a tag means its latest bag, and a new one once that's delivered as certain" {
  var airport = line()
  airport.put("A", 700, "a")
  airport.run(2s)
  airport.remove("A")
  for (belt, nose) in [("a", 900), ("b", 3000)] {
    _ = airport.run_out()
    airport.touched.clear()
    airport.put("A", 700, belt, nose)
  }

  expect airport.run_out() == "entered=3 delivered=2 lost=1 uncertain_delivered=0"
  expect airport.ask("bag A").map(it => it.words().list().first_items(3).join(" "))
    == ["#3/A certain delivered", "#2/A certain delivered", "#1/A certain lost"]
}

// ## Shared shadows

test "bags that still share a shadow stay uncertain, whichever tags are read" {
  var airport = line()
  airport.unread.add((each("none", "A", "B"), "b-2"))
  airport.put_bunch(b_speed: 10)
  expect airport.run_out() == "entered=2 delivered=2 lost=0 uncertain_delivered=2"
  expect airport.kinds() == ["bunched"]
}

// The small bag S snags until it's wholly beside L, which fools the plain beams.
fn Airport.put_tucked(edit self) {
  @put("S", 400, "a")
  @put("L", 900, "a", -600)
  @run_to("S", "a", 4000)
  @shove("S", -1700)
  @judge.fooled["S"] = :unseen
}

test "a lost bag that's read beside another joins it, and both are uncertain" {
  var airport = line()
  if each(false, true) { airport.unread.add(("L", "b-2")) }
  airport.put_tucked()
  expect airport.run_out() == "entered=2 delivered=2 lost=0 uncertain_delivered=2"
  expect airport.kinds() == ["lost", "found", "bunched"]
}

test "a bag that's predicted to be hidden shares the shadow, though only its host is read" {
  var airport = line()
  airport.unread.add(("S", "b-2"))
  airport.put("L", 900, "a")
  airport.put("S", 400, "a", -100)
  airport.run_to("L", "a", 3000)
  airport.shove("L", -550)
  expect airport.run_out() == "entered=2 delivered=2 lost=0 uncertain_delivered=2"
}

test "bags that enter in a shared shadow are followed to the next beam" {
  var airport = line([belt_of("b", 8000, [1500, 5000], readers: [1500])])
  airport.put("X", 700, "b", 1400)
  airport.put("Y", 700, "b", 720)
  expect airport.run_out() == "entered=2 delivered=2 lost=0 uncertain_delivered=2"
  expect airport.ask_untimed("incidents") == ["1 bunched place=b-1 bags=#1/X,#2/Y"]
}

test "two unread bags take the tags in their shadow, and lengths can't say which took which" {
  var airport = line([later_belt("b", onto: "c"), later_belt("c")])
  airport.drive("c").speed = 20
  airport.unread.extend([("X", "a-1"), ("Y", "a-1")])
  airport.put("X", 500, "a")
  airport.put("Y", 900, "a", 100)
  airport.run_to("X", "a", 3000)
  airport.shove("X", -300)
  expect airport.run_out() == "entered=2 delivered=2 lost=0 uncertain_delivered=2"
  for tag in ["X", "Y"] { expect airport.status(tag) == "uncertain delivered place=c" }
}

// README.md gives this limit.
test "a lost bag that's read in a bunch leaves its own stranger there as a bag too many" {
  var airport = snagged_on("a")
  airport.put("B", 700, "a", 2350)
  airport.run_to("A", "b", 3000)
  airport.shove("A", -300)
  expect airport.run_out() == "entered=3 delivered=3 lost=0 uncertain_delivered=3"
}

// ## Several checkpoints, and odd reports

test "an unread bag that took a delivered bag's tag keeps it at the next checkpoint" {
  var airport = sorter(has_second: true)
  airport.unread.add(("U", "a-1"))
  airport.put("U", 700, "a")
  airport.put("X", 700, "a", -1100)
  airport.run_to("U", "a", 7000)
  (airport.suitcases[0].tag, airport.suitcases[1].tag) = ("X", "U")
  airport.judge.fooled["X"] = :lookalike
  airport.run_to("X", "b", 4000)
  airport.diverting.add("d")
  expect airport.run_out() == "entered=2 delivered=2 lost=0 uncertain_delivered=0"
  expect airport.kinds() == ["unread"]
}

// Two branches of one length end in checkpoints, and each has the other's bag.
test "two checkpoints that read exchanged bags at the same moment put both right" {
  var airport =
    Airport.of(layout_with([entry_belt("x"), entry_belt("y")], checkpoints: ["x-2", "y-2"]))
  airport.put("A", 700, "x")
  airport.put("B", 700, "y")
  airport.run(3s)
  airport.swap_at("x", 3000)
  for tag in ["A", "B"] { airport.judge.fooled[tag] = :lookalike }
  expect airport.run_out() == "entered=2 delivered=2 lost=0 uncertain_delivered=0"
  expect airport.row("A") == "#1/A certain delivered place=y"
  expect airport.row("B") == "#2/B certain delivered place=x"
}

// Applies a report of the belt b, whose count is also its time.
fn Airport.hear(edit self, run: Int, count: Int, changes: Str = "") {
  last = @state.controllers.get("p") else panic("it has reported")
  number = if last.run == run { last.number + 1 } else { 1 }
  text = "report p {run} {number} {count}\nbelt b {count}\n{changes}"
  tracking.apply(edit @state, @plant, report.parse(text, @plant, Moment.epoch()))
}

test "a tag counts once, and only in its own shadow, when that's final" {
  var airport = line()
  airport.hear(1, 100, "tag b-2 stray")
  airport.hear(1, 200, "blocked b-2\ntag b-2 strap")
  airport.hear(1, 290, "clear b-2")
  airport.hear(1, 500, "tag b-2 A\nblocked b-2")
  airport.hear(1, 900, "tag b-2 A")
  airport.hear(1, 1200, "clear b-2")
  airport.hear(1, 1249)
  expect airport.ask("belt b").is_empty()
  airport.hear(1, 1250)
  expect airport.ask("belt b")
    == ["#1/A certain in_transit belt=b length_mm=700 last_beam=b-2 nose_mm=5750 next=end"]
}

test "a tag is forgotten if its controller restarts in the shadow, which may then be another's" {
  var airport = line()
  airport.hear(1, 500, "blocked b-2\ntag b-2 A")
  airport.hear(2, 600, "blocked b-2")
  airport.hear(2, 1200, "clear b-2")
  airport.hear(2, 1300)
  expect airport.ask("bag A").is_empty() and airport.kinds() == ["appeared"]
}

// ## Bags that come back in a later shift

test "a bag that's found in a later shift is delivered in that one, and takes no loss from it" {
  var airport = snagged_on("a")

  // Its stranger has appeared by the later of these.
  airport.run_to("A", "a", each(5000, 7000))
  expect close_shift(edit airport.state).contains(" lost=1 ")
  expect airport.run_out() == "entered=1 delivered=1 lost=0 uncertain_delivered=0"
  expect airport.ask("counts all") == airport.ask("counts")
}

test "it takes none of the later shift's own losses either" {
  var airport = snagged_on("a")
  airport.run_to("A", "a", 7000)
  _ = close_shift(edit airport.state)
  airport.put("B", 700, "a")
  airport.run(2s)
  airport.remove("B")
  expect airport.run_out() == "entered=2 delivered=1 lost=1 uncertain_delivered=0"
}

test "an ending that passes to a displaced bag stays in the shift that closed with it" {
  var airport = sorter()
  airport.diverting.add("d")
  airport.put_bunch(b_speed: 20)
  airport.swap_at("a", 7500)
  airport.run_to("B", "s", 700)
  airport.diverting.clear()
  airport.run_to("A", "b", 13_000)
  expect close_shift(edit airport.state)
    == "entered=2 in_transit=1 delivered=1 lost=0 uncertain_in_transit=1 uncertain_delivered=1"
  expect airport.run_out() == "entered=1 delivered=1 lost=0 uncertain_delivered=0"
  expect airport.row("B") == "#2/B uncertain delivered place=s"
}
