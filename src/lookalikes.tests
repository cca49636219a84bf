// What a checkpoint's read says of the other bags, when all are 700 mm long.
import random
import ./helpers { belt_of, diverter_of, entry_belt }
import ./layout { FileBelt }
import ./script { Script }

// The exits x, which has a checkpoint, and y.
fn branches() -> List<FileBelt> {
  [belt_of("x", 5000, [1500], readers: [1500]), belt_of("y", 4000, [1500])]
}

// A drops behind B, and then behind C. B leaves by x, C by y, and A by a.
test "a bag stays uncertain when the partner of its second bunch is read elsewhere" {
  var a = belt_of("a", 44_000, [1000, 9000, 17_000, 25_000, 33_000, 42_000], readers: [1000])
  a.diverters = [diverter_of("d1", 35_000, "x"), diverter_of("d2", 40_000, "y")]
  var script = Script([a] + branches(), [
    "a-1 1000-1700 A, 2000-2700 B, 3900-4600 C",
    "a-2 10000-11000, 11900-12600",
    "a-3 18000-18700, 18900-19600, 19900-20600",
    "a-4 26000-26700, 27900-28900",
    "a-5 34000-34700, 35900-36600, 36800-37500",
    "divert d1 35000",
    "straight d1 37300",
    "divert d2 42000",
    "straight d2 43700",
    "x-1 37500-38200 B",
    "y-1 44400-45100",
    "a-6 45800-46500",
  ])

  script.run_to(55_000)
  expect script.airport.row("B") == "#2/B certain delivered place=x"
  for tag in ["A", "C"] { expect script.airport.row(tag).contains(" uncertain ") }
  expect script.ask("counts")
    == ["entered=3 in_transit=0 delivered=3 lost=0 uncertain_in_transit=0 uncertain_delivered=2"]
}

// A and B slip by their spacing, so A has B's name when C merges into its shadow.
test "a bag stays uncertain when its partner turns out to have had another's name" {
  var m = belt_of("m", 24_000, [2000, 10_000, 19_000, 22_000])
  m.diverters = [diverter_of("d1", 12_000, "x"), diverter_of("d2", 20_000, "y")]
  a = belt_of("a", 10_000, [1000, 8000], readers: [1000], onto: "m")
  c = belt_of("c", 3000, [1000], readers: [1000], onto: "m")
  var script = Script([a, c, m] + branches(), [
    "a-1 1000-1700 A, 4000-4700 B",
    "c-1 10700-11400 C",
    "a-2 11000-11700, 14000-14700",
    "m-1 14700-15700, 18000-18700",
    "m-2 23000-23700, 23780-24480, 26000-26700",
    "divert d1 27200",
    "straight d1 29500",
    "divert d2 32500",
    "straight d2 33740",
    "x-1 29500-30200 B",
    "m-3 32000-32700, 32780-33480",
    "y-1 34500-35200",
    "m-4 35780-36480",
  ])

  script.run_to(45_000)
  expect script.airport.row("B") == "#2/B certain delivered place=x"
  expect script.airport.row("C").starts_with("#3/C uncertain ")
  expect not script.ask("incidents").any(it => it.contains(" separated ") and it.contains("/C"))
  expect script.airport.row("A") == "#1/A certain lost why=overdue"
}

test "if just two shared a shadow, reading one makes the other certain" {
  var script = Script(
    [entry_belt("a", onto: "b"), belt_of("b", 8000, [1500, 5000], readers: [5000])],
    [
      "a-1 1000-1700 A, 2000-2700 B",
      "a-2 6300-7700",
      "b-1 9800-10500, 10600-11300",
      "b-2 13300-14000 A, 14100-14800",
    ],
  )

  script.run_to(25_000)
  expect script.airport.row("A") == "#1/A certain delivered place=b"
  expect script.airport.row("B") == "#2/B certain delivered place=b"
}

// B and C bunch at a-2 and part again, so that their shadows are due at a-4 at 25000 and 26200.
fn parted_pair(lines: [Str]) -> Script {
  a = belt_of("a", 60_000, [1000, 9000, 17_000, 25_000, 33_000], readers: [1000, 33_000])
  var all: List<Str> = ["a-1 400-1100 B, 1600-2300 C", "a-2 9000-10300"]
  all.push("a-3 17000-17700, 18200-18900")
  all.extend(lines)
  var script = Script([a], all)
  script.run_to(45_000)
  script
}

test "so it does if that one snagged until it was lost, or only came late" {
  script = parted_pair(
    each(
      ["a-4 26200-26900, 30000-30700", "a-5 34200-34900, 38000-38700 B"],
      ["a-4 25000-25700, 26200-26900", "a-5 33000-33700, 39000-39700 C"],
      ["a-4 25000-25700, 28000-28700", "a-5 33000-33700, 36000-36700 C"],
    )
  )

  expect script.ask("belt a").map(it => it.contains(" certain ")) == [true, true]
}

// They come to a-3 as one bag's shadow, and the other follows too late to be expected.
test "and so it does if one of the two was only supposed to be hidden beside the other" {
  (read, other) = each(("B", "C"), ("C", "B"))
  a = belt_of("a", 30_000, [1000, 9000, 17_000], readers: [1000, 17_000])
  var script = Script(
    [a],
    ["a-1 400-1100 B, 1200-1900 C", "a-2 9000-9900", "a-3 17000-17700, 19000-19700 {read}"],
  )

  script.run_to(20_000)
  expect script.ask("belt a").size == 2 and script.airport.row(other).contains(" certain ")
}

test "but not if the one that's read was never in the bunch" {
  script = parted_pair(
    each(
      // It comes from nowhere, while both of the bunch ride on.
      ["a-4 25000-25700, 26200-26900", "a-5 28000-28700 B, 33000-33700, 34200-34900"],

      // It's a stranger that was already there when one of the bunch went missing.
      ["a-4 22000-22700, 26200-26900", "a-5 30000-30700 B, 34200-34900"],
    )
  )

  expect script.airport.row("B").starts_with("#1/B certain ")
  expect script.airport.row("C").starts_with("#2/C uncertain ")
}

test "nor if it's brought to a shared shadow from far away, and is then read alone" {
  a = belt_of("a", 60_000, [1000, 9000, 17_000, 25_000], readers: [1000, 17_000, 25_000])
  var script = Script(
    [a],
    [
      "a-1 400-1100 B, 1600-2300 C",
      "a-2 9000-10300",
      "a-3 12000-13000 B, 17000-17700",
      "a-4 20000-20700 B",
    ],
  )

  script.run_to(21_000)
  expect script.airport.row("B").starts_with("#1/B certain ")
  expect script.airport.row("C").starts_with("#2/C uncertain ")
}

// ## Drawn bunches

const stretch_mm = 8000
const checkpoint_count = 8

// How far apart two neighbors are, nose to nose.
const bunched_mm = 600
const apart_mm = 1200

// The beams take it to be `entered_as`, which isn't its tag if they were fooled before the draw.
data Suitcase { tag: Text, entered_as: Text }

// A shadow as it really was. The belt's count is the time.
data Passing { position: Int, start: Int, end: Int, inside: List<Suitcase> }

// At each checkpoint, two neighbors in a row have bunched or parted. Those that share a shadow
// change places, which no beam can see.
fn random_passings(edit rng: random.Rng, first: [Suitcase]) -> List<Passing> {
  var row = copy first
  var noses = List.filled_by(first.size, i => apart_mm * i)
  var passings = List<Passing>()
  for stretch in 1..=checkpoint_count {
    split = 1 + rng.below(row.size - 1)
    was_apart = noses[split] - noses[split - 1] == apart_mm
    for i, edit nose in noses {
      if (i < split) == was_apart { nose += apart_mm - bunched_mm }
    }

    position = 1000 + stretch * stretch_mm
    var front = 0
    for next in 1..=row.size {
      if next < row.size and noses[next] - noses[next - 1] == bunched_mm { continue }
      rng.shuffle(edit row[front..next])
      (start, end) = (position + noses[front], position + noses[next - 1] + 700)
      passings.push(Passing { position, start, end, inside: copy row[front..next] })
      front = next
    }
  }

  passings
}

fn check_random_row(edit rng: random.Rng) {
  tags = List.filled_by(3 + rng.below(3), i => "t{i}")
  var names = copy tags
  if rng.below(3) == 0 { names.swap(rng.below(tags.size), rng.below(tags.size)) }
  row = List.filled_by(tags.size, i => Suitcase { tag: tags[i], entered_as: names[i] })
  passings = random_passings(edit rng, row)

  var lines = List<Text>()
  for i, name in names {
    lines.push("a-1 {1000 + apart_mm * i}-{1700 + apart_mm * i} {name}")
  }

  for it in passings {
    tag = if rng.below(5) == 0 { it.inside[0].tag } else { "" }
    lines.push("a-{it.position / stretch_mm + 1} {it.start}-{it.end} {tag}")
  }

  beams = List.filled_by(checkpoint_count + 1, i => 1000 + i * stretch_mm)
  plan = belt_of("a", 20_000 + checkpoint_count * stretch_mm, beams, readers: beams)
  var script = Script([plan], lines.map(it => it[..]))
  for end in passings.map(it => it.end).sorted() {
    script.run_to(end + 200)
    bags = script.airport.state.belt("a").bags
    for bag in bags.filter(it => it.tag is not none and not it.is_uncertain()) {
      nose = bag.estimate.due(bag.passed)
      real = passings.first_where(it => it.position == bag.passed and it.start <= nose <= it.end)
        else continue
      expect real.inside.any(it => bag.tag == it.tag or bag.tag == it.entered_as)
    }
  }
}

test "however lookalikes bunch, change places and are read, a certain one is in its place" (
  seed: u64,
) {
  set_time_limit(120s)
  var rng = random.new(seed)
  for _ in 0..20 { check_random_row(edit rng) }
}
