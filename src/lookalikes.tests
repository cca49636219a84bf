// What a checkpoint's read says of the other bags, when all are 700 mm long.
import ./layout { BeltPlan }
import ./script { belt_of, diverter_of, Script }

// The exits x, which has a checkpoint, and y.
fn branches() -> List<BeltPlan> {
  [belt_of("x", 5000, [1500], readers: [1500]), belt_of("y", 4000, [1500])]
}

// A drops behind B, and then behind C. B leaves by x, C by y, and A by a.
test "a bag stays uncertain when the partner of its second bunch is read elsewhere" {
  var a = belt_of("a", 44_000, [1000, 9000, 17_000, 25_000, 33_000, 42_000], readers: [1000])
  a.diverters = [diverter_of("d1", 35_000, "x"), diverter_of("d2", 40_000, "y")]
  var script = Script([a] + branches(), [
    "a-1 1000-1700 A, 2000-2700 B, 3900-4600 C",
    "a-2 10000-11000, 11900-12600",
    "a-3 18000-18700, 18900-19600, 19900-20600",
    "a-4 26000-26700, 27900-28900",
    "a-5 34000-34700, 35900-36600, 36800-37500",
    "divert d1 35000",
    "straight d1 37300",
    "divert d2 42000",
    "straight d2 43700",
    "x-1 37500-38200 B",
    "y-1 44400-45100",
    "a-6 45800-46500",
  ])

  script.run_to(55_000)
  expect script.row("B") == "#2/B certain delivered place=x"
  for tag in ["A", "C"] { expect script.row(tag).contains(" uncertain ") }
  expect script.ask("counts")
    == ["entered=3 in_transit=0 delivered=3 lost=0 uncertain_in_transit=0 uncertain_delivered=2"]
}

// A and B slip by their spacing, so A has B's name when C merges into its shadow.
test "a bag stays uncertain when its partner turns out to have had another's name" {
  var m = belt_of("m", 24_000, [2000, 10_000, 19_000, 22_000])
  m.diverters = [diverter_of("d1", 12_000, "x"), diverter_of("d2", 20_000, "y")]
  a = belt_of("a", 10_000, [1000, 8000], readers: [1000], onto: "m")
  c = belt_of("c", 3000, [1000], readers: [1000], onto: "m")
  var script = Script([a, c, m] + branches(), [
    "a-1 1000-1700 A, 4000-4700 B",
    "c-1 10700-11400 C",
    "a-2 11000-11700, 14000-14700",
    "m-1 14700-15700, 18000-18700",
    "m-2 23000-23700, 23780-24480, 26000-26700",
    "divert d1 27200",
    "straight d1 29500",
    "divert d2 32500",
    "straight d2 33740",
    "x-1 29500-30200 B",
    "m-3 32000-32700, 32780-33480",
    "y-1 34500-35200",
    "m-4 35780-36480",
  ])

  script.run_to(45_000)
  expect script.row("B") == "#2/B certain delivered place=x"
  expect script.row("C").starts_with("#3/C uncertain ")
  expect not script.ask("incidents").any(it => it.contains(" separated ") and it.contains("/C"))
  expect script.row("A") == "#1/A certain lost why=overdue"
}

test "if just two shared a shadow, reading one makes the other certain" {
  a = belt_of("a", 8000, [1000, 6000], readers: [1000], onto: "b")
  var script = Script(
    [a, belt_of("b", 8000, [1500, 5000], readers: [5000])],
    [
      "a-1 1000-1700 A, 2000-2700 B",
      "a-2 6300-7700",
      "b-1 9800-10500, 10600-11300",
      "b-2 13300-14000 A, 14100-14800",
    ],
  )

  script.run_to(25_000)
  expect script.row("A") == "#1/A certain delivered place=b"
  expect script.row("B") == "#2/B certain delivered place=b"
}
