// One bag of a bunch sticks in a beam, and another rides on.
import ./layout { BeltPlan }
import ./script { belt_of, Script }

// A and B come to a-2 nose to tail, and B sticks for 6 s. The next two beams are `far` and 3 m more
// beyond it.
test "a bag that gets away from a jam keeps its number and tag at the next beam" {
  (far, is_one_belt) = (each(4000, 3000, 7000, 12_000, 40_000), each(false, true))
  belts: List<BeltPlan> = if is_one_belt {
    [belt_of("a", far + 10_000, [1000, 5000, far + 5000, far + 8000], readers: [1000])]
  } else {
    a = belt_of("a", 7000, [1000, 5000], readers: [1000], onto: "b")
    [a, belt_of("b", far + 3000, [far - 2000, far + 1000])]
  }

  (next, last, exit) = if is_one_belt { ("a-3", "a-4", "a") } else { ("b-1", "b-2", "b") }
  var script = Script(belts, [
    "a-1 1000-1600 A, 2000-2900 B",
    "a-2 5400-12900",
    "{next} {far + 5400}-{far + 6000}, {far + 12_000}-{far + 12_900}",
    "{last} {far + 8400}-{far + 9000}, {far + 15_000}-{far + 15_900}",
  ])

  script.run_to(far + 26_000)
  expect script.totals() == (2, 2, 0)
  expect script.row("A") == "#1/A certain delivered place={exit}"
  expect script.row("B").starts_with("#2/B ") and script.row("B").ends_with(" place={exit}")
  expect not script.ask("incidents").any(it => it.contains(" appeared "))
  expect script.ask("jams") == ["1 ended blocked place=a-2"]
}
