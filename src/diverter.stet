// Which way a diverter is set. A bag's place can be corrected after it has gone by, so the last few
// changes are remembered.
const max_flips = 16

// `flips` has the belt's travel at each change.
pub data Diverter { is_diverting: Bool = false, flips: List<Int> = [] }

// Returns whether it has moved.
pub fn Diverter.set(edit self, is_diverting: Bool, travel: Int) -> ignorable Bool {
  if is_diverting == @is_diverting { return false }
  @is_diverting = is_diverting

  // Two flips during a stop cancel out, so that a long stop can't push out the others.
  if @flips.last() == travel { _ = @flips.pop() } else { @flips.push(travel) }
  if @flips.size > max_flips { _ = @flips.remove(0) }
  true
}

pub fn Diverter.moved_between(self, first: Int, last: Int) -> Bool {
  @flips.any(flip => first <= flip <= last)
}

// Whether it was diverting as the belt moved on from this travel.
pub fn Diverter.was_diverting(self, travel: Int) -> Bool {
  @is_diverting == (@flips.count(flip => flip > travel) % 2 == 0)
}

test "it knows how it stood a little while ago" {
  var diverter = Diverter {}
  for (is_diverting, travel) in [(true, 100), (true, 150), (false, 200), (true, 300)] {
    diverter.set(is_diverting, travel)
  }

  expect [99, 100, 199, 200, 300].map(it => diverter.was_diverting(it))
    == [false, true, true, false, true]
}

test "however it's worked during a stop, it knows how it stood before and after" (
  before: Bool,
  during: [Bool],
  after: Bool,
) {
  var diverter = Diverter {}
  diverter.set(before, 100)
  for _ in 0..max_flips {
    for is_diverting in during { diverter.set(is_diverting, 200) }
  }

  diverter.set(after, 200)
  expect [99, 199, 200].map(it => diverter.was_diverting(it)) == [false, before, after]
}
