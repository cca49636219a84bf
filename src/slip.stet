// Measures slip on a stretch between two beams of one belt, as how much further the belt counted
// than it carried its bags.
const max_samples = 21
const min_samples = 5
const slipping_permille = 20

// Over a shorter stretch, the error in placing a shadow would swamp the slip.
const min_stretch_mm = 1_000

// For each of the last few bags, the excess count in thousandths of the stretch.
pub data Gauge { samples: List<Int> = [] }

pub type Verdict = unmeasured | sound(permille: Int) | slipping(permille: Int)

pub fn Gauge.add(edit self, distance_mm: Int, counted_mm: Int) {
  if distance_mm < min_stretch_mm { return }
  @samples.push((counted_mm - distance_mm) * 1000 / distance_mm)
  if @samples.size > max_samples { _ = @samples.remove(0) }
}

// It goes by the median, since one bag that snags says nothing about the belt.
pub fn Gauge.verdict(self) -> Verdict {
  if @samples.size < min_samples { return :unmeasured }
  median = @samples.sorted()[@samples.size / 2]
  if median >= slipping_permille { :slipping(median) } else { :sound(median) }
}
