import random
import ./test_helpers/sample_lists { courses_of }

// The proof only covers saying yes, and a wrong no would just be slow.
test "a number of courses is too few just when no such pick will do" (seed: u64) {
  var rng = random.new(seed)
  lists = courses_of(sample_lists.draw(edit rng, rng.below(14), 8, longest: 3))
  var fewest = 8
  for taken in 0..256 {
    if lists.all(list => list.any(course => ((taken >> course) & 1) == 1)) {
      fewest = min(fewest, Int(u8(taken).count_ones()))
    }
  }

  for budget in 0..=8 { expect is_too_few(budget, lists) == (budget < fewest) }
}
