// How many lists a requirement makes if it's multiplied out with none removed. The claims use this
// to say which requirements may be given up on as too large.

// The lists in "any `needed` of" some parts, which have `sizes` lists each. For "and" it's their
// sum, and for "or" their product.
pub spec fn multiplied_out(needed: Int, sizes: [Int]) -> Int {
  claim result >= if needed <= 0 { 0 } else { 1 }

  if needed <= 0 { return 0 }
  if needed > sizes.size { return 1 }
  earlier = sizes[..sizes.size - 1]
  multiplied_out(needed - 1, earlier)
    + multiplied_out(needed, earlier) * max(sizes[sizes.size - 1], 1)
}

// What's worked out from the first `done` parts is no larger than the whole.
pub proof fn steps_are_no_larger(reached: Int, done: Int, needed: Int, sizes: [Int]) {
  require 0 <= done <= sizes.size, 0 <= reached <= needed, reached + sizes.size - done >= needed
  claim multiplied_out(reached, sizes[..done]) <= multiplied_out(needed, sizes)
  decreases sizes.size - done

  if done < sizes.size {
    steps_are_no_larger(min(reached + 1, needed), done + 1, needed, sizes)
  }
}

pub proof fn smaller_parts_make_fewer(needed: Int, sizes: [Int], larger: [Int]) {
  require sizes.size == larger.size, every at, size in sizes { size <= larger[at] }
  claim multiplied_out(needed, sizes) <= multiplied_out(needed, larger)

  if 0 < needed <= sizes.size {
    smaller_parts_make_fewer(needed - 1, sizes[..sizes.size - 1], larger[..sizes.size - 1])
    smaller_parts_make_fewer(needed, sizes[..sizes.size - 1], larger[..sizes.size - 1])
  }
}
