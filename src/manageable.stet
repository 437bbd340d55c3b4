// Which requirements are sure to be worked out, and not left to staff as too large.
part of requirements

// Neither the rule nor any part of it has over 10,000 lists, even with the redundant ones left in.
pub spec fn is_manageable(rule: Rule, transfers: [Transfer]) -> Bool {
  list_count(rule, transfers) <= 10_000 and match rule {
    :course(_) => true
    :at_least(_, parts) => every part in parts { is_manageable(part, transfers) }
  }
}

pub spec fn list_count(rule: Rule, transfers: [Transfer]) -> Int {
  match rule {
    :course(choice) => lists_for_credit(choice.course, transfers, [], transfers.size)
    :at_least(needed, parts) =>
      multiplied_out(needed, parts.map(part => list_count(part, transfers)))
  }
}

// The count isn't wildly high: "any two of" three courses, of which one was split, is five lists.
pub proof fn a_typical_count() {
  spec split = [
    Transfer { needs: [1, 2], gives: 0 },
    Transfer { needs: [0], gives: 1 },
    Transfer { needs: [0], gives: 2 },
  ]
  claim lists_for_credit(0, split, [], 3) == 2 and lists_for_credit(3, split, [], 3) == 1
  claim multiplied_out(2, [2, 1, 1]) == 5
}

// Of the first `used` transfers, each that gives the course is one more alternative.
spec fn lists_for_credit(course: Course, transfers: [Transfer], chain: [Course], used: Int) -> Int {
  decreases (transfers.count(transfer => not chain.has(transfer.gives)), used)
  claim result >= 1

  if chain.has(course) or not (0 < used <= transfers.size) { return 1 }
  earlier = lists_for_credit(course, transfers, chain, used - 1)
  last = transfers[used - 1]
  if last.gives != course { return earlier }
  earlier * max(lists_for_all(last.needs, transfers, chain + [course]), 1)
}

// This is a sum, but the prover can't see that a recursion through `sum` ends.
spec fn lists_for_all(courses: [Course], transfers: [Transfer], chain: [Course]) -> Int {
  decreases (
    transfers.count(transfer => not chain.has(transfer.gives)),
    transfers.size + courses.size,
  )
  claim result >= 0

  last = courses.last() else return 0
  lists_for_all(courses[..courses.size - 1], transfers, chain)
    + lists_for_credit(last, transfers, chain, transfers.size)
}

proof fn more_courses_make_more(courses: [Course], transfers: [Transfer], chain: [Course]) {
  claim every done in 0..=courses.size {
    lists_for_all(courses[..done], transfers, chain) <= lists_for_all(courses, transfers, chain)
  }

  if not courses.is_empty() {
    more_courses_make_more(courses[..courses.size - 1], transfers, chain)
  }
}

proof fn more_transfers_make_more(
  course: Course,
  transfers: [Transfer],
  chain: [Course],
  used: Int,
) {
  require 0 <= used <= transfers.size
  claim lists_for_credit(course, transfers, chain, used)
    <= lists_for_credit(course, transfers, chain, transfers.size)
  decreases transfers.size - used

  if used < transfers.size { more_transfers_make_more(course, transfers, chain, used + 1) }
}
