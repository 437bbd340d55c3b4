// The terms that claims use for which requirements are sure to be worked out, and not left to staff
// as too large.
part of requirements

// Neither the rule nor any part of it has over 10,000 lists, even with the redundant ones left in.
pub spec fn is_manageable(rule: Rule, transfers: [Transfer]) -> Bool {
  list_count(rule, transfers) <= 10_000 and match rule {
    :course(_) => true
    :at_least(_, parts) => every part in parts { is_manageable(part, transfers) }
  }
}

pub spec fn list_count(rule: Rule, transfers: [Transfer]) -> Int {
  match rule {
    :course(choice) => lists_for_credit([choice.course], transfers)
    :at_least(needed, parts) =>
      multiplied_out(needed, parts.map(part => list_count(part, transfers)))
  }
}

// The lists that ask for credit for one of the group. A transfer that leads into it makes a wider
// group for each course that it needs.
spec fn lists_for_credit(group: [Course], transfers: [Transfer]) -> Int {
  decreases (unused_count(group, transfers), 1, 0)
  claim result >= 1

  transfer = way_in(group, transfers) else return 1
  max(lists_for_needs(group, transfers, transfer.needs.size), 1)
}

// This is a sum over the first `done` of those, but the prover can't see that a recursion through
// `sum` ends.
spec fn lists_for_needs(group: [Course], transfers: [Transfer], done: Int) -> Int {
  decreases (unused_count(group, transfers), 0, done)
  claim result >= 0

  transfer = way_in(group, transfers) else return 0
  if not (0 < done <= transfer.needs.size) { return 0 }
  lists_for_needs(group, transfers, done - 1)
    + lists_for_credit(group + [transfer.needs[done - 1]], transfers)
}

spec fn unused_count(group: [Course], transfers: [Transfer]) -> Int {
  transfers.count(transfer => not transfer.needs.any(course => group.has(course)))
}
