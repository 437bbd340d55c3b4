// A requirement in the new system's form: one course is needed from each list.
//
// There are two ways to add a list, and to ask whether one is enforced, with the same answers:
// - `add` and `is_enforced` are plain, and compare choice by choice. Use them for a few lists, such
//   as one course's equivalents. Keep them plain, since the tests' models rely on them to check the
//   other way.
// - `Index.add` and `Index.enforces` are quick, once an index has been built. Use them wherever
//   there can be thousands of lists, as when alternatives multiply.
part index, index_lemmas, lists_lemmas

import bitset { BitSet }
import ./choices {
  Attempt, Choice, Course, counts_in, is_within, lies_within, names_each_once, satisfies,
}
import ./growth { multiplied_out }

// Alternatives multiply: twenty pairs of courses joined by "or" make a million lists, which would
// take days to compare. Giving up on such a requirement lets the rest of the catalog be written.
pub const max_working_lists = 10_000

// No list in memory has more items than this, but a proof's lists have no limit. So a proof has to
// state this bound before it hands one to ordinary code. It rules out no real input.
pub const max_in_memory = 1 << 48

pub data TooLarge {}

pub spec fn admits(lists: [List<Choice>], history: [Attempt]) -> Bool {
  every list in lists { satisfies(history, list) }
}

// No list is made redundant by another.
pub spec fn is_lean(lists: [List<Choice>]) -> Bool {
  every j in 0..lists.size {
    every i in 0..j {
      not lies_within(lists[i], lists[j]) and not lies_within(lists[j], lists[i])
    }
  }
}

pub spec fn has_no_repeats(lists: [List<Choice>]) -> Bool {
  every list in lists { names_each_once(list) }
}

// Whoever satisfies all of `lists` satisfies `wide`, because one of them lies within it.
pub spec fn enforce(lists: [List<Choice>], wide: [Choice]) -> Bool {
  any list in lists { lies_within(list, wide) }
}

pub fn is_enforced(wide: [Choice], lists: [List<Choice>]) -> Bool {
  claim result == enforce(lists, wide)

  lists.any(list => is_within(list, wide))
}

// Those of `wanted` that `lists` don't enforce.
pub fn unenforced(wanted: [List<Choice>], lists: [List<Choice>]) -> List<List<Choice>> {
  claim result == wanted.filter(list => not enforce(lists, list))

  if wanted == lists { return [] }  // This is so of most exact entries.
  index = Index.of(lists)
  wanted.filter(list => not index.enforces(list))
}

// Requires one more list, and keeps no list that's redundant.
pub fn add(edit lists: List<List<Choice>>, added: [Choice]) {
  claim every history: List<Attempt> {
    admits(lists, history) == (admits(old lists, history) and satisfies(history, added))
  }

  claim if is_lean(old lists) { is_lean(lists) }
  claim lists.size <= old lists.size + 1
  claim every list in lists { list == added or (old lists).has(list) }

  if is_enforced(added, lists) { return }
  lists.retain(list => not is_within(added, list))
  lists.push(copy added)
}

// A list can only be made redundant by one from the other side, so no others are compared.
pub fn both(first: [List<Choice>], second: [List<Choice>]) -> List<List<Choice>> {
  proved require is_lean(first) and is_lean(second)
  claim every history: List<Attempt> {
    admits(result, history) == (admits(first, history) and admits(second, history))
  }

  claim is_lean(result)
  claim every list in result { first.has(list) or second.has(list) }
  claim result.size <= first.size + second.size
  claim if first == nobody() { result == nobody() }

  added = unenforced(second, first)
  unenforced(first, added) + added
}

// "(A and B) or C" is "(A or C) and (B or C)", so each pair of lists makes one.
pub fn either(first: [List<Choice>], second: [List<Choice>]) -> List<List<Choice>> {
  proved require is_lean(first) and is_lean(second)
  claim if succeeds {
    every history: List<Attempt> {
      admits(result, history) == (admits(first, history) or admits(second, history))
    }
  }

  claim if succeeds { is_lean(result) }
  claim if succeeds and has_no_repeats(first) { has_no_repeats(result) }
  claim if succeeds {
    result.size <= first.size * second.size
  } else {
    first.size * second.size > max_working_lists
  }

  if name_different_courses(first, second) {
    if first.size * second.size > max_working_lists { fail TooLarge {} }
    return all_unions(first, second)
  }

  var index = Index {}
  for list in first { add_unions(edit index, list, second) }

  index.to_lists()
}

spec fn sides_share_no_course(first: [List<Choice>], second: [List<Choice>]) -> Bool {
  every list in first {
    every other in second { choices.share_no_course(list, other) }
  }
}

fn name_different_courses(first: [List<Choice>], second: [List<Choice>]) -> Bool {
  claim if result { sides_share_no_course(first, second) }

  named = BitSet.of(second.flat_map(list => list.map(choice => choice.course)))
  first.all(list => list.all(choice => not named.has(choice.course)))
}

// If the two sides share no course, no union is redundant, so none has to be compared.
fn all_unions(first: [List<Choice>], second: [List<Choice>]) -> List<List<Choice>> {
  proved require is_lean(first) and is_lean(second) and sides_share_no_course(first, second)
  claim every history: List<Attempt> {
    admits(result, history) == (admits(first, history) or admits(second, history))
  }

  claim is_lean(result) and result.size == first.size * second.size
  claim if has_no_repeats(first) { has_no_repeats(result) }

  var lists = List<List<Choice>>()
  for at, list in first {
    invariant is_lean(lists) and lists.size == at * second.size
    invariant every history: List<Attempt> {
      admits(lists, history) == (admits(first[..at], history) or admits(second, history))
    }

    invariant every earlier in lists {
      every later in first[at..] {
        every other in second { are_unrelated(earlier, later + other) }
      }
    }

    lists.append(second.map(other => choices.union(list, other)))
  }

  lists
}

spec fn are_unrelated(first: [Choice], second: [Choice]) -> Bool {
  not lies_within(first, second) and not lies_within(second, first)
}

fn add_unions(edit index: Index, list: [Choice], others: [List<Choice>]) {
  claim if succeeds {
    every history: List<Attempt> {
      admits(index.lists(), history)
        == (admits((old index).lists(), history)
          and (satisfies(history, list) or admits(others, history)))
    }
  }

  claim if is_lean((old index).lists()) { is_lean(index.lists()) }
  claim if has_no_repeats((old index).lists()) and names_each_once(list) {
    has_no_repeats(index.lists())
  }

  claim if succeeds {
    index.items.size <= old index.items.size + others.size
  } else {
    old index.items.size + others.size > max_working_lists
  }

  for other in others {
    index.add(choices.union(list, other))
    if index.items.size > max_working_lists { fail TooLarge {} }
  }
}

// Everyone is admitted when there's no list to satisfy.
pub fn everyone() -> List<List<Choice>> { [] }

// Nobody can satisfy an empty list.
pub fn nobody() -> List<List<Choice>> { [[]] }

pub fn all_of(parts: [List<List<Choice>>]) -> List<List<Choice>> {
  proved require every part in parts { is_lean(part) }
  claim every history: List<Attempt> {
    admits(result, history) == every part in parts { admits(part, history) }
  }

  claim is_lean(result)
  claim if parts.all(part => has_no_repeats(part)) { has_no_repeats(result) }

  var lists = everyone()
  for part in parts { lists = both(lists, part) }
  lists
}

pub spec fn count_met(parts: [List<List<Choice>>], history: [Attempt]) -> Int {
  parts.count(part => admits(part, history))
}

// Admits whoever meets at least `needed` of the parts. "And" needs all of them, and "or" needs one.
pub fn at_least(needed: Size, parts: [List<List<Choice>>]) -> List<List<Choice>> {
  proved require every part in parts { is_lean(part) }
  claim if succeeds {
    every history: List<Attempt> {
      admits(result, history) == (count_met(parts, history) >= needed)
    }
  }

  claim if succeeds { is_lean(result) and has_no_repeats(result) }

  spec sizes = parts.map(part => Int(part.size))
  spec is_small = multiplied_out(needed, sizes) <= max_working_lists
    and every part in parts { part.size <= max_working_lists }
  claim if is_small { succeeds and result.size <= multiplied_out(needed, sizes) }

  // `reached[n]` admits whoever meets n of the parts so far. It isn't kept for an n from which the
  // remaining parts can't reach `needed`, since those can take far more lists than the result.
  var reached = List.filled(needed + 1, nobody())
  reached[0] = everyone()
  for at, part in parts {
    invariant every lists in reached { is_lean(lists) and has_no_repeats(lists) }
    invariant every n in 0..=needed {
      if n + parts.size - at >= needed {
        every history: List<Attempt> {
          admits(reached[n], history) == (count_met(parts[..at], history) >= n)
        }
      }
    }

    invariant every n in 0..=needed {
      if n + parts.size - at >= needed {
        reached[n].size <= multiplied_out(n, sizes[..at]) and (n <= at or reached[n] == nobody())
      }
    }

    remaining = parts.size - at - 1
    reached = List.filled_by(needed + 1, n => {
      if n == 0 or n + remaining < needed { return everyone() }
      proof growth.steps_are_no_larger(n, at + 1, needed, sizes)
      prove if n <= at + 1 {
        reached[n - 1].size + reached[n].size * part.size <= multiplied_out(n, sizes[..at + 1])
      }

      both(reached[n - 1], either(reached[n], part))
    })
  }

  reached[needed]
}
