import random
import ./test_helpers/sample_lists { courses_of }

fn only(course: Size) -> List<List<Choice>> { [[Choice { course }]] }

test "any two of three is a list for each pair" {
  expect courses_of(at_least(2, [only(0), only(1), only(2)])) == [[0, 1], [0, 2], [1, 2]]
}

test "an alternative joins each list" {
  pair = at_least(2, [only(0), only(1)])
  expect courses_of(at_least(1, [pair, only(2)])) == [[0, 2], [1, 2]]
}

test "a list that another implies is removed, whichever comes first" {
  wide = at_least(1, [only(0), only(1)])
  expect both(wide, only(0)) == only(0) and both(only(0), wide) == only(0)
}

test "all but one of many doesn't pass through half of many" {
  expect at_least(29, List.filled_by(30, course => only(course))).size == 435
}

// Multiplies out in the plainest way, comparing each list with every other.
fn plain_at_least(needed: Size, parts: [List<List<Choice>>]) -> List<List<Choice>> {
  if needed == 0 { return everyone() }
  last = parts.last() else return nobody()
  var unions = everyone()
  for list in plain_at_least(needed, parts[..parts.size - 1]) {
    for other in last { add(edit unions, choices.union(list, other)) }
  }

  var lists = plain_at_least(needed - 1, parts[..parts.size - 1])
  for list in unions { add(edit lists, list) }
  lists
}

// The order shows in the catalog, and decides what fitting keeps.
test "the lists and their order are those of the plain way" (seed: u64) {
  var rng = random.new(seed)
  courses = 2 + rng.below(20)
  parts = List.filled_by(1 + rng.below(5), _ => {
    sample_lists.draw(edit rng, rng.below(4), courses, longest: 3)
  })

  for needed in 0..=parts.size {
    expect at_least(needed, parts) == plain_at_least(needed, parts)
  }
}

test "an index adds as the plain way does, and says which lists it dropped" (seed: u64) {
  var rng = random.new(seed), plain = everyone(), index = Index.of([])
  courses = 2 + rng.below(8)
  for _ in 0..20 {
    list = copy sample_lists.draw(edit rng, 1, courses, longest: 4)[0]
    expect index.enforces(list) == is_enforced(list, plain)
    var kept = copy plain
    for at in index.add(list) { kept.remove(at) }
    if not is_enforced(list, plain) { kept.push(list) }
    add(edit plain, list)
    expect index.to_lists() == plain and kept == plain
  }
}
