import random
import ./test_helpers/sample_lists { all_current, any_current, lists_of }

test "any two of four becomes one from each of two pairs" {
  required = lists_of([[0, 1, 2], [0, 1, 3], [0, 2, 3], [1, 2, 3]])
  expect down_to(2, required, any_current()) == lists_of([[0, 1], [2, 3]])
  expect down_to(1, required, any_current()) is none
}

test "a shared course keeps the higher grade, and has to be finished if either list says so" {
  first = [Choice { course: 0, minimum: 7, is_concurrent: true }, Choice { course: 1 }]
  second = [Choice { course: 0, minimum: 4 }, Choice { course: 2 }]
  expect down_to(1, [first, second], any_current()) == [[Choice { course: 0, minimum: 7 }]]
}

test "lists aren't merged into only a retired course" {
  expect down_to(1, lists_of([[9, 0], [9, 1]]), any_current()) is none
}

test "lists merge into the course itself only if it may be taken alongside in both" {
  ways = WaysIn { courses: all_current, itself: 0 }
  alongside = Choice { course: 0, is_concurrent: true }
  first = [alongside, Choice { course: 1 }]
  expect down_to(1, [first, [alongside, Choice { course: 2 }]], ways) == [[alongside]]
  expect down_to(1, [first, [Choice { course: 0 }, Choice { course: 2 }]], ways) is none
}

test "a dead end doesn't stop lists from fitting" {
  required = lists_of([[0, 1, 2], [0, 1, 3], [2, 4], [3, 5]])
  expect merged_around(any_current(), 2, required) is none
  expect down_to(2, required, any_current()) == lists_of([[2], [3]])
}

type CourseBits = Int where 1 <= it <= 63
type Few = Int where 1 <= it <= 4

test "lists fit whenever that many courses can satisfy them" (drawn: List<CourseBits>, limit: Few) {
  groups = drawn.map(bits => all_current.keys().filter(course => ((bits >> course) & 1) == 1))
  var can_fit = false
  for taken in 0..64 {
    if u8(taken).count_ones() <= limit and drawn.all(bits => (bits & taken) != 0) { can_fit = true }
  }

  expect (down_to(limit, lists_of(groups), any_current()) is not none) == can_fit
}

// For each merge, this looks at every pair, and takes the first of those that share the most.
fn plainly_merged(anchors: WaysIn, limit: Size, required: [List<Choice>]) -> List<List<Choice>>? {
  var held = lists.everyone()
  for list in required {
    lists.add(edit held, list)
    while held.size > limit {
      var largest = List<Choice>()
      for at, later in held {
        for overlap in held[..at].map(earlier => choices.intersection(earlier, later)) {
          if overlap.size > largest.size and anchors.has_any(overlap) { largest = overlap }
        }
      }

      if largest.is_empty() { return none }
      lists.add(edit held, largest)
    }
  }

  held
}

test "merging keeps just the lists that the plain way does" (seed: u64) {
  var rng = random.new(seed)
  courses = 4 + rng.below(80)
  required = sample_lists.draw(edit rng, 2 + rng.below(25), courses, longest: courses)
  current = Set<Course>.of(List.filled_by(courses, _ => rng.below(courses)))
  ways = WaysIn { courses: current, itself: 0 }
  limit = 1 + rng.below(required.size)
  expect merged_around(ways, limit, required) == plainly_merged(ways, limit, required)
}
