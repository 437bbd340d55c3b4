// Reduces the number of lists without admitting anyone new. Two lists merge into the choices that
// they share, since any of those satisfies both.
import ./choices { Attempt, Choice, Course }
import ./lists { admits, is_lean }

// Returns none if a new student needs more than `max_lists` different courses, since no lists that
// fit could then ask for enough. Each merged list keeps a current course.
pub fn down_to(
  max_lists: Size,
  required: [List<Choice>],
  current: Set<Course>,
) -> List<List<Choice>>? {
  claim if result is some(merged) {
    merged.size <= max_lists and is_lean(merged) and every history: List<Attempt> {
      if admits(merged, history) { admits(required, history) }
    }
  }

  if merged_around(current, max_lists, required) is some(merged) { return merged }

  // Merging freely can reach a dead end. It can't if every list keeps one of a few courses that
  // satisfy them all, because with a list too many, two lists have the same one.
  offered = required.map(list => list.map(choice => choice.course).filter(it => current.has(it)))
  merged_around(Set.of(try one_from_each(offered, max_lists)), max_lists, required)
}

// Only merges lists that share one of the anchors.
fn merged_around(
  anchors: Set<Course>,
  max_lists: Size,
  required: [List<Choice>],
) -> List<List<Choice>>? {
  claim if result is some(merged) {
    merged.size <= max_lists and is_lean(merged) and every history: List<Attempt> {
      if admits(merged, history) { admits(required, history) }
    }
  }

  var held = lists.everyone()
  for list in required {
    lists.add(edit held, list)
    while held.size > max_lists {
      invariant is_lean(held)

      // This makes the two lists that it came from redundant, so they go.
      lists.add(edit held, try largest_overlap(held, anchors))
    }
  }

  held
}

fn largest_overlap(held: [List<Choice>], anchors: Set<Course>) -> List<Choice>? {
  var largest = List<Choice>()
  for at, list in held {
    for earlier in held[..at] {
      overlap = choices.intersection(earlier, list)
      if overlap.size > largest.size and overlap.any(choice => anchors.has(choice.course)) {
        largest = overlap
      }
    }
  }

  if largest.is_empty() { none } else { largest }
}

// Returns at most `budget` courses that include one from each group, if there are any such.
fn one_from_each(take groups: List<List<Course>>, budget: Int) -> List<Course>? {
  if groups.is_empty() { return [] }
  groups.sort_by(group => group.size)
  if disjoint_count(groups) > budget { return none }
  for course in copy groups[0] {
    others = groups.filter(group => not group.has(course))
    if one_from_each(others, budget - 1) is some(rest) { return rest + [course] }

    // No answer has this course, so later tries can do without it.
    for edit group in groups { group.retain(it => it != course) }
  }

  none
}

// Groups that share nothing each need a course of their own.
fn disjoint_count(groups: [List<Course>]) -> Int {
  var used = Set<Course>(), count = 0
  for group in groups {
    if group.any(course => used.has(course)) { continue }
    used.extend(group)
    count += 1
  }

  count
}
