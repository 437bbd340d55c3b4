// Finds a few courses that satisfy all of a requirement's lists, without trying every way to pick
// them. Four groups of "any 3 of" 12 courses have two billion. Here a list is just its courses.
//
// There are two searches. `one_from_each` picks the courses, and its order decides what the catalog
// keeps, so that order mustn't change. But it's slow to find that a budget is hopeless, so after
// each failed try it asks `is_too_few`. That only says yes or no, so it's free to use the quickest
// order and any shortcut.
part course_search_terms, course_search_lemmas

import ./choices { Course }

// Returns at most `budget` courses that include one from each list, if there are any such.
pub fn one_from_each(take lists: List<List<Course>>, budget: Int) -> List<Course>? {
  proved require budget >= 0
  claim if result is some(picked) {
    picked.size <= budget
      and hits_each(picked, old lists)
      and every course in picked { is_in_any(course, old lists) }
  }

  claim if result is none { needs_more_than(budget, old lists) }

  if lists.is_empty() { return [] }
  lists.sort_by(list => list.size)
  if disjoint_count(lists) > budget { return none }
  first = copy lists[0]
  for at, course in first {
    invariant every picked: List<Course> {
      if hits_each(picked, lists) { hits_each(picked, old lists) }
    }

    invariant every picked: List<Course> {
      if picked.size <= budget and hits_each(picked, old lists) { hits_each(picked, lists) }
    }

    invariant every list in lists {
      every it in list { is_in_any(it, old lists) }
    }

    invariant lists.size > 0 and every it in lists[0] { first[at..].has(it) }

    others = lists.filter(list => not list.has(course))
    spec without_course = others
    if one_from_each(others, budget - 1) is some(rest) { return rest + [course] }

    // No answer has this course, so later tries can do without it.
    prove is_in_no_answer(course, budget, lists) by {
      one_is_spent(course, budget, lists, without_course)
    }

    for edit list in lists { list.retain(it => it != course) }
    if is_too_few(budget, lists) { return none }
  }

  none
}

// No `budget` courses include one from each list.
fn is_too_few(budget: Int, lists: [List<Course>]) -> Bool {
  claim if result { needs_more_than(budget, lists) }

  if disjoint_count(lists) > budget { return true }
  shortest = lists.min_by(list => list.size) else return false
  course = shortest.max_by(it => lists.count(list => list.has(it))) else return true

  linked = linked_courses(shortest, lists)
  outside = lists.filter(list => not list.any(it => linked.has(it)))
  if not outside.is_empty() {
    inside = lists.filter(list => list.all(it => linked.has(it)))
    return is_too_few_for_both(budget, inside, outside, linked)
  }

  others = lists.filter(list => not list.has(course))
  if not is_too_few(budget - 1, others) { return false }
  prove is_in_no_answer(course, budget, lists) by { one_is_spent(course, budget, lists, others) }

  // Electives are mostly alike. If this one is of no use, nor are those that it could replace.
  useless = shortest.filter(other => can_replace(course, other, lists))
  prove every other in useless { is_in_no_answer(other, budget, lists) } by {
    replaced_is_no_better(course, other, budget, lists)
  }

  narrowed = lists.map(list => list.filter(it => not useless.has(it)))
  prove every picked: List<Course> {
    if picked.size <= budget and hits_each(picked, lists) { hits_each(picked, narrowed) }
  } by {
    if picked.size <= budget and hits_each(picked, lists) {
      prove every it in useless { not picked.has(it) }
    }
  }

  is_too_few(budget, narrowed)
}

// Lists that share no course are worked out apart, so that their ways add up and don't multiply.
fn is_too_few_for_both(
  budget: Int,
  inside: [List<Course>],
  outside: [List<Course>],
  linked: Set<Course>,
) -> Bool {
  proved require every list in inside {
    every it in list { linked.has(it) }
  }

  proved require every list in outside {
    every it in list { not linked.has(it) }
  }

  claim if result {
    every picked: List<Course> {
      if hits_each(picked, inside) and hits_each(picked, outside) { picked.size > budget }
    }
  }

  // Finding the fewest takes longer than trying one number, so do that for the smaller side.
  (smaller, larger) = if inside.size <= outside.size {
    (inside, outside)
  } else {
    (outside, inside)
  }

  var needed = 0
  while needed <= budget and is_too_few(needed, smaller) {
    invariant needs_more_than(needed - 1, smaller)

    needed += 1
  }

  if not is_too_few(budget - needed, larger) { return false }
  prove every picked: List<Course> {
    if hits_each(picked, inside) and hits_each(picked, outside) { picked.size > budget }
  } by {
    prove hits_each(picked.filter(it => linked.has(it)), inside)
    prove hits_each(picked.filter(it => not linked.has(it)), outside)
  }

  true
}

// The courses of `start`, and all that a chain of lists links to them.
fn linked_courses(start: [Course], lists: [List<Course>]) -> Set<Course> {
  var linked = Set.of(start)
  loop {
    size_before = linked.size
    for list in lists {
      if list.any(course => linked.has(course)) { linked.extend(list) }
    }

    if linked.size == size_before { return linked }
  }
}

fn can_replace(course: Course, other: Course, lists: [List<Course>]) -> Bool {
  claim if result { is_as_good(course, other, lists) }

  with_course = Set.of(alternatives(course, other, lists))
  alternatives(other, course, lists).all(rest => with_course.has(rest))
}

// The rest of each list that has `course` and not `other`.
fn alternatives(course: Course, other: Course, lists: [List<Course>]) -> List<List<Course>> {
  claim every rest in result {
    any list in lists { not list.has(other) and is_rest_of(list, course, rest) }
  }

  claim every list in lists {
    if list.has(course) and not list.has(other) {
      any rest in result { is_rest_of(list, course, rest) }
    }
  }

  lists
    .filter(list => list.has(course) and not list.has(other))
    .map(list => list.filter(it => it != course).sorted())
}

// Lists that share nothing each need a course of their own.
fn disjoint_count(lists: [List<Course>]) -> Int {
  claim needs_more_than(result - 1, lists)
  claim lists.is_empty() or result >= 1

  var used = Set<Course>(), count = 0
  for at, list in lists {
    invariant if at == 0 { used.is_empty() } else { count >= 1 }
    invariant every picked: List<Course> {
      if hits_each(picked, lists) { picked.count(course => used.has(course)) >= count }
    }

    if list.any(course => used.has(course)) { continue }
    used.extend(list)
    count += 1
  }

  count
}
