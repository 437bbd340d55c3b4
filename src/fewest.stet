// Says whether so many courses can satisfy all the lists, without trying every way to pick them.
// Four groups of "any 3 of" 12 courses have two billion.
part of merge

// No `budget` courses include one from each group. Unlike `one_from_each`, whose order decides what
// the catalog keeps, this is free to search in the quickest one.
fn is_too_few(budget: Int, groups: [List<Course>]) -> Bool {
  claim if result { needs_more_than(budget, groups) }

  if disjoint_count(groups) > budget { return true }
  shortest = groups.min_by(group => group.size) else return false
  course = shortest.max_by(it => groups.count(group => group.has(it))) else return true

  linked = linked_courses(shortest, groups)
  outside = groups.filter(group => not group.any(it => linked.has(it)))
  if not outside.is_empty() {
    inside = groups.filter(group => group.all(it => linked.has(it)))
    return is_too_few_for_both(budget, inside, outside, linked)
  }

  others = groups.filter(group => not group.has(course))
  if not is_too_few(budget - 1, others) { return false }
  prove is_in_no_answer(course, budget, groups) by { one_is_spent(course, budget, groups, others) }

  // Electives are mostly alike. If this one is of no use, nor are those that it could replace.
  useless = shortest.filter(other => can_replace(course, other, groups))
  prove every other in useless { is_in_no_answer(other, budget, groups) } by {
    replaced_is_no_better(course, other, budget, groups)
  }

  narrowed = groups.map(group => group.filter(it => not useless.has(it)))
  prove every picked: List<Course> {
    if picked.size <= budget and hits_each(picked, groups) { hits_each(picked, narrowed) }
  } by {
    if picked.size <= budget and hits_each(picked, groups) {
      prove every it in useless { not picked.has(it) }
    }
  }

  is_too_few(budget, narrowed)
}

// Groups that share no course are worked out apart, so that their ways add up and don't multiply.
fn is_too_few_for_both(
  budget: Int,
  inside: [List<Course>],
  outside: [List<Course>],
  linked: Set<Course>,
) -> Bool {
  proved require every group in inside {
    every it in group { linked.has(it) }
  }

  proved require every group in outside {
    every it in group { not linked.has(it) }
  }

  claim if result {
    every picked: List<Course> {
      if hits_each(picked, inside) and hits_each(picked, outside) { picked.size > budget }
    }
  }

  // Finding the fewest takes longer than trying one number, so do that for the smaller side.
  (smaller, larger) = if inside.size <= outside.size {
    (inside, outside)
  } else {
    (outside, inside)
  }

  var needed = 0
  while needed <= budget and is_too_few(needed, smaller) {
    invariant needs_more_than(needed - 1, smaller)

    needed += 1
  }

  if not is_too_few(budget - needed, larger) { return false }
  prove every picked: List<Course> {
    if hits_each(picked, inside) and hits_each(picked, outside) { picked.size > budget }
  } by {
    prove hits_each(picked.filter(it => linked.has(it)), inside)
    prove hits_each(picked.filter(it => not linked.has(it)), outside)
  }

  true
}

// The courses of `start`, and all that a chain of groups links to them.
fn linked_courses(start: [Course], groups: [List<Course>]) -> Set<Course> {
  var linked = Set.of(start)
  loop {
    size_before = linked.size
    for group in groups {
      if group.any(course => linked.has(course)) { linked.extend(group) }
    }

    if linked.size == size_before { return linked }
  }
}

fn can_replace(course: Course, other: Course, groups: [List<Course>]) -> Bool {
  claim if result { is_as_good(course, other, groups) }

  with_course = Set.of(alternatives(course, other, groups))
  alternatives(other, course, groups).all(rest => with_course.has(rest))
}

// The rest of each group that has `course` and not `other`.
fn alternatives(course: Course, other: Course, groups: [List<Course>]) -> List<List<Course>> {
  claim every rest in result {
    any group in groups { not group.has(other) and is_rest_of(group, course, rest) }
  }

  claim every group in groups {
    if group.has(course) and not group.has(other) {
      any rest in result { is_rest_of(group, course, rest) }
    }
  }

  groups
    .filter(group => group.has(course) and not group.has(other))
    .map(group => group.filter(it => it != course).sorted())
}
