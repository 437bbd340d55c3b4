// The lemmas that let the searches rule a course out.
part of course_search

// Picking the course would leave too few for the lists that don't have it.
proof fn one_is_spent(course: Course, budget: Int, lists: [List<Course>], others: [List<Course>]) {
  require every list in others { lists.has(list) and not list.has(course) }
  require needs_more_than(budget - 1, others)
  claim is_in_no_answer(course, budget, lists)

  prove every picked: List<Course> {
    if picked.size <= budget and hits_each(picked, lists) { not picked.has(course) }
  } by {
    prove hits_each(picked.filter(it => it != course), others)
  }
}

proof fn replaced_is_no_better(course: Course, other: Course, budget: Int, lists: [List<Course>]) {
  require is_in_no_answer(course, budget, lists), is_as_good(course, other, lists)
  claim is_in_no_answer(other, budget, lists)

  prove every picked: List<Course> {
    if picked.size <= budget and hits_each(picked, lists) { not picked.has(other) }
  } by {
    swapped = picked.map(it => if it == other { course } else { it })
    prove not picked.has(course)
    prove every it in picked {
      swapped.has(if it == other { course } else { it })
    }

    prove if picked.has(other) { swapped.has(course) and hits_each(swapped, lists) }
  }
}
