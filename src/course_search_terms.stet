// The terms that the searches' claims use.
part of course_search

// The picked courses include one from each list.
pub spec fn hits_each(picked: [Course], lists: [List<Course>]) -> Bool {
  every list in lists {
    any course in list { picked.has(course) }
  }
}

pub spec fn is_in_any(course: Course, lists: [List<Course>]) -> Bool {
  any list in lists { list.has(course) }
}

pub spec fn needs_more_than(budget: Int, lists: [List<Course>]) -> Bool {
  every picked: List<Course> {
    if hits_each(picked, lists) { picked.size > budget }
  }
}

// An answer is a pick that hits each list, and is within the budget.
spec fn is_in_no_answer(course: Course, budget: Int, lists: [List<Course>]) -> Bool {
  every picked: List<Course> {
    if picked.size <= budget and hits_each(picked, lists) { not picked.has(course) }
  }
}

spec fn is_rest_of(list: [Course], course: Course, rest: [Course]) -> Bool {
  every it: Course { rest.has(it) == (list.has(it) and it != course) }
}

// Whoever has `other` and not `course` would still hit each list with the two swapped. A list
// that they'd miss has a twin, which they must hit by a course that the two lists share.
spec fn is_as_good(course: Course, other: Course, lists: [List<Course>]) -> Bool {
  every list in lists {
    if list.has(other) and not list.has(course) {
      any twin in lists {
        every it in twin { it == course or (it != other and list.has(it)) }
      }
    }
  }
}
