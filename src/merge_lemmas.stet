// The terms and the lemma that show that merging only gives up when it has to.
part of merge

spec fn share_anchor(first: [Choice], second: [Choice], anchors: WaysIn) -> Bool {
  any choice in first {
    anchors.has(choice)
      and any other in second { anchors.has(other) and other.course == choice.course }
  }
}

spec fn share_no_anchor(held: [List<Choice>], anchors: WaysIn) -> Bool {
  every j in 0..held.size {
    every i in 0..j { not share_anchor(held[i], held[j], anchors) }
  }
}

spec fn first_anchor(list: [Choice], anchors: WaysIn) -> Course {
  list.first_where(choice => anchors.has(choice))?.course else 0
}

proof fn an_anchor_for_each(held: [List<Choice>], anchors: WaysIn) {
  claim if each_offers(held, anchors) and share_no_anchor(held, anchors) {
    held.size <= anchors.courses.size
  }

  if each_offers(held, anchors) and share_no_anchor(held, anchors) {
    pigeonhole(held, list => first_anchor(list, anchors), anchors.courses.keys())
  }
}

spec fn hits_each(picked: [Course], groups: [List<Course>]) -> Bool {
  every group in groups {
    any course in group { picked.has(course) }
  }
}

spec fn is_in_any(course: Course, groups: [List<Course>]) -> Bool {
  any group in groups { group.has(course) }
}

spec fn needs_more_than(budget: Int, groups: [List<Course>]) -> Bool {
  every picked: List<Course> {
    if hits_each(picked, groups) { picked.size > budget }
  }
}

spec fn is_in_no_answer(course: Course, budget: Int, groups: [List<Course>]) -> Bool {
  every picked: List<Course> {
    if picked.size <= budget and hits_each(picked, groups) { not picked.has(course) }
  }
}

proof fn one_is_spent(course: Course, budget: Int, groups: [List<Course>], others: [List<Course>]) {
  require every group in others { groups.has(group) and not group.has(course) }
  require needs_more_than(budget - 1, others)
  claim is_in_no_answer(course, budget, groups)

  prove every picked: List<Course> {
    if picked.size <= budget and hits_each(picked, groups) { not picked.has(course) }
  } by {
    prove hits_each(picked.filter(it => it != course), others)
  }
}

spec fn is_rest_of(group: [Course], course: Course, rest: [Course]) -> Bool {
  every it: Course { rest.has(it) == (group.has(it) and it != course) }
}

// Whoever has `other` and not `course` would still hit each group with the two swapped. A group
// that they'd miss has a twin, which they must hit by a course that the two groups share.
spec fn is_as_good(course: Course, other: Course, groups: [List<Course>]) -> Bool {
  every group in groups {
    if group.has(other) and not group.has(course) {
      any twin in groups {
        every it in twin { it == course or (it != other and group.has(it)) }
      }
    }
  }
}

proof fn replaced_is_no_better(course: Course, other: Course, budget: Int, groups: [List<Course>]) {
  require is_in_no_answer(course, budget, groups), is_as_good(course, other, groups)
  claim is_in_no_answer(other, budget, groups)

  prove every picked: List<Course> {
    if picked.size <= budget and hits_each(picked, groups) { not picked.has(other) }
  } by {
    swapped = picked.map(it => if it == other { course } else { it })
    prove not picked.has(course)
    prove every it in picked {
      swapped.has(if it == other { course } else { it })
    }

    prove if picked.has(other) { swapped.has(course) and hits_each(swapped, groups) }
  }
}
