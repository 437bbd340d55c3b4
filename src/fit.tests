fn lists_of(groups: [List<Course>]) -> List<List<Choice>> {
  groups.map(group => group.map(course => Choice { course }))
}

const current: Set<Course> = Set.of([0, 1, 2, 3])

test "a long list loses its retired courses first, and then its last ones" {
  expect tightened(lists_of([[9, 0, 1, 2]]), Limits { max_choices: 2 }, current)
    == lists_of([[0, 1]])
}

test "a list that shortening makes redundant is removed" {
  required = lists_of([[0, 1, 2], [0, 1, 3]])
  expect tightened(required, Limits { max_choices: 2 }, current) == lists_of([[0, 1]])
}

test "lists are merged before they're shortened, which could lose what they share" {
  required = lists_of([[0, 2, 3], [1, 2, 3]])
  expect tightened(required, Limits { max_lists: 1, max_choices: 1 }, current) == lists_of([[2]])
}

test "three separate courses don't fit in two lists" {
  expect tightened(lists_of([[0], [1], [2]]), Limits { max_lists: 2 }, current) is none
}
