import ./test_helpers/sample_lists { all_current, any_current, lists_of }

test "a long list loses its retired courses first, and then its last ones" {
  expect tightened(lists_of([[9, 0, 1, 2]]), Limits { max_choices: 2 }, any_current())
    == lists_of([[0, 1]])
}

// Fits the lists of course 0.
fn fitted(required: [List<Choice>], limits: Limits) -> List<List<Choice>>? {
  tightened(required, limits, ways_in.to(0, required, all_current))
}

test "a long list loses the course itself even before its retired courses" {
  expect fitted(lists_of([[0, 9, 1]]), Limits { max_choices: 2 }) == lists_of([[1, 9]])
}

test "taking the course itself alongside is a way in like any other" {
  alongside = Choice { course: 0, is_concurrent: true }
  expect fitted([[alongside, Choice { course: 1 }]], Limits { max_choices: 1 }) == [[alongside]]
}

test "a course that needs itself even in full is kept like any current course" {
  required = lists_of([[0, 1], [9, 0]])
  expect fitted(required, Limits { max_choices: 1 }) == lists_of([[0]])
  expect fitted(required, Limits { max_lists: 1 }) == lists_of([[0]])
}

test "a list that dropping choices makes redundant is removed" {
  required = lists_of([[0, 1, 2], [0, 1, 3]])
  expect tightened(required, Limits { max_choices: 2 }, any_current()) == lists_of([[0, 1]])
}

test "lists are merged before choices are dropped, which could lose what they share" {
  required = lists_of([[0, 2, 3], [1, 2, 3]])
  expect tightened(required, Limits { max_lists: 1, max_choices: 1 }, any_current())
    == lists_of([[2]])
}

test "three separate courses don't fit in two lists" {
  expect tightened(lists_of([[0], [1], [2]]), Limits { max_lists: 2 }, any_current()) is none
}
