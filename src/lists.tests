fn only(course: Size) -> List<List<Choice>> { [[Choice { course }]] }

fn courses_of(lists: [List<Choice>]) -> List<List<Size>> {
  lists.map(list => list.map(choice => choice.course))
}

test "any two of three is a list for each pair" {
  expect courses_of(at_least(2, [only(0), only(1), only(2)])) == [[0, 1], [0, 2], [1, 2]]
}

test "an alternative joins each list" {
  pair = at_least(2, [only(0), only(1)])
  expect courses_of(at_least(1, [pair, only(2)])) == [[0, 2], [1, 2]]
}

test "a list that another implies is removed, whichever comes first" {
  wide = at_least(1, [only(0), only(1)])
  expect both(wide, only(0)) == only(0) and both(only(0), wide) == only(0)
}

test "all but one of many doesn't pass through half of many" {
  expect at_least(29, List.filled_by(30, course => only(course))).size == 435
}
