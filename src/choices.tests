const with_c = Choice { course: 0, minimum: 4 }
const with_b = Choice { course: 0, minimum: 7 }
const with_b_or_alongside = Choice { course: 0, minimum: 7, is_concurrent: true }
const other = Choice { course: 1 }

test "a higher grade, a finished course and fewer choices each make a list narrower" {
  expect is_within([with_b], [with_c]) and not is_within([with_c], [with_b])
  expect is_within([with_b], [with_b_or_alongside])
  expect is_within([with_c], [other, with_c]) and not is_within([other, with_c], [with_c])
}

test "taking a course alongside doesn't count where it has to be finished" {
  expect attempt_outside([with_b_or_alongside], [with_c])
    == Attempt { course: 0, standing: :in_progress }
}

test "a union names each course once, on the easier terms" {
  expect union([with_c, other], [with_b_or_alongside])
    == [Choice { course: 0, minimum: 4, is_concurrent: true }, other]
}
