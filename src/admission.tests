const a_or_b: List<Choice> = [Choice { course: 1, minimum: 4 }, Choice { course: 2 }]

const course_rows: List<Row> = [
  Row { choice: :course(1), place: Place { course: 0, list: 0, minimum: 4 } },
  Row { choice: :course(2), place: Place { course: 0, list: 0 } },
]

fn approval_in(list: Size) -> Row {
  Row { choice: :approval(0), place: Place { course: 0, list } }
}

test "the manual approval is alone in the last list, if staff are needed" {
  expect Admission.automatic([a_or_b]).rows(0) == course_rows
  expect Admission.held([a_or_b]).rows(0) == course_rows + [approval_in(1)]
  expect Admission.closed.rows(0) == [approval_in(0)]
}

test "only a course that's open to everyone has no rows" {
  expect Admission.automatic([]).rows(0).is_empty()
  expect CourseLists.of([a_or_b, []]) is none
}
