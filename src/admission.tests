const a_or_b: List<Choice> = [Choice { course: 1, minimum: 4 }, Choice { course: 2 }]

const course_rows: List<Row> = [
  Row { choice: :course(1), place: Place { course: 0, list: 0, minimum: 4 } },
  Row { choice: :course(2), place: Place { course: 0, list: 0 } },
]

fn approval_in(list: Size) -> Row {
  Row { choice: :approval(0), place: Place { course: 0, list } }
}

fn rows_of(admission: Admission) -> List<List<Row>> {
  List.filled_by(admission.list_count(), list => admission.rows(0, list))
}

test "the manual approval is alone in the last list, if staff are needed" {
  expect rows_of(:automatic([a_or_b])) == [course_rows]
  expect rows_of(:held([a_or_b])) == [course_rows, [approval_in(1)]]
  expect rows_of(:closed) == [[approval_in(0)]]
}

test "only a course that's open to everyone has no rows" {
  expect rows_of(:automatic([])).is_empty()
  expect CourseLists.of([a_or_b, []]) is none
}
