// What an entry asks of a student, and the rows that say so in the catalog.
//
// A course's manual approval is a choice that's on no student's history until staff put it there.
// It's always alone in the last list. Each course has its own, so that one doesn't open another.
part admission_terms

import ./choices { Choice, Course, Grade, any_pass }
import ./lists
import ./names { Names }

// A list with no choices would have no rows, and so would seem to admit everybody.
pub type CourseLists = List<List<Choice>> where it.all(list => not list.is_empty())

pub type Admission =
  | automatic(CourseLists)  // One course from each list is enough.
  | held(CourseLists)       // It takes those, and the manual approval too.
  | closed                  // It takes the manual approval alone, so staff check everything.

// What a row can ask for: a course, or the manual approval for one.
pub type Item = course(Course) | approval(Course)

// A row of the catalog, apart from its choice.
pub data Place {
  course: Course,
  list: Size,
  minimum: Grade = any_pass,
  is_concurrent: Bool = false,
}

pub data Row { choice: Item, place: Place }

const no_lists: List<List<Choice>> = lists.everyone()
const unsatisfiable: List<List<Choice>> = lists.nobody()

pub fn Admission.needs_staff(self) -> Bool { self is not :automatic(_) }

pub fn Admission.course_lists(self) -> [List<Choice>] {
  match self {
    :automatic(written) | :held(written) => written
    :closed => no_lists
  }
}

// This counts the manual approval's list, as --max-lists does.
pub fn Admission.list_count(self) -> Int {
  claim result == @all_lists().size

  @course_lists().size + if @needs_staff() { 1 } else { 0 }
}

// The lists to compare with an original. A held course is compared for students who have its
// approval, and a closed one for those who don't.
pub fn Admission.compared_lists(self) -> [List<Choice>] {
  claim result == @kept_lists()

  if self is :closed { unsatisfiable } else { @course_lists() }
}

// The rows of one of the course's lists, in the catalog's order.
pub fn Admission.rows(self, course: Course, list: Size) -> List<Row> {
  require list < @list_count()
  claim every row: Row {
    result.has(row) == (row.place.list == list and @has_row(course, row))
  }

  place = Place { course, list }
  chosen = @course_lists().get(list) else return [Row { choice: :approval(course), place }]
  chosen.map(it => Row {
    choice: :course(it.course),
    place: Place { ..place, minimum: it.minimum, is_concurrent: it.is_concurrent },
  })
}

pub fn Admission.all_rows(self, course: Course) -> List<Row> {
  claim every row: Row { result.has(row) == @has_row(course, row) }

  var rows = List<Row>()
  for list in 0..@list_count() {
    invariant every row: Row {
      rows.has(row) == (row.place.list < list and @has_row(course, row))
    }

    rows.append(@rows(course, list))
  }

  rows
}

pub fn Item.name(self, names: Names) -> Text {
  match self {
    :course(course) => names.of(course)
    :approval(course) => names.approval_for(course)
  }
}
