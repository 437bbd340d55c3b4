// A plain model of the input text and the registration system, for tests to compare the output
// with. It shares no code with the program.
import random

// The tests of a single requirement draw from so few courses that its items and the equivalences
// often name the same one. A whole college needs more, and has `colleges.course_count`.
pub const few_courses = 7

pub const grades: List<Text> = ["D-", "D", "D+", "C-", "C", "C+", "B-", "B", "B+", "A-", "A", "A+"]
pub const best_grade = 11

// `grade` is a position in `grades`, or -1 for a course that hasn't been passed.
pub data Record { grade: Int = -1, is_taking: Bool = false }
pub data Standard { grade: Int = 0, is_concurrent: Bool = false }

pub type Wording =
  | course(Int, Standard)
  | every_one(List<Wording>)
  | one(List<Wording>)
  | some_of(Int, List<Wording>)
  | throughout(Wording, Standard)  // `min` or `concurrent` after parentheses

pub data Equivalence { before: List<Int>, after: List<Int> }

// One choice in a list of the output.
pub data Offer { course: Int, standard: Standard }

pub fn draw_standard(edit rng: random.Rng) -> Standard {
  Standard {
    grade: if rng.below(3) == 0 { 0 } else { rng.below(grades.size) },
    is_concurrent: rng.below(3) == 0,
  }
}

// It names only the first `courses` courses.
pub fn draw_wording(edit rng: random.Rng, depth: Int, courses: Int) -> Wording {
  if depth == 0 or rng.below(4) == 0 { return :course(rng.below(courses), draw_standard(edit rng)) }

  var parts = List<Wording>()
  for _ in 0..2 + rng.below(3) { parts.push(draw_wording(edit rng, depth - 1, courses)) }
  group: Wording = match rng.below(3) {
    0 => :every_one(parts)
    1 => :one(parts)
    else => :some_of(1 + rng.below(parts.size), parts)
  }

  if rng.below(3) == 0 { :throughout(group, draw_standard(edit rng)) } else { group }
}

// Draws again while a course would count twice, since the program refuses that.
pub fn draw_accepted(
  edit rng: random.Rng,
  depth: Int,
  named: Int,
  equivalences: [Equivalence],
  courses: Size,
) -> Wording {
  loop {
    wording = draw_wording(edit rng, depth, named)
    if counted_twice(wording, equivalences, courses).is_empty() { return wording }
  }
}

// Courses only become later ones, since the program refuses a code that comes back.
pub fn draw_equivalence(edit rng: random.Rng) -> Equivalence {
  middle = 2 + rng.below(few_courses - 3)
  before = Set.of([rng.below(middle), rng.below(middle)]).keys()
  after = Set.of([middle + rng.below(2), middle + rng.below(2)]).keys()
  Equivalence { before, after }
}

pub fn draw_student(edit rng: random.Rng, courses: Size) -> List<Record> {
  var student = List<Record>()
  for _ in 0..courses {
    grade = if rng.below(4) == 0 { -1 } else { min(rng.below(16), best_grade) }
    student.push(Record { grade, is_taking: rng.below(4) == 0 })
  }

  student
}

pub fn codes(courses: [Int]) -> Text { courses.map(course => "C {course}").join(" and ") }

pub fn Standard.written(self) -> Text {
  minimum = if @grade == 0 { "" } else { " min {grades[@grade]}" }
  "{minimum}{if @is_concurrent { " concurrent" } else { "" }}"
}

pub fn list_text(list: [Offer]) -> Text {
  list.map(offer => "C {offer.course}{offer.standard.written()}").join(" or ")
}

// A course's lists as the report shows them, and as staff write them.
pub fn numbered(lists: [List<Offer>], course: Int) -> Text {
  approval = "MANUAL APPROVAL FOR C {course}"
  texts = lists.map(list => if list.is_empty() { approval } else { list_text(list) })
  List.filled_by(texts.size, at => "    {at + 1}. {texts[at]}\n").join("")
}

pub fn written(wording: Wording) -> Text {
  match wording {
    :course(course, standard) => "C {course}{standard.written()}"
    :every_one(parts) => "({parts.map(part => written(part)).join(" and ")})"
    :one(parts) => "({parts.map(part => written(part)).join(" or ")})"

    // A bare course may not be listed twice, so each item is wrapped.
    :some_of(count, parts) =>
      "any {count} of ({parts.map(part => "any 1 of ({written(part)}) min D-").join(", ")})"
    :throughout(group, standard) => written(group) + standard.written()
  }
}

fn Record.reaches(self, standard: Standard) -> Bool {
  @grade >= standard.grade or (standard.is_concurrent and @is_taking)
}

fn Standard.inside(self, outer: Standard) -> Standard {
  Standard { grade: max(@grade, outer.grade), is_concurrent: @is_concurrent or outer.is_concurrent }
}

pub fn is_met(
  wording: Wording,
  student: [Record],
  equivalences: [Equivalence],
  outer: Standard = Standard {},
) -> Bool {
  match wording {
    :course(course, standard) => credits(student, standard.inside(outer), equivalences)[course]
    :every_one(parts) => parts.all(part => is_met(part, student, equivalences, outer))
    :one(parts) => parts.any(part => is_met(part, student, equivalences, outer))
    :some_of(count, parts) =>
      parts.count(part => is_met(part, student, equivalences, outer)) >= count
    :throughout(group, standard) => is_met(group, student, equivalences, standard.inside(outer))
  }
}

fn credits(student: [Record], standard: Standard, equivalences: [Equivalence]) -> List<Bool> {
  var credited = student.map(record => record.reaches(standard))
  for _ in equivalences {
    for it in equivalences {
      if it.before.all(course => credited[course]) or it.after.all(course => credited[course]) {
        for course in it.before + it.after { credited[course] = true }
      }
    }
  }

  credited
}

pub fn courses_in(wording: Wording) -> List<Int> {
  match wording {
    :course(course, _) => [course]
    :every_one(parts) | :one(parts) | :some_of(_, parts) => parts.flat_map(part => courses_in(part))
    :throughout(group, _) => courses_in(group)
  }
}

// Of the first `courses` courses, those that two items of an "any N of" name, and that alone could
// meet each. It doesn't apply where N is 1 or all the items.
pub fn counted_twice(wording: Wording, equivalences: [Equivalence], courses: Size) -> List<Int> {
  match wording {
    :course(_, _) => []
    :throughout(group, _) => counted_twice(group, equivalences, courses)
    :every_one(parts) | :one(parts) | :some_of(_, parts) => {
      var found = parts.flat_map(part => counted_twice(part, equivalences, courses))
      if wording is :some_of(count, _) and count != 1 and count != parts.size {
        for course in 0..courses {
          if parts.count(part => is_met_by_name(part, course, equivalences, courses)) >= 2 {
            found.push(course)
          }
        }
      }

      found
    }
  }
}

// The item names the course under one of its codes, and a student with nothing else could meet it.
fn is_met_by_name(item: Wording, course: Int, equivalences: [Equivalence], courses: Size) -> Bool {
  is_met(item, with_only(course, courses), equivalences) and courses_in(item).any(code => {
    credits(with_only(course, courses), Standard {}, equivalences)[code]
      and credits(with_only(code, courses), Standard {}, equivalences)[course]
  })
}

fn with_only(course: Int, courses: Size) -> List<Record> {
  List.filled_by(courses, it => Record { grade: if it == course { best_grade } else { -1 } })
}

pub fn course_named(name: Str) -> Int {
  name.trim_prefix("C ").to_int() else panic("the course came from the input")
}

pub fn grade_named(name: Str) -> Int {
  grades.find_where(it => it == name) else panic("the grade came from the input")
}

// One course's lists, from its rows of the CSV. The list that only staff can satisfy is empty.
pub fn lists_in(rows: [List<Text>]) -> List<List<Offer>> {
  rows
    .chunks_by(row => row[2])
    .map(list => list.filter(row => row[3] != "MANUAL APPROVAL FOR {row[0]}").map(row => Offer {
      course: course_named(row[3]),
      standard: Standard { grade: grade_named(row[4]), is_concurrent: row[5] == "yes" },
    }))
}

// What's still asked of a student who has a loosened entry's approval.
pub fn kept_lists(lists: [List<Offer>]) -> List<List<Offer>> {
  if lists == [[]] { copy lists } else { lists.filter(list => not list.is_empty()) }
}

// What the registration system would decide.
pub fn registers(lists: [List<Offer>], student: [Record]) -> Bool {
  lists.all(list => list.any(offer => student[offer.course].reaches(offer.standard)))
}
