// Compares the written CSV with a plain model of the input text, on random programs and students.
// The model shares no code with the program.
import random
import ./catalog
import ./fit { Limits }
import ./source

const course_count = 7
const grades: List<Text> = ["D-", "C", "B+"]

// `grade` is a position in `grades`, or -1 for a course that hasn't been passed.
data Record { grade: Int, is_taking: Bool }
data Standard { grade: Int, is_concurrent: Bool }

type Wording =
  | course(Int, Standard)
  | every_one(List<Wording>)
  | one(List<Wording>)
  | some_of(Int, List<Wording>)

data Equivalence { before: List<Int>, after: List<Int> }

fn draw_wording(edit rng: random.Rng, depth: Int) -> Wording {
  if depth == 0 or rng.below(4) == 0 {
    return :course(rng.below(course_count), Standard {
      grade: rng.below(3),
      is_concurrent: rng.below(3) == 0,
    })
  }

  var parts = List<Wording>()
  for _ in 0..2 + rng.below(3) { parts.push(draw_wording(edit rng, depth - 1)) }
  match rng.below(3) {
    0 => :every_one(parts)
    1 => :one(parts)
    else => :some_of(1 + rng.below(parts.size), parts)
  }
}

// Courses only become later ones, since the program refuses a code that comes back.
fn draw_equivalence(edit rng: random.Rng) -> Equivalence {
  middle = 2 + rng.below(course_count - 3)
  before = Set.of([rng.below(middle), rng.below(middle)]).keys()
  after = Set.of([middle + rng.below(2), middle + rng.below(2)]).keys()
  Equivalence { before, after }
}

fn codes(courses: [Int]) -> Text { courses.map(course => "C {course}").join(" and ") }

fn written(wording: Wording) -> Text {
  match wording {
    :course(course, standard) => "C {course} min {grades[standard.grade]}{if standard.is_concurrent { " concurrent" } else { "" }}"
    :every_one(parts) => "({parts.map(part => written(part)).join(" and ")})"
    :one(parts) => "({parts.map(part => written(part)).join(" or ")})"

    // A bare course may not be listed twice, so each item is wrapped.
    :some_of(count, parts) =>
      "any {count} of ({parts.map(part => "any 1 of ({written(part)})").join(", ")})"
  }
}

fn Record.reaches(self, standard: Standard) -> Bool {
  @grade >= standard.grade or (standard.is_concurrent and @is_taking)
}

fn is_met(wording: Wording, student: [Record], equivalences: [Equivalence]) -> Bool {
  match wording {
    :course(course, standard) => credits(student, standard, equivalences)[course]
    :every_one(parts) => parts.all(part => is_met(part, student, equivalences))
    :one(parts) => parts.any(part => is_met(part, student, equivalences))
    :some_of(count, parts) => parts.count(part => is_met(part, student, equivalences)) >= count
  }
}

fn credits(student: [Record], standard: Standard, equivalences: [Equivalence]) -> List<Bool> {
  var credited = student.map(record => record.reaches(standard))
  for _ in equivalences {
    for it in equivalences {
      if it.before.all(course => credited[course]) or it.after.all(course => credited[course]) {
        for course in it.before + it.after { credited[course] = true }
      }
    }
  }

  credited
}

// What the registration system would decide from the catalog's rows.
fn registers(rows: [List<Text>], student: [Record]) -> Bool {
  rows.chunks_by(row => row[2]).all(list => list.any(row => {
    course = row[3].trim_prefix("C ").to_int() else return false
    grade = grades.find(row[4]) else panic("the grade came from the input")
    student[course].reaches(Standard { grade, is_concurrent: row[5] == "yes" })
  }))
}

test "the written catalog decides as the input says" (seed: u64, may_loosen: Bool) {
  var rng = random.new(seed), equivalences = List<Equivalence>()
  for _ in 0..rng.below(3) { equivalences.push(draw_equivalence(edit rng)) }
  ordinary = draw_wording(edit rng, 2)
  protected: Wording =
    :one([:course(0, Standard { grade: 1, is_concurrent: false }), draw_wording(edit rng, 1)])
  whole: Wording = :every_one([ordinary, protected])
  var input = "safety C 0\nTarget requires {written(whole)}\n"
  for it in equivalences { input.add("{codes(it.before)} becomes {codes(it.after)}\n") }
  limits = Limits { max_lists: fit.Limit.of(rng.below(6)), max_choices: fit.Limit.of(rng.below(6)) }

  parsed = source.read(input)
  table = csv.rows(text(catalog.build(parsed, limits, may_loosen), parsed.names), ',')
  rows = table[1..]
  is_exact = rows[0][1] == "exact"
  lists = rows.chunks_by(row => row[2])
  if limits == Limits {} { expect is_exact }
  if limits.max_lists is some(most) { expect lists.size <= most }
  if limits.max_choices is some(most) { expect lists.all(list => list.size <= most) }
  for _ in 0..30 {
    var student = List<Record>()
    for _ in 0..course_count {
      student.push(Record { grade: rng.below(4) - 1, is_taking: rng.below(4) == 0 })
    }

    was_admitted = is_met(whole, student, equivalences)
    is_admitted = registers(rows, student)
    if is_exact { expect is_admitted == was_admitted }
    if not is_admitted or was_admitted { continue }
    expect may_loosen and is_met(protected, student, equivalences)

    // If finishing a course that they're taking would have got them in, taking it doesn't help.
    for course, record in student {
      var finished = copy student, dropped = copy student
      finished[course].grade = 2
      dropped[course].is_taking = false
      if record.is_taking and is_met(whole, finished, equivalences) {
        expect registers(rows, dropped)
      }
    }
  }
}
