// Checks a written catalog against the model of the college that it came from.
import csv
import random
import ./colleges { College, course_count }
import ./model { Offer, Record, best_grade, registers }

pub data Flags { max_lists: Int? = none, max_choices: Int? = none, may_loosen: Bool = false }

// One course's rows of the CSV.
pub data Written { course: Int, is_exact: Bool, lists: List<List<Offer>> }

pub fn Written.asks_to_finish(self, course: Int) -> Bool {
  @lists.any(list => list.any(it => it.course == course and not it.standard.is_concurrent))
}

pub fn draw_flags(edit rng: random.Rng) -> Flags {
  var flags = Flags { may_loosen: rng.below(2) == 0 }
  if rng.below(4) != 0 { flags.max_lists = 1 + rng.below(3) }
  if rng.below(2) != 0 { flags.max_choices = 1 + rng.below(4) }
  flags
}

pub fn Flags.written(self) -> Text {
  var text = if @may_loosen { " --loosen" } else { "" }
  if @max_lists is some(most) { text.add(" --max-lists {most}") }
  if @max_choices is some(most) { text.add(" --max-choices {most}") }
  text
}

pub fn Flags.allow(self, lists: [List<Offer>]) -> Bool {
  (@max_lists is not some(most) or lists.size <= most)
    and (@max_choices is not some(longest) or lists.all(list => list.size <= longest))
}

pub fn read(text: Str, approved: [Int] = []) -> List<Written> {
  table = csv.rows(text, ',')
  check_approvals(table[1..])
  table[1..].chunks_by(row => row[0]).map(rows => {
    course = model.course_named(rows[0][0])
    status = rows[0][1]
    expect rows.all(row => row[1] == status)
    expect if approved.has(course) {
      status == "approved"
    } else {
      status is "exact" | "needs approval"
    }

    Written { course, is_exact: status == "exact", lists: model.lists_in(rows) }
  })
}

// A choice that isn't one of the college's courses is for staff to grant. It's the only choice in
// its course's last list, and no way into any other.
fn check_approvals(rows: [List<Text>]) {
  for approval in rows.filter(row => not row[3].starts_with("C ")) {
    own = rows.filter(row => row[0] == approval[0])
    expect own.last() == approval and own.count(row => row[2] == approval[2]) == 1
    expect rows.filter(row => row[3] == approval[3]) == [approval]
  }
}

// Random students are seldom close to the line, so this adds some on each side of it.
pub fn students_for(lists: [List<Offer>], edit rng: random.Rng) -> List<List<Record>> {
  var students = lists.map(list => best_who_fails(list))
  for _ in 0..8 {
    var barely_in = List.filled(course_count, Record {})
    for list in lists {
      offer = rng.choice(list) else continue
      edit record = barely_in[offer.course]
      if offer.standard.is_concurrent and rng.below(2) == 0 {
        record.is_taking = true
      } else {
        record.grade = max(record.grade, offer.standard.grade)
      }
    }

    students.append([barely_in, model.draw_student(edit rng, course_count)])
  }

  students
}

pub fn best_who_fails(list: [Offer]) -> List<Record> {
  var student = List.filled(course_count, Record { grade: best_grade, is_taking: true })
  for offer in list {
    student[offer.course] = Record {
      grade: offer.standard.grade - 1,
      is_taking: not offer.standard.is_concurrent,
    }
  }

  student
}

// `full` has the entry's lists from a run with no limits, and `apart` has each requirement's own.
pub fn check_entry(
  entry: Written,
  full: [List<Offer>],
  apart: [Written],
  students: [List<Record>],
  college: College,
  flags: Flags,
) {
  kept = model.kept_lists(entry.lists)
  check_shape(kept, college)
  expect flags.allow(entry.lists)
  if flags.allow(full) { expect entry.lists == full }

  originals = college.originals(entry.course)
  most = flags.max_lists else course_count
  var short = college.new_students(most), shorter = college.new_students(most - 1)

  // If there's a way in without having finished the course, then only such ways count.
  newcomers = college.students_new_to(entry.course, course_count, may_be_taking: true)
  if newcomers.any(student => originals.all(it => college.admitted(it, student))) {
    expect kept == [[]] or newcomers.any(student => registers(kept, student))
    had_to_finish =
      apart.any(it => originals.has(it.course - course_count) and it.asks_to_finish(entry.course))
    short = college.students_new_to(entry.course, most, may_be_taking: true)
    shorter = college.students_new_to(entry.course, most - 1, may_be_taking: not had_to_finish)
  }

  can_tighten = short.any(student => originals.all(it => college.admitted(it, student)))
  is_loosened = flags.may_loosen
    and not can_tighten
    and most > 1
    and shorter.any(student => originals.all(it => college.meets_safety(it, student)))
  expect (entry.lists == [[]]) == (not can_tighten and not is_loosened)
  expect (entry.lists != kept) == is_loosened

  for student in students {
    is_admitted = registers(kept, student)
    expect registers(full, student) == originals.all(it => college.admitted(it, student))
    for original in originals {
      was_admitted = college.admitted(original, student)
      if registers(entry.lists, student) { expect was_admitted }
      if entry.is_exact { expect is_admitted == was_admitted }
      if is_admitted and not was_admitted {
        expect is_loosened and college.meets_safety(original, student)
      }

      if is_loosened and not was_admitted { check_timing(kept, original, student, college) }
    }
  }
}

fn check_shape(lists: [List<Offer>], college: College) {
  for at, list in lists {
    expect lists == [[]] or list.any(offer => college.current().has(offer.course))
    expect Set.of(list.map(offer => offer.course)).size == list.size

    // No list is redundant, since someone is refused by it alone.
    expect registers(lists[..at] + lists[at + 1..], best_who_fails(list))
  }
}

// The original refused this student. A course that they had to finish can't be taken alongside.
fn check_timing(lists: [List<Offer>], original: Int, student: [Record], college: College) {
  for offer in lists.flat_map(list => list) {
    if not offer.standard.is_concurrent or not student[offer.course].is_taking { continue }
    var later = copy student
    later[offer.course].grade = best_grade
    expect not college.admitted(original, later)
  }
}
