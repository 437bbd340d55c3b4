// Random input files with several requirements, and what the README says that they mean.
import random
import ./model { Equivalence, Offer, Record, Standard, Wording, best_grade, courses_in, is_met }

// This leaves room for several requirements that each name only earlier courses. The checks try
// every set of courses, and take a course's number as one digit, so it can't be much higher.
pub const course_count = 9

pub data College {
  equivalences: List<Equivalence> = [],
  requirements: Map<Int, Wording> = Map(),
  safety: List<Int> = [],
  approvals: Map<Int, Approved> = Map(),
}

pub data Approved { waived: List<Int> = [], lists: List<List<Offer>> = [], is_manual: Bool }

pub fn Approved.all_lists(self) -> List<List<Offer>> {
  if @is_manual { @lists + [List<Offer>()] } else { @lists }
}

pub fn Approved.waiver(self) -> Text {
  if @waived.is_empty() { "" } else { " waiving {@waived.map(it => "C {it}").join(", ")}" }
}

pub fn Approved.statement(self, course: Int) -> Text {
  "approve C {course}{@waiver()}\n{model.numbered(@all_lists(), course)}"
}

pub fn draw(edit rng: random.Rng) -> College {
  var college = College {}
  for _ in 0..rng.below(4) {
    middle = 2 + rng.below(course_count - 3)
    college.equivalences.push(Equivalence {
      before: Set.of([middle - 1 - rng.below(2), middle - 1 - rng.below(2)]).keys(),
      after: Set.of([middle + rng.below(2), middle + rng.below(2)]).keys(),
    })
  }

  // Most requirements name only earlier courses, or nearly every entry would be circular.
  for _ in 0..1 + rng.below(4) {
    course = 3 + rng.below(course_count - 3)
    named = if rng.below(5) == 0 { course_count } else { course }
    var parts = List<Wording>()
    for _ in 0..1 + rng.below(3) {
      parts.push(
        model.draw_accepted(edit rng, rng.below(2), named, college.equivalences, course_count)
      )
    }

    college.requirements[course] = :every_one(parts)
  }

  // A safety course has to be named somewhere, though it may be only in an equivalence.
  for course in 0..course_count {
    if college.mentions(course) and rng.below(6) == 0 { college.safety.push(course) }
  }

  college
}

// A college in which one current course has many lists, and they often name it or what it replaced.
pub fn draw_self_naming(edit rng: random.Rng) -> College {
  var college = draw(edit rng)
  course = rng.choice(college.current()) else panic("the last course that's named is current")
  codes =
    college.equivalences.filter(it => it.after.has(course)).flat_map(it => it.before) + [course]
  var parts = List<Wording>()
  for _ in 0..2 + rng.below(4) {
    var named = List.filled_by(rng.below(3), _ => Int(rng.below(course_count)))
    if named.is_empty() or rng.below(2) == 0 { named.push(codes[rng.below(codes.size)]) }
    rng.shuffle(edit named)
    parts.push(:one(named.map(it => Wording.course(it, Standard {
      is_concurrent: rng.below(3) != 0,
    }))))
  }

  // An earlier requirement may have been all that named a safety course.
  college.requirements[course] = :every_one(parts)
  college.safety = college.safety.filter(it => college.mentions(it))
  college
}

// The statements come in any order. The approvals aren't among them.
pub fn College.file(self, edit rng: random.Rng) -> Text {
  var lines = @safety.map(course => "safety C {course}")
    + @equivalences.map(it => "{model.codes(it.before)} becomes {model.codes(it.after)}")
    + @requirements.map((course, wording) => "C {course} requires {model.written(wording)}")
  rng.shuffle(edit lines)
  lines.join("\n")
}

pub fn College.is_changed(self, course: Int) -> Bool {
  @equivalences.any(it => it.before.has(course) or it.after.has(course))
}

pub fn College.mentions(self, course: Int) -> Bool {
  @is_changed(course)
    or @requirements.any((own, wording) => own == course or courses_in(wording).has(course))
    or @approvals.any((own, approved) => {
      own == course
        or approved.waived.has(course)
        or approved.lists.any(list => list.any(offer => offer.course == course))
    })
}

pub fn College.current(self) -> List<Int> {
  List
    .filled_by(course_count, course => Int(course))
    .filter(course => @mentions(course) and not @equivalences.any(it => it.before.has(course)))
}

// The courses whose requirements this one takes on, including any that were open to everyone.
pub fn College.originals(self, course: Int) -> List<Int> {
  var replaced = Set.of([course]), unstated = Set.of([course]), originals = List<Int>()
  for later in reverse 0..course + 1 {
    if not replaced.has(later) { continue }
    earlier = @equivalences.filter(it => it.after.has(later)).flat_map(it => it.before)
    replaced.extend(earlier)
    if @requirements.has(later) or (unstated.has(later) and earlier.is_empty()) {
      originals.push(later)
    } else if unstated.has(later) {
      unstated.extend(earlier)
    }
  }

  originals
}

pub fn College.admitted(self, original: Int, student: [Record]) -> Bool {
  @requirements.get(original) is not some(wording) or is_met(wording, student, @equivalences)
}

pub fn College.safety_courses(self) -> Set<Int> {
  var safety = Set.of(@safety)
  for _ in @equivalences {
    for it in @equivalences {
      if (it.before + it.after).any(course => safety.has(course)) {
        safety.extend(it.before + it.after)
      }
    }
  }

  safety
}

pub fn College.meets_safety(self, original: Int, student: [Record]) -> Bool {
  safety = @safety_courses()
  wording = @requirements.get(original) else return true
  needed_parts(wording).all(part => {
    not courses_in(part).any(course => safety.has(course)) or is_met(part, student, @equivalences)
  })
}

// The parts that "and" joins.
fn needed_parts(wording: Wording) -> List<Wording> {
  match wording {
    :every_one(parts) => parts.flat_map(part => needed_parts(part))
    :some_of(count, parts) if count == parts.size => parts.flat_map(part => needed_parts(part))
    :throughout(group, standard) =>
      needed_parts(group).map(part => Wording.throughout(part, standard))
    else => [wording]
  }
}

// Each new student who has the best grade in `count` courses, or in all if there are fewer.
pub fn College.new_students(self, count: Int) -> List<List<Record>> {
  current = @current()
  var students = List<List<Record>>()
  for bits in 0..1 << current.size {
    if u16(bits).count_ones() != min(count, current.size) { continue }
    var student = List.filled(course_count, Record {})
    for at, course in current {
      if ((bits >> at) & 1) == 1 { student[course].grade = best_grade }
    }

    students.push(student)
  }

  students
}

// The same students before they've finished `course`, which they may be taking instead.
pub fn College.students_new_to(
  self,
  course: Int,
  count: Int,
  may_be_taking: Bool,
) -> List<List<Record>> {
  var students = @new_students(count)
  for edit student in students {
    student[course] = Record { is_taking: may_be_taking and student[course].grade == best_grade }
  }

  students
}

// Moves each requirement to a course of its own, `course_count` higher, so that it's written alone.
pub fn College.with_requirements_apart(self) -> College {
  moved = @requirements.map((course, wording) => (course + course_count, wording))
  College { equivalences: @equivalences, requirements: Map.of_pairs(moved) }
}
