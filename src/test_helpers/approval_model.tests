// Random approvals, and why the README says that each is refused.
import random
import ./catalog_checks { Flags, Written, best_who_fails }
import ./colleges { Approved, College, course_count }
import ./model { Offer, Record, best_grade, registers }

// Staff start from an entry's lists, and make a few changes.
pub fn draw(start: [List<Offer>], edit rng: random.Rng) -> Approved {
  var approved = Approved { is_manual: rng.below(4) == 0 }
  for list in start.filter(it => not it.is_empty()) {
    // The model tries every way to satisfy the lists, so there can't be many.
    if approved.lists.size < 4 and rng.below(5) != 0 {
      approved.lists.push(altered(list, edit rng))
      if rng.below(6) != 0 { continue }
    }

    if rng.below(4) != 0 { approved.waived.push(list[rng.below(list.size)].course) }
  }

  if rng.below(6) == 0 { approved.lists.push([draw_offer(edit rng)]) }
  rng.shuffle(edit approved.lists)
  approved
}

fn draw_offer(edit rng: random.Rng) -> Offer {
  Offer { course: rng.below(course_count), standard: model.draw_standard(edit rng) }
}

fn altered(take list: List<Offer>, edit rng: random.Rng) -> List<Offer> {
  rng.shuffle(edit list)
  other = draw_offer(edit rng)
  match rng.below(8) {
    0 => list.truncate(1)
    1 => list[0].standard.grade = other.standard.grade
    2 => list[0].standard.is_concurrent = not list[0].standard.is_concurrent
    3 if list.all(it => it.course != other.course) => list.push(other)
    else => {}
  }

  list
}

// The words of the first check that the course's approval fails, leaving loops aside. `apart` has
// each requirement's own lists.
pub fn refusal(course: Int, college: College, apart: [Written], flags: Flags) -> Text? {
  approved = college.approvals[course]
  lists = approved.lists
  originals = college.originals(course)
  if not college.current().has(course) { return "retired" }
  if not originals.any(it => college.requirements.has(it)) { return "no entry" }
  if approved.waived.any(it => college.safety_courses().has(it)) { return "safety" }
  if approved.all_lists() == [[]] { return none }
  if not flags.allow(approved.all_lists()) { return "limit" }
  for at, list in lists {
    if not registers(lists[..at] + lists[at + 1..], best_who_fails(list)) { return "redundant" }
  }

  students = weakest_admitted(lists)
  if students.any(student => originals.any(it => not college.meets_safety(it, student))) {
    return "safety"
  }

  if not taken_too_early(course, college, apart).is_empty() { return "finished" }
  if not approved.is_manual and students.any(it => skips_more(it, course, college)) {
    return "not waived"
  }

  if lists.any(list => not list.any(it => college.current().has(it.course))) { return "no way in" }
  none
}

// Anyone whom the lists admit has at least what one of these students has.
fn weakest_admitted(lists: [List<Offer>]) -> List<List<Record>> {
  var students: List<List<Record>> = [List.filled(course_count, Record {})]
  for list in lists {
    var next = students.filter(student => registers([list], student))
    for student in students.filter(it => not registers([list], it)) {
      for offer in list {
        var finished = copy student, taking = copy student
        finished[offer.course].grade = offer.standard.grade
        taking[offer.course].is_taking = true
        next.push(finished)
        if offer.standard.is_concurrent { next.push(taking) }
      }
    }

    students = next
  }

  students
}

// The approval's concurrent courses that had to be finished, for an original that it weakens.
pub fn taken_too_early(course: Int, college: College, apart: [Written]) -> List<Int> {
  lists = college.approvals[course].lists
  students = weakest_admitted(lists)
  weakened = apart.filter(it => {
    original = it.course - course_count
    college.originals(course).has(original)
      and students.any(student => not college.admitted(original, student))
  })

  concurrent = lists.flat_map(list => list.filter(it => it.standard.is_concurrent))
  concurrent.map(it => it.course).filter(taken => weakened.any(it => it.asks_to_finish(taken)))
}

// The student fails an original, even with the best grade in each waived course.
pub fn skips_more(student: [Record], course: Int, college: College) -> Bool {
  var excused = copy student
  for waived in college.approvals[course].waived { excused[waived].grade = best_grade }
  college.originals(course).any(it => not college.admitted(it, excused))
}
