// One choice list of the new system, and the course histories that satisfy it.

// A course's position in the table of names.
pub type Course = Size

// A passing grade's position in `grade_names`. A failed course is left out of a history.
pub type Grade = Int where 0 <= it <= 11

pub const grade_names: List<Text> = [
  "D-", "D", "D+", "C-", "C", "C+", "B-", "B", "B+", "A-", "A", "A+",
]

pub const any_pass: Grade = 0
pub const best_grade: Grade = 11

pub type Standing = finished(Grade) | in_progress

// One line of a student's history. Someone who retakes a course has several for it.
pub data Attempt { course: Course, standing: Standing }

// A course that has to be finished with a grade. If it's concurrent, taking it now will do too.
pub data Choice { course: Course, minimum: Grade = any_pass, is_concurrent: Bool = false }

pub spec fn counts_for(attempt: Attempt, choice: Choice) -> Bool {
  attempt.course == choice.course and match attempt.standing {
    :finished(grade) => grade >= choice.minimum
    :in_progress => choice.is_concurrent
  }
}

pub spec fn counts_in(attempt: Attempt, list: [Choice]) -> Bool {
  any choice in list { counts_for(attempt, choice) }
}

pub spec fn satisfies(history: [Attempt], list: [Choice]) -> Bool {
  any attempt in history { counts_in(attempt, list) }
}

// Whatever counts in the narrow list counts in the wide one.
pub spec fn lies_within(narrow: [Choice], wide: [Choice]) -> Bool {
  every attempt: Attempt {
    if counts_in(attempt, narrow) { counts_in(attempt, wide) }
  }
}

pub spec fn share_no_course(first: [Choice], second: [Choice]) -> Bool {
  every choice in first {
    every other in second { choice.course != other.course }
  }
}

pub spec fn names_each_once(list: [Choice]) -> Bool { list.all_distinct(choice => choice.course) }

pub fn Choice.barely_passed(self) -> Attempt {
  Attempt { course: @course, standing: :finished(@minimum) }
}

pub fn Choice.taken_alongside(self) -> Attempt {
  Attempt { course: @course, standing: :in_progress }
}

pub fn accepts(list: [Choice], attempt: Attempt) -> Bool {
  claim result == counts_in(attempt, list)

  match attempt.standing {
    :finished(grade) => list.any(it => it.course == attempt.course and it.minimum <= grade)
    :in_progress => list.any(it => it.course == attempt.course and it.is_concurrent)
  }
}

pub fn is_satisfied(list: [Choice], history: [Attempt]) -> Bool {
  claim result == satisfies(history, list)

  history.any(attempt => accepts(list, attempt))
}

// Returns an attempt that counts in `list` and not in `other`, if there is one.
pub fn attempt_outside(list: [Choice], other: [Choice]) -> Attempt? {
  claim (result is none) == lies_within(list, other)
  claim if result is some(attempt) { counts_in(attempt, list) and not counts_in(attempt, other) }

  for choice in list {
    if not accepts(other, choice.barely_passed()) { return choice.barely_passed() }
    if choice.is_concurrent and not accepts(other, choice.taken_alongside()) {
      return choice.taken_alongside()
    }
  }

  none
}

pub fn is_within(narrow: [Choice], wide: [Choice]) -> Bool {
  claim result == lies_within(narrow, wide)

  attempt_outside(narrow, wide) is none
}

// Adds a choice. If the list has that course already, the two become one choice.
fn widen(edit list: List<Choice>, choice: Choice) {
  claim every attempt: Attempt {
    counts_in(attempt, list) == (counts_in(attempt, old list) or counts_for(attempt, choice))
  }

  claim if names_each_once(old list) { names_each_once(list) }

  at = list.find_where(it => it.course == choice.course) else return list.push(choice)
  list[at] = Choice {
    course: choice.course,
    minimum: min(list[at].minimum, choice.minimum),
    is_concurrent: list[at].is_concurrent or choice.is_concurrent,
  }
}

pub fn union(first: [Choice], second: [Choice]) -> List<Choice> {
  claim every attempt: Attempt {
    counts_in(attempt, result) == (counts_in(attempt, first) or counts_in(attempt, second))
  }

  claim if names_each_once(first) { names_each_once(result) }

  var list = copy first
  for choice in second { widen(edit list, choice) }

  list
}

// The courses that both lists have, each on the harder terms.
pub fn intersection(first: [Choice], second: [Choice]) -> List<Choice> {
  claim every choice in first {
    if second.any(it => it.course == choice.course) { result.any(it => it.course == choice.course) }
  }

  claim every choice in first {
    if choice.is_concurrent and counts_in(choice.taken_alongside(), second) {
      counts_in(choice.taken_alongside(), result)
    }
  }

  first.filter_map(choice => {
    other = try second.first_where(it => it.course == choice.course)
    Choice {
      course: choice.course,
      minimum: max(choice.minimum, other.minimum),
      is_concurrent: choice.is_concurrent and accepts(second, choice.taken_alongside()),
    }
  })
}
