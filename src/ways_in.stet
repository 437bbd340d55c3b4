// Which choices can get a new student into a course. Fitting keeps one of them in each list.
import ./choices { Attempt, Choice, Course }
import ./lists { admits }

pub data WaysIn {
  courses: read Set<Course>,  // The student can take any of these.
  itself: Course? = none,  // This is the one that they're entering, so they haven't finished it.
  counts_alongside: Bool = true,  // Whether entering it may satisfy its own lists.
}

// A course that needs itself even in full has no way in to keep, so any current course will do.
pub fn to(course: Course, required: [List<Choice>], current: Set<Course>) -> WaysIn {
  ways = WaysIn { courses: current, itself: course }
  if required.all(list => ways.has_any(list)) { ways } else { WaysIn { courses: current } }
}

pub fn WaysIn.has(self, choice: Choice) -> Bool {
  @courses.has(choice.course)
    and (@itself != choice.course or (choice.is_concurrent and @counts_alongside))
}

pub fn WaysIn.has_any(self, list: [Choice]) -> Bool { list.any(choice => @has(choice)) }

// What's left if none of the `finished` courses may be taken alongside.
pub fn WaysIn.having_to_finish(self, finished: Set<Course>) -> WaysIn {
  if @itself is some(course) and finished.has(course) {
    return WaysIn { ..self, counts_alongside: false }
  }

  self
}

pub spec fn each_offers(required: [List<Choice>], ways: WaysIn) -> Bool {
  every list in required {
    any choice in list { ways.has(choice) }
  }
}

// The student could have this history.
pub spec fn WaysIn.allows(self, history: [Attempt]) -> Bool {
  every attempt in history {
    @courses.has(attempt.course)
      and (@itself != attempt.course or (attempt.standing is :in_progress and @counts_alongside))
  }
}

pub proof fn offers_are_enough(required: [List<Choice>], ways: WaysIn) {
  claim each_offers(required, ways)
    == any history: List<Attempt> { ways.allows(history) and admits(required, history) }

  if each_offers(required, ways) {
    history = required.map(list => first_way_in(list, ways))
    prove ways.allows(history) and admits(required, history)
  }
}

spec fn first_way_in(list: [Choice], ways: WaysIn) -> Attempt {
  choice = list.first_where(it => ways.has(it)) else Choice { course: 0 }
  if choice.is_concurrent { choice.taken_alongside() } else { choice.barely_passed() }
}
