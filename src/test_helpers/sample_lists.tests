// Lists for the tests of one module, written by hand or drawn at random.
import random
import ../admission { Admission }
import ../choices { Choice, Course }
import ../lists
import ../ways_in { WaysIn }

// The tests use 9 for a retired course.
pub const all_current: Set<Course> = Set.of([0, 1, 2, 3, 4, 5])

pub fn any_current() -> WaysIn { WaysIn { courses: all_current } }

// Lists that ask for any passing grade.
pub fn lists_of(courses: [List<Course>]) -> List<List<Choice>> {
  courses.map(list => list.map(course => Choice { course }))
}

pub fn courses_of(required: [List<Choice>]) -> List<List<Course>> {
  required.map(list => list.map(choice => choice.course))
}

// In the models, an empty list stands for the manual approval.
pub fn admission_of(required: [List<Choice>]) -> Admission {
  kept = required.filter(list => not list.is_empty())
  if kept == required { :automatic(kept) } else if kept.is_empty() { :closed } else { :held(kept) }
}

// Draws `count` lists from the first `courses` courses, and keeps those that aren't redundant.
pub fn draw(edit rng: random.Rng, count: Int, courses: Int, longest: Int) -> List<List<Choice>> {
  var drawn = lists.everyone()
  for _ in 0..count {
    named = Set.of(List.filled_by(1 + rng.below(longest), _ => rng.below(courses))).keys()
    lists.add(edit drawn, named.map(course => {
      Choice { course, minimum: rng.below(2), is_concurrent: rng.below(4) == 0 }
    }))
  }

  drawn
}
