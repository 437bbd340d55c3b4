import random
import ./test_helpers/sample_lists { admission_of }

const count = 4
const everything = 15  // A group of courses is a bit for each.

fn is_in(course: Course, group: Int) -> Bool { ((group >> course) & 1) == 1 }

// No term can start on the group, even for a student who has finished every other course.
fn is_stuck(group: Int, catalog: [Prerequisites]) -> Bool {
  for term in 1..=everything {
    if (term & group) != term { continue }
    lists = catalog.filter(entry => is_in(entry.course, term)).flat_map(entry => entry.lists)
    if lists.all(list => list.any(it => {
      not is_in(it.course, group) or (it.is_concurrent and is_in(it.course, term))
    })) {
      return false
    }
  }

  true
}

// Each member leads to every member, by lists that have no choice outside the group.
fn is_loop(group: Int, catalog: [Prerequisites]) -> Bool {
  catalog.filter(entry => is_in(entry.course, group)).all(start => {
    var reached = 0
    for _ in 0..count {
      for entry in catalog.filter(it => it.course == start.course or is_in(it.course, reached)) {
        for list in entry.lists.filter(list => list.all(it => is_in(it.course, group))) {
          for choice in list { reached |= 1 << choice.course }
        }
      }
    }

    reached == group
  })
}

test "the circular courses are those in a loop that's stuck by itself" (seed: u64) {
  var rng = random.new(seed)
  admissions = List.filled_by(count, _ => {
    admission_of(List.filled_by(rng.below(3), _ => List.filled_by((rng.below(6) + 2) / 3, _ => {
      Choice { course: rng.below(count), is_concurrent: rng.below(2) == 0 }
    })))
  })

  catalog = List.filled_by(count, course => Prerequisites.of(course, admissions[course]))
  var expected = 0
  for group in 1..=everything {
    if is_loop(group, catalog) and is_stuck(group, catalog) { expected |= group }
  }

  courses = catalog.map(entry => entry.course)
  expect circular_courses(catalog, Set.of(courses))
    == Set.of(courses.filter(it => is_in(it, expected)))
}
