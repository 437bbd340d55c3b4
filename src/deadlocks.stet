// Finds courses that no new student can ever enter, because their prerequisites lead back to them.
// That happens when a course is combined with its own prerequisite.
import graph
import ./admission { Admission }
import ./choices { Choice, Course }

// An entry's lists of courses. A manual approval never makes a loop, since staff can grant it.
pub data Prerequisites { course: Course, lists: [List<Choice>] }

pub fn Prerequisites.of(course: Course, admission: Admission) -> Prerequisites {
  Prerequisites { course, lists: admission.course_lists() }
}

// Leaves out the courses that merely come after such a loop, since mending the loop frees them.
pub fn circular_courses(catalog: [Prerequisites], current: Set<Course>) -> Set<Course> {
  var circular = Set<Course>()
  for members in blocked_loops(catalog, current) {
    if members.size == catalog.size { return Set.of(members.map(entry => entry.course)) }

    // A harmless loop, such as a lecture and its lab, may only be waiting for another one. So look
    // at it alone, where every other course counts as open.
    circular.add_all(circular_courses(members, current))
  }

  circular
}

// Groups of entries that a new student can't reach, and that all wait for each other.
fn blocked_loops(catalog: [Prerequisites], current: Set<Course>) -> List<List<Prerequisites>> {
  reachable = reachable_courses(catalog, current)
  positions = Map.of_pairs(List.filled_by(catalog.size, at => (catalog[at].course, at)))
  waits_for = graph.Graph.of(catalog, (edit edges, entry) => {
    for list in entry.lists {
      if list.any(choice => reachable.has(choice.course)) { continue }
      edges.add_all(list.filter_map(choice => positions.get(choice.course)))
    }
  })

  var loops = Map<Int, List<Prerequisites>>()
  for at, cycle in waits_for.cycles() {
    if cycle is some(number) { loops.get_or_insert(number, []).push(catalog[at]) }
  }

  loops.values()
}

// Follows a new student who takes all that they can, term after term.
fn reachable_courses(catalog: [Prerequisites], current: Set<Course>) -> Set<Course> {
  var finished = current.difference(Set.of(catalog.map(entry => entry.course)))
  loop {
    term = next_term(catalog, finished)
    if term.is_empty() { return finished }
    finished.add_all(term)
  }
}

// This starts from every course and drops those that are refused, so that a lecture and a lab that
// need each other alongside both stay.
fn next_term(catalog: [Prerequisites], finished: Set<Course>) -> Set<Course> {
  var term = Set.of(catalog.map(entry => entry.course)).difference(finished)
  loop {
    size_before = term.size
    for entry in catalog {
      if term.has(entry.course) and not entry.lists.all(list => is_open(list, finished, term)) {
        _ = term.swap_remove(entry.course)
      }
    }

    if term.size == size_before { return term }
  }
}

fn is_open(list: [Choice], finished: Set<Course>, term: Set<Course>) -> Bool {
  list.any(choice => {
    finished.has(choice.course) or (choice.is_concurrent and term.has(choice.course))
  })
}
