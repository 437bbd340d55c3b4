// The last resort under --loosen: leaving out ordinary prerequisites so that the rest fit.
import ./choices { Attempt, Choice, Course, lies_within }
import ./fit { Limit, Limits, fits, has_room }
import ./lists { admits, is_lean }
import ./merge { takes_more_than }
import ./ways_in { WaysIn, each_offers }

// Keeps the `protected` lists, and as many of the `required` ones as there's room for, in order.
// One place is saved for the approval. Returns none if there's no other, or if the protected lists
// can't fit in the rest.
pub fn leave_out(
  required: [List<Choice>],
  protected: [List<Choice>],
  finished: Set<Course>,
  limits: Limits,
  ways: WaysIn,
) -> List<List<Choice>>? {
  proved require is_lean(protected) and limits.max_lists is not none

  // Otherwise `require_finished` could turn a way in into having finished the course itself.
  proved require if ways.itself is some(course) and finished.has(course) {
    not ways.counts_alongside
  }

  claim if result is some(written) {
    fits(written, limits)
      and has_room(written, limits)
      and is_lean(written)
      and every history: List<Attempt> {
        if admits(written, history) { admits(protected, history) }
      }
  }

  claim if result is some(written) {
    every course in finished { not counts_alongside(course, written) }
  }

  claim if result is none {
    limits.max_lists is some(most) and (most == 1 or takes_more_than(most - 1, protected, ways))
  }

  claim if result is some(written) { each_offers(written, ways) }

  var room = limits
  if limits.max_lists is some(most) { room.max_lists = try Limit.of(most - 1) }

  // A list with no way in would shut out every new student, whatever staff decided.
  if not protected.all(list => ways.has_any(list)) { return none }
  var kept = try fit.tightened(protected, Limits { max_lists: room.max_lists }, ways)
  for list in required {
    if not ways.has_any(list) { continue }
    longer = lists.both(kept, [list])
    if room.max_lists is not some(most) or longer.size <= most { kept = longer }
  }

  require_finished(finished, try fit.tightened(kept, room, ways))
}

// The courses that have to be finished beforehand in at least one list of some requirement.
pub fn finished_courses(requirements: [List<List<Choice>>]) -> Set<Course> {
  claim every requirement in requirements {
    every list in requirement {
      every choice in list { choice.is_concurrent or result.has(choice.course) }
    }
  }

  claim every course in result {
    any requirement in requirements {
      any list in requirement {
        any choice in list { choice.course == course and not choice.is_concurrent }
      }
    }
  }

  var finished = Set<Course>()
  for requirement in requirements {
    for list in requirement {
      for choice in list {
        if not choice.is_concurrent { finished.add(choice.course) }
      }
    }
  }

  finished
}

pub spec fn counts_alongside(course: Course, written: [List<Choice>]) -> Bool {
  any list in written {
    any choice in list { choice.course == course and choice.is_concurrent }
  }
}

// A course may be concurrent in one list and have to be finished in another. If the second is left
// out, the first would let it be taken alongside.
fn require_finished(finished: Set<Course>, written: [List<Choice>]) -> List<List<Choice>> {
  claim every course in finished { not counts_alongside(course, result) }
  claim every history: List<Attempt> {
    if admits(result, history) { admits(written, history) }
  }

  claim is_lean(result)
  claim result.size <= written.size
  claim every list in result {
    any before in written { before.size == list.size }
  }

  claim every list in result {
    any before in written { list == without_concurrent(finished, before) }
  }

  var stricter = lists.everyone()
  for list in written { lists.add(edit stricter, without_concurrent(finished, list)) }

  stricter
}

fn without_concurrent(finished: Set<Course>, list: [Choice]) -> List<Choice> {
  claim result.size == list.size and lies_within(result, list)
  claim every choice in result { not (choice.is_concurrent and finished.has(choice.course)) }

  claim every at, choice in list { result[at].course == choice.course }

  list.map(choice => {
    Choice { ..choice, is_concurrent: choice.is_concurrent and not finished.has(choice.course) }
  })
}
