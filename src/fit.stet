// Fits a requirement's lists into the new system's size limits.
import ./choices { Attempt, Choice, lies_within }
import ./lists { admits, is_lean }
import ./merge { takes_more_than }
import ./ways_in { WaysIn, each_offers }

pub type Limit = Int where it >= 1

pub data Limits { max_lists: Limit? = none, max_choices: Limit? = none }

pub spec fn fits(written: [List<Choice>], limits: Limits) -> Bool {
  (limits.max_lists is not some(most) or written.size <= most)
    and (limits.max_choices is not some(longest) or every list in written { list.size <= longest })
}

// There's room for one more list.
pub spec fn has_room(written: [List<Choice>], limits: Limits) -> Bool {
  limits.max_lists is not some(most) or written.size < most
}

// Returns lists that fit and admit nobody new, or none if no new student could satisfy such lists.
pub fn tightened(required: [List<Choice>], limits: Limits, ways: WaysIn) -> List<List<Choice>>? {
  proved require is_lean(required)
  claim if result is some(written) {
    fits(written, limits) and is_lean(written) and every history: List<Attempt> {
      if admits(written, history) { admits(required, history) }
    }
  }

  // What already fits is left alone.
  claim if fits(required, limits) { result == required }

  // It only gives up when it has to, and otherwise leaves a way in for a new student.
  claim if result is none {
    limits.max_lists is some(most)
      and required.size > most
      and takes_more_than(most, required, ways)
  }

  claim if result is some(written) and each_offers(required, ways) { each_offers(written, ways) }

  var written = copy required
  if limits.max_lists is some(most) and written.size > most {
    written = try merge.down_to(most, required, ways)
  }

  if limits.max_choices is some(longest) and written.any(list => list.size > longest) {
    written = with_fewer_choices(written, longest, ways)
  }

  written
}

fn with_fewer_choices(
  required: [List<Choice>],
  max_choices: Limit,
  ways: WaysIn,
) -> List<List<Choice>> {
  claim result.size <= required.size and is_lean(result)
  claim every list in result { list.size <= max_choices }
  claim every history: List<Attempt> {
    if admits(result, history) { admits(required, history) }
  }

  claim if each_offers(required, ways) { each_offers(result, ways) }

  var written = lists.Index.of([])
  for list in required {
    if written.enforces(list) { continue }
    written.add(best_choices(list, max_choices, ways))
  }

  written.to_lists()
}

// Having finished the course itself goes first, and then retired courses, since neither is of any
// use to a new student.
fn best_choices(list: [Choice], max_choices: Limit, ways: WaysIn) -> List<Choice> {
  claim result.size <= max_choices and lies_within(result, list)
  claim if list.any(it => ways.has(it)) { result.any(it => ways.has(it)) }

  if list.size <= max_choices { return copy list }
  ranked = list.sorted_by(choice => {
    if ways.has(choice) { 0 } else if ways.itself != choice.course { 1 } else { 2 }
  })

  copy ranked[..max_choices]
}
