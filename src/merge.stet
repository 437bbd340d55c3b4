// Reduces the number of lists without admitting anyone new. Two lists merge into the choices that
// they share, since any of those satisfies both.
part merge_terms, merge_lemmas

import ./choices { Attempt, Choice, Course }
import ./course_search
import ./lists { Index, admits, is_lean }
import ./ways_in { WaysIn, each_offers }

// Returns none if a new student needs more than `max_lists` different courses, since no lists that
// fit could then ask for enough. Each merged list keeps a way in.
pub fn down_to(max_lists: Size, required: [List<Choice>], ways: WaysIn) -> List<List<Choice>>? {
  claim if result is some(merged) {
    merged.size <= max_lists and is_lean(merged) and every history: List<Attempt> {
      if admits(merged, history) { admits(required, history) }
    }
  }

  claim if result is none { takes_more_than(max_lists, required, ways) }
  claim if result is some(merged) and each_offers(required, ways) { each_offers(merged, ways) }

  if merged_around(ways, max_lists, required) is some(merged) { return merged }

  // Merging freely can reach a dead end. It can't if every list keeps one of a few courses that
  // satisfy them all, because with a list too many, two lists have the same one.
  offered = required.map(list => list.filter(it => ways.has(it)).map(choice => choice.course))
  picked = Set.of(try course_search.one_from_each(offered, max_lists))
  merged_around(WaysIn { ..ways, courses: picked }, max_lists, required)
}

// Only merges lists that share one of the anchors.
fn merged_around(
  anchors: WaysIn,
  max_lists: Size,
  required: [List<Choice>],
) -> List<List<Choice>>? {
  claim if result is some(merged) {
    merged.size <= max_lists and is_lean(merged) and every history: List<Attempt> {
      if admits(merged, history) { admits(required, history) }
    }
  }

  claim if each_offers(required, anchors) {
    if result is some(merged) {
      each_offers(merged, anchors)
    } else {
      anchors.courses.size > max_lists
    }
  }

  var held = Index.of([]), known = List<Size?>()
  for list in required {
    hold(list, edit held, edit known)
    while held.items.size > max_lists {
      // This makes the two lists that it came from redundant, so they go.
      overlap = try largest_overlap(held, anchors, edit known)
      hold(overlap, edit held, edit known)
    }
  }

  held.to_lists()
}

// Adds a list, and keeps `known` in step, with a place for each list that's held.
fn hold(list: [Choice], edit held: Index, edit known: List<Size?>) {
  for at in held.add(list) { known.remove(at) }
  known.grow_to(held.items.size, none)
}

// `known` has the most that each list last shared with an earlier one, once that's been worked out.
// That can't grow, since lists are only added at the end, so most needn't be looked at again.
fn largest_overlap(held: Index, anchors: WaysIn, edit known: List<Size?>) -> List<Choice>? {
  claim if result is some(overlap) {
    any choice in overlap { anchors.has(choice) }
  }

  claim if result is none and each_offers(held.lists(), anchors) {
    held.items.size <= anchors.courses.size
  }

  var largest = List<Choice>()
  for at in 0..held.items.size {
    invariant if largest.is_empty() { share_no_anchor(held.lists()[..at], anchors) }

    if not largest.is_empty() and known[at] is some(most) and most <= largest.size { continue }

    overlap = largest_with_earlier(held, at, anchors)
    known[at] = overlap.size
    if overlap.size > largest.size { largest = overlap }
  }

  proof an_anchor_for_each(held.lists(), anchors)
  if largest.is_empty() { none } else { largest }
}

// It's empty if the list at `at` shares no anchor with an earlier one.
fn largest_with_earlier(held: Index, at: Size, anchors: WaysIn) -> List<Choice> {
  proved require at < held.items.size
  claim if result.is_empty() {
    every i in 0..at {
      not share_anchor(held.items[i].list, held.items[at].list, anchors)
    }
  } else {
    any choice in result { anchors.has(choice) }
  }

  item = held.items[at]
  var largest = List<Choice>()
  for done, earlier in held.items[..at] {
    invariant if largest.is_empty() {
      every i in 0..done { not share_anchor(held.items[i].list, item.list, anchors) }
    }

    may_be_larger = if largest.is_empty() {
      earlier.courses.has_any(item.courses)
    } else {
      earlier.courses.count_shared(item.courses) > largest.size
    }

    if not may_be_larger { continue }
    overlap = choices.intersection(earlier.list, item.list)
    if overlap.size > largest.size and anchors.has_any(overlap) { largest = overlap }
  }

  largest
}
