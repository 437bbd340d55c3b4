// The lemmas that prove an entry's claims.
part of entries

proof fn stricter_is_safe(written: [List<Choice>], rule: Rule, setting: Setting) {
  require admits_nobody_new(written, rule, setting)
  claim keeps_safety(written, rule, setting)
}

// What keeps `required` from being an exact entry would keep any other lists from it too.
proof fn required_is_best(
  originals: [Original],
  converted: [List<List<Choice>>],
  required: [List<Choice>],
  setting: Setting,
) {
  require are_converted(originals, converted, setting), asks_for_all(required, originals, setting)
  require is_lean(required), lists.has_no_repeats(required)
  require required.size <= max_in_memory, converted.all(part => part.size <= max_in_memory)
  claim every full: List<List<Choice>> {
    if asks_for_all(full, originals, setting) {
      full.size >= required.size and every list in required { full.any(it => it.size >= list.size) }
    }
  } by {
    lists.lean_is_smallest(required, full)
  }

  claim if all_agree(converted, required) {
    every original in originals { is_converted(original.rule, required, setting) }
  } else {
    differ(originals, setting)
  }

  claim if can_be_exact(originals, setting) {
    fits(required, setting.limits) and all_agree(converted, required)
  }

  if not differ(originals, setting) {
    prove every part in converted {
      every list in required { lists.enforce(part, list) }
    } by {
      lists.implied_is_enforced(part, list)
    }
  }

  prove if originals.is_empty() { admits(required, []) }
}

proof fn short_histories_are_refused(required: [List<Choice>], room: Int, ways: WaysIn) {
  spec takes_too_many = merge.takes_more_than(room, required, ways)
  claim every history: List<Attempt> {
    if takes_too_many and ways.allows(history) and history.size <= room {
      not admits(required, history)
    }
  } by {
    taken = history.map(attempt => attempt.course)
    prove every list in required {
      if choices.satisfies(history, list) {
        any choice in list { ways.has(choice) and taken.has(choice.course) }
      }
    }
  }
}

// Fitting rules out having finished the course just when the originals have another way in.
proof fn ways_are_right(
  course: Course,
  originals: [Original],
  required: [List<Choice>],
  setting: Setting,
) {
  require asks_for_all(required, originals, setting)
  claim ways_in.each_offers(required, WaysIn { courses: setting.current, itself: course })
    == has_way_in(course, originals, setting)

  ways_in.offers_are_enough(required, WaysIn { courses: setting.current, itself: course })
}

// If a list asks for a course to be finished, then someone who's only taking it is refused.
proof fn finishing_is_needed(
  course: Course,
  originals: [Original],
  converted: [List<List<Choice>>],
  setting: Setting,
) {
  require are_converted(originals, converted, setting),
    converted.all(part => part.size <= max_in_memory)
  claim every at, part in converted {
    every list in part {
      every choice in list {
        if choice.course == course and not choice.is_concurrent {
          some_must_finish(course, originals, setting)
        }
      }
    }
  } by {
    taking_is_not_enough(choice, list, part, originals[at].rule, setting)
  }
}

// That student satisfies each of the other lists with something that doesn't count in this one.
proof fn taking_is_not_enough(
  choice: Choice,
  list: List<Choice>,
  converted: [List<Choice>],
  rule: Rule,
  setting: Setting,
) {
  require is_converted(rule, converted, setting), is_lean(converted)
  require converted.size <= max_in_memory, converted.all(other => other.size <= max_in_memory)
  require converted.has(list), choices.names_each_once(list)
  require list.has(choice), not choice.is_concurrent
  claim any history: List<Attempt> {
    has_to_finish(choice.course, history, rule, setting.transfers)
  }

  taking = converted.map(it => choices.attempt_outside(it, list) else choice.taken_alongside())
  later = converted.map(it => choices.attempt_outside(it, list) else choice.barely_passed())
  prove not admits(converted, taking)
  prove admits(converted, later)
}

// For lists that admit someone new, the timing rule is about just the courses that the original's
// own lists ask to be finished.
pub proof fn timing_by_lists(
  written: [List<Choice>],
  required: [List<Choice>],
  finished: Set<Course>,
  rule: Rule,
  setting: Setting,
) {
  require is_converted(rule, required, setting), is_lean(required), lists.has_no_repeats(required)
  require written.size <= max_in_memory,
    required.size <= max_in_memory,
    required.all(it => it.size <= max_in_memory)
  require any list in required { not lists.enforce(written, list) }
  require every list in required {
    every choice in list { choice.is_concurrent or finished.has(choice.course) }
  }

  require every course in finished {
    any list in required {
      any choice in list { choice.course == course and not choice.is_concurrent }
    }
  }

  claim keeps_timing(written, rule, setting)
    == every course in finished { not loosen.counts_alongside(course, written) }

  if admits_nobody_new(written, rule, setting) {
    prove every list in required { lists.enforce(written, list) } by {
      lists.implied_is_enforced(written, list)
    }
  }

  prove every list in required {
    every choice in list {
      if not choice.is_concurrent {
        any history: List<Attempt> {
          has_to_finish(choice.course, history, rule, setting.transfers)
        }
      }
    }
  } by {
    taking_is_not_enough(choice, list, required, rule, setting)
  }
}
