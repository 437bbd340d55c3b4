// The lemmas that prove an entry's claims.
part of entries

spec fn are_converted(
  originals: [Original],
  converted: [List<List<Choice>>],
  setting: Setting,
) -> Bool {
  converted.size == originals.size
    and every at in 0..originals.size { is_converted(originals[at].rule, converted[at], setting) }
}

proof fn stricter_is_safe(written: [List<Choice>], rule: Rule, setting: Setting) {
  require admits_nobody_new(written, rule, setting)
  claim keeps_safety(written, rule, setting)
}

// Each original asks for all that the others do.
spec fn all_agree(converted: [List<List<Choice>>], required: [List<Choice>]) -> Bool {
  every part in converted {
    every list in required { lists.enforce(part, list) }
  }
}

// What keeps `required` from being an exact entry would keep any other lists from it too.
proof fn required_is_best(
  originals: [Original],
  converted: [List<List<Choice>>],
  required: [List<Choice>],
  setting: Setting,
) {
  require are_converted(originals, converted, setting), asks_for_all(required, originals, setting)
  require is_lean(required), lists.has_no_repeats(required)
  require required.size <= 1 << 48, converted.all(part => part.size <= 1 << 48)
  claim every full: List<List<Choice>> {
    if asks_for_all(full, originals, setting) {
      full.size >= required.size and every list in required { full.any(it => it.size >= list.size) }
    }
  } by {
    lists.lean_is_smallest(required, full)
  }

  claim if all_agree(converted, required) {
    every original in originals { is_converted(original.rule, required, setting) }
  } else {
    is_justified(:originals_differ, required, originals, setting)
  }

  claim if can_be_exact(originals, setting) {
    fits(required, setting.limits) and all_agree(converted, required)
  }

  if not is_justified(:originals_differ, required, originals, setting) {
    prove every part in converted {
      every list in required { lists.enforce(part, list) }
    } by {
      lists.implied_is_enforced(part, list)
    }
  }

  prove if originals.is_empty() { admits(required, []) }
}

proof fn short_histories_are_refused(required: [List<Choice>], room: Int, setting: Setting) {
  spec takes_too_many = merge.takes_more_than(room, required, setting.current)
  claim every history: List<Attempt> {
    if takes_too_many and is_short(history, room, setting) { not admits(required, history) }
  } by {
    taken = history.map(attempt => attempt.course)
    prove taken.all(course => setting.current.has(course))
    prove every list in required {
      if choices.satisfies(history, list) {
        any choice in list { taken.has(choice.course) }
      }
    }
  }
}
