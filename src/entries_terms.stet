// The terms that an entry's claims use.
part of entries

spec fn Entry.is_loosened(self) -> Bool { @reasons.any(reason => reason is :left_out(_)) }

// Each example is treated as the comparison says.
spec fn is_truthful(
  comparison: Comparison,
  written: [List<Choice>],
  transfers: [Transfer],
) -> Bool {
  rule = comparison.original.rule
  (every history in comparison.now_refused {
    meets(history, rule, transfers) and not admits(written, history)
  })
    and (every history in comparison.now_admitted {
      admits(written, history) and not meets(history, rule, transfers)
    })
}

// The comparison has an example in each direction in which anyone is treated differently.
spec fn is_complete(
  comparison: Comparison,
  written: [List<Choice>],
  transfers: [Transfer],
) -> Bool {
  rule = comparison.original.rule
  every history: List<Attempt> {
    if meets(history, rule, transfers) {
      admits(written, history) or not comparison.now_refused.is_empty()
    } else {
      not admits(written, history) or not comparison.now_admitted.is_empty()
    }
  }
}

spec fn compares_each(entry: Entry, originals: [Original], transfers: [Transfer]) -> Bool {
  entry.comparisons.size == originals.size and every at, comparison in entry.comparisons {
    comparison.original == originals[at]
      and is_complete(comparison, entry.admission.kept_lists(), transfers)
  }
}

// Each original has a comparison with the lists, which is truthful and complete.
pub spec fn are_right(
  comparisons: [Comparison],
  written: [List<Choice>],
  originals: [Original],
  transfers: [Transfer],
) -> Bool {
  comparisons.size == originals.size and every at, comparison in comparisons {
    comparison.original == originals[at]
      and is_truthful(comparison, written, transfers)
      and is_complete(comparison, written, transfers)
  }
}

// The student is taking the course now and is refused, but finishing it could get them admitted.
spec fn has_to_finish(
  course: Course,
  history: [Attempt],
  rule: Rule,
  transfers: [Transfer],
) -> Bool {
  history.has(Attempt { course, standing: :in_progress })
    and not meets(history, rule, transfers)
    and any later: List<Attempt> {
      meets(later, rule, transfers)
        and every attempt in later { attempt.course == course or history.has(attempt) }
    }
}

pub spec fn admits_nobody_new(written: [List<Choice>], rule: Rule, setting: Setting) -> Bool {
  every history: List<Attempt> {
    if admits(written, history) { meets(history, rule, setting.transfers) }
  }
}

// Whoever is admitted meets every safety prerequisite.
pub spec fn keeps_safety(written: [List<Choice>], rule: Rule, setting: Setting) -> Bool {
  every history: List<Attempt> {
    if admits(written, history) {
      safety.meets_safety(history, rule, setting.transfers, setting.safety)
    }
  }
}

// If the lists admit anyone new, no course that any student had to finish can be taken alongside.
pub spec fn keeps_timing(written: [List<Choice>], rule: Rule, setting: Setting) -> Bool {
  admits_nobody_new(written, rule, setting) or every course: Course {
    every history: List<Attempt> {
      if has_to_finish(course, history, rule, setting.transfers) {
        not loosen.counts_alongside(course, written)
      }
    }
  }
}

// The lists admit the same students as the rule.
pub spec fn is_converted(rule: Rule, converted: [List<Choice>], setting: Setting) -> Bool {
  every history: List<Attempt> {
    admits(converted, history) == meets(history, rule, setting.transfers)
  }
}

spec fn meets_all(history: [Attempt], originals: [Original], setting: Setting) -> Bool {
  every original in originals { meets(history, original.rule, setting.transfers) }
}

// The lists admit just the students who meet all the originals.
spec fn asks_for_all(written: [List<Choice>], originals: [Original], setting: Setting) -> Bool {
  every history: List<Attempt> {
    admits(written, history) == meets_all(history, originals, setting)
  }
}

pub spec fn are_manageable(originals: [Original], setting: Setting) -> Bool {
  every original in originals { requirements.is_manageable(original.rule, setting.transfers) }
}

// Some lists within the limits admit the same students as each original.
spec fn can_be_exact(originals: [Original], setting: Setting) -> Bool {
  any exact: List<List<Choice>> {
    fits(exact, setting.limits)
      and every original in originals { is_converted(original.rule, exact, setting) }
  }
}

spec fn is_new_student(history: [Attempt], setting: Setting) -> Bool {
  every attempt in history { setting.current.has(attempt.course) }
}

// A new student with no more courses than there's room for lists, so a list for each would fit.
spec fn is_short(history: [Attempt], room: Int, setting: Setting) -> Bool {
  is_new_student(history, setting) and history.size <= room
}

spec fn differ(originals: [Original], setting: Setting) -> Bool {
  any history: List<Attempt> {
    not meets_all(history, originals, setting)
      and any original in originals { meets(history, original.rule, setting.transfers) }
  }
}

// What the report says of this reason is true.
spec fn is_justified(
  reason: Reason,
  course: Course,
  written: [List<Choice>],
  originals: [Original],
  setting: Setting,
) -> Bool {
  match reason {
    :originals_differ => differ(originals, setting)
    :too_many_lists(needed, limit) => setting.limits.max_lists is some(most)
      and most == limit
      and needed > limit
      and every full: List<List<Choice>> {
        if asks_for_all(full, originals, setting) { full.size >= needed }
      }
    :list_too_long(needed, limit) => setting.limits.max_choices is some(most)
      and most == limit
      and needed > limit
      and every full: List<List<Choice>> {
        if asks_for_all(full, originals, setting) { full.any(list => list.size >= needed) }
      }
    :left_out(omitted) => setting.may_loosen
      and cannot_tighten(course, originals, setting)
      and every history: List<Attempt> {
        if admits(written, history) {
          admits(omitted, history) == meets_all(history, originals, setting)
        }
      }
    :closed => cannot_tighten(course, originals, setting)
      and (not setting.may_loosen or cannot_loosen(course, originals, setting))
    :too_large => not are_manageable(originals, setting)
    :circular => false  // Only the whole catalog can show that.
  }
}

// A new student needs more courses than there may be lists. Having finished the course itself
// doesn't count, unless it needs itself even in full.
spec fn cannot_tighten(course: Course, originals: [Original], setting: Setting) -> Bool {
  setting.limits.max_lists is some(most) and every history: List<Attempt> {
    if is_short(history, most, setting) and meets_all(history, originals, setting) {
      has_way_in(course, originals, setting) and not is_new_to(course, history, setting)
    }
  }
}

// Beside the approval there's no room, or too little for the safety prerequisites alone. Here
// taking the course itself doesn't count either, if the timing rule forbids that.
spec fn cannot_loosen(course: Course, originals: [Original], setting: Setting) -> Bool {
  most = setting.limits.max_lists else return false
  most == 1 or every history: List<Attempt> {
    if is_short(history, most - 1, setting) and meets_all_safety(history, originals, setting) {
      has_way_in(course, originals, setting)
        and (not is_new_to(course, history, setting)
          or (history.any(it => it.course == course)
            and some_must_finish(course, originals, setting)))
    }
  }
}

spec fn meets_all_safety(history: [Attempt], originals: [Original], setting: Setting) -> Bool {
  every original in originals {
    safety.meets_safety(history, original.rule, setting.transfers, setting.safety)
  }
}

spec fn some_must_finish(course: Course, originals: [Original], setting: Setting) -> Bool {
  any original in originals {
    any history: List<Attempt> {
      has_to_finish(course, history, original.rule, setting.transfers)
    }
  }
}

// If a new student could meet the originals, each list has a course that's still offered.
spec fn stays_open(written: [List<Choice>], originals: [Original], setting: Setting) -> Bool {
  every history: List<Attempt> {
    if is_new_student(history, setting) and meets_all(history, originals, setting) {
      every list in written { list.any(choice => setting.current.has(choice.course)) }
    }
  }
}

// A new student who hasn't finished the course, though they may be taking it.
spec fn is_new_to(course: Course, history: [Attempt], setting: Setting) -> Bool {
  is_new_student(history, setting)
    and every attempt in history { attempt.course != course or attempt.standing is :in_progress }
}

spec fn has_way_in(course: Course, originals: [Original], setting: Setting) -> Bool {
  any history: List<Attempt> {
    is_new_to(course, history, setting) and meets_all(history, originals, setting)
  }
}

// If someone who's new to the course could meet the originals, someone can meet the lists.
spec fn keeps_a_way_in(
  course: Course,
  written: [List<Choice>],
  originals: [Original],
  setting: Setting,
) -> Bool {
  not has_way_in(course, originals, setting) or any history: List<Attempt> {
    is_new_to(course, history, setting) and admits(written, history)
  }
}

pub spec fn are_converted(
  originals: [Original],
  converted: [List<List<Choice>>],
  setting: Setting,
) -> Bool {
  converted.size == originals.size
    and (every part in converted { is_lean(part) and lists.has_no_repeats(part) })
    and every at in 0..originals.size { is_converted(originals[at].rule, converted[at], setting) }
}

// Each original asks for all that the others do.
spec fn all_agree(converted: [List<List<Choice>>], required: [List<Choice>]) -> Bool {
  every part in converted {
    every list in required { lists.enforce(part, list) }
  }
}
