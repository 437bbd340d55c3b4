// The terms that an entry's claims use, and the lemmas that prove them.
part of entries

// Each example is treated as the comparison says.
spec fn is_truthful(
  comparison: Comparison,
  written: [List<Choice>],
  transfers: [Transfer],
) -> Bool {
  rule = comparison.original.rule
  (every history in comparison.now_refused {
    meets(history, rule, transfers) and not admits(written, history)
  })
    and (every history in comparison.now_admitted {
      admits(written, history) and not meets(history, rule, transfers)
    })
}

// The comparison has an example in each direction in which anyone is treated differently.
spec fn is_complete(
  comparison: Comparison,
  written: [List<Choice>],
  transfers: [Transfer],
) -> Bool {
  rule = comparison.original.rule
  every history: List<Attempt> {
    if meets(history, rule, transfers) {
      admits(written, history) or not comparison.now_refused.is_empty()
    } else {
      not admits(written, history) or not comparison.now_admitted.is_empty()
    }
  }
}

spec fn compares_each(entry: Entry, originals: [Original], transfers: [Transfer]) -> Bool {
  entry.comparisons.size == originals.size and every at, comparison in entry.comparisons {
    comparison.original == originals[at] and is_complete(comparison, entry.lists, transfers)
  }
}

// The student is taking the course now and is refused, but finishing it could get them admitted.
spec fn has_to_finish(
  course: Course,
  history: [Attempt],
  rule: Rule,
  transfers: [Transfer],
) -> Bool {
  history.has(Attempt { course, standing: :in_progress })
    and not meets(history, rule, transfers)
    and any later: List<Attempt> {
      meets(later, rule, transfers)
        and every attempt in later { attempt.course == course or history.has(attempt) }
    }
}

spec fn admits_nobody_new(written: [List<Choice>], rule: Rule, setting: Setting) -> Bool {
  every history: List<Attempt> {
    if admits(written, history) { meets(history, rule, setting.transfers) }
  }
}

// Whoever is admitted meets every safety prerequisite.
spec fn keeps_safety(written: [List<Choice>], rule: Rule, setting: Setting) -> Bool {
  every history: List<Attempt> {
    if admits(written, history) {
      safety.meets_safety(history, rule, setting.transfers, setting.safety)
    }
  }
}

// If the lists admit anyone new, no course that any student had to finish can be taken alongside.
spec fn keeps_timing(written: [List<Choice>], rule: Rule, setting: Setting) -> Bool {
  admits_nobody_new(written, rule, setting) or every course: Course {
    every history: List<Attempt> {
      if has_to_finish(course, history, rule, setting.transfers) {
        not loosen.counts_alongside(course, written)
      }
    }
  }
}

spec fn is_converted(rule: Rule, converted: [List<Choice>], setting: Setting) -> Bool {
  every history: List<Attempt> {
    admits(converted, history) == meets(history, rule, setting.transfers)
  }
}

spec fn are_converted(
  originals: [Original],
  converted: [List<List<Choice>>],
  setting: Setting,
) -> Bool {
  converted.size == originals.size
    and every at in 0..originals.size { is_converted(originals[at].rule, converted[at], setting) }
}

proof fn stricter_is_safe(written: [List<Choice>], rule: Rule, setting: Setting) {
  require admits_nobody_new(written, rule, setting)
  claim keeps_safety(written, rule, setting)
}
