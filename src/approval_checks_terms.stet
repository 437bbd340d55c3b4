// The terms that an approved entry's claims use.
part of approval_checks

pub spec fn is_as_written(entry: Entry, approval: Approval) -> Bool {
  entry.course == approval.course
    and entry.origin is :approved(waived)
    and waived == approval.waived
    and entry.admission == approval.admission
}

// The history, with an A+ in each waived course.
spec fn excused(history: [Attempt], waived: [Course]) -> [Attempt] {
  history + waived.map(course => Attempt { course, standing: :finished(11) })
}

// Whoever is admitted meets the rule, but for the waived courses.
pub spec fn skips_only(
  waived: [Course],
  written: [List<Choice>],
  rule: Rule,
  setting: Setting,
) -> Bool {
  every history: List<Attempt> {
    if admits(written, history) and history.size + waived.size <= max_in_memory {
      meets(excused(history, waived), rule, setting.transfers)
    }
  }
}

// The approval passes the README's checks, other than for `too large` and for loops.
spec fn is_acceptable(approval: Approval, originals: [Original], setting: Setting) -> Bool {
  (every course in approval.waived { not setting.safety.has(course) })
    and (approval.admission is :closed or has_acceptable_lists(approval, originals, setting))
}

spec fn has_acceptable_lists(approval: Approval, originals: [Original], setting: Setting) -> Bool {
  written = approval.admission.kept_lists()
  is_held = approval.admission is :held(_)
  fits(written, setting.limits)
    and (not is_held or fit.has_room(written, setting.limits))
    and is_lean(written)
    and each_is_offered(written, setting.current)
    and every original in originals {
      keeps_safety(written, original.rule, setting)
        and keeps_timing(written, original.rule, setting)
        and (is_held or skips_only(approval.waived, written, original.rule, setting))
    }
}

spec fn each_is_offered(written: [List<Choice>], current: Set<Course>) -> Bool {
  every list in written {
    any choice in list { current.has(choice.course) }
  }
}
