// The terms that the catalog's claims use: which old requirements belong to a course.
part of catalog

spec data Steps { count: Int }

// The course is the earlier one, or replaced it through any number of changes.
spec fn stands_for(course: Course, earlier: Course, source: Source) -> Bool {
  descends(course, earlier, source, false)
}

// The earlier course replaced none, and no requirement is stated for it, for `course`, or for any
// course on the way between them.
spec fn was_open(course: Course, earlier: Course, source: Source) -> Bool {
  (every other: Course { not source.replaces(earlier, other) })
    and descends(course, earlier, source, true)
}

spec fn descends(
  course: Course,
  earlier: Course,
  source: Source,
  avoids_requirements: Bool,
) -> Bool {
  any steps: Steps {
    leads_back(course, earlier, source, steps.count, avoids_requirements)
  }
}

// The changes lead from `earlier` to `course` in that many steps.
spec fn leads_back(
  course: Course,
  earlier: Course,
  source: Source,
  steps: Int,
  avoids_requirements: Bool,
) -> Bool {
  claim if result and avoids_requirements { not source.requirements.has(earlier) }

  if avoids_requirements and source.requirements.has(course) { return false }
  if steps <= 0 { return course == earlier }
  any between: Course {
    source.replaces(course, between)
      and leads_back(between, earlier, source, steps - 1, avoids_requirements)
  }
}

spec fn is_stated_for(course: Course, original: Original, source: Source) -> Bool {
  source.requirements.get(original.course) is some(stated)
    and original.rule == stated.rule
    and original.wording == stated.wording
    and stands_for(course, original.course, source)
}

spec fn is_open_half_of(course: Course, original: Original, source: Source) -> Bool {
  original.rule == :at_least(0, [])
    and original.wording == "nothing"
    and was_open(course, original.course, source)
}

spec fn has_all_stated(originals: [Original], course: Course, source: Source) -> Bool {
  every earlier, stated in source.requirements {
    if stands_for(course, earlier, source) {
      originals.has(Original { course: earlier, rule: stated.rule, wording: stated.wording })
    }
  }
}

spec fn has_requirement(course: Course, source: Source) -> Bool {
  any earlier, _ in source.requirements { stands_for(course, earlier, source) }
}

spec fn needs_entry(course: Course, source: Source) -> Bool {
  source.is_current(course) and has_requirement(course, source)
}

// For each requirement that the entry takes on, it admits the same students if it's exact, nobody
// new without approval, and always keeps the safety prerequisites and the timing.
spec fn keeps_the_rules(entry: Entry, source: Source, setting: Setting) -> Bool {
  every earlier, stated in source.requirements {
    if stands_for(entry.course, earlier, source) {
      (not entry.is_exact()
          or entries.is_converted(stated.rule, entry.admission.all_lists(), setting))
        and entries.admits_nobody_new(entry.admission.all_lists(), stated.rule, setting)
        and entries.keeps_safety(entry.admission.kept_lists(), stated.rule, setting)
        and entries.keeps_timing(entry.admission.kept_lists(), stated.rule, setting)
    }
  }
}

// The entry has the lists that staff wrote. For each requirement that it takes on, they skip only
// what's waived, and keep the safety prerequisites and the timing.
spec fn keeps_the_approval(
  entry: Entry,
  approval: Approval,
  source: Source,
  setting: Setting,
) -> Bool {
  approval_checks.is_as_written(entry, approval) and every earlier, stated in source.requirements {
    if stands_for(entry.course, earlier, source) {
      approval_checks.skips_only(approval.waived, entry.admission.all_lists(), stated.rule, setting)
        and entries.keeps_safety(entry.admission.kept_lists(), stated.rule, setting)
        and entries.keeps_timing(entry.admission.kept_lists(), stated.rule, setting)
    }
  }
}

spec fn is_sound(entry: Entry, source: Source, setting: Setting) -> Bool {
  opaque

  approval = source.approvals.get(entry.course) else return keeps_the_rules(entry, source, setting)
  keeps_the_approval(entry, approval, source, setting)
}

spec fn is_same_or_flagged(entry: Entry, rewritten: Entry) -> Bool {
  entry.course == rewritten.course
    and entry.origin == rewritten.origin
    and entry.admission == rewritten.admission
    and entry.comparisons == rewritten.comparisons
    and (entry.reasons == rewritten.reasons or entry.reasons == rewritten.reasons + [:circular])
}
