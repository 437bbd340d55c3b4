// Checks the lists that staff approved for one course, and makes its entry from them.
part approval_checks_terms

import ./admission { Admission }
import ./choices { Attempt, Choice, Course, best_grade }
import ./entries { Comparison, Entry, Original, Setting, is_converted, keeps_safety, keeps_timing }
import ./examples
import ./fit { Limits, fits }
import ./lists { admits, is_lean, max_in_memory }
import ./loosen
import ./requirements { Rule, meets }
import ./safety
import ./source { Approval }

// Why an approval is refused. A list is given by its position. It takes the whole catalog to find
// the first two and the last.
pub type Fault =
  | retired
  | no_entry
  | waives_safety(Course)
  | too_many_lists(count: Size, limit: Int)
  | list_too_long(list: Size, limit: Int)
  | redundant(narrow: Size, wide: Size)
  | too_large
  | weakens_safety(original: Original, example: List<Attempt>)
  | taken_alongside(original: Original, course: Course)
  | not_waived(original: Original, example: List<Attempt>)
  | only_retired(list: Size)
  | circular

pub data Refusal { approval: Approval, fault: Fault }

// Fails with the first fault that applies.
pub fn entry(approval: Approval, originals: [Original], setting: Setting) -> Entry {
  claim if succeeds {
    is_as_written(result, approval) and result.reasons.is_empty()
  }

  // Unless staff admit a student by hand, only the waived courses can be skipped. Safety and timing
  // hold even for those whom they do.
  claim if succeeds {
    every original in originals {
      skips_only(approval.waived, result.admission.all_lists(), original.rule, setting)
        and keeps_safety(result.admission.kept_lists(), original.rule, setting)
        and keeps_timing(result.admission.kept_lists(), original.rule, setting)
    }
  }

  claim if succeeds {
    fits(result.admission.all_lists(), setting.limits) and is_lean(result.admission.kept_lists())
  }

  claim if succeeds {
    entries.are_right(
      result.comparisons,
      result.admission.kept_lists(),
      originals,
      setting.transfers,
    )
  }

  // It's refused just when a check says so.
  claim if succeeds {
    is_acceptable(approval, originals, setting)
  } else {
    not is_acceptable(approval, originals, setting)
      or (approval.admission is not :closed and not entries.are_manageable(originals, setting))
  }

  if approval.waived.first_where(course => setting.safety.has(course)) is some(course) {
    fail Fault.waives_safety(course)
  }

  comparisons = if approval.admission is :closed {
    compared_with_nobody(originals, setting)
  } else {
    checked_comparisons(approval, originals, setting)
  }

  Entry {
    course: approval.course,
    admission: approval.admission,
    comparisons,
    reasons: [],
    origin: :approved(approval.waived),
  }
}

// A closed course admits nobody new, so its originals needn't be small enough to work out.
fn compared_with_nobody(originals: [Original], setting: Setting) -> List<Comparison> {
  claim entries.are_right(result, lists.nobody(), originals, setting.transfers)

  converted =
    try_converting(originals, setting) else return entries.compared_by_wording(originals, setting)
  entries.compared(originals, converted, lists.nobody())
}

fn checked_comparisons(
  approval: Approval,
  originals: [Original],
  setting: Setting,
) -> List<Comparison> {
  proved require approval.admission is not :closed
  claim if succeeds {
    entries.are_right(result, approval.admission.kept_lists(), originals, setting.transfers)
  }

  claim if succeeds or entries.are_manageable(originals, setting) {
    succeeds == has_acceptable_lists(approval, originals, setting)
  }

  written = approval.admission.course_lists()
  check_limits(approval.admission, setting.limits)
  check_lean(written)
  converted = try_converting(originals, setting) else fail Fault.too_large
  for at, original in originals {
    invariant every it in originals[..at] { keeps_safety(written, it.rule, setting) }

    check_safety(written, original, setting)
  }

  for at, original in originals {
    invariant every it in originals[..at] { keeps_timing(written, it.rule, setting) }

    check_timing(written, original, converted[at])
  }

  if not approval.admission.needs_staff() {
    for at, original in originals {
      invariant every it in originals[..at] {
        skips_only(approval.waived, written, it.rule, setting)
      }

      check_waivers(written, approval.waived, original, converted[at])
    }
  }

  check_current(written, setting.current)
  entries.compared(originals, converted, written)
}

// Returns each original's lists, or none if they're too many to work out.
fn try_converting(originals: [Original], setting: Setting) -> List<List<List<Choice>>>? {
  claim if result is some(converted) {
    entries.are_converted(originals, converted, setting)
  } else {
    not entries.are_manageable(originals, setting)
  }

  originals.map(it => requirements.to_lists(it.rule, setting.transfers)) catch lists.TooLarge(_) {
    return none
  }
}

fn check_limits(admission: Admission, limits: Limits) {
  claim succeeds == fits(admission.all_lists(), limits)

  if limits.max_lists is some(limit) and admission.list_count() > limit {
    fail Fault.too_many_lists(admission.list_count(), limit)
  }

  written = admission.course_lists()
  if limits.max_choices is some(limit) and written.find_where(it => it.size > limit) is some(at) {
    fail Fault.list_too_long(at, limit)
  }
}

fn check_lean(written: [List<Choice>]) {
  claim succeeds == is_lean(written)

  for later, list in written {
    for earlier, other in written[..later] {
      if choices.is_within(other, list) { fail Fault.redundant(earlier, later) }
      if choices.is_within(list, other) { fail Fault.redundant(later, earlier) }
    }
  }
}

fn check_safety(written: [List<Choice>], original: Original, setting: Setting) {
  claim if succeeds or requirements.is_manageable(original.rule, setting.transfers) {
    succeeds == keeps_safety(written, original.rule, setting)
  }

  protected = safety.to_lists(original.rule, setting.transfers, setting.safety) catch _ {
    fail Fault.too_large
  }

  if examples.admitted_only_by(written, protected).first() is some(example) {
    fail Fault.weakens_safety(original, example)
  }
}

// `required` has the original's own lists, here and below.
fn check_timing(written: [List<Choice>], original: Original, required: List<List<Choice>>) {
  proved require is_lean(required) and lists.has_no_repeats(required)
  claim every setting: Setting {
    if is_converted(original.rule, required, setting) {
      succeeds == keeps_timing(written, original.rule, setting)
    }
  }

  if lists.unenforced(required, written).is_empty() { return }
  finished = loosen.finished_courses([required])

  // These are just the courses that some student had to finish.
  prove every setting: Setting {
    if is_converted(original.rule, required, setting) {
      keeps_timing(written, original.rule, setting)
        == every course in finished { not loosen.counts_alongside(course, written) }
    }
  } by {
    entries.timing_by_lists(written, required, finished, original.rule, setting)
  }

  for list in written {
    if list.first_where(it => it.is_concurrent and finished.has(it.course)) is some(choice) {
      fail Fault.taken_alongside(original, choice.course)
    }
  }
}

fn check_waivers(
  written: [List<Choice>],
  waived: [Course],
  original: Original,
  required: [List<Choice>],
) {
  require written.size + waived.size <= max_in_memory
  claim every setting: Setting {
    if is_converted(original.rule, required, setting) {
      succeeds == skips_only(waived, written, original.rule, setting)
    }
  }

  granted = waived.map(course => Attempt { course, standing: :finished(best_grade) })
  remaining = required.filter(list => not choices.is_satisfied(list, granted))
  if examples.admitted_only_by(written, remaining).first() is some(example) {
    fail Fault.not_waived(original, example)
  }
}

fn check_current(written: [List<Choice>], current: Set<Course>) {
  if written.find_where(list => not list.any(it => current.has(it.course))) is some(at) {
    fail Fault.only_retired(at)
  }
}
