// Rewrites one course's requirements, and compares the result with each of them.
part promises

import ./choices { Attempt, Choice, Course }
import ./examples
import ./fit { Limits, fits }
import ./lists { admits, is_lean }
import ./loosen
import ./requirements { Rule, Transfer, meets }
import ./safety

// A requirement that an entry takes the place of.
pub data Original { course: Course, rule: Rule, wording: Text }

// Histories that the entry treats differently from one original.
pub data Comparison {
  original: Original,
  now_refused: List<List<Attempt>>,
  now_admitted: List<List<Attempt>>,
}

// Why an entry needs approval.
pub type Reason =
  | originals_differ
  | too_many_lists(needed: Size, limit: Size)
  | list_too_long(needed: Size, limit: Size)
  | left_out(List<List<Choice>>)
  | closed
  | too_large
  | circular

// What every entry is rewritten under.
pub data Setting {
  transfers: List<Transfer>,
  current: Set<Course>,
  safety: Set<Course>,
  limits: Limits,
  may_loosen: Bool,
}

pub data Entry {
  course: Course,
  lists: List<List<Choice>>,
  comparisons: List<Comparison>,
  reasons: List<Reason>,
}

pub fn Comparison.is_same(self) -> Bool { @now_refused.is_empty() and @now_admitted.is_empty() }

pub fn Entry.is_exact(self) -> Bool {
  @reasons.is_empty() and @comparisons.all(comparison => comparison.is_same())
}

pub fn rewrite(course: Course, originals: [Original], setting: Setting) -> Entry {
  // An entry that's marked exact admits the same students as each original.
  claim if result.is_exact() {
    every original in originals {
      every history: List<Attempt> {
        admits(result.lists, history) == meets(history, original.rule, setting.transfers)
      }
    }
  }

  claim every original in originals {
    setting.may_loosen or admits_nobody_new(result.lists, original.rule, setting)
  }

  claim every original in originals { keeps_safety(result.lists, original.rule, setting) }
  claim every original in originals { keeps_timing(result.lists, original.rule, setting) }

  // Each example is treated as the entry says.
  claim every comparison in result.comparisons {
    is_truthful(comparison, result.lists, setting.transfers)
  }

  // If anyone is newly refused or newly admitted, the original in question has an example of it.
  claim compares_each(result, originals, setting.transfers)

  claim fits(result.lists, setting.limits) and is_lean(result.lists)

  rewrite_in_full(course, originals, setting) catch lists.TooLarge(_) {
    left_to_staff(course, originals, setting)
  }
}

// The entry for a requirement that's too large to work out.
fn left_to_staff(course: Course, originals: [Original], setting: Setting) -> Entry {
  claim result.lists == lists.nobody() and not result.is_exact()
  claim compares_each(result, originals, setting.transfers)
  claim every comparison in result.comparisons {
    is_truthful(comparison, result.lists, setting.transfers)
  }

  comparisons = originals.map(original => {
    history = examples.one_way_in(original.rule) else panic("a count is never above its parts")
    proof examples.first_parts_are_enough(history, original.rule, setting.transfers)
    Comparison { original, now_refused: [history], now_admitted: [] }
  })

  Entry { course, lists: lists.nobody(), comparisons, reasons: [:too_large] }
}

inline fn rewrite_in_full(course: Course, originals: [Original], setting: Setting) -> Entry {
  converted = originals.map(original => requirements.to_lists(original.rule, setting.transfers))
  required = lists.all_of(converted)
  var reasons = obstacles(converted, required, setting.limits)
  (written, last_resort) = fitted(originals, converted, required, setting)
  if last_resort is some(reason) { reasons.push(reason) }
  comparisons = List.filled_by(originals.size, at => Comparison {
    original: originals[at],
    now_refused: examples.admitted_only_by(converted[at], written),
    now_admitted: examples.admitted_only_by(written, converted[at]),
  })

  Entry { course, lists: written, comparisons, reasons }
}

// Returns lists that fit, and a reason if making them stricter wasn't enough.
fn fitted(
  originals: [Original],
  converted: [List<List<Choice>>],
  required: [List<Choice>],
  setting: Setting,
) -> (List<List<Choice>>, Reason?) {
  proved require are_converted(originals, converted, setting) and is_lean(required)
  proved require every original in originals { admits_nobody_new(required, original.rule, setting) }
  claim if succeeds { fits(result.0, setting.limits) and is_lean(result.0) }
  claim if succeeds {
    every original in originals {
      (setting.may_loosen or admits_nobody_new(result.0, original.rule, setting))
        and keeps_safety(result.0, original.rule, setting)
        and keeps_timing(result.0, original.rule, setting)
    }
  }

  if fit.tightened(required, setting.limits, setting.current) is some(written) {
    prove every original in originals { keeps_safety(written, original.rule, setting) } by {
      stricter_is_safe(written, original.rule, setting)
    }

    return (written, none)
  }

  if setting.may_loosen and loosened(originals, converted, required, setting) is some(written) {
    omitted = required.filter(list => not lists.is_enforced(list, written))
    return (written, :left_out(omitted))
  }

  (lists.nobody(), :closed)
}

fn loosened(
  originals: [Original],
  converted: [List<List<Choice>>],
  required: [List<Choice>],
  setting: Setting,
) -> List<List<Choice>>? {
  proved require are_converted(originals, converted, setting)
  claim if succeeds and result is some(written) {
    fits(written, setting.limits) and is_lean(written)
  }

  claim if succeeds and result is some(written) {
    every original in originals { keeps_safety(written, original.rule, setting) }
  }

  claim if succeeds and result is some(written) {
    every original in originals { keeps_timing(written, original.rule, setting) }
  }

  protected = lists.all_of(originals.map(original => {
    safety.to_lists(original.rule, setting.transfers, setting.safety)
  }))

  finished = loosen.finished_courses(converted)
  written = try loosen.leave_out(required, protected, finished, setting.limits, setting.current)

  // If finishing a course would admit a student who's taking it, then a list that they don't
  // satisfy has it as a course to be finished. So it's in `finished`, and can't be taken alongside.
  prove every original in originals { keeps_timing(written, original.rule, setting) }
  written
}

// What keeps the lists that all the originals require from being an exact entry.
fn obstacles(
  converted: [List<List<Choice>>],
  required: [List<Choice>],
  limits: Limits,
) -> List<Reason> {
  var reasons = List<Reason>()
  if converted.any(part => not required.all(list => lists.is_enforced(list, part))) {
    reasons.push(:originals_differ)
  }

  if limits.max_lists is some(limit) and required.size > limit {
    reasons.push(:too_many_lists(required.size, limit))
  }

  if limits.max_choices is some(limit)
      and required.max_by(list => list.size) is some(longest)
      and longest.size > limit {
    reasons.push(:list_too_long(longest.size, limit))
  }

  reasons
}
