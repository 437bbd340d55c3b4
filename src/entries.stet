// Rewrites one course's requirements, and compares the result with each of them.
part entries_terms, entries_lemmas

import ./admission { Admission }
import ./choices { Attempt, Choice, Course }
import ./examples
import ./fit { Limits, fits }
import ./lists { admits, is_lean, max_in_memory }
import ./loosen
import ./merge
import ./requirements { Rule, Transfer, meets }
import ./safety
import ./ways_in { WaysIn }

// A requirement that an entry takes the place of.
pub data Original { course: Course, rule: Rule, wording: Text }

// Histories that the entry treats differently from one original. If it's held for staff, they're of
// students who have its approval.
pub data Comparison {
  original: Original,
  now_refused: List<List<Attempt>>,
  now_admitted: List<List<Attempt>>,
}

// Why an entry needs approval.
pub type Reason =
  | originals_differ
  | too_many_lists(needed: Size, limit: Size)
  | list_too_long(needed: Size, limit: Size)
  | left_out(List<List<Choice>>)
  | closed
  | too_large
  | circular

// What every entry is rewritten under.
pub data Setting {
  transfers: List<Transfer>,
  current: Set<Course>,
  safety: Set<Course>,
  limits: Limits,
  may_loosen: Bool,
}

// Where an entry's lists came from: the originals, or an `approve` statement.
pub type Origin = rewritten | approved(waived: List<Course>)

pub table Status | label: Str {
  exact          | "exact"
  approved       | "approved"
  needs_approval | "needs approval"
}

pub data Entry {
  course: Course,
  admission: Admission,
  comparisons: List<Comparison>,
  reasons: List<Reason>,
  origin: Origin = :rewritten,
}

pub fn Comparison.is_same(self) -> Bool { @now_refused.is_empty() and @now_admitted.is_empty() }

pub fn Entry.is_exact(self) -> Bool {
  @origin is :rewritten and @reasons.is_empty() and @comparisons.all(it => it.is_same())
}

pub fn Entry.status(self) -> Status {
  if @origin is :approved(_) { :approved } else if @is_exact() { :exact } else { :needs_approval }
}

pub fn rewrite(course: Course, originals: [Original], setting: Setting) -> Entry {
  claim result.course == course and result.origin is :rewritten

  // An entry that's marked exact admits the same students as each original.
  claim if result.is_exact() {
    every original in originals {
      every history: List<Attempt> {
        admits(result.admission.all_lists(), history)
          == meets(history, original.rule, setting.transfers)
      }
    }
  }

  // Without staff approval, it admits nobody whom an original refused, whatever the options.
  claim every original in originals {
    admits_nobody_new(result.admission.all_lists(), original.rule, setting)
  }

  // It's held just when it leaves lists out, and its approval doesn't stand in for the kept lists.
  claim result.is_loosened() == (result.admission is :held(_))
  claim every original in originals {
    keeps_safety(result.admission.kept_lists(), original.rule, setting)
  }

  claim every original in originals {
    keeps_timing(result.admission.kept_lists(), original.rule, setting)
  }

  // Each example is treated as the entry says.
  claim every comparison in result.comparisons {
    is_truthful(comparison, result.admission.kept_lists(), setting.transfers)
  }

  // If anyone is newly refused or newly admitted, the original in question has an example of it.
  claim compares_each(result, originals, setting.transfers)

  claim fits(result.admission.all_lists(), setting.limits)
    and is_lean(result.admission.kept_lists())

  // An entry is exact whenever it can be, and otherwise gives reasons that are true.
  claim if are_manageable(originals, setting) and can_be_exact(originals, setting) {
    result.is_exact()
  }

  claim result.is_exact() == result.reasons.is_empty()
  claim every reason in result.reasons {
    is_justified(reason, course, result.admission.kept_lists(), originals, setting)
  }

  // Only its size makes it ask for more or less than the originals do together.
  claim if result.reasons.all(reason => reason is :originals_differ) {
    asks_for_all(result.admission.all_lists(), originals, setting)
  }

  // These two reasons close a course to new students, and nothing else does.
  claim if result.reasons.any(reason => reason is :closed | :too_large) {
    result.admission is :closed
  } else {
    result.admission is not :closed
      and stays_open(result.admission.kept_lists(), originals, setting)
      and keeps_a_way_in(course, result.admission.kept_lists(), originals, setting)
  }

  rewrite_in_full(course, originals, setting) catch lists.TooLarge(_) {
    left_to_staff(course, originals, setting)
  }
}

// The entry for a requirement that's too large to work out.
fn left_to_staff(course: Course, originals: [Original], setting: Setting) -> Entry {
  claim result.admission is :closed and result.reasons == [:too_large]
  claim compares_each(result, originals, setting.transfers)
  claim every comparison in result.comparisons {
    is_truthful(comparison, lists.nobody(), setting.transfers)
  }

  comparisons = compared_by_wording(originals, setting)
  Entry { course, admission: :closed, comparisons, reasons: [:too_large] }
}

// Compares a closed course with each original, without making the original's lists.
pub fn compared_by_wording(originals: [Original], setting: Setting) -> List<Comparison> {
  claim are_right(result, lists.nobody(), originals, setting.transfers)

  originals.map(original => {
    history = examples.one_way_in(original.rule) else panic("a count is never above its parts")
    proof examples.first_parts_are_enough(history, original.rule, setting.transfers)
    example =
      examples.just_enough(history, it => requirements.is_met(original.rule, it, setting.transfers))
    Comparison { original, now_refused: [example], now_admitted: [] }
  })
}

// `converted` has each original's own lists.
pub fn compared(
  originals: [Original],
  converted: [List<List<Choice>>],
  kept: [List<Choice>],
) -> List<Comparison> {
  List.filled_by(originals.size, at => Comparison {
    original: originals[at],
    now_refused: examples.admitted_only_by(converted[at], kept),
    now_admitted: examples.admitted_only_by(kept, converted[at]),
  })
}

inline fn rewrite_in_full(course: Course, originals: [Original], setting: Setting) -> Entry {
  claim if are_manageable(originals, setting) { succeeds }
  claim if succeeds and can_be_exact(originals, setting) { result.is_exact() }

  converted = originals.map(original => requirements.to_lists(original.rule, setting.transfers))
  required = lists.all_of(converted)

  // These lists are the entry in full, before any limit.
  prove asks_for_all(required, originals, setting)
  var reasons = obstacles(converted, required, setting.limits)
  proof required_is_best(originals, converted, required, setting)
  (admission, last_resort) = fitted(course, originals, converted, required, setting)
  kept = admission.compared_lists()

  // The obstacles are facts about the originals, so they're true whatever lists are written.
  prove every reason in reasons { is_justified(reason, course, kept, originals, setting) }
  if last_resort is some(reason) { reasons.push(reason) }
  comparisons = compared(originals, converted, kept)

  // If any lists could be exact, these are, since they fit and so were left alone.
  prove if can_be_exact(originals, setting) {
    kept == required and reasons.is_empty() and comparisons.all(it => it.is_same())
  }

  Entry { course, admission, comparisons, reasons }
}

// Returns an admission that fits, and a reason if making the lists stricter wasn't enough.
fn fitted(
  course: Course,
  originals: [Original],
  converted: [List<List<Choice>>],
  required: [List<Choice>],
  setting: Setting,
) -> (Admission, Reason?) {
  proved require are_converted(originals, converted, setting) and is_lean(required)
  proved require asks_for_all(required, originals, setting)
  claim if succeeds {
    fits(result.0.all_lists(), setting.limits) and is_lean(result.0.kept_lists())
  }

  claim if succeeds {
    match result.0 {
      :automatic(_) => result.1 is none
      :held(_) => result.1 is some(:left_out(_))
      :closed => result.1 is some(:closed)
    }
  }

  claim if succeeds {
    every original in originals {
      admits_nobody_new(result.0.all_lists(), original.rule, setting)
        and keeps_safety(result.0.kept_lists(), original.rule, setting)
        and keeps_timing(result.0.kept_lists(), original.rule, setting)
    }
  }

  claim if are_manageable(originals, setting) { succeeds }
  claim if fits(required, setting.limits) {
    succeeds and result.0 is :automatic(written) and written == required
  }

  claim if succeeds and result.1 is some(reason) {
    is_justified(reason, course, result.0.kept_lists(), originals, setting)
  }

  claim if succeeds {
    result.0 is :closed
      or (stays_open(result.0.kept_lists(), originals, setting)
        and keeps_a_way_in(course, result.0.kept_lists(), originals, setting))
  }

  ways = ways_in.to(course, required, setting.current)
  proof ways_are_right(course, originals, required, setting)
  if fit.tightened(required, setting.limits, ways) is some(written) {
    proof ways_in.offers_are_enough(written, ways)
    prove every original in originals { keeps_safety(written, original.rule, setting) } by {
      stricter_is_safe(written, original.rule, setting)
    }

    return (:automatic(written), none)
  }

  proof short_histories_are_refused(required, setting.limits.max_lists else 0, ways)
  if setting.may_loosen
      and loosened(course, originals, converted, required, setting) is some(written) {
    // Students have to wait until staff have checked what was left out.
    omitted = lists.unenforced(required, written)
    return (:held(written), :left_out(omitted))
  }

  (:closed, :closed)
}

fn loosened(
  course: Course,
  originals: [Original],
  converted: [List<List<Choice>>],
  required: [List<Choice>],
  setting: Setting,
) -> List<List<Choice>>? {
  proved require are_converted(originals, converted, setting)
  proved require setting.limits.max_lists is not none
  proved require asks_for_all(required, originals, setting)
  claim if succeeds and result is some(written) {
    fits(written, setting.limits) and fit.has_room(written, setting.limits) and is_lean(written)
  }

  claim if succeeds and result is some(written) {
    every original in originals { keeps_safety(written, original.rule, setting) }
  }

  claim if succeeds and result is some(written) {
    every original in originals { keeps_timing(written, original.rule, setting) }
  }

  claim if are_manageable(originals, setting) { succeeds }
  claim if succeeds {
    if result is some(written) {
      stays_open(written, originals, setting)
        and keeps_a_way_in(course, written, originals, setting)
    } else {
      cannot_loosen(course, originals, setting)
    }
  }

  protected = lists.all_of(originals.map(original => {
    safety.to_lists(original.rule, setting.transfers, setting.safety)
  }))

  finished = loosen.finished_courses(converted)
  ways = ways_in.to(course, required, setting.current).having_to_finish(finished)
  proof ways_are_right(course, originals, required, setting)
  proof short_histories_are_refused(protected, (setting.limits.max_lists else 0) - 1, ways)
  proof finishing_is_needed(course, originals, converted, setting)
  written = try loosen.leave_out(required, protected, finished, setting.limits, ways)
  proof ways_in.offers_are_enough(written, ways)

  // If finishing a course would admit a student who's taking it, then a list that they don't
  // satisfy has it as a course to be finished. So it's in `finished`, and can't be taken alongside.
  prove every original in originals { keeps_timing(written, original.rule, setting) }
  written
}

// What keeps the lists that all the originals require from being an exact entry.
fn obstacles(
  converted: [List<List<Choice>>],
  required: [List<Choice>],
  limits: Limits,
) -> List<Reason> {
  claim result.is_empty() == (fits(required, limits) and all_agree(converted, required))
  claim fits(required, limits) or result.any(reason => reason is not :originals_differ)
  claim every reason in result {
    match reason {
      :originals_differ => not all_agree(converted, required)
      :too_many_lists(needed, limit) => limits.max_lists is some(most)
        and most == limit
        and needed > limit
        and needed == required.size
      :list_too_long(needed, limit) => limits.max_choices is some(most)
        and most == limit
        and needed > limit
        and required.any(list => list.size == needed)
      else => false
    }
  }

  var reasons = List<Reason>()
  if converted.any(part => not lists.unenforced(required, part).is_empty()) {
    reasons.push(:originals_differ)
  }

  if limits.max_lists is some(limit) and required.size > limit {
    reasons.push(:too_many_lists(required.size, limit))
  }

  if limits.max_choices is some(limit)
      and required.max_by(list => list.size) is some(longest)
      and longest.size > limit {
    reasons.push(:list_too_long(longest.size, limit))
  }

  reasons
}
