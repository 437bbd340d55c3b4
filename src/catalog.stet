// The new catalog: an entry for each current course, compared with the requirements it came from.
import ./choices { Attempt, Choice, Course }
import ./examples
import ./fit { Limits, fits }
import ./lists { admits, is_lean }
import ./loosen
import ./requirements { Rule, Transfer, meets }
import ./safety
import ./source { Source }

// A requirement that an entry takes the place of.
pub data Original { course: Course, rule: Rule, wording: Text }

// Histories that the entry treats differently from one original.
pub data Comparison {
  original: Original,
  now_refused: List<List<Attempt>>,
  now_admitted: List<List<Attempt>>,
}

// Why an entry needs approval.
pub type Reason =
  | originals_differ
  | too_many_lists(needed: Size, limit: Size)
  | list_too_long(needed: Size, limit: Size)
  | left_out(List<List<Choice>>)
  | closed

// What every entry is rewritten under.
pub data Setting {
  transfers: List<Transfer>,
  current: Set<Course>,
  safety: Set<Course>,
  limits: Limits,
  may_loosen: Bool,
}

pub data Entry {
  course: Course,
  lists: List<List<Choice>>,
  comparisons: List<Comparison>,
  reasons: List<Reason>,
}

pub fn Comparison.is_same(self) -> Bool { @now_refused.is_empty() and @now_admitted.is_empty() }

pub fn Entry.is_exact(self) -> Bool { @comparisons.all(comparison => comparison.is_same()) }

pub fn build(source: Source, limits: Limits = Limits {}, may_loosen: Bool = false) -> List<Entry> {
  transfers = source.transfers()
  setting = Setting {
    transfers,
    current: source.current_courses(),
    safety: safety.with_equivalents(source.safety.keys(), transfers),
    limits,
    may_loosen,
  }

  var entries = List<Entry>()
  for course in setting.current {
    originals = originals_of(course, source, is_stated_later: false)
    if originals.any(original => source.requirements.has(original.course)) {
      entries.push(rewrite(course, originals, setting))
    }
  }

  entries.sort_by(entry => source.names.of(entry.course))
  entries
}

// A course takes on the requirements of every course that it replaced. One that never had any was
// open to everyone, unless the file states its requirement under a later code instead.
fn originals_of(course: Course, source: Source, is_stated_later: Bool) -> List<Original> {
  var originals = List<Original>()
  if source.requirements.get(course) is some(own) {
    originals.push(Original { course, rule: own.rule, wording: own.wording })
  }

  is_stated = is_stated_later or not originals.is_empty()
  predecessors = source.predecessors(course)
  if predecessors.is_empty() and not is_stated {
    return [Original { course, rule: :at_least(0, []), wording: "nothing" }]
  }

  for predecessor in predecessors {
    for original in originals_of(predecessor, source, is_stated) { originals.push_unique(original) }
  }

  originals
}

pub fn rewrite(course: Course, originals: [Original], setting: Setting) -> Entry {
  // An entry that's marked exact admits the same students as each original.
  claim if result.is_exact() {
    every original in originals {
      every history: List<Attempt> {
        admits(result.lists, history) == meets(history, original.rule, setting.transfers)
      }
    }
  }

  claim every original in originals {
    setting.may_loosen or admits_nobody_new(result.lists, original.rule, setting)
  }

  claim every original in originals { keeps_safety(result.lists, original.rule, setting) }
  claim every original in originals { keeps_timing(result.lists, original.rule, setting) }

  // Each example is treated as the entry says.
  claim every comparison in result.comparisons {
    is_truthful(comparison, result.lists, setting.transfers)
  }

  claim fits(result.lists, setting.limits) and is_lean(result.lists)

  converted = originals.map(original => requirements.to_lists(original.rule, setting.transfers))
  required = lists.all_of(converted)
  var reasons = obstacles(converted, required, setting.limits)
  (written, last_resort) = fitted(originals, converted, required, setting)
  if last_resort is some(reason) { reasons.push(reason) }
  comparisons = List.filled_by(originals.size, at => Comparison {
    original: originals[at],
    now_refused: examples.admitted_only_by(converted[at], written),
    now_admitted: examples.admitted_only_by(written, converted[at]),
  })

  Entry { course, lists: written, comparisons, reasons }
}

// Returns lists that fit, and a reason if making them stricter wasn't enough.
fn fitted(
  originals: [Original],
  converted: [List<List<Choice>>],
  required: [List<Choice>],
  setting: Setting,
) -> (List<List<Choice>>, Reason?) {
  proved require are_converted(originals, converted, setting) and is_lean(required)
  proved require every original in originals { admits_nobody_new(required, original.rule, setting) }
  claim fits(result.0, setting.limits) and is_lean(result.0)
  claim every original in originals {
    (setting.may_loosen or admits_nobody_new(result.0, original.rule, setting))
      and keeps_safety(result.0, original.rule, setting)
      and keeps_timing(result.0, original.rule, setting)
  }

  if fit.tightened(required, setting.limits, setting.current) is some(written) {
    prove every original in originals { keeps_safety(written, original.rule, setting) } by {
      stricter_is_safe(written, original.rule, setting)
    }

    return (written, none)
  }

  if setting.may_loosen and loosened(originals, converted, required, setting) is some(written) {
    omitted = required.filter(list => not lists.is_enforced(list, written))
    return (written, :left_out(omitted))
  }

  (lists.nobody(), :closed)
}

fn loosened(
  originals: [Original],
  converted: [List<List<Choice>>],
  required: [List<Choice>],
  setting: Setting,
) -> List<List<Choice>>? {
  proved require are_converted(originals, converted, setting)
  claim if result is some(written) { fits(written, setting.limits) and is_lean(written) }
  claim if result is some(written) {
    every original in originals { keeps_safety(written, original.rule, setting) }
  }

  claim if result is some(written) {
    every original in originals { keeps_timing(written, original.rule, setting) }
  }

  protected = lists.all_of(originals.map(original => {
    safety.to_lists(original.rule, setting.transfers, setting.safety)
  }))

  finished = loosen.finished_courses(converted)
  written = try loosen.leave_out(required, protected, finished, setting.limits, setting.current)
  prove every at in 0..originals.size { keeps_timing(written, originals[at].rule, setting) } by {
    finished_keeps_timing(written, originals[at].rule, converted[at], setting)
  }

  written
}

// What keeps the lists that all the originals require from being an exact entry.
fn obstacles(
  converted: [List<List<Choice>>],
  required: [List<Choice>],
  limits: Limits,
) -> List<Reason> {
  var reasons = List<Reason>()
  if converted.any(part => not required.all(list => lists.is_enforced(list, part))) {
    reasons.push(:originals_differ)
  }

  if limits.max_lists is some(limit) and required.size > limit {
    reasons.push(:too_many_lists(required.size, limit))
  }

  if limits.max_choices is some(limit)
      and required.max_by(list => list.size) is some(longest)
      and longest.size > limit {
    reasons.push(:list_too_long(longest.size, limit))
  }

  reasons
}

spec fn is_truthful(
  comparison: Comparison,
  written: [List<Choice>],
  transfers: [Transfer],
) -> Bool {
  rule = comparison.original.rule
  (every history in comparison.now_refused {
    meets(history, rule, transfers) and not admits(written, history)
  })
    and (every history in comparison.now_admitted {
      admits(written, history) and not meets(history, rule, transfers)
    })
}

// The student is taking the course now and is refused, but finishing it could get them admitted.
spec fn has_to_finish(
  course: Course,
  history: [Attempt],
  rule: Rule,
  transfers: [Transfer],
) -> Bool {
  history.has(Attempt { course, standing: :in_progress })
    and not meets(history, rule, transfers)
    and any later: List<Attempt> {
      meets(later, rule, transfers)
        and every attempt in later { attempt.course == course or history.has(attempt) }
    }
}

spec fn admits_nobody_new(written: [List<Choice>], rule: Rule, setting: Setting) -> Bool {
  every history: List<Attempt> {
    if admits(written, history) { meets(history, rule, setting.transfers) }
  }
}

// Whoever is admitted meets every safety prerequisite.
spec fn keeps_safety(written: [List<Choice>], rule: Rule, setting: Setting) -> Bool {
  every history: List<Attempt> {
    if admits(written, history) {
      safety.meets_safety(history, rule, setting.transfers, setting.safety)
    }
  }
}

// Taking a course alongside never helps to admit a student who had to finish it first.
spec fn keeps_timing(written: [List<Choice>], rule: Rule, setting: Setting) -> Bool {
  every course: Course {
    every history: List<Attempt> {
      if has_to_finish(course, history, rule, setting.transfers) and admits(written, history) {
        not loosen.counts_alongside(course, written)
      }
    }
  }
}

spec fn is_converted(rule: Rule, converted: [List<Choice>], setting: Setting) -> Bool {
  every history: List<Attempt> {
    admits(converted, history) == meets(history, rule, setting.transfers)
  }
}

spec fn are_converted(
  originals: [Original],
  converted: [List<List<Choice>>],
  setting: Setting,
) -> Bool {
  converted.size == originals.size
    and every at in 0..originals.size { is_converted(originals[at].rule, converted[at], setting) }
}

proof fn stricter_is_safe(written: [List<Choice>], rule: Rule, setting: Setting) {
  require admits_nobody_new(written, rule, setting)
  claim keeps_safety(written, rule, setting)

  prove every history: List<Attempt> {
    if admits(written, history) {
      safety.meets_safety(history, rule, setting.transfers, setting.safety)
    }
  } by {
    safety.whole_meets_safety(history, rule, setting.transfers, setting.safety)
  }
}

// If finishing a course would admit a student who's taking it, then some list that they don't
// satisfy has it as a course to be finished.
proof fn finished_keeps_timing(
  written: [List<Choice>],
  rule: Rule,
  converted: [List<Choice>],
  setting: Setting,
) {
  require is_converted(rule, converted, setting)
  require every list in converted {
    every choice in list {
      choice.is_concurrent or not loosen.counts_alongside(choice.course, written)
    }
  }

  claim keeps_timing(written, rule, setting)
}
