// The new catalog: an entry for each current course, compared with the requirements it came from.
import ./choices { Attempt, Choice, Course }
import ./examples
import ./fit { Limits, fits }
import ./lists { admits, is_lean }
import ./requirements { Rule, Transfer, meets }
import ./source { Source }

// A requirement that an entry takes the place of.
pub data Original { course: Course, rule: Rule, wording: Text }

// Histories that the entry treats differently from one original.
pub data Comparison {
  original: Original,
  now_refused: List<List<Attempt>>,
  now_admitted: List<List<Attempt>>,
}

// Why an entry needs approval.
pub type Reason =
  | originals_differ
  | too_many_lists(needed: Size, limit: Size)
  | list_too_long(needed: Size, limit: Size)
  | closed

// What every entry is rewritten under.
pub data Setting { transfers: List<Transfer>, current: Set<Course>, limits: Limits }

pub data Entry {
  course: Course,
  lists: List<List<Choice>>,
  comparisons: List<Comparison>,
  reasons: List<Reason>,
}

pub fn Comparison.is_same(self) -> Bool { @now_refused.is_empty() and @now_admitted.is_empty() }

pub fn Entry.is_exact(self) -> Bool { @comparisons.all(comparison => comparison.is_same()) }

pub fn build(source: Source, limits: Limits = Limits {}) -> List<Entry> {
  setting = Setting { transfers: source.transfers(), current: source.current_courses(), limits }
  var entries = List<Entry>()
  for course in setting.current {
    originals = originals_of(course, source, is_stated_later: false)
    if originals.any(original => source.requirements.has(original.course)) {
      entries.push(rewrite(course, originals, setting))
    }
  }

  entries.sort_by(entry => source.names.of(entry.course))
  entries
}

// A course takes on the requirements of every course that it replaced. One that never had any was
// open to everyone, unless the file states its requirement under a later code instead.
fn originals_of(course: Course, source: Source, is_stated_later: Bool) -> List<Original> {
  var originals = List<Original>()
  if source.requirements.get(course) is some(own) {
    originals.push(Original { course, rule: own.rule, wording: own.wording })
  }

  is_stated = is_stated_later or not originals.is_empty()
  predecessors = source.predecessors(course)
  if predecessors.is_empty() and not is_stated {
    return [Original { course, rule: :at_least(0, []), wording: "nothing" }]
  }

  for predecessor in predecessors {
    for original in originals_of(predecessor, source, is_stated) { originals.push_unique(original) }
  }

  originals
}

pub fn rewrite(course: Course, originals: [Original], setting: Setting) -> Entry {
  // An entry that's marked exact admits the same students as each original.
  claim if result.is_exact() {
    every original in originals {
      every history: List<Attempt> {
        admits(result.lists, history) == meets(history, original.rule, setting.transfers)
      }
    }
  }

  // It admits nobody whom an original refused.
  claim every original in originals {
    every history: List<Attempt> {
      if admits(result.lists, history) { meets(history, original.rule, setting.transfers) }
    }
  }

  // Each example is treated as the entry says.
  claim every comparison in result.comparisons {
    is_truthful(comparison, result.lists, setting.transfers)
  }

  claim fits(result.lists, setting.limits) and is_lean(result.lists)

  converted = originals.map(original => requirements.to_lists(original.rule, setting.transfers))
  required = lists.all_of(converted)
  var reasons = obstacles(converted, required, setting.limits)
  written = fit.tightened(required, setting.limits, setting.current) else {
    reasons.push(:closed)
    lists.nobody()
  }

  comparisons = List.filled_by(originals.size, at => Comparison {
    original: originals[at],
    now_refused: examples.admitted_only_by(converted[at], written),
    now_admitted: examples.admitted_only_by(written, converted[at]),
  })

  Entry { course, lists: written, comparisons, reasons }
}

// What keeps the lists that all the originals require from being an exact entry.
fn obstacles(
  converted: [List<List<Choice>>],
  required: [List<Choice>],
  limits: Limits,
) -> List<Reason> {
  var reasons = List<Reason>()
  if converted.any(part => not required.all(list => lists.is_enforced(list, part))) {
    reasons.push(:originals_differ)
  }

  if limits.max_lists is some(limit) and required.size > limit {
    reasons.push(:too_many_lists(required.size, limit))
  }

  if limits.max_choices is some(limit)
      and required.max_by(list => list.size) is some(longest)
      and longest.size > limit {
    reasons.push(:list_too_long(longest.size, limit))
  }

  reasons
}

spec fn is_truthful(
  comparison: Comparison,
  written: [List<Choice>],
  transfers: [Transfer],
) -> Bool {
  rule = comparison.original.rule
  (every history in comparison.now_refused {
    meets(history, rule, transfers) and not admits(written, history)
  })
    and (every history in comparison.now_admitted {
      admits(written, history) and not meets(history, rule, transfers)
    })
}
