// The new catalog: an entry for each current course, compared with the requirements it came from.
import ./choices { Attempt, Choice, Course }
import ./examples
import ./lists { admits, is_lean }
import ./requirements { Rule, Transfer, meets }
import ./source { Source }

// A requirement that an entry takes the place of.
pub data Original { course: Course, rule: Rule, wording: Text }

// Histories that the entry treats differently from one original.
pub data Comparison {
  original: Original,
  now_refused: List<List<Attempt>>,
  now_admitted: List<List<Attempt>>,
}

// Why an entry needs approval.
pub table Reason   | explanation: Str {
  originals_differ | "It takes on several requirements that differ, and asks for all of them."
}

pub data Entry {
  course: Course,
  lists: List<List<Choice>>,
  comparisons: List<Comparison>,
  reasons: List<Reason>,
}

pub fn Comparison.is_same(self) -> Bool { @now_refused.is_empty() and @now_admitted.is_empty() }

pub fn Entry.is_exact(self) -> Bool { @comparisons.all(comparison => comparison.is_same()) }

pub fn build(source: Source) -> List<Entry> {
  transfers = source.transfers()
  var entries = List<Entry>()
  for course in source.current_courses() {
    originals = originals_of(course, source, is_stated_later: false)
    if originals.any(original => source.requirements.has(original.course)) {
      entries.push(rewrite(course, originals, transfers))
    }
  }

  entries.sort_by(entry => source.names.of(entry.course))
  entries
}

// A course takes on the requirements of every course that it replaced. One that never had any was
// open to everyone, unless the file states its requirement under a later code instead.
fn originals_of(course: Course, source: Source, is_stated_later: Bool) -> List<Original> {
  var originals = List<Original>()
  if source.requirements.get(course) is some(own) {
    originals.push(Original { course, rule: own.rule, wording: own.wording })
  }

  is_stated = is_stated_later or not originals.is_empty()
  predecessors = source.predecessors(course)
  if predecessors.is_empty() and not is_stated {
    return [Original { course, rule: :at_least(0, []), wording: "nothing" }]
  }

  for predecessor in predecessors {
    for original in originals_of(predecessor, source, is_stated) { originals.push_unique(original) }
  }

  originals
}

pub fn rewrite(course: Course, originals: [Original], transfers: [Transfer]) -> Entry {
  // An entry that's marked exact admits the same students as each original.
  claim if result.is_exact() {
    every original in originals {
      every history: List<Attempt> {
        admits(result.lists, history) == meets(history, original.rule, transfers)
      }
    }
  }

  // Each example is treated as the entry says.
  claim every comparison in result.comparisons { is_truthful(comparison, result.lists, transfers) }
  claim is_lean(result.lists)

  converted = originals.map(original => requirements.to_lists(original.rule, transfers))
  var required = lists.everyone()
  for part in converted { required = lists.both(required, part) }
  comparisons = List.filled_by(originals.size, at => Comparison {
    original: originals[at],
    now_refused: examples.admitted_only_by(converted[at], required),
    now_admitted: examples.admitted_only_by(required, converted[at]),
  })

  var reasons = List<Reason>()
  if converted.any(part => not required.all(list => lists.is_enforced(list, part))) {
    reasons.push(:originals_differ)
  }

  Entry { course, lists: required, comparisons, reasons }
}

spec fn is_truthful(
  comparison: Comparison,
  written: [List<Choice>],
  transfers: [Transfer],
) -> Bool {
  rule = comparison.original.rule
  (every history in comparison.now_refused {
    meets(history, rule, transfers) and not admits(written, history)
  })
    and (every history in comparison.now_admitted {
      admits(written, history) and not meets(history, rule, transfers)
    })
}
