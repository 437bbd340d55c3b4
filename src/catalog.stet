// The new catalog: an entry for each current course that has a requirement.
part lineage

import ./choices { Course }
import ./deadlocks
import ./entries { Entry, Original, Setting }
import ./fit { Limits }
import ./safety
import ./source { Source }

pub fn build(source: Source, limits: Limits = Limits {}, may_loosen: Bool = false) -> List<Entry> {
  spec given = Setting {
    transfers: source.transfers(),
    current: source.current_courses(),
    safety: safety.with_equivalents(source.safety.keys(), source.transfers()),
    limits,
    may_loosen,
  }

  // A current course has one entry if it or a course that it replaced has a requirement.
  claim every course: Course {
    result.count(entry => entry.course == course) == if needs_entry(course, source) { 1 } else { 0 }
  }

  // The spec's three rules hold for each of those requirements.
  claim every entry in result { keeps_the_rules(entry, source, given) }

  // So do the other claims on `rewrite`, though an entry may also be flagged as circular.
  claim every entry in result {
    is_same_or_flagged(
      entry,
      entries.rewrite(entry.course, originals_of(entry.course, source, false), given),
    )
  }

  transfers = source.transfers()
  setting = Setting {
    transfers,
    current: source.current_courses(),
    safety: safety.with_equivalents(source.safety.keys(), transfers),
    limits,
    may_loosen,
  }

  var catalog = List<Entry>()
  for course in setting.current {
    invariant every it: Course {
      catalog.count(entry => entry.course == it)
        == if needs_entry(it, source) and not _rest.has(it) { 1 } else { 0 }
    }

    if entry_for(course, source, setting) is some(entry) { catalog.push(entry) }
  }

  flag_circular(edit catalog, setting.current)
  catalog.sort_by(entry => source.names.of(entry.course))
  catalog
}

fn entry_for(course: Course, source: Source, setting: Setting) -> Entry? {
  claim (result is not none) == has_requirement(course, source)
  claim if result is some(entry) {
    entry.course == course
      and keeps_the_rules(entry, source, setting)
      and entry == entries.rewrite(course, originals_of(course, source, false), setting)
  }

  originals = originals_of(course, source, is_stated_later: false)
  prove every earlier, stated in source.requirements {
    if stands_for(course, earlier, source) {
      originals.has(Original { course: earlier, rule: stated.rule, wording: stated.wording })
    }
  }

  if not originals.any(original => source.requirements.has(original.course)) { return none }
  entries.rewrite(course, originals, setting)
}

fn flag_circular(edit catalog: List<Entry>, current: Set<Course>) {
  claim catalog.size == old catalog.size
  claim every at, entry in catalog { is_same_or_flagged(entry, (old catalog)[at]) }
  claim every it: Course {
    catalog.count(entry => entry.course == it) == (old catalog).count(entry => entry.course == it)
  }

  circular = deadlocks.circular_courses(catalog, current)
  for edit entry in catalog {
    if circular.has(entry.course) { entry.reasons.push(:circular) }
  }
}

// A course takes on the requirements of every course that it replaced. One that never had any was
// open to everyone, unless the file states its requirement under a later code instead.
fn originals_of(course: Course, source: Source, is_stated_later: Bool) -> List<Original> {
  claim every original: Original {
    result.has(original)
      == (is_stated_for(course, original, source)
        or (not is_stated_later and is_open_half_of(course, original, source)))
  }

  proof one_change_back(course, source, false)
  if not source.requirements.has(course) {
    proof one_change_back(course, source, true)
  }

  var originals = List<Original>()
  if source.requirements.get(course) is some(own) {
    originals.push(Original { course, rule: own.rule, wording: own.wording })
  }

  is_stated = is_stated_later or not originals.is_empty()
  predecessors = source.predecessors(course)
  if predecessors.is_empty() and not is_stated {
    return [Original { course, rule: :at_least(0, []), wording: "nothing" }]
  }

  prove predecessors.is_empty() or source.replaces(course, predecessors[0])
  spec own = originals
  for at, predecessor in predecessors {
    invariant every original: Original {
      originals.has(original)
        == (own.has(original) or any earlier in predecessors[..at] {
          is_stated_for(earlier, original, source)
            or (not is_stated and is_open_half_of(earlier, original, source))
        })
    }

    add_missing(edit originals, originals_of(predecessor, source, is_stated))
  }

  originals
}

fn add_missing(edit originals: List<Original>, more: [Original]) {
  claim every it: Original {
    originals.has(it) == ((old originals).has(it) or more.has(it))
  }

  for original in more { originals.push_unique(original) }
}
