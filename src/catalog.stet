// The new catalog: an entry for each current course that has a requirement.
part lineage

import ./approved { Refusal }
import ./choices { Course }
import ./deadlocks
import ./entries { Entry, Original, Setting }
import ./fit { Limits }
import ./safety
import ./source { Approval, Source }

pub data Refused { refusals: List<Refusal> }

// Fails with the first fault of each approval that has one, or if any couldn't be read.
pub fn build(source: Source, limits: Limits = Limits {}, may_loosen: Bool = false) -> List<Entry> {
  spec given = Setting {
    transfers: source.transfers(),
    current: source.current_courses(),
    safety: safety.with_equivalents(source.safety.keys(), source.transfers()),
    limits,
    may_loosen,
  }

  claim if source.approvals.is_empty() and source.unread_approvals.is_empty() { succeeds }

  // A current course has one entry if it or a course that it replaced has a requirement.
  claim if succeeds {
    every course: Course {
      result.count(it => it.course == course) == if needs_entry(course, source) { 1 } else { 0 }
    }
  }

  // The spec's three rules hold for each of those requirements, or else the rules for approvals.
  claim if succeeds {
    every entry in result { is_sound(entry, source, given) }
  }

  // So do the other claims on `rewrite`, though an entry may also be flagged as circular.
  claim if succeeds {
    every entry in result {
      source.approvals.has(entry.course)
        or is_same_or_flagged(
          entry,
          entries.rewrite(entry.course, originals_of(entry.course, source), given),
        )
    }
  }

  // No approval is ignored.
  claim if succeeds {
    source.unread_approvals.is_empty()
      and every course, _ in source.approvals { needs_entry(course, source) }
  }

  setting = setting_for(source, limits, may_loosen)
  var refusals = List<Refusal>()
  var catalog = all_entries(source, setting, edit refusals)
  spec unflagged = catalog
  flag_circular(edit catalog, setting.current)
  refusals.append(misplaced_approvals(catalog, source, setting.current))
  if not refusals.is_empty() or not source.unread_approvals.is_empty() { fail Refused { refusals } }
  prove every at, entry in catalog { is_sound(entry, source, setting) } by {
    flagging_is_harmless(entry, unflagged[at], source, setting)
  }

  catalog.sort_by(entry => source.names.of(entry.course))
  catalog
}

pub fn setting_for(
  source: Source,
  limits: Limits = Limits {},
  may_loosen: Bool = false,
) -> Setting {
  transfers = source.transfers()
  Setting {
    transfers,
    current: source.current_courses(),
    safety: safety.with_equivalents(source.safety.keys(), transfers),
    limits,
    may_loosen,
  }
}

fn all_entries(source: Source, setting: Setting, edit refusals: List<Refusal>) -> List<Entry> {
  proved require every course: Course { setting.current.has(course) == source.is_current(course) }
  claim every course: Course {
    result.count(it => it.course == course) == if needs_entry(course, source) { 1 } else { 0 }
  }

  claim if source.approvals.is_empty() { refusals.size == old refusals.size }
  claim every entry in result { is_sound(entry, source, setting) or not refusals.is_empty() }
  claim every entry in result {
    source.approvals.has(entry.course)
      or entry == entries.rewrite(entry.course, originals_of(entry.course, source), setting)
  }

  var catalog = List<Entry>()
  for course in setting.current {
    // The courses so far have their entries, and no other does.
    invariant every it: Course {
      catalog.count(entry => entry.course == it)
        == if needs_entry(it, source) and not _rest.has(it) { 1 } else { 0 }
    }

    if entry_for(course, source, setting, edit refusals) is some(entry) { catalog.push(entry) }
  }

  catalog
}

fn entry_for(
  course: Course,
  source: Source,
  setting: Setting,
  edit refusals: List<Refusal>,
) -> Entry? {
  claim (result is not none) == has_requirement(course, source)
  claim refusals.size >= old refusals.size
  claim source.approvals.has(course) or refusals.size == old refusals.size
  claim if result is some(entry) {
    entry.course == course
      and (is_sound(entry, source, setting) or not refusals.is_empty())
      and (source.approvals.has(course)
        or entry == entries.rewrite(course, originals_of(course, source), setting))
  }

  originals = originals_of(course, source)
  prove every earlier, stated in source.requirements {
    if stands_for(course, earlier, source) {
      originals.has(Original { course: earlier, rule: stated.rule, wording: stated.wording })
    }
  }

  if not originals.any(original => source.requirements.has(original.course)) { return none }
  approval = source.approvals.get(course) else return entries.rewrite(course, originals, setting)
  approved.entry(approval, originals, setting) catch fault {
    refusals.push(Refusal { approval, fault })

    // This is never written. It's only for finding loops through other approvals.
    Entry { course, admission: approval.admission, comparisons: [], reasons: [] }
  }
}

// Refuses the approvals that have no entry, or a circular one.
fn misplaced_approvals(catalog: [Entry], source: Source, current: Set<Course>) -> List<Refusal> {
  claim if source.approvals.is_empty() { result.is_empty() }
  claim if result.is_empty() {
    every course, _ in source.approvals { catalog.any(entry => entry.course == course) }
  }

  claim if result.is_empty() {
    every entry in catalog {
      if source.approvals.has(entry.course) and entry.origin is :approved(_) {
        not entry.reasons.has(:circular)
      }
    }
  }

  listed = Set.of(catalog.map(entry => entry.course))
  flagged = catalog.filter(entry => entry.status() == :approved and entry.reasons.has(:circular))
  circular = Set.of(flagged.map(entry => entry.course))
  source.approvals.filter_map((course, approval) => {
    if not current.has(course) { return Refusal { approval, fault: :retired } }
    if not listed.has(course) { return Refusal { approval, fault: :no_entry } }
    if circular.has(course) { Refusal { approval, fault: :circular } } else { none }
  })
}

fn flag_circular(edit catalog: List<Entry>, current: Set<Course>) {
  claim catalog.size == old catalog.size
  claim every at, entry in catalog { is_same_or_flagged(entry, (old catalog)[at]) }
  claim every it: Course {
    catalog.count(entry => entry.course == it) == (old catalog).count(entry => entry.course == it)
  }

  circular = deadlocks.circular_courses(catalog, current)
  for edit entry in catalog {
    if circular.has(entry.course) { entry.reasons.push(:circular) }
  }
}

// A course takes on the requirements of every course that it replaced. One that never had any was
// open to everyone, unless the file states its requirement under a later code instead.
fn originals_of(course: Course, source: Source) -> List<Original> {
  claim every original: Original {
    result.has(original)
      == (is_stated_for(course, original, source) or is_open_half_of(course, original, source))
  }

  replaced = ancestry([course], source, avoids_requirements: false).keys()
  prove every earlier: Course { replaced.has(earlier) == stands_for(course, earlier, source) }
  with_requirements = replaced.filter_map(earlier => {
    stated = try source.requirements.get(earlier)
    Original { course: earlier, rule: stated.rule, wording: stated.wording }
  })

  prove every it: Original {
    with_requirements.has(it) == is_stated_for(course, it, source)
  }

  open = ancestry([course], source, avoids_requirements: true)
    .keys()
    .filter(earlier => is_first(earlier, source))
  prove every earlier: Course { open.has(earlier) == was_open(course, earlier, source) }
  halves =
    open.map(earlier => Original { course: earlier, rule: :at_least(0, []), wording: "nothing" })
  prove every it: Original { halves.has(it) == is_open_half_of(course, it, source) }
  with_requirements + halves
}

fn is_first(course: Course, source: Source) -> Bool {
  claim result == every other: Course { not source.replaces(course, other) }

  source.predecessors(course).is_empty()
}

// The courses and all that they replaced. It goes back a whole generation at a time, because the
// routes to one course double whenever it's split and recombined.
fn ancestry(courses: [Course], source: Source, avoids_requirements: Bool) -> Set<Course> {
  claim every earlier: Course {
    result.has(earlier)
      == any course in courses { descends(course, earlier, source, avoids_requirements) }
  }

  generation = courses.filter(it => not (avoids_requirements and source.requirements.has(it)))
  if generation.is_empty() { return Set() }
  previous = predecessors_of(generation, source)
  prove every earlier: Course {
    (any course in generation { descends(course, earlier, source, avoids_requirements) })
      == (generation.has(earlier)
        or any between in previous { descends(between, earlier, source, avoids_requirements) })
  } by {
    one_generation_back(generation, previous, earlier, source, avoids_requirements)
  }

  Set.of(generation).union(ancestry(previous, source, avoids_requirements))
}

fn predecessors_of(courses: [Course], source: Source) -> List<Course> {
  claim every earlier: Course {
    result.has(earlier) == any course in courses { source.replaces(course, earlier) }
  }

  var found = Set<Course>()
  for at, course in courses {
    invariant every earlier: Course {
      found.has(earlier) == any later in courses[..at] { source.replaces(later, earlier) }
    }

    found.extend(source.predecessors(course))
  }

  found.keys()
}
