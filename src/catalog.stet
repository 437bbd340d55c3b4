// The new catalog: an entry for each current course that has a requirement.
part catalog_terms, catalog_lemmas

import ./approval_checks { Fault, Refusal }
import ./choices { Course }
import ./deadlocks { Prerequisites }
import ./entries { Entry, Original, Setting }
import ./fit { Limits }
import ./safety
import ./source { Approval, Source }

pub data Refused { refusals: List<Refusal> } where not refusals.is_empty()

// The originals of each course that needs an entry.
type Inherited = Map<Course, List<Original>>

// Fails with the first fault of each approval that has one.
pub fn build(source: Source, limits: Limits = Limits {}, may_loosen: Bool = false) -> List<Entry> {
  spec given = Setting {
    transfers: source.transfers(),
    current: source.current_courses(),
    safety: safety.with_equivalents(source.safety.keys(), source.transfers()),
    limits,
    may_loosen,
  }

  claim if source.approvals.is_empty() { succeeds }

  // A current course has one entry if it or a course that it replaced has a requirement.
  claim if succeeds {
    every course: Course {
      result.count(it => it.course == course) == if needs_entry(course, source) { 1 } else { 0 }
    }
  }

  // The spec's three rules hold for each of those requirements, or else the rules for approvals.
  claim if succeeds {
    every entry in result { is_sound(entry, source, given) }
  }

  // So do the other claims on `rewrite`, though an entry may also be flagged as circular.
  claim if succeeds {
    every entry in result {
      source.approvals.has(entry.course)
        or is_same_or_flagged(
          entry,
          entries.rewrite(entry.course, originals_of(entry.course, source), given),
        )
    }
  }

  // No approval is ignored.
  claim if succeeds {
    every course, _ in source.approvals { needs_entry(course, source) }
  }

  setting = setting_for(source, limits, may_loosen)
  inherited = originals_by_course(source, setting.current)
  var catalog = rewritten_entries(inherited, source, setting)
  circular = circular_courses(catalog, inherited, source, setting.current)
  spec unflagged = catalog
  flag_circular(edit catalog, circular)
  prove every at, entry in catalog { is_sound(entry, source, setting) } by {
    flagging_is_harmless(entry, unflagged[at], source, setting)
  }

  catalog.append(approved_entries(inherited, circular, source, setting))
  catalog.sort_by(entry => source.names.of(entry.course))
  catalog
}

pub fn setting_for(
  source: Source,
  limits: Limits = Limits {},
  may_loosen: Bool = false,
) -> Setting {
  transfers = source.transfers()
  Setting {
    transfers,
    current: source.current_courses(),
    safety: safety.with_equivalents(source.safety.keys(), transfers),
    limits,
    may_loosen,
  }
}

fn originals_by_course(source: Source, current: Set<Course>) -> Inherited {
  proved require every course: Course { current.has(course) == source.is_current(course) }
  claim every course: Course { result.has(course) == needs_entry(course, source) }
  claim every course, originals in result {
    originals == originals_of(course, source) and has_all_stated(originals, course, source)
  }

  var inherited = Inherited()
  for course in current {
    invariant every it: Course {
      inherited.has(it) == (needs_entry(it, source) and not _rest.has(it))
    }

    originals = originals_of(course, source)
    prove has_all_stated(originals, course, source)
    if originals.any(it => source.requirements.has(it.course)) { inherited[course] = originals }
  }

  inherited
}

// The entries of the courses that have no approval.
fn rewritten_entries(inherited: Inherited, source: Source, setting: Setting) -> List<Entry> {
  proved require every course, originals in inherited { has_all_stated(originals, course, source) }
  claim every course: Course {
    result.count(it => it.course == course)
      == if inherited.has(course) and not source.approvals.has(course) { 1 } else { 0 }
  }

  claim every entry in result {
    is_sound(entry, source, setting)
      and inherited.get(entry.course) is some(originals)
      and entry == entries.rewrite(entry.course, originals, setting)
  }

  var catalog = List<Entry>()
  for course, originals in inherited {
    // The courses so far have their entries, and no other does.
    invariant every it: Course {
      catalog.count(entry => entry.course == it)
        == if inherited.has(it) and not source.approvals.has(it) and not _rest.has(it) {
          1
        } else {
          0
        }
    }

    if not source.approvals.has(course) {
      catalog.push(entries.rewrite(course, originals, setting))
    }
  }

  catalog
}

// Loops are found before the approvals are checked, so each counts as written. That way one isn't
// blamed for a loop that another, which is refused, would have mended.
fn circular_courses(
  rewritten: [Entry],
  inherited: Inherited,
  source: Source,
  current: Set<Course>,
) -> Set<Course> {
  var catalog = rewritten.map(it => Prerequisites.of(it.course, it.admission))
  for course, approval in source.approvals {
    if inherited.has(course) { catalog.push(Prerequisites.of(course, approval.admission)) }
  }

  // The search is quickest in the file's order, where a course mostly follows its prerequisites.
  catalog.sort_by_int(it => it.course)
  deadlocks.circular_courses(catalog, current)
}

// Has an entry for each approval, or else fails with all that are refused.
fn approved_entries(
  inherited: Inherited,
  circular: Set<Course>,
  source: Source,
  setting: Setting,
) -> List<Entry> {
  proved require every course, originals in inherited { has_all_stated(originals, course, source) }
  claim if source.approvals.is_empty() { succeeds }
  claim if succeeds {
    every course: Course {
      result.count(it => it.course == course) == if source.approvals.has(course) { 1 } else { 0 }
    }
  }

  claim if succeeds {
    every course, _ in source.approvals { inherited.has(course) and not circular.has(course) }
  }

  claim if succeeds {
    every entry in result {
      source.approvals.has(entry.course)
        and is_sound(entry, source, setting)
        and entry.reasons.is_empty()
    }
  }

  var catalog = List<Entry>(), refusals = List<Refusal>()
  for _, approval in source.approvals {
    invariant refusals.is_empty() or not source.approvals.is_empty()
    invariant if refusals.is_empty() {
      every it: Course {
        catalog.count(entry => entry.course == it)
          == if source.approvals.has(it) and not _rest.has(it) { 1 } else { 0 }
      }
    }

    invariant if refusals.is_empty() {
      every it, _ in source.approvals {
        _rest.has(it) or (inherited.has(it) and not circular.has(it))
      }
    }

    catalog.push(approved_entry(approval, inherited, circular, setting)) catch fault {
      refusals.push(Refusal { approval, fault })
    }
  }

  if not refusals.is_empty() { fail Refused { refusals } }
  catalog
}

// Fails with the approval's first fault, in the README's order.
fn approved_entry(
  approval: Approval,
  inherited: Inherited,
  circular: Set<Course>,
  setting: Setting,
) -> Entry {
  if not setting.current.has(approval.course) { fail Fault.retired }
  originals = inherited.get(approval.course) else fail Fault.no_entry
  entry = approval_checks.entry(approval, originals, setting)
  if circular.has(approval.course) { fail Fault.circular }
  entry
}

fn flag_circular(edit catalog: List<Entry>, circular: Set<Course>) {
  claim catalog.size == old catalog.size
  claim every at, entry in catalog { is_same_or_flagged(entry, (old catalog)[at]) }
  claim every it: Course {
    catalog.count(entry => entry.course == it) == (old catalog).count(entry => entry.course == it)
  }

  for edit entry in catalog {
    if circular.has(entry.course) { entry.reasons.push(:circular) }
  }
}

// A course takes on the requirements of every course that it replaced. One that never had any was
// open to everyone, unless the file states its requirement under a later code instead.
fn originals_of(course: Course, source: Source) -> List<Original> {
  claim every original: Original {
    result.has(original)
      == (is_stated_for(course, original, source) or is_open_half_of(course, original, source))
  }

  replaced = ancestry([course], source, avoids_requirements: false).keys()
  prove every earlier: Course { replaced.has(earlier) == stands_for(course, earlier, source) }
  with_requirements = replaced.filter_map(earlier => {
    stated = try source.requirements.get(earlier)
    Original { course: earlier, rule: stated.rule, wording: stated.wording }
  })

  prove every it: Original {
    with_requirements.has(it) == is_stated_for(course, it, source)
  }

  open = ancestry([course], source, avoids_requirements: true)
    .keys()
    .filter(earlier => is_first(earlier, source))
  prove every earlier: Course { open.has(earlier) == was_open(course, earlier, source) }
  halves =
    open.map(earlier => Original { course: earlier, rule: :at_least(0, []), wording: "nothing" })
  prove every it: Original { halves.has(it) == is_open_half_of(course, it, source) }
  with_requirements + halves
}

fn is_first(course: Course, source: Source) -> Bool {
  claim result == every other: Course { not source.replaces(course, other) }

  source.predecessors(course).is_empty()
}

// The courses and all that they replaced. It goes back a whole generation at a time, because the
// routes to one course double whenever it's split and recombined.
fn ancestry(courses: [Course], source: Source, avoids_requirements: Bool) -> Set<Course> {
  claim every earlier: Course {
    result.has(earlier)
      == any course in courses { descends(course, earlier, source, avoids_requirements) }
  }

  generation = courses.filter(it => not (avoids_requirements and source.requirements.has(it)))
  if generation.is_empty() { return Set() }
  previous = predecessors_of(generation, source)
  prove every earlier: Course {
    (any course in generation { descends(course, earlier, source, avoids_requirements) })
      == (generation.has(earlier)
        or any between in previous { descends(between, earlier, source, avoids_requirements) })
  } by {
    one_generation_back(generation, previous, earlier, source, avoids_requirements)
  }

  Set.of(generation).union(ancestry(previous, source, avoids_requirements))
}

fn predecessors_of(courses: [Course], source: Source) -> List<Course> {
  claim every earlier: Course {
    result.has(earlier) == any course in courses { source.replaces(course, earlier) }
  }

  var found = Set<Course>()
  for at, course in courses {
    invariant every earlier: Course {
      found.has(earlier) == any later in courses[..at] { source.replaces(later, earlier) }
    }

    found.extend(source.predecessors(course))
  }

  found.keys()
}
