// Which parts of a requirement are safety prerequisites.
import ./choices { Attempt, Choice, Course }
import ./lists { admits, is_lean }
import ./requirements { Rule, Transfer, meets }

// The declared courses are in the group, and no equivalence links it to a course outside.
pub spec fn covers(group: Set<Course>, declared: [Course], transfers: [Transfer]) -> Bool {
  (every course in declared { group.has(course) }) and every transfer in transfers {
    every course in transfer.needs {
      if group.has(course) { group.has(transfer.gives) }
    }
  }
}

// Adds every course that equivalences link to a declared one, so that either code will do.
pub fn with_equivalents(declared: [Course], transfers: [Transfer]) -> Set<Course> {
  claim covers(result, declared, transfers)

  // It adds no other course, or --loosen would keep prerequisites that it's meant to leave out.
  claim every group: Set<Course> {
    if covers(group, declared, transfers) {
      every course in result { group.has(course) }
    }
  }

  var courses = Set.of(declared)
  loop {
    linked = transfers.filter(
      it => not courses.has(it.gives) and it.needs.any(course => courses.has(course))
    )
    if linked.is_empty() { return courses }
    for transfer in linked { courses.add(transfer.gives) }
  }
}

pub spec fn names_safety(rule: Rule, safety: Set<Course>) -> Bool {
  match rule {
    :course(choice) => safety.has(choice.course)
    :at_least(_, parts) => any part in parts { names_safety(part, safety) }
  }
}

// Of the parts that "and" joins, each one that names a safety course is a safety prerequisite, with
// all its alternatives.
pub spec fn meets_safety(
  history: [Attempt],
  rule: Rule,
  transfers: [Transfer],
  safety: Set<Course>,
) -> Bool {
  if rule is :at_least(needed, parts) and needed == parts.size {
    every part in parts { meets_safety(history, part, transfers, safety) }
  } else {
    not names_safety(rule, safety) or meets(history, rule, transfers)
  }
}

// This starts from the wording and not from the finished lists. In "A and (A or SAFETY)" the second
// list is redundant, but it's needed again if A is left out.
pub fn to_lists(rule: Rule, transfers: [Transfer], safety: Set<Course>) -> List<List<Choice>> {
  claim if succeeds {
    every history: List<Attempt> {
      admits(result, history) == meets_safety(history, rule, transfers, safety)
    }
  }

  claim if succeeds { is_lean(result) }
  claim if requirements.is_manageable(rule, transfers) { succeeds }

  if rule is :at_least(needed, parts) and needed == parts.size {
    var protected = lists.everyone()
    for part in parts {
      protected = lists.both(protected, to_lists(part, transfers, safety))
    }

    return protected
  }

  if has_safety(rule, safety) { requirements.to_lists(rule, transfers) } else { lists.everyone() }
}

fn has_safety(rule: Rule, safety: Set<Course>) -> Bool {
  claim result == names_safety(rule, safety)

  match rule {
    :course(choice) => safety.has(choice.course)
    :at_least(_, parts) => parts.any(part => has_safety(part, safety))
  }
}
