// Finds course histories that two requirements treat differently.
import ./choices { Attempt, Choice, any_pass, counts_for, counts_in, satisfies }
import ./lists { admits, enforce }
import ./requirements { Rule, Transfer, meets }

const max_examples = 3

// Returns a few histories that the first requirement admits and the second refuses.
pub fn admitted_only_by(
  admitting: [List<Choice>],
  refusing: [List<Choice>],
) -> List<List<Attempt>> {
  // Each example is real, and there's one whenever such a student could exist.
  claim every history in result { admits(admitting, history) and not admits(refusing, history) }
  claim if result.is_empty() {
    every history: List<Attempt> {
      if admits(admitting, history) { admits(refusing, history) }
    }
  }

  claim every history in result { history.size <= admitting.size }

  var found = List<List<Attempt>>(), tried = List<Route>()
  for list in lists.unenforced(refusing, admitting) {
    invariant tried.is_empty() or not found.is_empty()

    // Thousands of lists may all give the same history, and each would take a pass over the others.
    if tried.any(route => route.is_repeated_for(list)) { continue }
    route = route_avoiding(list, admitting)
    found.push_unique(just_enough(route.history, history => {
      admitting.all(it => choices.is_satisfied(it, history))
    }))

    tried.push(route)
    if found.size == max_examples { break }
  }

  found
}

// A history, and the list that each of its attempts was added for.
data Route { history: List<Attempt>, lists: List<List<Choice>> }

// Avoiding this list would lead to the same history, since each step would pick the same attempt.
fn Route.is_repeated_for(self, avoided: [Choice]) -> Bool {
  for at, list in @lists {
    if choices.attempt_outside(list, avoided) != @history[at] { return false }
  }

  true
}

// Finds a history that satisfies all of `required` with nothing that counts in `avoided`.
fn route_avoiding(avoided: [Choice], required: [List<Choice>]) -> Route {
  proved require not enforce(required, avoided)
  claim admits(required, result.history) and not satisfies(result.history, avoided)
  claim result.history.size <= required.size

  var history = List<Attempt>(), unmet = List<List<Choice>>()
  for list in required {
    if choices.is_satisfied(list, history) { continue }
    history.push(choices.attempt_outside(list, avoided) else panic("the list isn't within it"))
    unmet.push(list)
  }

  Route { history, lists: unmet }
}

// Leaves out each attempt that isn't needed, and lowers each grade as far as it can go.
pub fn just_enough(history: [Attempt], is_admitted: fn([Attempt]) -> Bool) -> List<Attempt> {
  claim if is_admitted(history) { is_admitted(result) }
  claim is_no_better(result, history) and result.size <= history.size

  var kept = copy history
  for attempt in history {
    others = kept.filter(it => it != attempt)
    if is_admitted(others) { kept = others }
  }

  for at in 0..kept.size {
    while kept[at].standing is :finished(grade) and grade > any_pass {
      var lower = copy kept
      lower[at].standing = :finished(grade - 1)
      if not is_admitted(lower) { break }
      kept = lower
    }
  }

  kept
}

spec fn is_no_better(history: [Attempt], other: [Attempt]) -> Bool {
  every attempt in history {
    any better in other {
      every choice: Choice {
        if counts_for(attempt, choice) { counts_for(better, choice) }
      }
    }
  }
}

// Returns a history that meets the rule by its first alternatives, without making its lists.
pub fn one_way_in(rule: Rule) -> List<Attempt>? {
  claim if result is some(history) { has_first_parts(history, rule) }

  match rule {
    :course(choice) => [choice.barely_passed()]
    :at_least(needed, parts) => {
      if needed > parts.size { return none }
      var history = List<Attempt>()
      for at in 0..needed {
        more = try one_way_in(parts[at])
        for attempt in more { history.push_unique(attempt) }
        proof more_is_no_worse(more, history, parts[at])
      }

      history
    }
  }
}

pub spec fn has_first_parts(history: [Attempt], rule: Rule) -> Bool {
  match rule {
    :course(choice) => satisfies(history, [choice])
    :at_least(needed, parts) => needed <= parts.size
      and every at in 0..needed { has_first_parts(history, parts[at]) }
  }
}

proof fn more_is_no_worse(history: [Attempt], longer: [Attempt], rule: Rule) {
  require has_first_parts(history, rule), every attempt in history { longer.has(attempt) }
  claim has_first_parts(longer, rule)

  if rule is :at_least(needed, parts) {
    prove every at in 0..needed { has_first_parts(longer, parts[at]) } by {
      more_is_no_worse(history, longer, parts[at])
    }
  }
}

pub proof fn first_parts_are_enough(history: [Attempt], rule: Rule, transfers: [Transfer]) {
  require has_first_parts(history, rule)
  claim meets(history, rule, transfers)

  if rule is :at_least(needed, parts) {
    prove every at in 0..needed { meets(history, parts[at], transfers) } by {
      first_parts_are_enough(history, parts[at], transfers)
    }

    prove parts[..needed].count(part => meets(history, part, transfers)) == needed
  }
}
