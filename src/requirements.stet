// The old, nested requirements: what they mean, and how they become lists.
part substitute, requirements_terms, requirements_lemmas

import ./choices { Attempt, Choice, Course, satisfies }
import ./growth { multiplied_out }
import ./lists { max_working_lists, admits, has_no_repeats, is_lean }

pub type Rule = course(Choice) | at_least(needed: Size, parts: List<Rule>)

// Credit for all of `needs` is credit for `gives`. An equivalence is a transfer to each of its
// courses from those on its other side.
pub data Transfer { needs: List<Course>, gives: Course }

// Each course that the rule names, in order.
pub fn Rule.courses(self) -> List<Course> {
  match self {
    :course(choice) => [choice.course]
    :at_least(_, parts) => parts.flat_map(part => part.courses())
  }
}

// Says whom the original requirement admits, under the equivalences.
pub spec fn meets(history: [Attempt], rule: Rule, transfers: [Transfer]) -> Bool {
  match rule {
    :course(choice) => has_credit(history, choice, transfers, [])
    :at_least(needed, parts) => parts.count(part => meets(history, part, transfers)) >= needed
  }
}

// A student has credit for a course by taking it, or by having credit for its equivalents, each
// with the same minimum grade and timing. `chain` holds the courses whose credit depends on this
// one, since credit can't rest on itself.
pub spec fn has_credit(
  history: [Attempt],
  choice: Choice,
  transfers: [Transfer],
  chain: [Course],
) -> Bool {
  decreases transfers.count(transfer => not chain.has(transfer.gives))

  if chain.has(choice.course) { return false }
  satisfies(history, [choice]) or any transfer in transfers {
    transfer.gives == choice.course and every course in transfer.needs {
      has_credit(history, Choice { ..choice, course }, transfers, chain + [choice.course])
    }
  }
}

// Decides for one student without making the lists, so it works on a requirement of any size.
pub fn is_met(rule: Rule, history: [Attempt], transfers: [Transfer]) -> Bool {
  claim result == meets(history, rule, transfers)

  match rule {
    :course(choice) => credits(choice, history, transfers).has(choice.course)
    :at_least(needed, parts) => parts.count(part => is_met(part, history, transfers)) >= needed
  }
}

// Every course that the student has credit for, with the grade and timing of `choice`.
pub fn credits(choice: Choice, history: [Attempt], transfers: [Transfer]) -> Set<Course> {
  claim every course: Course {
    result.has(course) == has_credit(history, Choice { ..choice, course }, transfers, [])
  }

  var earned = Set<Course>()
  for attempt in history {
    if choices.accepts([Choice { ..choice, course: attempt.course }], attempt) {
      earned.add(attempt.course)
    }
  }

  loop {
    invariant every course: Course {
      if satisfies(history, [Choice { ..choice, course }]) { earned.has(course) }
    }

    invariant every course in earned {
      has_credit(history, Choice { ..choice, course }, transfers, [])
    }

    due = transfers.filter(
      it => not earned.has(it.gives) and it.needs.all(course => earned.has(course))
    )
    if due.is_empty() { break }
    prove every transfer in due {
      has_credit(history, Choice { ..choice, course: transfer.gives }, transfers, [])
    } by {
      credit_transfers(history, Choice { ..choice, course: transfer.gives }, transfers, transfer)
    }

    for transfer in due { earned.add(transfer.gives) }
  }

  prove every course: Course {
    if has_credit(history, Choice { ..choice, course }, transfers, []) { earned.has(course) }
  } by {
    credit_is_earned(history, Choice { ..choice, course }, transfers, [], earned.keys())
  }

  earned
}

pub fn to_lists(rule: Rule, transfers: [Transfer]) -> List<List<Choice>> {
  // The lists admit the same students as the original, and none is redundant.
  claim if succeeds {
    every history: List<Attempt> { admits(result, history) == meets(history, rule, transfers) }
  }

  claim if succeeds { is_lean(result) and has_no_repeats(result) }
  claim if is_manageable(rule, transfers) {
    succeeds and result.size <= list_count(rule, transfers)
  }

  match rule {
    :course(choice) => substitute(choice, transfers)
    :at_least(needed, parts) => {
      var converted = List<List<List<Choice>>>()
      for at, part in parts {
        invariant every history: List<Attempt> {
          lists.count_met(converted, history)
            == parts[..at].count(it => meets(history, it, transfers))
        }

        converted.push(to_lists(part, transfers))
      }

      prove if is_manageable(rule, transfers) {
        multiplied_out(needed, converted.map(part => Int(part.size))) <= list_count(rule, transfers)
      } by {
        growth.smaller_parts_make_fewer(
          needed,
          converted.map(part => Int(part.size)),
          parts.map(part => list_count(part, transfers)),
        )
      }

      lists.at_least(needed, converted)
    }
  }
}
