// The old, nested requirements: what they mean, and how they become lists.
part credit

import ./choices { Attempt, Choice, Course, satisfies }
import ./lists { admits, has_no_repeats, is_lean }

pub type Rule = course(Choice) | at_least(needed: Size, parts: List<Rule>)

// Credit for all of `needs` is credit for `gives`. An equivalence is a transfer to each of its
// courses from those on its other side.
pub data Transfer { needs: List<Course>, gives: Course }

// Says whom the original requirement admits, under the equivalences.
pub spec fn meets(history: [Attempt], rule: Rule, transfers: [Transfer]) -> Bool {
  match rule {
    :course(choice) => has_credit(history, choice, transfers, [])
    :at_least(needed, parts) => parts.count(part => meets(history, part, transfers)) >= needed
  }
}

// A student has credit for a course by taking it, or by having credit for its equivalents, each
// with the same minimum grade and timing. `chain` holds the courses whose credit depends on this
// one, since credit can't rest on itself.
pub spec fn has_credit(
  history: [Attempt],
  choice: Choice,
  transfers: [Transfer],
  chain: [Course],
) -> Bool {
  decreases transfers.count(transfer => not chain.has(transfer.gives))

  if chain.has(choice.course) { return false }
  satisfies(history, [choice]) or any transfer in transfers {
    transfer.gives == choice.course and every course in transfer.needs {
      has_credit(history, Choice { ..choice, course }, transfers, chain + [choice.course])
    }
  }
}

pub fn to_lists(rule: Rule, transfers: [Transfer]) -> List<List<Choice>> {
  // The lists admit the same students as the original, and none is redundant.
  claim if succeeds {
    every history: List<Attempt> { admits(result, history) == meets(history, rule, transfers) }
  }

  claim if succeeds { is_lean(result) and has_no_repeats(result) }

  match rule {
    :course(choice) => substitute(choice, transfers, [])
    :at_least(needed, parts) => {
      var converted = List<List<List<Choice>>>()
      for at, part in parts {
        invariant every history: List<Attempt> {
          lists.count_met(converted, history)
            == parts[..at].count(it => meets(history, it, transfers))
        }

        converted.push(to_lists(part, transfers))
      }

      lists.at_least(needed, converted)
    }
  }
}

fn substitute(choice: Choice, transfers: [Transfer], chain: [Course]) -> List<List<Choice>> {
  claim if succeeds {
    every history: List<Attempt> {
      admits(result, history) == has_credit(history, choice, transfers, chain)
    }
  }

  claim if succeeds { is_lean(result) and has_no_repeats(result) }

  if chain.has(choice.course) { return lists.nobody() }
  longer = chain + [choice.course]
  var ways: List<List<Choice>> = [[choice]]
  for at, transfer in transfers {
    invariant every history: List<Attempt> {
      admits(ways, history)
        == (satisfies(history, [choice]) or any earlier in transfers[..at] {
          earlier.gives == choice.course and every course in earlier.needs {
            has_credit(history, Choice { ..choice, course }, transfers, longer)
          }
        })
    }

    if transfer.gives != choice.course { continue }
    var equivalents = lists.everyone()
    for done, course in transfer.needs {
      invariant every history: List<Attempt> {
        admits(equivalents, history) == every other in transfer.needs[..done] {
          has_credit(history, Choice { ..choice, course: other }, transfers, longer)
        }
      }

      equivalents =
        lists.both(equivalents, substitute(Choice { ..choice, course }, transfers, longer))
    }

    ways = lists.either(ways, equivalents)
  }

  ways
}
