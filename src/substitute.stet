// Turns one course of a requirement into lists of it and its equivalents.
//
// This grows a group of courses, of which the student needs credit for one. While a transfer leads
// into the group from outside, the group is replaced by one wider group for each course that the
// transfer needs. Once none does, the student has to have taken one of the group, so it's a list.
// Following each route to the course would be simpler, but there can be billions for a few lists.
part of requirements

fn substitute(choice: Choice, transfers: [Transfer]) -> List<List<Choice>> {
  claim if succeeds {
    every history: List<Attempt> {
      admits(result, history) == has_credit(history, choice, transfers, [])
    }
  }

  claim if succeeds { is_lean(result) and has_no_repeats(result) }

  spec most = lists_for_credit([choice.course], transfers)
  claim if succeeds { result.size <= most } else { most > max_working_lists }

  var found = lists.everyone(), tried = 0
  add_lists_for([choice.course], choice, transfers, edit found, edit tried)
  found
}

// Requires credit for one of the group, with the grade and timing of `terms`. `tried` counts the
// redundant lists too, since they take as long to find.
fn add_lists_for(
  group: [Course],
  terms: Choice,
  transfers: [Transfer],
  edit found: List<List<Choice>>,
  edit tried: Int,
) {
  proved require group.all_distinct(course => course)
  claim if succeeds {
    every history: List<Attempt> {
      admits(found, history)
        == (admits(old found, history) and has_credit_in(history, group, terms, transfers))
    }
  }

  claim if is_lean(old found) { is_lean(found) }
  claim if has_no_repeats(old found) { has_no_repeats(found) }
  claim found.size - old found.size <= tried - old tried
  claim tried - old tried <= lists_for_credit(group, transfers)
  claim if fails { tried > max_working_lists }

  list = group.map(course => Choice { ..terms, course })
  if shortest_way_in(group, transfers) is some(transfer) and not lists.is_enforced(list, found) {
    for done, course in transfer.needs {
      invariant every history: List<Attempt> {
        admits(found, history)
          == (admits(old found, history) and every other in transfer.needs[..done] {
            has_credit_in(history, group + [other], terms, transfers)
          })
      }

      invariant tried - old tried <= lists_for_needs(group, transfers, done)

      proof more_needs_make_more(group, transfers, done + 1)
      add_lists_for(group + [course], terms, transfers, edit found, edit tried)
    }

    prove every history: List<Attempt> {
      if every other in transfer.needs {
        has_credit_in(history, group + [other], terms, transfers)
      } {
        has_credit_in(history, group, terms, transfers)
      }
    } by {
      credit_enters(history, group, terms, transfers, transfer)
    }

    return
  }

  prove every history: List<Attempt> {
    if way_in(group, transfers) is none and has_credit_in(history, group, terms, transfers) {
      satisfies(history, list)
    }
  } by {
    prove every course in group {
      if has_credit(history, Choice { ..terms, course }, transfers, []) { satisfies(history, list) }
    } by {
      credit_starts_inside(history, group, Choice { ..terms, course }, transfers, [], list)
    }
  }

  tried += 1
  if tried > max_working_lists { fail lists.TooLarge {} }
  lists.add(edit found, list)
}

// The transfer that needs the fewest courses makes the fewest wider groups.
fn shortest_way_in(group: [Course], transfers: [Transfer]) -> Transfer? {
  claim result == way_in(group, transfers)

  transfers
    .filter(it => group.has(it.gives) and not it.needs.any(course => group.has(course)))
    .min_by(it => it.needs.size)
}

spec fn way_in(group: [Course], transfers: [Transfer]) -> Transfer? {
  claim if result is some(transfer) {
    transfers.has(transfer) and leads_into(group, transfer)
  } else {
    every transfer in transfers { not leads_into(group, transfer) }
  }

  transfers.filter(it => leads_into(group, it)).min_by(it => it.needs.size)
}

spec fn leads_into(group: [Course], transfer: Transfer) -> Bool {
  group.has(transfer.gives) and not transfer.needs.any(course => group.has(course))
}

spec fn has_credit_in(
  history: [Attempt],
  group: [Course],
  terms: Choice,
  transfers: [Transfer],
) -> Bool {
  any course in group {
    has_credit(history, Choice { ..terms, course }, transfers, [])
  }
}

// A student with credit in each of the wider groups has credit in the group itself.
proof fn credit_enters(
  history: [Attempt],
  group: [Course],
  terms: Choice,
  transfers: [Transfer],
  transfer: Transfer,
) {
  require transfers.has(transfer), group.has(transfer.gives)
  require every course in transfer.needs {
    has_credit_in(history, group + [course], terms, transfers)
  }

  claim has_credit_in(history, group, terms, transfers)

  if not has_credit_in(history, group, terms, transfers) {
    credit_transfers(history, Choice { ..terms, course: transfer.gives }, transfers, transfer)
  }
}

// If no transfer leads into the group, credit for one of it comes from taking one of it.
proof fn credit_starts_inside(
  history: [Attempt],
  group: [Course],
  choice: Choice,
  transfers: [Transfer],
  chain: [Course],
  list: [Choice],
) {
  require group.has(choice.course), every transfer in transfers { not leads_into(group, transfer) }
  require every course in group { list.has(Choice { ..choice, course }) }
  claim if has_credit(history, choice, transfers, chain) { satisfies(history, list) }
  decreases transfers.count(transfer => not chain.has(transfer.gives))

  if chain.has(choice.course) or transfers.all(it => it.gives != choice.course) { return }
  prove every course in group {
    if has_credit(history, Choice { ..choice, course }, transfers, chain + [choice.course]) {
      satisfies(history, list)
    }
  } by {
    credit_starts_inside(
      history,
      group,
      Choice { ..choice, course },
      transfers,
      chain + [choice.course],
      list,
    )
  }
}
