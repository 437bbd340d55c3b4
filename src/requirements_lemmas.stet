// Every claim about whom a requirement admits rests on `has_credit`, which works backward as the
// code does. These lemmas show that it means what the README says. The last two are about counting
// a requirement's lists.
part of requirements

// Equivalences chain: credit that a student has by any route counts toward every transfer.
pub proof fn credit_transfers(
  history: [Attempt],
  choice: Choice,
  transfers: [Transfer],
  transfer: Transfer,
) {
  require transfers.has(transfer), transfer.gives == choice.course
  require every course in transfer.needs {
    has_credit(history, Choice { ..choice, course }, transfers, [])
  }

  claim has_credit(history, choice, transfers, [])

  if not has_credit(history, choice, transfers, []) {
    prove every course in transfer.needs {
      has_credit(history, Choice { ..choice, course }, transfers, [choice.course])
    } by {
      credit_avoids(
        history,
        Choice { ..choice, course },
        transfers,
        [],
        [choice.course],
        choice.course,
      )
    }
  }
}

// Nobody has credit without taking the course or its equivalents, with that grade and timing. That
// is, it never goes beyond a group of courses that has all they took, and all that those lead to.
pub proof fn credit_is_earned(
  history: [Attempt],
  choice: Choice,
  transfers: [Transfer],
  chain: [Course],
  earned: [Course],
) {
  require every course: Course {
    if satisfies(history, [Choice { ..choice, course }]) { earned.has(course) }
  }

  require every transfer in transfers {
    if every course in transfer.needs { earned.has(course) } { earned.has(transfer.gives) }
  }

  claim if has_credit(history, choice, transfers, chain) { earned.has(choice.course) }
  decreases transfers.count(transfer => not chain.has(transfer.gives))

  if chain.has(choice.course) or transfers.all(it => it.gives != choice.course) { return }
  prove every course: Course {
    if has_credit(history, Choice { ..choice, course }, transfers, chain + [choice.course]) {
      earned.has(course)
    }
  } by {
    credit_is_earned(
      history,
      Choice { ..choice, course },
      transfers,
      chain + [choice.course],
      earned,
    )
  }
}

// Credit can't have come by way of a course that the student has no credit for.
proof fn credit_avoids(
  history: [Attempt],
  choice: Choice,
  transfers: [Transfer],
  chain: [Course],
  longer: [Course],
  avoided: Course,
) {
  require every course in longer { course == avoided or chain.has(course) }
  require not has_credit(history, Choice { ..choice, course: avoided }, transfers, [])
  claim if has_credit(history, choice, transfers, chain) {
    has_credit(history, choice, transfers, longer)
  }

  decreases transfers.count(transfer => not chain.has(transfer.gives))

  if chain.has(choice.course) or transfers.all(it => it.gives != choice.course) { return }
  shorter_chain(history, choice, transfers, chain, [])
  prove every course: Course {
    if has_credit(history, Choice { ..choice, course }, transfers, chain + [choice.course]) {
      has_credit(history, Choice { ..choice, course }, transfers, longer + [choice.course])
    }
  } by {
    credit_avoids(
      history,
      Choice { ..choice, course },
      transfers,
      chain + [choice.course],
      longer + [choice.course],
      avoided,
    )
  }
}

proof fn shorter_chain(
  history: [Attempt],
  choice: Choice,
  transfers: [Transfer],
  chain: [Course],
  shorter: [Course],
) {
  require every course in shorter { chain.has(course) }
  claim if has_credit(history, choice, transfers, chain) {
    has_credit(history, choice, transfers, shorter)
  }

  decreases transfers.count(transfer => not chain.has(transfer.gives))

  if chain.has(choice.course) or transfers.all(it => it.gives != choice.course) { return }
  prove every course: Course {
    if has_credit(history, Choice { ..choice, course }, transfers, chain + [choice.course]) {
      has_credit(history, Choice { ..choice, course }, transfers, shorter + [choice.course])
    }
  } by {
    shorter_chain(
      history,
      Choice { ..choice, course },
      transfers,
      chain + [choice.course],
      shorter + [choice.course],
    )
  }
}

// The count isn't wildly high: "any two of" three courses, of which one was split, is five lists.
pub proof fn a_typical_count() {
  spec split = [
    Transfer { needs: [1, 2], gives: 0 },
    Transfer { needs: [0], gives: 1 },
    Transfer { needs: [0], gives: 2 },
  ]
  claim lists_for_credit([0], split) == 2 and lists_for_credit([3], split) == 1
  claim multiplied_out(2, [2, 1, 1]) == 5
}

proof fn more_needs_make_more(group: [Course], transfers: [Transfer], done: Int) {
  spec all = way_in(group, transfers)?.needs.size else 0

  require 0 <= done <= all

  claim lists_for_needs(group, transfers, done) <= lists_for_needs(group, transfers, all)

  decreases all - done

  if done < all { more_needs_make_more(group, transfers, done + 1) }
}
