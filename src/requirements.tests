import ./test_helpers/sample_lists { courses_of }

fn course(course: Course) -> Rule { :course(Choice { course }) }

// Course 0 is equivalent to 1 and 2 together.
const one_for_two: List<Transfer> = [
  Transfer { needs: [1, 2], gives: 0 },
  Transfer { needs: [0], gives: 1 },
  Transfer { needs: [0], gives: 2 },
]

test "a split course needs every part, or the course itself" {
  expect courses_of(to_lists(course(0), one_for_two)) == [[0, 1], [0, 2]]
}

test "a combined course stands in for each half" {
  expect courses_of(to_lists(:at_least(2, [course(1), course(2)]), one_for_two)) == [[1, 0], [2, 0]]
}

test "a combined course has to be finished if either half did" {
  alongside = Choice { course: 2, is_concurrent: true }
  expect to_lists(:at_least(2, [course(1), :course(alongside)]), one_for_two) == [
    [Choice { course: 1 }, Choice { course: 0 }],
    [alongside, Choice { course: 0, is_concurrent: true }],
  ]
}

type Few = Int where 0 <= it <= 4
data SmallTransfer { first: Few, second: Few?, gives: Few }

// `has_credit` works backward from the course. This works forward from the history instead.
test "credit is whatever the transfers lead to, however they chain or loop" (
  drawn: List<SmallTransfer>,
) {
  transfers = drawn.first_items(8).map(it => {
    Transfer { needs: [it.first, it.second else it.first], gives: it.gives }
  })

  lists = to_lists(course(0), transfers)
  for taken_bits in 0..32 {
    var credited = Set<Course>()
    for taken in 0..5 {
      if ((taken_bits >> taken) & 1) == 1 { credited.add(taken) }
    }

    is_admitted = lists.all(list => list.any(choice => credited.has(choice.course)))
    for _ in 0..5 {
      for transfer in transfers {
        if transfer.needs.all(needed => credited.has(needed)) { credited.add(transfer.gives) }
      }
    }

    expect is_admitted == credited.has(0)
  }
}
