import random
import ./test_helpers/sample_lists

const a = Choice { course: 0 }
const b = Choice { course: 1 }
const c = Choice { course: 2 }

test "the same lists in another order have no example" {
  expect admitted_only_by([[a, b], [c]], [[c], [b, a]]).is_empty()
}

test "an example shows the grade or the timing that differs" {
  easier = Choice { course: 0, minimum: 4, is_concurrent: true }
  expect admitted_only_by([[easier]], [[Choice { ..easier, minimum: 7 }]])
    == [[Attempt { course: 0, standing: :finished(4) }]]
  expect admitted_only_by([[easier]], [[a]]) == [[Attempt { course: 0, standing: :in_progress }]]
}

test "an example has no course that it doesn't need" {
  expect admitted_only_by([[a, b], [b]], [[c]]) == [[b.barely_passed()]]
}

test "an example has no higher grade than it needs" {
  (a_with_b, d, e) = (Choice { ..a, minimum: 7 }, Choice { course: 3 }, Choice { course: 4 })
  expect admitted_only_by([[a_with_b, b], [a, c], [b, d]], [[e]])
    == [[a.barely_passed(), b.barely_passed()]]
}

test "each list that refuses someone gets its own example" {
  expect admitted_only_by([[a, b]], [[a], [b]]) == [[b.barely_passed()], [a.barely_passed()]]
}

test "one way in takes the first alternatives" {
  either: Rule = :at_least(1, [:course(b), :course(c)])
  expect one_way_in(:at_least(2, [:course(a), either, :course(c)]))
    == [a.barely_passed(), b.barely_passed()]
}

test "skipping repeats leaves the examples that each list would give by itself" (seed: u64) {
  var rng = random.new(seed)
  courses = 2 + rng.below(7)
  admitting = sample_lists.draw(edit rng, rng.below(6), courses, longest: 6)
  refusing = sample_lists.draw(edit rng, rng.below(12), courses, longest: 3)
  separately = refusing.flat_map(list => admitted_only_by(admitting, [list]))
  expect admitted_only_by(admitting, refusing) == Set.of(separately).keys().first_items(3)
}
