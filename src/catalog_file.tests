// Compares the written CSV with the model, on random requirements and students.
import random
import ./catalog
import ./fit { Limits }
import ./test_helpers/model {
  Equivalence, Standard, Wording, best_grade, few_courses, is_met, registers,
}
import ./test_helpers/inputs { source_of }

test "the written catalog decides as the input says" (seed: u64, may_loosen: Bool) {
  var rng = random.new(seed), equivalences = List<Equivalence>()
  for _ in 0..rng.below(3) { equivalences.push(model.draw_equivalence(edit rng)) }
  ordinary = model.draw_accepted(edit rng, 2, few_courses, equivalences, few_courses)
  protected: Wording = :one([
    :course(0, Standard { grade: 4, is_concurrent: false }),
    model.draw_accepted(edit rng, 1, few_courses, equivalences, few_courses),
  ])
  whole: Wording = :every_one([ordinary, protected])
  var input = "safety C 0\nTarget requires {model.written(whole)}\n"
  for it in equivalences {
    input.add("{model.codes(it.before)} becomes {model.codes(it.after)}\n")
  }

  limits = Limits { max_lists: fit.Limit.of(rng.below(6)), max_choices: fit.Limit.of(rng.below(6)) }

  parsed = source_of(input)
  table = csv.rows(text(catalog.build(parsed, limits, may_loosen), parsed.names), ',')
  rows = table[1..]
  is_exact = rows[0][1] == "exact"
  lists = model.lists_in(rows)
  kept = model.kept_lists(lists)
  if limits == Limits {} { expect is_exact }
  if limits.max_lists is some(most) { expect lists.size <= most }
  if limits.max_choices is some(most) { expect lists.all(list => list.size <= most) }
  for _ in 0..30 {
    student = model.draw_student(edit rng, few_courses)
    was_admitted = is_met(whole, student, equivalences)
    is_admitted = registers(lists, student)
    if is_exact { expect is_admitted == was_admitted }
    if is_admitted { expect was_admitted }
    if not registers(kept, student) or was_admitted { continue }
    expect may_loosen and is_met(protected, student, equivalences)

    // If finishing a course that they're taking would have got them in, taking it doesn't help.
    for course, record in student {
      var finished = copy student, dropped = copy student
      finished[course].grade = best_grade
      dropped[course].is_taking = false
      if record.is_taking and is_met(whole, finished, equivalences) {
        expect registers(kept, dropped)
      }
    }
  }
}
