import random
import ./test_helpers/inputs { mistakes_in }
import ./test_helpers/model { Record, Standard }

test "a course can't count twice by being listed under its old and new codes" {
  expect mistakes_in("N requires any two of (Old, New, X)\nOld becomes New")
    == ["1: Old and New are the same course, and would count twice"]
}

test "a course counts twice under any of its codes, and whatever grade it takes" {
  expect mistakes_in("Old becomes New\nN requires any two of (Old min A+ or X, Y or New, Z)")
    == ["2: Old and New are the same course, and would count twice"]
  expect mistakes_in("A and B become C\nN requires any two of (C and A, C or X, Y)")
    == ["2: C alone meets two of the items, and would count twice"]
}

test "items may share a course if one or all of them are needed" {
  expect mistakes_in("N requires any {each(1, 3)} of (A or B, A or C, D)").is_empty()
}

test "two listed codes are refused just when each alone is as good as the other" (seed: u64) {
  var rng = random.new(seed)
  equivalences = List.filled_by(rng.below(7), _ => model.draw_equivalence(edit rng))
  var codes = List.filled_by(model.few_courses, course => Int(course))
  rng.shuffle(edit codes)
  listed = codes[..3]
  gives = listed.map(taken => {
    var student = List.filled(model.few_courses, Record {})
    student[taken].grade = 0
    listed.map(course => model.is_met(:course(course, Standard {}), student, equivalences))
  })

  has_twins = [(0, 1), (0, 2), (1, 2)].any(((a, b)) => gives[a][b] and gives[b][a])
  changes = equivalences.map(it => "\n{model.codes(it.before)} becomes {model.codes(it.after)}")
  items = "(C {listed[0]} min B, C {listed[1]}, C {listed[2]} concurrent)"
  for place in ["_", "X and (Y or _)", "any two of (X, Y, _) min C"] {
    input = "N requires {place}{changes.join("")}"
    expect mistakes_in(input.replace("_", "any two of {items}")).size
      == if has_twins { 1 } else { 0 }
    expect mistakes_in(input.replace("_", "any one of {items}")).is_empty()
    expect mistakes_in(input.replace("_", "({model.codes(listed)})")).is_empty()
  }
}

test "any wording is refused just when one course that it names would count twice" (seed: u64) {
  var rng = random.new(seed)
  equivalences = List.filled_by(rng.below(5), _ => model.draw_equivalence(edit rng))
  changes = equivalences.map(it => "{model.codes(it.before)} becomes {model.codes(it.after)}\n")
  items = List.filled_by(2 + rng.below(3), _ => model.draw_wording(edit rng, 2, model.few_courses))
  for count in 1..=items.size {
    drawn = model.Wording.some_of(count, items)
    repeated = model.counted_twice(drawn, equivalences, model.few_courses)
    mistakes = mistakes_in("{changes.join("")}N requires {model.written(drawn)}")
    expect mistakes.size == min(repeated.size, 1)
    for mistake in mistakes {
      expect repeated.any(course => mistake.starts_with("{changes.size + 1}: C {course} "))
      expect mistake.ends_with("would count twice")
    }
  }
}
