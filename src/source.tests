import random
import ./test_helpers/inputs { mistakes_in }
import ./test_helpers/model { Record, Standard }

test "a split gives credit in both directions, and retires the old course" {
  source = read("A becomes B and C\nD requires\n  A   min C")
  expect source.transfers() == [
    Transfer { needs: [1, 2], gives: 0 },
    Transfer { needs: [0], gives: 1 },
    Transfer { needs: [0], gives: 2 },
  ]
  expect source.current_courses().keys() == [1, 2, 3]
  expect source.requirements[3].wording == "A min C"
}

test "every statement's mistake is reported" {
  expect mistakes_in("A requires B C\nA needs B\nA becomes B or C\nD requires B\nand C") == [
    "1: expected 'and', 'or' or the end of the requirement, but found 'C'",
    "2: expected 'requires' or 'becomes', but found 'needs'",
    "3: expected 'and' or the end of the equivalence, but found 'or'",
    "5: expected a course, but found 'and'",
  ]
}

test "a comment doesn't swallow the requirements after an old Mac line ending" {
  expect read("safety S\nN requires A # note\rM requires S\r\nS becomes T").requirements.size == 2
}

test "a second requirement doesn't silently replace the first" {
  expect mistakes_in("A requires B\na requires C") == ["2: A already has a requirement, on line 1"]
}

test "a second approval doesn't silently replace the first" {
  expect mistakes_in("approve A\nA requires B\napprove a\n  1. B")
    == ["3: A is already approved, on line 1"]
}

test "a reused code is refused" {
  expect mistakes_in("A becomes A and B")
    == ["1: A is named twice, but each course needs its own code"]
  expect mistakes_in("A becomes B\nB and C become A")
    == ["1: A ends up replacing itself, but each course needs its own code"]
}

test "a course can't count twice by being listed under its old and new codes" {
  expect mistakes_in("N requires any two of (Old, New, X)\nOld becomes New")
    == ["1: Old and New are the same course, and would count twice"]
}

test "a course counts twice under any of its codes, and whatever grade it takes" {
  expect mistakes_in("Old becomes New\nN requires any two of (Old min A+ or X, Y or New, Z)")
    == ["2: Old and New are the same course, and would count twice"]
  expect mistakes_in("A and B become C\nN requires any two of (C and A, C or X, Y)")
    == ["2: C alone meets two of the items, and would count twice"]
}

test "items may share a course if one or all of them are needed" {
  expect mistakes_in("N requires any {each(1, 3)} of (A or B, A or C, D)").is_empty()
}

test "two listed codes are refused just when each alone is as good as the other" (seed: u64) {
  var rng = random.new(seed)
  equivalences = List.filled_by(rng.below(7), _ => model.draw_equivalence(edit rng))
  var codes = List.filled_by(model.few_courses, course => Int(course))
  rng.shuffle(edit codes)
  listed = codes[..3]
  gives = listed.map(taken => {
    var student = List.filled(model.few_courses, Record {})
    student[taken].grade = 0
    listed.map(course => model.is_met(:course(course, Standard {}), student, equivalences))
  })

  has_twins = [(0, 1), (0, 2), (1, 2)].any(((a, b)) => gives[a][b] and gives[b][a])
  changes = equivalences.map(it => "\n{model.codes(it.before)} becomes {model.codes(it.after)}")
  items = "(C {listed[0]} min B, C {listed[1]}, C {listed[2]} concurrent)"
  for place in ["_", "X and (Y or _)", "any two of (X, Y, _) min C"] {
    input = "N requires {place}{changes.join("")}"
    expect mistakes_in(input.replace("_", "any two of {items}")).size
      == if has_twins { 1 } else { 0 }
    expect mistakes_in(input.replace("_", "any one of {items}")).is_empty()
    expect mistakes_in(input.replace("_", "({model.codes(listed)})")).is_empty()
  }
}

test "any wording is refused just when one course that it names would count twice" (seed: u64) {
  var rng = random.new(seed)
  equivalences = List.filled_by(rng.below(5), _ => model.draw_equivalence(edit rng))
  changes = equivalences.map(it => "{model.codes(it.before)} becomes {model.codes(it.after)}\n")
  items = List.filled_by(2 + rng.below(3), _ => model.draw_wording(edit rng, 2, model.few_courses))
  for count in 1..=items.size {
    drawn = model.Wording.some_of(count, items)
    repeated = model.counted_twice(drawn, equivalences, model.few_courses)
    mistakes = mistakes_in("{changes.join("")}N requires {model.written(drawn)}")
    expect mistakes.size == min(repeated.size, 1)
    for mistake in mistakes {
      expect repeated.any(course => mistake.starts_with("{changes.size + 1}: C {course} "))
      expect mistake.ends_with("would count twice")
    }
  }
}

test "an empty file and absurd nesting are refused" {
  expect mistakes_in("# nothing\n") == ["1: the file has no requirements"]
  expect mistakes_in("A requires {"(".repeat(1000)}")
    == ["1: the parentheses are nested too deeply"]
}

test "a misspelled safety course is refused" {
  expect mistakes_in("safety AUTO 100, AUTO 150\nN requires AUTO 100 and AUTO 105")
    == ["1: AUTO 150 isn't in any requirement or equivalence"]
}

test "a course can't have the name that closes a course" {
  expect mistakes_in("safety S\nN requires S and \"MANUAL APPROVAL\"\nA becomes manual-approval")
    == [
      "2: the catalog uses MANUAL APPROVAL itself, so give this another name",
      "3: the catalog uses MANUAL APPROVAL itself, so give this another name",
    ]
  expect mistakes_in("N requires S\nM requires \"Manual approval for N\"")
    == ["2: the catalog uses MANUAL APPROVAL itself, so give this another name"]
}

test "damaged input is read or refused, and never crashes" (
  position: u16,
  replacement: Text,
  removed: u8,
) {
  valid = "safety S\nA 1 and B become C\n\"D x\" requires S min C+ and\n  any two of (A 1, B or E concurrent, F)"
    + "\napprove \"D x\" waiving F, B\n  1. S min B or E concurrent\n  2. MANUAL APPROVAL FOR \"D x\""
  start = Int(position) % valid.size
  end = min(start + Int(removed) % 8, valid.size)
  expect mistakes_in("{valid[..start]}{replacement}{valid[end..]}").all(it => not it.contains("\n"))
}
