fn mistakes_in(text: Str) -> List<Text> {
  _ = read(text) catch invalid { return invalid.mistakes.map(it => "{it.line}: {it.message}") }
  []
}

test "a split gives credit in both directions, and retires the old course" {
  source = read("A becomes B and C\nD requires\n  A   min C")
  expect source.transfers() == [
    Transfer { needs: [1, 2], gives: 0 },
    Transfer { needs: [0], gives: 1 },
    Transfer { needs: [0], gives: 2 },
  ]
  expect source.current_courses().keys() == [1, 2, 3]
  expect source.requirements[3].wording == "A min C"
}

test "every statement's mistake is reported" {
  expect mistakes_in("A requires B C\nA needs B\nA becomes B or C\nD requires B\nand C") == [
    "1: expected 'and', 'or' or the end of the requirement, but found 'C'",
    "2: expected 'requires' or 'becomes', but found 'needs'",
    "3: expected 'and' or the end of the equivalence, but found 'or'",
    "5: expected a course, but found 'and'",
  ]
}

test "a comment doesn't swallow the requirements after an old Mac line ending" {
  expect read("safety S\nN requires A # note\rM requires S\r\nS becomes T").requirements.size == 2
}

test "a second requirement doesn't silently replace the first" {
  expect mistakes_in("A requires B\na requires C") == ["2: A already has a requirement, on line 1"]
}

test "a reused code is refused" {
  expect mistakes_in("A becomes A and B")
    == ["1: A is named twice, but each course needs its own code"]
  expect mistakes_in("A becomes B\nB and C become A")
    == ["1: A ends up replacing itself, but each course needs its own code"]
}

test "a course can't count twice by being listed under its old and new codes" {
  expect mistakes_in("N requires any two of (Old, New, X)\nOld becomes New")
    == ["1: Old and New are the same course, and would count twice"]
}

test "an empty file and absurd nesting are refused" {
  expect mistakes_in("# nothing\n") == ["1: the file has no requirements"]
  expect mistakes_in("A requires {"(".repeat(1000)}")
    == ["1: the parentheses are nested too deeply"]
}

test "a misspelled safety course is refused" {
  expect mistakes_in("safety AUTO 100, AUTO 150\nN requires AUTO 100 and AUTO 105")
    == ["1: AUTO 150 isn't in any requirement or equivalence"]
}

test "a course can't have the name that closes a course" {
  expect mistakes_in("safety S\nN requires S and \"MANUAL APPROVAL\"\nA becomes manual-approval")
    == [
      "2: the catalog uses MANUAL APPROVAL itself, so give this another name",
      "3: the catalog uses MANUAL APPROVAL itself, so give this another name",
    ]
  expect mistakes_in("N requires S\nM requires \"Manual approval for N\"")
    == ["2: the catalog uses MANUAL APPROVAL itself, so give this another name"]
}

test "damaged input is read or refused, and never crashes" (
  position: u16,
  replacement: Text,
  removed: u8,
) {
  valid = "safety S\nA 1 and B become C\n\"D x\" requires S min C+ and\n  any two of (A 1, B or E concurrent, F)"
  start = Int(position) % valid.size
  end = min(start + Int(removed) % 8, valid.size)
  expect mistakes_in("{valid[..start]}{replacement}{valid[end..]}").all(it => not it.contains("\n"))
}
