import ./catalog
import ./test_helpers/inputs { source_of }

fn shortened_in(input: Str, most: Limit) -> List<Text> {
  parsed = source_of(input)
  names_to_cut(catalog.build(parsed), parsed, most).map(it => "{it.full} -> {it.short}")
}

test "only the spaces that cutting leaves at the end are dropped" {
  expect cut("Shop \u{a0} safety", 7) == "Shop"
  expect cut("Shop safety", 6) == "Shop s"
  expect cut("Shop\u{a0}", 5) == "Shop\u{a0}"
}

test "an accent that's typed apart is a code point of its own" {
  expect cut("Cafe\u{301}", 4) == "Cafe"
  expect cut("🚗🔧🔋", 2) == "🚗🔧"
}

test "names are sorted in full, as text" {
  expect shortened_in(`N requires "b long" and "É long" and "Z long" and "A long"`, 1)
    == ["A long -> A", "Z long -> Z", "b long -> b", "É long -> É"]
}

test "an entry with no rows has no name in the catalog" {
  expect shortened_in("Internship requires A\napprove Internship waiving A", 3) == []
}

// The names in each clash, or none at all if the catalog is accepted.
fn clashes_in(input: Str, most: Limit) -> List<Text> {
  _ = shortened_in(input, most) catch Refused(refused) {
    return refused.problems.map(problem => match problem {
      :clash(_, full) => full.join(", ")
      :nothing_left(_) => panic("something is left of each name")
    })
  }

  []
}

test "another course can't stand in for a safety course" {
  input = """
    safety "Shop safety"
    N requires "Shop safety"
    M requires "Shop sales"
    """
  expect clashes_in(input, 7) == ["Shop safety, Shop sales"]
  expect clashes_in(input, 8) == []
}

test "a name can't be cut to one that fits, however that's spelled" {
  fitting = each("AUT 101", "aut101", "AUT-101")
  expect clashes_in("N requires AUT 1010 and {fitting}", 7)
    == [["AUT 1010", fitting].sorted().join(", ")]
}

test "every clash is reported" {
  expect clashes_in("N requires AB and AC and AD and XY and XZ", 1) == ["AB, AC, AD", "XY, XZ"]
}

test "a name can't be cut to that of a course outside the catalog" {
  expect clashes_in("AUT 101 becomes AUT 200\nN requires AUT 1010", 7) == ["AUT 101, AUT 1010"]
  expect clashes_in("AUT 100 becomes AUT 101\nAUT 1010 requires X", 7) == ["AUT 101, AUT 1010"]
}

test "a long name outside the catalog isn't cut, so it clashes with nothing" {
  input = "N requires AUT 1010 and AUT 1011\napprove N waiving AUT 1011\n  1. AUT 1010"
  expect shortened_in(input, 7) == ["AUT 1010 -> AUT 101"]
}

test "two courses can't share their rows" {
  expect clashes_in("AUT 280 requires X\nAUT 290 requires Y", 5) == ["AUT 280, AUT 290"]
  expect clashes_in("AUT 280 requires X\nN requires AUT 280 or AUT 290", 5) == ["AUT 280, AUT 290"]
}

test "courses that are choices on different terms can't share a name" {
  terms = each("concurrent", "min B")
  expect clashes_in("N requires AUT 280 or AUT 290 {terms}", 5) == ["AUT 280, AUT 290"]
}

test "courses that the catalog treats alike may share a name" {
  expect shortened_in("N requires AUT 280 or AUT 290", 5)
    == ["AUT 280 -> AUT 2", "AUT 290 -> AUT 2"]
  renumbered = "AUT 101 becomes AUT 101A\nAUT 101 requires X\nN requires AUT 101"
  expect shortened_in(renumbered, 7) == ["AUT 101A -> AUT 101"]
  expect clashes_in("{renumbered}\napprove N\n  1. AUT 101A", 7) == ["AUT 101, AUT 101A"]
}

test "a manual approval can't be cut to a course's name, or to another course's approval" {
  closed = "AB requires A\napprove AB\n  1. MANUAL APPROVAL FOR AB"
  expect clashes_in("{closed}\nN requires manual", 7) == ["MANUAL APPROVAL FOR AB, manual"]
  expect clashes_in(closed, 21) == ["MANUAL APPROVAL FOR A, MANUAL APPROVAL FOR AB"]
}

test "a name isn't cut to nothing" {
  expect shortened_in("N requires \"\u{a0}Lab\"", 1) fails Refused {
    problems: [:nothing_left("\u{a0}Lab")],
  }
}

test "dropping the end of a name may leave it the same name" {
  expect shortened_in(`N requires "Lab-"`, 3) == ["Lab- -> Lab"]
}
