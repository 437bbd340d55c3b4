import ./catalog
import ./test_helpers/inputs { originals_in, source_of }

// The entry for the file's one approval. All of the file's requirements are its originals.
fn entry_in(text: Str, limits: Limits = Limits {}) -> Entry {
  input = source_of(text)
  entry(input.approvals.values()[0], originals_in(input), catalog.setting_for(input, limits))
}

// Courses are numbered in the order that the file names them.
fn fault_in(text: Str, limits: Limits = Limits {}) -> Fault? {
  _ = entry_in(text, limits) catch fault { return fault }
  none
}

const manual = "\n  9. MANUAL APPROVAL FOR N"

test "the entry has just the written lists, in order, and isn't exact" {
  written = entry_in("N requires (A or B) and C\nA becomes D\napprove N\n  1. C\n  2. B or A")
  expect written.admission
    == :automatic([[Choice { course: 3 }], [Choice { course: 2 }, Choice { course: 1 }]])
  expect entry_in("N requires A\napprove N\n  1. A").status() == :approved
}

test "a safety course can't be waived under any code, even if the course is closed" {
  input = "safety S\nS and T become U\nN requires A\napprove N waiving A, T"
  expect fault_in("{input}{each("", manual, "\n  1. A\n  2. A")}") == :waives_safety(1)
}

test "the manual approval counts toward the limit" {
  input = "N requires A and (B or C)\napprove N\n  1. A\n  2. B or C"
  expect fault_in(input, Limits { max_lists: 2, max_choices: 2 }) is none
  expect fault_in(input + manual, Limits { max_lists: 2 }) == :too_many_lists(3, 2)
  expect fault_in(input, Limits { max_choices: 1 }) == :list_too_long(1, 1)
}

test "a list that another implies is refused, after the limits" {
  input = "N requires A\napprove N"
  expect fault_in("{input}\n  1. A\n  2. A") == :redundant(0, 1)
  expect fault_in("{input}\n  1. A concurrent or B\n  2. C\n  3. A min B") == :redundant(2, 0)
  expect fault_in("{input}\n  1. A\n  2. A min B concurrent{manual}") is none
  expect fault_in("{input}\n  1. A\n  2. A", Limits { max_lists: 1 }) == :too_many_lists(2, 1)
}

test "the manual approval alone closes the course, whatever it required" {
  closed = entry_in("safety S\nN requires S\napprove N{manual}", Limits { max_lists: 1 })
  expect closed.admission == :closed
  expect closed.comparisons[0].now_refused == [[Choice { course: 0 }.barely_passed()]]
}

fn passed(course: Course) -> Attempt { Choice { course }.barely_passed() }

test "a safety part keeps its grade, its timing and its alternatives, whatever is waived" {
  input = "safety S\nN requires (S min C or W) and A\napprove N waiving W, A"
  ending = each("", manual)
  for (list, example) in [
    ("S", passed(0)),
    ("S min C concurrent", Choice { course: 0 }.taken_alongside()),
    ("W or A", passed(3)),
  ] {
    expect fault_in("{input}\n  1. {list}{ending}") is some(:weakens_safety(_, found))
      and found == [example]
  }

  expect fault_in(input) is some(:weakens_safety(_, []))
  expect fault_in("{input}\n  1. W{ending}") is none
}

test "a safety part counts even where the waived course made it redundant" {
  expect fault_in("safety S\nN requires A and (A or S)\napprove N waiving A")
    is some(:weakens_safety(_, []))
}

test "a course that had to be finished can't be taken alongside, even if it's waived" {
  input = "A becomes B\nN requires A\napprove N{each("", " waiving A")}\n  1. A or B concurrent"
  expect fault_in(input + each("", manual)) is some(:taken_alongside(_, 1))
}

test "the timing rule only applies to an original that refused someone who's now admitted" {
  written = "\n  1. X concurrent\n  2. X or W"
  combined = "A and B become N\nA requires X concurrent and (X or W)\nB requires Y"
  expect fault_in("{combined}\napprove N waiving Y{written}") is none
  expect fault_in("N requires X concurrent and (X or W) and Y\napprove N waiving Y{written}")
    is some(:taken_alongside(_, 1))
}

test "a waived course counts at any grade and for its equivalents, and nothing else is skipped" {
  input = "A becomes B and C\nN requires A min A+ and X\napprove N waiving"
  expect fault_in("{input} {each("A", "B, C")}\n  1. X") is none
  expect fault_in("{input} B\n  1. X\n  2. C min A+") is none
  expect fault_in("{input} B\n  1. X") is some(:not_waived(_, example)) and example == [passed(4)]
}

test "a waived course counts as just one of 'any two of'" {
  input = "N requires any two of (A, B, C)\napprove N waiving A"
  expect fault_in("{input}\n  1. B or C") is none
  expect fault_in("{input}\n  1. A or B") is some(:not_waived(_, example))
    and example == [passed(1)]
}

test "nothing has to be waived if staff admit each student" {
  input = "N requires A and B\napprove N\n  1. A"
  expect fault_in(input) is some(:not_waived(_, _)) and fault_in(input + manual) is none
}

test "each check is made of every original before the next check" {
  input = "safety S\nA and B and C become N\nA requires X\nB requires Y\nC requires S\napprove N"
  expect fault_in("{input}\n  1. Y concurrent") is some(:weakens_safety(_, _))
  expect fault_in("{input}\n  1. Y concurrent\n  2. S") is some(:taken_alongside(_, _))
}

test "each list needs a current course" {
  expect fault_in("A becomes B\nN requires A\napprove N\n  1. X\n  2. A{each("", manual)}")
    == :only_retired(1)
}
