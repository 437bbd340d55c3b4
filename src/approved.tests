import ./safety
import ./source

// The entry for the file's one approval. All of the file's requirements are its originals.
fn entry_in(text: Str, limits: Limits = Limits {}) -> Entry {
  input = source.read(text) catch _ { panic("the test's input is well formed") }
  originals = input.requirements.map((course, it) => {
    Original { course, rule: it.rule, wording: it.wording }
  })

  entry(input.approvals.values()[0], originals, Setting {
    transfers: input.transfers(),
    current: input.current_courses(),
    safety: safety.with_equivalents(input.safety.keys(), input.transfers()),
    limits,
    may_loosen: false,
  })
}

// Courses are numbered in the order that the file names them.
fn fault_in(text: Str, limits: Limits = Limits {}) -> Fault? {
  _ = entry_in(text, limits) catch fault { return fault }
  none
}

const manual = "\n  9. MANUAL APPROVAL FOR N"

test "the entry has just the written lists, in order, and isn't exact" {
  written = entry_in("N requires (A or B) and C\nA becomes D\napprove N\n  1. C\n  2. B or A")
  expect written.lists == [[Choice { course: 3 }], [Choice { course: 2 }, Choice { course: 1 }]]
  expect entry_in("N requires A\napprove N\n  1. A").status() == :approved
}

test "a safety course can't be waived under any code, even if the course is closed" {
  input = "safety S\nS and T become U\nN requires A\napprove N waiving A, T"
  expect fault_in("{input}{each("", manual, "\n  1. A\n  2. A")}") == :waives_safety(1)
}

test "the manual approval counts toward the limit" {
  input = "N requires A and (B or C)\napprove N\n  1. A\n  2. B or C"
  expect fault_in(input, Limits { max_lists: 2, max_choices: 2 }) is none
  expect fault_in(input + manual, Limits { max_lists: 2 }) == :too_many_lists(3, 2)
  expect fault_in(input, Limits { max_choices: 1 }) == :list_too_long(1, 1)
}

test "a list that another implies is refused, after the limits" {
  input = "N requires A\napprove N"
  expect fault_in("{input}\n  1. A\n  2. A") == :redundant(0, 1)
  expect fault_in("{input}\n  1. A concurrent or B\n  2. C\n  3. A min B") == :redundant(2, 0)
  expect fault_in("{input}\n  1. A\n  2. A min B concurrent{manual}") is none
  expect fault_in("{input}\n  1. A\n  2. A", Limits { max_lists: 1 }) == :too_many_lists(2, 1)
}

test "the manual approval alone closes the course, whatever it required" {
  closed = entry_in("safety S\nN requires S\napprove N{manual}", Limits { max_lists: 1 })
  expect closed.lists == [[]]
  expect closed.comparisons[0].now_refused == [[Choice { course: 0 }.barely_passed()]]
}
