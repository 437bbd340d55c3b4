import random
import ./test_helpers/inputs { source_of }

// Each entry on one line, such as "C: A or B; D", with "?" for one that needs approval.
fn summary(text: Str) -> List<Text> {
  input = source_of(text)
  build(input).map(entry => {
    shown = entry.admission.course_lists()
      .map(list => list.map(choice => input.names.of(choice.course)).join(" or "))
    "{input.names.of(entry.course)}{if entry.is_exact() { ":" } else { "?" }} {shown.join("; ")}"
  })
}

test "each part of a split course takes on its requirement" {
  expect summary("Old becomes P1 and P2\nOld requires A") == ["P1: A", "P2: A"]
}

test "a requirement follows its course through several changes" {
  expect summary("B becomes C\nA becomes B\nA requires X") == ["C: X"]
}

test "a combined course is exact only if its halves required the same" {
  combined = "A and B become N\nA requires X\n"
  expect summary("{combined}B requires X and (X or Y)") == ["N: X"]
  expect summary("{combined}B requires Y") == ["N? X; Y"]
}

test "a half with no requirement was open to everyone" {
  entry = build(source_of("A and B become N\nA requires X"))[0]
  expect not entry.is_exact()
  expect entry.comparisons[1].now_refused == [[]]
}

test "a requirement under the new code is exact, and doesn't displace an old one" {
  expect summary("A and B become N\nN requires X") == ["N: X"]
  expect summary("A becomes N\nN requires X\nA requires Y") == ["N? X; Y"]
}

fn circular_in(text: Str) -> List<Text> {
  input = source_of(text)
  build(input)
    .filter(entry => entry.reasons.has(:circular))
    .map(entry => Text(input.names.of(entry.course)))
}

test "a course that's combined with its own prerequisite keeps it, and is flagged" {
  input = "A and B become N\nB requires A\nLater requires B"
  expect summary(input) == ["Later: B or N", "N? A or N"]
  expect circular_in(input) == ["N"]
}

test "a loop through another course is flagged, though each list is faithful" {
  expect summary("A and B become N\nN requires M\nM requires A") == ["M? A or N", "N? M"]
}

test "a loop with a way in isn't flagged" {
  expect circular_in("A requires B or C\nB requires A\nC requires D").is_empty()
  expect circular_in("Lab requires Lecture concurrent\nLecture requires Lab concurrent").is_empty()
  expect circular_in("Lab requires Lecture concurrent\nLecture requires Lab") == ["Lab", "Lecture"]
}

test "a loop whose way in only comes after a circular course isn't flagged" {
  pair = "Lab requires Lecture concurrent\nLecture requires Lab concurrent and N"
  expect circular_in("N requires N\n{pair}") == ["N"]
  expect circular_in("N requires N\nA requires B or N\nB requires A") == ["N"]
  expect circular_in("N requires N\nA requires B and N\nB requires A") == ["A", "B", "N"]
}

test "approving one course of a loop frees the others, and leaves other loops flagged" {
  loops = "A requires B\nB requires A\nN requires N\n"
  expect circular_in("{loops}approve A waiving B\n  1. N") == ["N"]
  expect circular_in("{loops}approve N\n  1. MANUAL APPROVAL FOR N") == ["A", "B"]
}

test "many alternatives are exact if most of their lists are redundant" {
  pairs = List.filled_by(30, n => "(S and X{n})").join(" or ")
  entry = build(source_of("N requires {pairs}"))[0]
  expect entry.is_exact() and entry.admission.course_lists().size == 2
}

test "a block of courses that becomes another block is worked out at once" {
  before = List.filled_by(10, n => "Old{n}").join(" and ")
  after = List.filled_by(10, n => "New{n}").join(" and ")
  lists = List.filled_by(10, n => "Old0 or New{n}").join("; ")
  expect summary("{before} become {after}\nN requires Old0") == ["N: {lists}"]
}

// Gives a subject many codes, each renumbered to the next and to some later ones. They're all as
// good as each other, by a great many routes.
fn draw_codes(subject: Str, edit lines: List<Text>, edit rng: random.Rng) -> List<Text> {
  codes = List.filled_by(1 + rng.below(12), n => "{subject}x{n}")
  for later in 1..codes.size {
    for earlier in 0..later {
      if earlier + 1 == later or rng.below(3) == 0 {
        lines.push("{codes[earlier]} becomes {codes[later]}")
      }
    }
  }

  codes
}

fn one_of(codes: [Text], edit rng: random.Rng) -> Text { codes[rng.below(codes.size)] }

test "a short answer is found, however many routes the equivalences make" (seed: u64) {
  var rng = random.new(seed), lines = List<Text>()
  before = List.filled_by(1 + rng.below(10), n => draw_codes("Old{n}", edit lines, edit rng))
  after = List.filled_by(1 + rng.below(10), n => draw_codes("New{n}", edit lines, edit rng))
  retired = before.map(codes => one_of(codes, edit rng)).join(" and ")
  lines.push("{retired} become {after.map(codes => one_of(codes, edit rng)).join(" and ")}")
  lines.push("N requires {one_of(before[0], edit rng)}")
  rng.shuffle(edit lines)

  input = source_of(lines.join("\n"))
  entry = build(input)[0]
  lists = entry.admission.course_lists()
    .map(list => list.map(it => Text(input.names.of(it.course))).sorted())
  expect entry.is_exact()
  expect lists.sorted() == after.map(codes => (before[0] + codes).sorted()).sorted()
}

test "a requirement follows a course that's split and recombined many times" {
  rounds = List.filled_by(40, n => "A{n} becomes P{n} and Q{n}\nP{n} and Q{n} become A{n + 1}\n")
  expect summary("{rounds.join("")}A0 requires X") == ["A40: X"]
}

test "every earlier requirement is found, however many routes lead back to it" (seed: u64) {
  var rng = random.new(seed)
  years = List.filled_by(2 + rng.below(40), year => {
    List.filled_by(1 + rng.below(3), n => "Y{year}x{n}")
  })

  last = years[years.size - 1]
  earlier = years[..years.size - 1]
  stated = Set.of(List.filled_by(1 + rng.below(4), _ => {
    one_of(earlier[rng.below(earlier.size)], edit rng)
  }))

  var lines = stated.map(code => "{code} requires X")
  for at, codes in earlier {
    lines.push("{codes.join(" and ")} become {years[at + 1].join(" and ")}")
  }

  // A first-year course was open to all if some route from it meets no requirement.
  var expected = stated.keys()
  if earlier.all(codes => not stated.has_all(Set.of(codes))) {
    expected.append(years[0].filter(code => not stated.has(code)))
  }

  rng.shuffle(edit lines)
  input = source_of(lines.join("\n"))
  built = build(input)
  expect built.map(entry => Text(input.names.of(entry.course))) == last
  for entry in built {
    originals = entry.comparisons.map(it => Text(input.names.of(it.original.course)))
    expect originals.sorted() == expected.sorted()
  }
}
