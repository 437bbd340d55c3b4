import ./tokens { Mistake }

fn read(text: Str) -> Rule {
  var input = copy tokens.statements(text)[0], names = Names.new()
  rule = read_rule(edit input, edit names)
  expect input.peek() is none
  rule
}

fn mistake_in(text: Str) -> Text {
  _ = read(text) catch Mistake(mistake) { return mistake.message }
  "no mistake"
}

fn plain(course: Size) -> Rule { :course(Choice { course }) }

test "and, or and any N of nest" {
  expect read("A and (B or C)") == :at_least(2, [plain(0), :at_least(1, [plain(1), plain(2)])])
  expect read("Any two of these (A, B AND C, D)")
    == :at_least(2, [plain(0), :at_least(2, [plain(1), plain(2)]), plain(3)])
  expect read("any 2 of (A, B, C)") == read("any two of (A, B, C)")
}

test "each number word is its number" {
  courses = "(A, B, C, D, E, F, G, H, I, J)"
  for index, word in "one two three four five six seven eight nine ten".words().list() {
    expect read("any {word} of {courses}")
      == :at_least(index + 1, List.filled_by(10, at => plain(at)))
  }
}

test "a grade or 'concurrent' belongs to the course just before it" {
  expect read("A or B min c+ concurrent")
    == :at_least(1, [plain(0), :course(Choice { course: 1, minimum: 5, is_concurrent: true })])
}

test "after parentheses they apply to each course, and never lower a grade" {
  expect read("(A min B or B min D) concurrent min C")
    == read("A min B concurrent or B min C concurrent")
}

test "a code is the same course however it's spaced or capitalized" {
  expect read("AUTO 101 or auto101 or AUTO-101 or \"Auto 101\" or AUTO 101L or MIN 101")
    == :at_least(1, [plain(0), plain(0), plain(0), plain(0), plain(1), plain(2)])
}

const spaces = " \u{a0}\u{2002}\u{2003}\u{2007}\u{2009}\u{200a}\u{202f}\u{3000}"
const hyphens = "-\u{2010}\u{2011}\u{2012}\u{2013}\u{2014}\u{2212}\u{ff0d}"
const invisible = "\u{ad}\u{200b}\u{200c}\u{200d}\u{2060}\u{feff}"

test "no kind of space, hyphen or invisible mark makes a code another course" {
  mark = each((spaces + hyphens + invisible).char_list())
  at = each(0..=7)
  code = "AUTO101"
  expect read("AUTO 101 or \"{code[..at]}{mark}{code[at..]}\"")
    == :at_least(1, [plain(0), plain(0)])
}

test "other marks and letters still tell courses apart" {
  expect read("C 11 or \"C 1.1\" or \"C 1/1\" or \"C+ 11\" or \"Ç 11\"")
    == :at_least(1, List.filled_by(5, at => plain(at)))
}

test "a catalog's stock word is only a course in quotes, or with a number" {
  plain_word = each("none nothing better higher above greater equivalent".words().list())
  word = each(Text(plain_word), plain_word.upper_ascii())
  place = each("_", "A 1 or _", "A min C or _ and B", "any one of (A, _) concurrent", "(_)")
  expect mistake_in(place.replace("_", word))
    == "'{word}' isn't a course, so name the courses that are meant, or leave it out"
  expect read("\"{word}\" or {word} 101") == :at_least(1, [plain(0), plain(1)])
}

test "unclear wording is refused" {
  mixed = "'and' and 'or' are mixed, so add parentheses to say which comes first"
  expect mistake_in("A and B or C") == mixed and mistake_in("A or B and C") == mixed
  expect mistake_in("any three of (A, B)") == "this asks for 3, but lists only 2"
  expect mistake_in("any 0 of (A)") == "expected a number from 1 up, but found '0'"
  expect mistake_in("any 2 of (A, B, a min C)") == "A is listed twice, and would count twice"
  expect mistake_in("A min F") == "expected a grade from D- to A+, but found 'F'"
  expect mistake_in("AUTO 101 or 102") == "expected a course, but found '102'"
  expect mistake_in("(A B)") == "expected 'and', 'or' or ')', but found 'B'"
  expect read("(".repeat(1000)) fails TooDeep {}
}

// The first five are whole by themselves, and the rest are joined outside any parentheses.
const items: List<Text> = [
  "A _",
  "\"A or B _\" min C",
  "(A _ or B _)",
  "(A _ and B _) concurrent",
  "any one of (A _ or B _)",
  "A _ or B _",
  "A _ min C AND B _ and C _",
  "(A _ and B _) or (C _)",
  "any one of (A _, B _) and C _",
]

test "the last of several items takes 'and' or 'or' only inside its own parentheses" {
  last = each(0..items.size)
  place = each("_", "X or _ concurrent", "any one of (_, X)", "any one of (X, (Y and _))")
  for earlier in items {
    for count in 1..=3 {
      listed = List.filled_by(count, at => {
        (if at == count - 1 { items[last] } else { earlier }).replace("_", "{at}")
      })

      for needed in 1..=count + 1 {
        plain_text = place.replace("_", "any {needed} of ({listed.join(", ")})")
        enclosed = place.replace("_", "any {needed} of (({listed.join("), (")}))")
        if count > 1 and last >= 5 {
          expect mistake_in(plain_text).starts_with("a comma makes separate items")
        } else if needed <= count {
          expect read(plain_text) == read(enclosed)
        }
      }
    }
  }
}
