// Reads the wording of one requirement, such as "A min C and any two of (B, C, D concurrent)".
import ./choices { Choice, Grade, grade_names }
import ./names { Names }
import ./requirements { Rule }
import ./tokens { Mistake, Statement, Token }

const number_words: List<Text> = [
  "zero", "one", "two", "three", "four", "five", "six", "seven", "eight", "nine", "ten",
]

pub fn read_rule(edit input: Statement, edit names: Names) -> Rule {
  read_joined(edit input, edit names).0
}

// Also returns the first 'and' or 'or' that's outside any parentheses.
fn read_joined(edit input: Statement, edit names: Names) -> (Rule, Token?) {
  max_depth 200  // This only keeps absurd nesting from overflowing the stack.

  var parts: List<Rule> = [read_term(edit input, edit names)]
  joiner = copy input.peek()
  is_and = input.is_next("and")
  while input.eat(if is_and { "and" } else { "or" }) {
    parts.push(read_term(edit input, edit names))
  }

  // Catalogs disagree on which binds tighter, and a wrong guess would admit the wrong students.
  if input.is_next("and") or input.is_next("or") {
    fail input.mistake("'and' and 'or' are mixed, so add parentheses to say which comes first")
  }

  if parts.size == 1 { return (parts.remove(0), none) }
  needed = if is_and { parts.size } else { 1 }
  (:at_least(needed, parts), joiner)
}

fn read_term(edit input: Statement, edit names: Names) -> Rule {
  var rule: Rule = if input.eat("any") {
    read_any_of(edit input, edit names)
  } else if input.eat("(") {
    inner = read_rule(edit input, edit names)
    if not input.eat(")") { fail input.expected("'and', 'or' or ')'") }
    inner
  } else {
    :course(Choice { course: names.read_course(edit input) })
  }

  read_conditions(edit input, edit rule)
  rule
}

fn read_conditions(edit input: Statement, edit rule: Rule) {
  loop {
    if input.eat("min") {
      raise_minimum(edit rule, read_grade(edit input))
    } else if input.eat("concurrent") {
      allow_concurrent(edit rule)
    } else {
      return
    }
  }
}

// Reads one course, with any grade and timing.
pub fn read_choice(edit input: Statement, edit names: Names) -> Choice {
  var rule: Rule = :course(Choice { course: names.read_course(edit input) })
  read_conditions(edit input, edit rule)
  :course(choice) = rule else panic("conditions don't change a rule's shape")
  choice
}

// Reads what follows "any".
fn read_any_of(edit input: Statement, edit names: Names) -> Rule {
  needed = read_count(edit input)
  if not input.eat("of") { fail input.expected("'of'") }
  _ = input.eat("these")
  if not input.eat("(") { fail input.expected("'('") }

  var parts = List<Rule>()
  loop {
    (part, joiner) = read_joined(edit input, edit names)

    // In English, "A, B or C" is three items.
    if joiner is some(word) and not parts.is_empty() and input.is_next(")") {
      fail Mistake {
        line: word.line,
        message: "a comma makes separate items, so use one in place of this '{word.text}', or put "
          + "the last item in parentheses",
      }
    }

    if part is :course(choice)
        and parts.any(it => it is :course(other) and other.course == choice.course) {
      fail input.mistake("{names.of(choice.course)} is listed twice, and would count twice")
    }

    parts.push(part)
    if not input.eat(",") { break }
  }

  if needed > parts.size and input.is_next(")") {
    fail input.mistake("this asks for {needed}, but lists only {parts.size}")
  }

  if not input.eat(")") { fail input.expected("',' or ')'") }
  :at_least(needed, parts)
}

fn read_count(edit input: Statement) -> Size {
  number = number_words.find_where(word => input.is_next(word)) else input.peek()?.text.to_int()
  if number is some(n) and n > 0 and Size.of(n) is some(count) {
    input.skip()
    return count
  }

  fail input.expected("a number from 1 up")
}

fn read_grade(edit input: Statement) -> Grade {
  position = grade_names.find_where(name => input.is_next(name))
    else fail input.expected("a grade from D- to A+")
  input.skip()
  position
}

fn raise_minimum(edit rule: Rule, minimum: Grade) {
  match edit rule {
    :course(choice) => choice.minimum = max(choice.minimum, minimum)
    :at_least(_, parts) => for edit part in parts { raise_minimum(edit part, minimum) }
  }
}

fn allow_concurrent(edit rule: Rule) {
  match edit rule {
    :course(choice) => choice.is_concurrent = true
    :at_least(_, parts) => for edit part in parts { allow_concurrent(edit part) }
  }
}
