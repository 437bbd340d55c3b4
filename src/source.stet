// The input file: the old requirements, how the courses were reorganized, and what staff approved.
import graph
import ./approvals { Approval }
import ./choices { Choice, Course }
import ./names { Names }
import ./requirements { Rule, Transfer }
import ./tokens { Mistake, Statement }
import ./wording

pub data Requirement { course: Course, rule: Rule, wording: Text, line: Int }

// The retired courses together are equivalent to their replacements together.
pub data Change { retired: List<Course>, replacements: List<Course>, line: Int }

pub type Source {
  pub names: Names,
  pub requirements: Map<Course, Requirement> = Map(),
  pub changes: List<Change> = [],
  pub safety: Map<Course, Int> = Map(),  // Each safety course, and the line that declares it.
  pub readonly approvals: Map<Course, Approval> = Map(),
  pub unread_approvals: List<Mistake> = [],  // These were malformed, or a course's second.
}
  claim every course, approval in @approvals { approval.course == course }

pub data Invalid { mistakes: List<Mistake> }

// Fails with the first mistake of each statement that has one. Mistakes in approvals alone are left
// for `catalog.build` to refuse, so that the other approvals are checked in the same run.
pub fn read(text: Str) -> Source {
  var source = Source { names: Names.new() }, mistakes = List<Mistake>()
  var statements = tokens.statements(text)
  for edit statement in statements {
    source.read_statement(edit statement) catch e {
      mistakes.push(match e {
        Mistake(mistake) => mistake
        TooDeep(_) => statement.mistake("the parentheses are nested too deeply")
      })
    }
  }

  if source.circular_change() is some(mistake) { mistakes.push(mistake) }
  if mistakes.is_empty() {
    mistakes = source.unused_safety_courses() + source.repeated_courses()
  }

  if mistakes.is_empty() and source.requirements.is_empty() {
    mistakes.push(Mistake { line: 1, message: "the file has no requirements" })
  }

  if mistakes.is_empty() { return source }
  fail Invalid { mistakes: (mistakes + source.unread_approvals).sorted_by(it => it.line) }
}

fn Source.read_statement(edit self, edit input: Statement) {
  if approvals.is_next(input) {
    return @read_approval(input) catch mistake { @unread_approvals.push(mistake) }
  }

  input.check_comments()
  if input.eat("safety") { return @read_safety(edit input) }
  subjects = @names.read_courses(edit input, "and")
  if subjects.size == 1 and input.eat("requires") {
    @read_requirement(edit input, subjects[0])
  } else if input.eat("becomes") or input.eat("become") {
    @read_change(edit input, subjects)
  } else {
    fail input.expected(if subjects.size == 1 { "'requires' or 'becomes'" } else { "'become'" })
  }
}

fn Source.read_requirement(edit self, edit input: Statement, course: Course) {
  if @requirements.get(course) is some(earlier) {
    fail input.mistake("{@names.of(course)} already has a requirement, on line {earlier.line}")
  }

  text = input.remaining_text()
  rule = wording.read_rule(edit input, edit @names)
  if input.peek() is not none {
    fail input.expected("'and', 'or' or the end of the requirement")
  }

  @requirements[course] = Requirement { course, rule, wording: text, line: input.line() }
}

fn Source.read_change(edit self, edit input: Statement, retired: [Course]) {
  replacements = @names.read_courses(edit input, "and")
  if input.peek() is not none { fail input.expected("'and' or the end of the equivalence") }
  var seen = Set<Course>()
  for course in retired + replacements {
    if not seen.add(course) {
      fail input.mistake("{@names.of(course)} is named twice, but each course needs its own code")
    }
  }

  @changes.push(Change { retired: copy retired, replacements, line: input.line() })
}

fn Source.read_safety(edit self, edit input: Statement) {
  for course in @names.read_courses(edit input, ",") { @safety[course] = input.line() }
  if input.peek() is not none { fail input.expected("',' or the end of the safety courses") }
}

fn Source.read_approval(edit self, input: Statement) {
  input.check_comments()
  approval = approvals.read(input, edit @names)
  if @approvals.get(approval.course) is some(earlier) {
    fail input.mistake("{@names.of(approval.course)} is already approved, on line {earlier.line}")
  }

  @approvals[approval.course] = approval
}

// A misspelled safety course would leave the real one unprotected.
fn Source.unused_safety_courses(self) -> List<Mistake> {
  var used = Set.of(@changes.flat_map(change => change.retired + change.replacements))
  for course, requirement in @requirements { used.extend([course] + courses_in(requirement.rule)) }
  @safety.filter_map((course, line) => {
    if used.has(course) { return none }
    Mistake { line, message: "{@names.of(course)} isn't in any requirement or equivalence" }
  })
}

fn courses_in(rule: Rule) -> List<Course> {
  match rule {
    :course(choice) => [choice.course]
    :at_least(_, parts) => parts.flat_map(part => courses_in(part))
  }
}

// This waits for the whole file, since equivalences can make two codes one course.
fn Source.repeated_courses(self) -> List<Mistake> {
  transfers = @transfers()
  @requirements.filter_map((_, requirement) => {
    (first, second) = try counted_twice(requirement.rule, transfers)
    cause = if first == second {
      "{@names.of(first)} alone meets two of the items"
    } else {
      "{@names.of(first)} and {@names.of(second)} are the same course"
    }

    Mistake { line: requirement.line, message: "{cause}, and would count twice" }
  })
}

// A course, and all that taking it alone gives credit for.
data Alone { course: Course, credits: Set<Course> }

fn Alone.is_same_as(self, other: Alone) -> Bool {
  @credits.has(other.course) and other.credits.has(@course)
}

// Finds a course that two items name, and that alone could meet each. Returns its code in each.
fn counted_twice(rule: Rule, transfers: [Transfer]) -> (Course, Course)? {
  :at_least(needed, parts) = rule else return none

  // "Or" and "and" don't count their parts, so a repeat does no harm there.
  if 1 < needed < parts.size {
    var earlier = List<Alone>()
    for part in parts {
      enough = enough_alone(part, transfers)
      for later in enough {
        if earlier.first_where(it => it.is_same_as(later)) is some(first) {
          return (first.course, later.course)
        }
      }

      earlier.append(enough)
    }
  }

  parts.filter_map(part => counted_twice(part, transfers)).first()
}

fn enough_alone(item: Rule, transfers: [Transfer]) -> List<Alone> {
  courses_in(item).filter_map(course => {
    choice = Choice { course }
    credits = requirements.credits(choice, [choice.barely_passed()], transfers)
    if could_meet(item, credits) { Alone { course, credits } } else { none }
  })
}

// Credit for these courses meets the rule, if the grades are good enough.
fn could_meet(rule: Rule, credits: Set<Course>) -> Bool {
  match rule {
    :course(choice) => credits.has(choice.course)
    :at_least(needed, parts) => parts.count(part => could_meet(part, credits)) >= needed
  }
}

// A course that comes back was a code that got reused, and would merge unrelated courses.
fn Source.circular_change(self) -> Mistake? {
  var successors = List.filled(@names.count(), List<Int>())
  for change in @changes {
    for course in change.retired {
      successors[course].extend(change.replacements.map(it => Int(it)))
    }
  }

  _ = graph.Graph.of_lists(successors).reverse_toposort() catch cycle {
    course = Int(cycle.nodes[0])
    change = @changes.first_where(it => it.retired.has(course)) else panic("it has a successor")
    message = "{@names.of(course)} ends up replacing itself, but each course needs its own code"
    return Mistake { line: change.line, message }
  }

  none
}

// An equivalence gives credit in both directions.
pub fn Source.transfers(self) -> List<Transfer> {
  claim every change in @changes {
    gives_credit(result, change.retired, change.replacements)
      and gives_credit(result, change.replacements, change.retired)
  }

  // Nothing else gives credit.
  claim every transfer in result {
    any change in @changes {
      (transfer.needs == change.retired and change.replacements.has(transfer.gives))
        or (transfer.needs == change.replacements and change.retired.has(transfer.gives))
    }
  }

  @changes.flat_map(change => {
    change.retired.map(gives => Transfer { needs: change.replacements, gives })
      + change.replacements.map(gives => Transfer { needs: change.retired, gives })
  })
}

spec fn gives_credit(transfers: [Transfer], from: [Course], to: [Course]) -> Bool {
  every course in to {
    any transfer in transfers { transfer.needs == from and transfer.gives == course }
  }
}

// The course is still offered, and so is open to a new student.
pub spec fn Source.is_current(self, course: Course) -> Bool {
  course < @names.count() and every change in @changes { not change.retired.has(course) }
}

pub fn Source.current_courses(self) -> Set<Course> {
  claim every course: Course { result.has(course) == @is_current(course) }

  Set.of(@courses_other_than(@changes.flat_map(change => change.retired)))
}

pub fn Source.unchanged_courses(self) -> List<Course> {
  @courses_other_than(@changes.flat_map(change => change.retired + change.replacements))
}

fn Source.courses_other_than(self, excluded: [Course]) -> List<Course> {
  lookup = Set.of(excluded)
  List<Course>.filled_by(@names.count(), course => course).filter(course => not lookup.has(course))
}

pub spec fn Source.replaces(self, course: Course, earlier: Course) -> Bool {
  any change in @changes {
    change.retired.has(earlier) and change.replacements.has(course)
  }
}

pub fn Source.predecessors(self, course: Course) -> List<Course> {
  claim every earlier: Course { result.has(earlier) == @replaces(course, earlier) }

  @changes.filter(change => change.replacements.has(course)).flat_map(change => change.retired)
}
