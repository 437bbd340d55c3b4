// Finds each "any N of" in which one course would count as two of the items.
import ./choices { Choice, Course }
import ./requirements { Rule, Transfer }
import ./source { Source }
import ./tokens { Mistake }

// This waits for the whole file, since equivalences can make two codes one course.
pub fn mistakes(source: Source) -> List<Mistake> {
  transfers = source.transfers()
  source.requirements.filter_map((_, requirement) => {
    (first, second) = try counted_twice(requirement.rule, transfers)
    cause = if first == second {
      "{source.names.of(first)} alone meets two of the items"
    } else {
      "{source.names.of(first)} and {source.names.of(second)} are the same course"
    }

    Mistake { line: requirement.line, message: "{cause}, and would count twice" }
  })
}

// A course, and all that taking it alone gives credit for.
data Alone { course: Course, credits: Set<Course> }

fn Alone.is_same_as(self, other: Alone) -> Bool {
  @credits.has(other.course) and other.credits.has(@course)
}

// Finds a course that two items name, and that alone could meet each. Returns its code in each.
fn counted_twice(rule: Rule, transfers: [Transfer]) -> (Course, Course)? {
  :at_least(needed, parts) = rule else return none

  // "Or" and "and" don't count their parts, so a repeat does no harm there.
  if 1 < needed < parts.size {
    var earlier = List<Alone>()
    for part in parts {
      enough = enough_alone(part, transfers)
      for later in enough {
        if earlier.first_where(it => it.is_same_as(later)) is some(first) {
          return (first.course, later.course)
        }
      }

      earlier.append(enough)
    }
  }

  parts.filter_map(part => counted_twice(part, transfers)).first()
}

fn enough_alone(item: Rule, transfers: [Transfer]) -> List<Alone> {
  item.courses().filter_map(course => {
    choice = Choice { course }
    credits = requirements.credits(choice, [choice.barely_passed()], transfers)
    if could_meet(item, credits) { Alone { course, credits } } else { none }
  })
}

// Credit for these courses meets the rule, if the grades are good enough.
fn could_meet(rule: Rule, credits: Set<Course>) -> Bool {
  match rule {
    :course(choice) => credits.has(choice.course)
    :at_least(needed, parts) => parts.count(part => could_meet(part, credits)) >= needed
  }
}
