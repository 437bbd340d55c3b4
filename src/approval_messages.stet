// Tells staff why an approval was refused.
import ./approval_checks { Refusal }
import ./names { Names }
import ./report { history_text, list_text }
import ./tokens { Mistake }

pub fn mistake(refusal: Refusal, names: Names) -> Mistake {
  message = "{names.of(refusal.approval.course)} can't be approved: {explanation(refusal, names)}"
  Mistake { line: refusal.approval.line, message }
}

// Each of these has the words that the README gives for its check, and no other check's.
fn explanation(refusal: Refusal, names: Names) -> Text {
  lists = refusal.approval.admission.course_lists()
  match refusal.fault {
    :retired => "it's retired, so approve the courses that replaced it"
    :no_entry => "it has no entry, since no requirement applies to it"
    :waives_safety(course) => "it waives {names.of(course)}, a safety course or an equivalent"
    :too_many_lists(count, limit) => "it has {count} lists, and the limit is {limit}"
    :list_too_long(at, limit) =>
      "'{list_text(lists[at], names)}' has {lists[at].size} choices, and the limit is {limit}"
    :redundant(narrow, wide) => "'{list_text(lists[wide], names)}' is redundant, since"
      + " '{list_text(lists[narrow], names)}' implies it"
    :too_large => "its originals are too large to work out, so its lists can't be checked"
    :weakens_safety(original, example) => "it admits someone without a safety prerequisite of"
      + " {names.of(original.course)}: {history_text(example, names)}"
    :taken_alongside(original, course) => "it takes {names.of(course)} as concurrent, but that had"
      + " to be finished for {names.of(original.course)}"
    :not_waived(original, example) => "it admits someone without a prerequisite of"
      + " {names.of(original.course)} that's not waived: {history_text(example, names)}"
    :only_retired(at) =>
      "'{list_text(lists[at], names)}' has no current course, so a new student has no way in"
    :circular => "its prerequisites lead back to it, so a new student has no way in"
  }
}
