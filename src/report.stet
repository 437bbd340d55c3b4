// The report for the people who approve the catalog.
import ./entries { Entry, Origin, Reason }
import ./choices { Attempt, Choice, Grade, any_pass, grade_names }
import ./lists { max_working_lists }
import ./names { Names }
import ./short_names { Shortened }
import ./source { Source }

pub fn text(catalog: [Entry], source: Source, shortened: [Shortened] = []) -> Text {
  exact = catalog.filter(entry => entry.is_exact()).map(entry => source.names.of(entry.course))
  total = catalog.size.with_noun("requirement", "requirements")
  approved = catalog.count(entry => entry.status() == :approved)
  var report = "{total}: {exact.size.with_commas()} exact, "
  if approved > 0 { report.add("{approved.with_commas()} approved, ") }
  report.add("{(catalog.size - exact.size - approved).with_commas()} needing manual approval.\n")
  for entry in catalog {
    if not entry.is_exact() { report.add(entry_block(entry, source.names)) }
  }

  if not exact.is_empty() { report.add("\nExact: {exact.join(", ")}\n") }

  // A typing mistake or a forgotten equivalence shows up here.
  unchanged = source.unchanged_courses().map(course => source.names.of(course)).sorted()
  if not unchanged.is_empty() {
    report.add("\nIn no equivalence, so taken as unchanged: {unchanged.join(", ")}\n")
  }

  if not shortened.is_empty() { report.add("\nShortened in the catalog:\n") }
  for name in shortened { report.add("  {name.full} -> {name.short}\n") }
  report
}

fn entry_block(entry: Entry, names: Names) -> Text {
  var text = "\n{names.of(entry.course)} {verdict(entry.origin, names)}.\n"
  for reason in entry.reasons { text.add("  {explanation(reason, names)}\n") }
  list_count = entry.admission.list_count()
  asked = if list_count == 0 { "nothing." } else { "one course from each list:" }
  text.add("  The catalog asks for {asked}\n")
  for list in 0..list_count {
    shown = entry.admission.rows(entry.course, list).map(row => {
      choice_text(row.choice.name(names), row.place.minimum, row.place.is_concurrent)
    })

    text.add("    {list + 1}. {shown.join(" or ")}\n")
  }

  admitted = if entry.admission.needs_staff() { "admitted if approved" } else { "admitted now" }
  for comparison in entry.comparisons {
    original = comparison.original
    text.add("  Original: {names.of(original.course)} requires {original.wording}\n")
    if comparison.is_same() { text.add("    The catalog admits the same students.\n") }
    for history in comparison.now_refused {
      text.add("    Admitted before, refused now: {history_text(history, names)}\n")
    }

    for history in comparison.now_admitted {
      text.add("    Refused before, {admitted}: {history_text(history, names)}\n")
    }
  }

  text
}

fn verdict(origin: Origin, names: Names) -> Text {
  match origin {
    :rewritten => "needs manual approval"
    :approved([]) => "is approved"
    :approved(waived) => "is approved, waiving {waived.map(course => names.of(course)).join(", ")}"
  }
}

fn explanation(reason: Reason, names: Names) -> Text {
  match reason {
    :originals_differ => "It takes on several requirements that differ, and asks for all of them."
    :too_many_lists(needed, limit) => "In full it takes {needed} lists, and the limit is {limit}."
    :list_too_long(needed, limit) =>
      "In full a list has {needed} choices, and the limit is {limit}."
    :left_out(omitted) => "These lists were left out, so staff have to check them:"
      + omitted.map(list => "\n    - {list_text(list, names)}").join("")
    :circular => "Its prerequisites lead back to it, so no new student can ever enter it."
    :too_large => "Its alternatives multiply into more than {max_working_lists.with_commas()} lists"
      + ", so staff have to admit each student."
    :closed => "It can't fit without being weakened, so staff have to admit each student."
  }
}

pub fn list_text(list: [Choice], names: Names) -> Text {
  list.map(it => choice_text(names.of(it.course), it.minimum, it.is_concurrent)).join(" or ")
}

fn choice_text(take name: Text, minimum: Grade, is_concurrent: Bool) -> Text {
  if minimum != any_pass { name.add(" min {grade_names[minimum]}") }
  if is_concurrent { name.add(" concurrent") }
  name
}

pub fn history_text(history: [Attempt], names: Names) -> Text {
  if history.is_empty() { return "no courses" }
  history
    .map(attempt => match attempt.standing {
      :finished(grade) => "{names.of(attempt.course)} ({grade_names[grade]})"
      :in_progress => "{names.of(attempt.course)} (taking it now)"
    })
    .join(", ")
}
