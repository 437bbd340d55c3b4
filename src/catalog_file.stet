// The catalog as CSV, with a row for each choice.
import csv
import ./entries { Entry }
import ./choices { any_pass, grade_names }
import ./fit { Limit }
import ./names { Names }
import ./short_names { cut }

pub fn text(catalog: [Entry], names: Names, max_name: Limit? = none) -> Text {
  var writer = csv.Writer.for_programs(',', :lf)
  writer.write_row(["course", "status", "list", "choice", "minimum_grade", "concurrent"])
  for entry in catalog {
    course = cut(names.of(entry.course), max_name)
    status = entry.status().label
    for index, list in entry.lists {
      if list.is_empty() {
        writer.write_row([
          course,
          status,
          "{index + 1}",
          cut(names.approval_for(entry.course), max_name),
          grade_names[any_pass],
          "no",
        ])
      }

      for choice in list {
        grade = grade_names[choice.minimum]
        concurrent = if choice.is_concurrent { "yes" } else { "no" }
        writer.write_row([
          course,
          status,
          "{index + 1}",
          cut(names.of(choice.course), max_name),
          grade,
          concurrent,
        ])
      }
    }
  }

  writer.take_text()
}
