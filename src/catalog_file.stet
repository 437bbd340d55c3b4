// The catalog as CSV, with a row for each choice.
import csv
import ./entries { Entry }
import ./choices { grade_names }
import ./fit { Limit }
import ./names { Names }
import ./short_names { cut }

pub fn text(catalog: [Entry], names: Names, max_name: Limit? = none) -> Text {
  var writer = csv.Writer.for_programs(',', :lf)
  writer.write_row(["course", "status", "list", "choice", "minimum_grade", "concurrent"])
  for entry in catalog {
    course = cut(names.of(entry.course), max_name)
    status = entry.status().label
    for list in 0..entry.admission.list_count() {
      number = "{list + 1}"
      for row in entry.admission.rows(entry.course, list) {
        choice = row.choice.name(names)
        grade = grade_names[row.place.minimum]
        concurrent = if row.place.is_concurrent { "yes" } else { "no" }
        writer.write_row([course, status, number, cut(choice, max_name), grade, concurrent])
      }
    }
  }

  writer.take_text()
}
