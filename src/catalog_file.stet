// The catalog as CSV, with a row for each choice.
import csv
import ./entries { Entry }
import ./choices { grade_names }
import ./fit { Limit }
import ./names { Names }
import ./short_names { cut }

pub fn text(catalog: [Entry], names: Names, max_name: Limit? = none) -> Text {
  var writer = csv.Writer.for_programs(',', :lf)
  writer.write_row(["course", "status", "list", "choice", "minimum_grade", "concurrent"])
  for entry in catalog {
    course = cut(names.of(entry.course), max_name)
    status = entry.status().label
    for row in entry.admission.rows(entry.course) {
      writer.write_row([
        course,
        status,
        "{row.place.list + 1}",
        cut(row.choice.name(names), max_name),
        grade_names[row.place.minimum],
        if row.place.is_concurrent { "yes" } else { "no" },
      ])
    }
  }

  writer.take_text()
}
