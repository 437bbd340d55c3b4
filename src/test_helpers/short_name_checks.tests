// Random names, and what the README says that cutting them does. It works from the written CSV.
import csv
import random
import ./colleges { College, course_count }

// With so few letters, names often begin alike.
const pieces: List<Text> = ["a", "A", "b", "é", "🔧", ",", "-", " a", "  b", "manual"]

// A different name for each of a college's courses.
pub fn draw_names(edit rng: random.Rng) -> List<Text> {
  var names = List<Text>()
  while names.size < course_count {
    name = List.filled_by(1 + rng.below(7), _ => pieces[rng.below(pieces.size)]).join("").trim()
    if not names.any(other => is_same(other, name)) { names.push(name) }
  }

  names
}

pub fn with_names(take input: Text, names: [Text]) -> Text {
  for course, name in names { input = input.replace("C {course}", "\"{name}\"") }
  input
}

fn is_same(a: Str, b: Str) -> Bool { plain(a) == plain(b) }

fn plain(name: Str) -> Text { name.lower_ascii().replace(" ", "").replace("-", "") }

// A catalog's rows without the option, and each name that's too long with its replacement.
pub data Cuts { rows: List<List<Text>>, short: Map<Text, Text> }

pub fn cuts(full_catalog: Str, most: Int) -> Cuts {
  rows = copy csv.rows(full_catalog, ',')[1..]
  var short = Map<Text, Text>()
  for name in rows.flat_map(row => [row[0], row[3]]).sorted() {
    var kept = name.char_list()
    if kept.size <= most { continue }
    kept.truncate(most)
    while kept.last() == ' ' { _ = kept.pop() }
    short[name] = kept.map(c => "{c}").join("")
  }

  Cuts { rows, short }
}

fn Cuts.of(self, name: Str) -> Text { @short.get(name) else name }

pub fn Cuts.new_rows(self) -> List<List<Text>> {
  @rows.map(row => [@of(row[0]), row[1], row[2], @of(row[3]), row[4], row[5]])
}

pub fn Cuts.block(self) -> Text {
  if @short.is_empty() { return "" }
  "\nShortened in the catalog:\n" + @short.map((full, short) => "  {full} -> {short}\n").join("")
}

// Says whether the new system would count a course or an approval in other lists than before, or
// find other rows for a course that students can take.
pub fn Cuts.changes_meaning(self, college: College, names: [Text]) -> Bool {
  courses = List.filled_by(course_count, it => Int(it)).filter(it => college.mentions(it))
  held = courses.flat_map(course => [names[course], "MANUAL APPROVAL FOR {names[course]}"])
  held.any(name => {
    terms(@rows.filter(row => row[3] == name))
      != terms(@rows.filter(row => is_same(@of(row[3]), @of(name))))
  })
    or college.current().any(course => {
      @rows.any(row => (row[0] == names[course]) != is_same(@of(row[0]), @of(names[course])))
    })
}

fn terms(rows: [List<Text>]) -> Set<List<Text>> {
  Set.of(rows.map(row => List<Text>() + [row[0], row[2], row[4], row[5]]))
}
