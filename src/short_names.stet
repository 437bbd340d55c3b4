// Cuts names to fit the new system's fields, unless that would change whom the catalog admits.
import unicode
import ./choices { Course, Grade, any_pass }
import ./entries { Entry }
import ./fit { Limit }
import ./names { key_of }
import ./source { Source }

pub data Shortened { full: Text, short: Text }

pub type Problem = nothing_left(full: Text) | clash(short: Text, full: List<Text>)

pub data Refused { problems: List<Problem> }

// A row of the catalog, apart from its choice.
data Row { course: Course, list: Size, minimum: Grade = any_pass, is_concurrent: Bool = false }

// What a course or a manual approval does in the catalog.
data Role { name: Text, is_current: Bool, has_rows: Bool = false, choice_in: List<Row> = [] }

// What the catalog has in place of a name.
pub fn cut(name: Str, max_name: Limit?) -> Str {
  if max_name is not some(most) or name.char_count() <= most { return name }
  unicode.split_suffix_where(name.first_chars(most), c => c.is_space()).0
}

// The catalog's names that don't fit, sorted by the full name.
pub fn shortened(catalog: [Entry], source: Source, max_name: Limit?) -> List<Shortened> {
  most = max_name else return []
  roles = roles_in(catalog, source)
  too_long = roles.filter(role => role.is_in_catalog() and role.name.char_count() > most)
  names = too_long.map(role => Shortened { full: role.name, short: cut(role.name, most) })
  problems = names.filter(it => it.short.is_empty()).map(it => Problem.nothing_left(it.full))
    + clashes(roles, most)
  if not problems.is_empty() { fail Refused { problems } }
  names.sorted_by(it => it.full[..])
}

fn clashes(roles: [Role], most: Limit) -> List<Problem> {
  roles.group_by(role => key_of(role.new_name(most))).filter_map((_, group) => {
    if can_share_a_name(group) { return none }
    Problem.clash(group[0].new_name(most), group.map(role => role.name).sorted())
  })
}

// Each has to satisfy the same lists, and no course may take on the rows of another.
fn can_share_a_name(group: [Role]) -> Bool {
  group.all(role => role.choice_in == group[0].choice_in)
    and (group.count(role => role.is_current) <= 1 or not group.any(role => role.has_rows))
}

fn Role.is_in_catalog(self) -> Bool { @has_rows or not @choice_in.is_empty() }

// A name that's not in the catalog isn't cut, but it can still be on a student's history.
fn Role.new_name(self, most: Limit) -> Str {
  if @is_in_catalog() { cut(@name, most) } else { @name }
}

// Every course in the input, and the manual approval of each.
fn roles_in(catalog: [Entry], source: Source) -> List<Role> {
  current = source.current_courses()
  var courses = List.filled_by(source.names.count(), course => Role {
    name: source.names.of(course),
    is_current: current.has(course),
  })

  var approvals = List.filled_by(source.names.count(), course => Role {
    name: source.names.approval_for(course),
    is_current: false,
  })

  for entry in catalog {
    for index, list in entry.lists {
      courses[entry.course].has_rows = true
      row = Row { course: entry.course, list: index }
      if list.is_empty() { approvals[entry.course].choice_in.push(row) }
      for choice in list {
        courses[choice.course].choice_in.push(Row {
          ..row,
          minimum: choice.minimum,
          is_concurrent: choice.is_concurrent,
        })
      }
    }
  }

  courses + approvals
}

pub fn Problem.message(self) -> Text {
  match self {
    :nothing_left(full) => "--max-name would leave nothing of \"{full}\""
    :clash(short, full) =>
      "--max-name would make \"{short}\" stand for {full.map(it => "\"{it}\"").join(" and ")}"
        + ", which the catalog has to tell apart"
  }
}
