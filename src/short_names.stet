// Cuts names to fit the new system's fields, unless that would change whom the catalog admits.
part short_names_terms

import unicode
import ./admission { Item, Place, Row }
import ./entries { Entry }
import ./fit { Limit }
import ./names { Names, key_of }
import ./source { Source }

pub data Shortened { full: Text, short: Text }

pub type Problem = nothing_left(full: Text) | clash(short: Text, full: List<Text>)

pub data Refused { problems: List<Problem> }

// What an item does in the catalog.
data Role { name: Text, is_current: Bool, has_rows: Bool, choice_in: List<Place> }

// What the catalog has in place of a name.
pub fn cut(name: Str, max_name: Limit?) -> Str {
  claim max_name is not some(most) or result.char_count() <= most
  claim if max_name is not some(most) or name.char_count() <= most { result == name }
  claim name.starts_with(result)

  if max_name is not some(most) or name.char_count() <= most { return name }
  unicode.split_suffix_where(name.first_chars(most), c => c.is_space()).0
}

// The catalog's names that don't fit, sorted by the full name.
pub fn names_to_cut(catalog: [Entry], source: Source, max_name: Limit?) -> List<Shortened> {
  spec names = source.names
  spec items = all_items(names)

  // The list has just the names that are cut, each with what the catalog has in its place.
  claim if succeeds {
    every item in items {
      if is_cut(item, catalog, names, max_name) { result.any(it => it.full == item.name(names)) }
    }
  }

  claim if succeeds {
    every it in result {
      it.short == cut(it.full, max_name) and any item in items {
        it.full == item.name(names) and is_cut(item, catalog, names, max_name)
      }
    }
  }

  claim succeeds or any item in items { is_cut(item, catalog, names, max_name) }

  // Nothing gets a student into a list by taking another's name, or takes on another's rows.
  claim if succeeds and not result.is_empty() {
    every a in items {
      every b in items {
        if a != b
            and name_after(a, catalog, names, max_name) == name_after(b, catalog, names, max_name) {
          are_alike(a, b, catalog, source)
        }
      }
    }
  }

  most = max_name else return []
  roles = roles_in(catalog, source)
  prove every at, item in items {
    (roles[at].is_in_catalog() and roles[at].name.char_count() > most)
      == is_cut(item, catalog, names, max_name)
  }

  too_long = roles.filter(role => role.is_in_catalog() and role.name.char_count() > most)
  prove every role in too_long {
    any item in items {
      role.name == item.name(names) and is_cut(item, catalog, names, max_name)
    }
  }

  if too_long.is_empty() { return [] }
  cuts = too_long.map(role => Shortened { full: role.name, short: cut(role.name, most) })
  problems = cuts.filter(it => it.short.is_empty()).map(it => Problem.nothing_left(it.full))
    + clashes(roles, most)
  if not problems.is_empty() { fail Refused { problems } }
  cuts.sorted_by(it => it.full[..])
}

fn clashes(roles: [Role], most: Limit) -> List<Problem> {
  claim if result.is_empty() {
    every a in roles {
      every b in roles {
        if a.new_name(most) == b.new_name(most) { a.choice_in == b.choice_in }
      }
    }
  }

  claim if result.is_empty() {
    every at, a in roles {
      every other, b in roles {
        if at != other and a.new_name(most) == b.new_name(most) {
          not (a.has_rows and a.is_current and b.is_current)
        }
      }
    }
  }

  roles.group_by(role => key_of(role.new_name(most))).filter_map((_, group) => {
    if can_share_a_name(group) { return none }
    Problem.clash(group[0].new_name(most), group.map(role => role.name).sorted())
  })
}

// Each has to satisfy the same lists, and no course may take on the rows of another.
fn can_share_a_name(group: [Role]) -> Bool {
  group.all(role => role.choice_in == group[0].choice_in)
    and (group.count(role => role.is_current) <= 1 or not group.any(role => role.has_rows))
}

fn Role.is_in_catalog(self) -> Bool { @has_rows or not @choice_in.is_empty() }

// A name that's not in the catalog isn't cut, but it can still be on a student's history.
fn Role.new_name(self, most: Limit) -> Str {
  if @is_in_catalog() { cut(@name, most) } else { @name }
}

// Every course in the input, and the manual approval of each.
fn all_items(names: Names) -> List<Item> {
  claim every course in 0..names.count() {
    result[course] == :course(course) and result[names.count() + course] == :approval(course)
  }

  List.filled_by(names.count(), it => Item.course(it))
    + List.filled_by(names.count(), it => Item.approval(it))
}

fn roles_in(catalog: [Entry], source: Source) -> List<Role> {
  spec items = all_items(source.names)
  claim result.size == items.size
  claim every at, item in items {
    result[at].name == item.name(source.names) and describes(result[at], item, catalog, source)
  }

  current = source.current_courses()
  listed = catalog.filter(entry => entry.admission.list_count() > 0)
  with_rows = Set.of(listed.map(entry => entry.course))
  by_choice = places_by_choice(catalog)
  all_items(source.names).map(item => Role {
    name: item.name(source.names),
    is_current: item is :course(course) and current.has(course),
    has_rows: item is :course(course) and with_rows.has(course),
    choice_in: by_choice.get(item) else [],
  })
}

fn places_by_choice(catalog: [Entry]) -> Map<Item, List<Place>> {
  claim every item: Item {
    every place: Place {
      has_place(result, item, place) == is_choice(catalog, item, place)
    }
  }

  rows = catalog.flat_map(entry => entry.admission.all_rows(entry.course))
  var places = Map<Item, List<Place>>()
  for at, row in rows {
    invariant every item: Item {
      every place: Place {
        has_place(places, item, place) == rows[..at].has(Row { choice: item, place })
      }
    }

    places.get_or_insert(row.choice, []).push(row.place)
  }

  places
}

pub fn Problem.message(self) -> Text {
  match self {
    :nothing_left(full) => "--max-name would leave nothing of \"{full}\""
    :clash(short, full) =>
      "--max-name would make \"{short}\" stand for {full.map(it => "\"{it}\"").join(" and ")}"
        + ", which the catalog has to tell apart"
  }
}
