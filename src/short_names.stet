// Cuts names to fit the new system's fields.
import unicode
import ./entries { Entry }
import ./fit { Limit }
import ./names { Names }

pub data Shortened { full: Text, short: Text }

// What the catalog has in place of a name.
pub fn cut(name: Str, max_name: Limit?) -> Str {
  if max_name is not some(most) or name.char_count() <= most { return name }
  unicode.split_suffix_where(name.first_chars(most), c => c.is_space()).0
}

// The catalog's names that don't fit, sorted by the full name.
pub fn shortened(catalog: [Entry], names: Names, max_name: Limit?) -> List<Shortened> {
  most = max_name else return []
  too_long = names_in(catalog, names).keys().filter(name => name.char_count() > most)
  too_long.sorted().map(full => Shortened { full, short: cut(full, most) })
}

// An entry with no lists has no rows, so it adds no name.
fn names_in(catalog: [Entry], names: Names) -> Set<Text> {
  var found = Set<Text>()
  for entry in catalog {
    for list in entry.lists {
      _ = found.add(names.of(entry.course))
      if list.is_empty() { _ = found.add(names.approval_for(entry.course)) }
      for choice in list { _ = found.add(names.of(choice.course)) }
    }
  }

  found
}
