// The terms that the claims on shortening use.
part of short_names

spec fn is_choice(catalog: [Entry], item: Item, place: Place) -> Bool {
  any entry in catalog {
    entry.admission.has_row(entry.course, Row { choice: item, place })
  }
}

spec fn has_rows(catalog: [Entry], item: Item) -> Bool {
  any entry in catalog {
    item == :course(entry.course) and entry.admission.all_lists().size > 0
  }
}

// The item is in the `course` column or the `choice` column.
spec fn is_written(catalog: [Entry], item: Item) -> Bool {
  has_rows(catalog, item) or any place: Place { is_choice(catalog, item, place) }
}

spec fn is_current(item: Item, source: Source) -> Bool {
  item is :course(course) and source.is_current(course)
}

spec fn describes(role: Role, item: Item, catalog: [Entry], source: Source) -> Bool {
  role.is_current == is_current(item, source)
    and role.has_rows == has_rows(catalog, item)
    and every place: Place { role.choice_in.has(place) == is_choice(catalog, item, place) }
}

// It doesn't matter which of them a student has. An approval is only a choice for its own course,
// so two approvals in the catalog are never alike.
spec fn are_alike(a: Item, b: Item, catalog: [Entry], source: Source) -> Bool {
  (every place: Place { is_choice(catalog, a, place) == is_choice(catalog, b, place) })
    and not (has_rows(catalog, a) and is_current(a, source) and is_current(b, source))
}

spec fn has_place(places: Map<Item, List<Place>>, item: Item, place: Place) -> Bool {
  places.get(item) is some(list) and list.has(place)
}

spec fn is_cut(item: Item, catalog: [Entry], names: Names, max_name: Limit?) -> Bool {
  is_written(catalog, item) and max_name is some(most) and item.name(names).char_count() > most
}

spec fn name_after(item: Item, catalog: [Entry], names: Names, max_name: Limit?) -> Text {
  if is_written(catalog, item) { cut(item.name(names), max_name) } else { item.name(names) }
}
