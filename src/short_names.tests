import ./catalog
import ./source

fn shortened_in(input: Str, most: Limit) -> List<Text> {
  parsed = source.read(input)
  shortened(catalog.build(parsed), parsed.names, most).map(it => "{it.full} -> {it.short}")
}

test "only the spaces that cutting leaves at the end are dropped" {
  expect cut("Shop \u{a0} safety", 7) == "Shop"
  expect cut("Shop safety", 6) == "Shop s"
  expect cut("Shop\u{a0}", 5) == "Shop\u{a0}"
}

test "an accent that's typed apart is a code point of its own" {
  expect cut("Cafe\u{301}", 4) == "Cafe"
  expect cut("🚗🔧🔋", 2) == "🚗🔧"
}

test "names are sorted in full, as text" {
  expect shortened_in(`N requires "b long" and "É long" and "Z long" and "A long"`, 1)
    == ["A long -> A", "Z long -> Z", "b long -> b", "É long -> É"]
}

test "an entry with no rows has no name in the catalog" {
  expect shortened_in("Internship requires A\napprove Internship waiving A", 3) == []
}
