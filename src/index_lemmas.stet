// The lemmas that prove the index's claims.
part of lists

// A new list may take the place of those that are wider than it.
proof fn replacing_is_right(items: [Indexed], added: Indexed) {
  spec kept = without_wider(added, items)
  spec before = items.map(item => item.list)
  spec after = (kept + [added]).map(item => item.list)

  require not enforce(before, added.list)

  claim every history: List<Attempt> {
    admits(after, history) == (admits(before, history) and satisfies(history, added.list))
  }

  claim if is_lean(before) { is_lean(after) }
  claim every it in after { it == added.list or before.has(it) }

  // Dropping items makes no other redundant, and the new one is unrelated to those that are kept.
  // That's shown of the items, since they're what is filtered.
  prove is_lean(before) == have_no_redundant(items)
  prove if is_lean(before) { have_no_redundant(kept) }

  // The lists are now the kept ones, and then the new one.
  prove after.size == kept.size + 1 and after[kept.size] == added.list
  prove every at, item in kept { after[at] == item.list }
  prove every item in kept { before.has(item.list) and after.has(item.list) }

  // Nobody new is admitted, since each old list is either still there or implied by the new one.
  prove every item in items { lies_within(added.list, item.list) or after.has(item.list) }
}

// This is `is_lean`, of the items.
spec fn have_no_redundant(items: [Indexed]) -> Bool {
  every j in 0..items.size {
    every i in 0..j { are_unrelated(items[i].list, items[j].list) }
  }
}

// This is why comparing two lists' bits can rule a pair out.
proof fn within_has_no_other_course(narrow: [Choice], wide: [Choice]) {
  claim if lies_within(narrow, wide) {
    every choice in narrow {
      any other in wide { other.course == choice.course }
    }
  }

  prove every choice in narrow { counts_in(choice.barely_passed(), narrow) }
}
