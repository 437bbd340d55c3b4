// Shows that a requirement's lists are the smallest that admit the same students. So if they're
// over a limit, every exact entry would be.
part of lists

pub proof fn lean_is_smallest(lean: [List<Choice>], other: [List<Choice>]) {
  require is_lean(lean), has_no_repeats(lean)
  require every history: List<Attempt> { admits(lean, history) == admits(other, history) }
  require lean.size <= max_in_memory, other.size <= max_in_memory
  claim lean.size <= other.size
  claim every list in lean {
    any longer in other { list.size <= longer.size }
  }

  prove every list in lean { enforce(other, list) } by { implied_is_enforced(other, list) }
  prove every list in other { enforce(lean, list) } by { implied_is_enforced(lean, list) }

  // Each lean list has a twin among the others, and no two have the same one.
  prove every list in lean {
    other.has(twin(list, other))
      and lies_within(twin(list, other), list)
      and lies_within(list, twin(list, other))
  }

  pigeonhole(lean, list => twin(list, other), other)
  prove every list in lean { list.size <= twin(list, other).size } by {
    within_is_no_longer(list, twin(list, other))
  }
}

spec fn twin(list: [Choice], other: [List<Choice>]) -> List<Choice> {
  other.first_where(it => lies_within(it, list)) else []
}

pub proof fn implied_is_enforced(lists: [List<Choice>], wide: [Choice]) {
  require lists.size <= max_in_memory
  require every history: List<Attempt> {
    if admits(lists, history) { satisfies(history, wide) }
  }

  claim enforce(lists, wide)

  history = lists.filter_map(list => choices.attempt_outside(list, wide))
  prove not satisfies(history, wide)
  prove enforce(lists, wide) or admits(lists, history)
}

proof fn within_is_no_longer(narrow: [Choice], wide: [Choice]) {
  require lies_within(narrow, wide), names_each_once(narrow)
  claim narrow.size <= wide.size

  prove every choice in narrow { counts_in(choice.barely_passed(), wide) }

  pigeonhole(narrow, choice => choice.course, wide.map(choice => choice.course))
}
