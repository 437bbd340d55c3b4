// Compares one list with thousands of others. Those of "any 4 of" 40 courses differ in just a few
// of their choices, so each is kept with a bit for each course, which rules out most pairs at once.
part of lists

pub type Index {
  pub readonly items: List<Indexed> = [],
  bits: Map<Course, Size> = Map(),  // Courses are numbered afresh, to keep the sets short.
  last_id: Size = 0,
}
  claim every item in @items { are_bits_of(item.list, item.courses, @bits) }

// An index never uses an `id` twice.
pub data Indexed { list: List<Choice>, courses: BitSet, id: Size }

spec fn are_bits_of(list: [Choice], courses: BitSet, bits: Map<Course, Size>) -> Bool {
  (every choice in list { bits.get(choice.course) is some(bit) and courses.has(bit) })
    and every bit: Int {
      if courses.has(bit) {
        any choice in list { bits.get(choice.course) is some(it) and it == bit }
      }
    }
}

pub fn Index.of(lists: [List<Choice>]) -> Index {
  claim result.lists() == lists

  var index = Index {}
  for list in lists { index.items.push(index.numbered(list)) }

  index
}

pub spec fn Index.lists(self) -> [List<Choice>] { @items.map(item => item.list) }

pub fn Index.to_lists(self) -> List<List<Choice>> {
  claim result == @lists()

  @items.map(item => item.list)
}

fn Index.numbered(edit self, list: [Choice]) -> Indexed {
  claim identical(@items, old @items)
  claim result.list == list and are_bits_of(result.list, result.courses, @bits)

  var courses = BitSet.new()
  for at, choice in list {
    invariant every item in @items { are_bits_of(item.list, item.courses, @bits) }
    invariant are_bits_of(list[..at], courses, @bits)

    courses.add(@bits.get_or_insert(choice.course, @bits.size))
  }

  @last_id += 1
  Indexed { list: copy list, courses, id: @last_id }
}

pub fn Index.enforces(self, wide: [Choice]) -> Bool {
  claim result == enforce(@lists(), wide)

  courses = BitSet.of(wide.filter_map(choice => @bits.get(choice.course)))
  prove every item in @items {
    if lies_within(item.list, wide) { courses.has_all(item.courses) }
  } by {
    within_has_no_other_course(item.list, wide)
  }

  @items.any(item => courses.has_all(item.courses) and is_within(item.list, wide))
}

// Does just what `lists.add` does.
pub fn Index.add(edit self, list: [Choice]) {
  spec before = (old self).lists()
  claim every history: List<Attempt> {
    admits(@lists(), history) == (admits(before, history) and satisfies(history, list))
  }

  claim if is_lean(before) { is_lean(@lists()) }
  claim @items.size <= old @items.size + 1
  claim every it in @lists() { it == list or before.has(it) }

  added = @numbered(list)
  prove @lists() == before
  if @items.any(item => item.is_within(added, @bits)) { return }
  prove not enforce(before, list)
  prove is_lean(before) == have_no_redundant(@items)
  spec items = @items
  @items.retain(item => not added.is_within(item, @bits))
  prove identical(@items, items.filter(item => not lies_within(list, item.list)))
  prove if is_lean(before) { have_no_redundant(@items) }
  spec kept = @items
  @items.push(added)
  prove every item in @items { are_bits_of(item.list, item.courses, @bits) }
  prove if is_lean(before) { have_no_redundant(@items) }
  prove @lists().size == kept.size + 1 and @lists()[kept.size] == list
  prove every at, item in kept { @lists()[at] == item.list }
  prove every item in kept { before.has(item.list) and @lists().has(item.list) }
  prove every item in items { lies_within(list, item.list) or @lists().has(item.list) }
  prove every it in before { lies_within(list, it) or @lists().has(it) }
}

spec fn have_no_redundant(items: [Indexed]) -> Bool {
  every j in 0..items.size {
    every i in 0..j { are_unrelated(items[i].list, items[j].list) }
  }
}

fn Indexed.is_within(self, wide: Indexed, bits: Map<Course, Size>) -> Bool {
  proved require are_bits_of(@list, @courses, bits) and are_bits_of(wide.list, wide.courses, bits)
  claim result == lies_within(@list, wide.list)

  proof within_has_no_other_course(@list, wide.list)
  wide.courses.has_all(@courses) and is_within(@list, wide.list)
}

proof fn within_has_no_other_course(narrow: [Choice], wide: [Choice]) {
  claim if lies_within(narrow, wide) {
    every choice in narrow {
      any other in wide { other.course == choice.course }
    }
  }

  prove every choice in narrow { counts_in(choice.barely_passed(), narrow) }
}
