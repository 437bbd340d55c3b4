// Compares one list with thousands of others. Those of "any 4 of" 40 courses differ in just a few
// of their choices, so each is kept with a bit for each course, which rules out most pairs at once.
// It gives the same answers as the plain `add` and `is_enforced`. lists.stet says which to use.
part of lists

pub type Index {
  pub readonly items: List<Indexed> = [],
  bits: Map<Course, Size> = Map(),  // Courses are numbered afresh, to keep the sets short.
}
  claim every item in @items { are_bits_of(item.list, item.courses, @bits) }

pub data Indexed { list: List<Choice>, courses: BitSet }

spec fn are_bits_of(list: [Choice], courses: BitSet, bits: Map<Course, Size>) -> Bool {
  (every choice in list { bits.get(choice.course) is some(bit) and courses.has(bit) })
    and every bit: Int {
      if courses.has(bit) {
        any choice in list { bits.get(choice.course) is some(it) and it == bit }
      }
    }
}

pub fn Index.of(lists: [List<Choice>]) -> Index {
  claim result.lists() == lists

  var index = Index {}
  for list in lists { index.items.push(index.numbered(list)) }

  index
}

pub spec fn Index.lists(self) -> [List<Choice>] { @items.map(item => item.list) }

pub fn Index.to_lists(self) -> List<List<Choice>> {
  claim result == @lists()

  @items.map(item => item.list)
}

fn Index.numbered(edit self, list: [Choice]) -> Indexed {
  claim identical(@items, old @items)
  claim result.list == list and are_bits_of(result.list, result.courses, @bits)

  var courses = BitSet.new()
  for at, choice in list {
    invariant every item in @items { are_bits_of(item.list, item.courses, @bits) }
    invariant are_bits_of(list[..at], courses, @bits)

    courses.add(@bits.get_or_insert(choice.course, @bits.size))
  }

  Indexed { list: copy list, courses }
}

pub fn Index.enforces(self, wide: [Choice]) -> Bool {
  claim result == enforce(@lists(), wide)

  courses = BitSet.of(wide.filter_map(choice => @bits.get(choice.course)))
  prove every item in @items {
    if lies_within(item.list, wide) { courses.has_all(item.courses) }
  } by {
    within_has_no_other_course(item.list, wide)
  }

  @items.any(item => courses.has_all(item.courses) and is_within(item.list, wide))
}

// Does just what `lists.add` does. Returns the positions that the dropped lists had, last first.
pub fn Index.add(edit self, list: [Choice]) -> ignorable List<Size> {
  spec before = (old self).lists()
  claim every history: List<Attempt> {
    admits(@lists(), history) == (admits(before, history) and satisfies(history, list))
  }

  claim if is_lean(before) { is_lean(@lists()) }
  claim @items.size <= old @items.size + 1
  claim every it in @lists() { it == list or before.has(it) }

  added = @numbered(list)
  if @items.any(item => item.is_within(added, @bits)) { return [] }
  proof replacing_is_right(@items, added)
  dropped = drop_wider(edit @items, added, @bits)
  @items.push(added)
  dropped
}

// Drops the items that `narrow` makes redundant, and returns their positions.
fn drop_wider(edit items: List<Indexed>, narrow: Indexed, bits: Map<Course, Size>) -> List<Size> {
  proved require are_bits_of(narrow.list, narrow.courses, bits)
  proved require every item in items { are_bits_of(item.list, item.courses, bits) }
  claim identical(items, without_wider(narrow, old items))

  var dropped = List<Size>()
  for at in reverse 0..items.size {
    invariant identical(items, (old items)[..at] + without_wider(narrow, (old items)[at..]))

    if narrow.is_within(items[at], bits) {
      items.remove(at)
      dropped.push(at)
    }
  }

  dropped
}

spec fn without_wider(narrow: Indexed, items: [Indexed]) -> [Indexed] {
  items.filter(item => not lies_within(narrow.list, item.list))
}

fn Indexed.is_within(self, wide: Indexed, bits: Map<Course, Size>) -> Bool {
  proved require are_bits_of(@list, @courses, bits) and are_bits_of(wide.list, wide.courses, bits)
  claim result == lies_within(@list, wide.list)

  proof within_has_no_other_course(@list, wide.list)
  wide.courses.has_all(@courses) and is_within(@list, wide.list)
}
