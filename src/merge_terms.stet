// The terms that merging's claims use.
part of merge

// No `count` courses are enough to satisfy the lists by their ways in.
pub spec fn takes_more_than(count: Int, required: [List<Choice>], ways: WaysIn) -> Bool {
  every taken: List<Course> {
    if every list in required {
      any choice in list { ways.has(choice) and taken.has(choice.course) }
    } {
      taken.size > count
    }
  }
}

spec fn share_anchor(first: [Choice], second: [Choice], anchors: WaysIn) -> Bool {
  any choice in first {
    anchors.has(choice)
      and any other in second { anchors.has(other) and other.course == choice.course }
  }
}

spec fn share_no_anchor(held: [List<Choice>], anchors: WaysIn) -> Bool {
  every j in 0..held.size {
    every i in 0..j { not share_anchor(held[i], held[j], anchors) }
  }
}
