// The terms and the lemma that show that merging only gives up when it has to.
part of merge

spec fn share_anchor(first: [Choice], second: [Choice], anchors: WaysIn) -> Bool {
  any choice in first {
    anchors.has(choice)
      and any other in second { anchors.has(other) and other.course == choice.course }
  }
}

spec fn share_no_anchor(held: [List<Choice>], anchors: WaysIn) -> Bool {
  every j in 0..held.size {
    every i in 0..j { not share_anchor(held[i], held[j], anchors) }
  }
}

spec fn first_anchor(list: [Choice], anchors: WaysIn) -> Course {
  list.first_where(choice => anchors.has(choice))?.course else 0
}

proof fn an_anchor_for_each(held: [List<Choice>], anchors: WaysIn) {
  claim if each_offers(held, anchors) and share_no_anchor(held, anchors) {
    held.size <= anchors.courses.size
  }

  if each_offers(held, anchors) and share_no_anchor(held, anchors) {
    pigeonhole(held, list => first_anchor(list, anchors), anchors.courses.keys())
  }
}
