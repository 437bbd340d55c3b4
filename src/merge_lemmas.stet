// The lemma that shows that merging only gives up when it has to.
part of merge

spec fn first_anchor(list: [Choice], anchors: WaysIn) -> Course {
  list.first_where(choice => anchors.has(choice))?.course else 0
}

proof fn an_anchor_for_each(held: [List<Choice>], anchors: WaysIn) {
  claim if each_offers(held, anchors) and share_no_anchor(held, anchors) {
    held.size <= anchors.courses.size
  }

  if each_offers(held, anchors) and share_no_anchor(held, anchors) {
    pigeonhole(held, list => first_anchor(list, anchors), anchors.courses.keys())
  }
}
