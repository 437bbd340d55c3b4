// Random lists, for comparing the quick ways of working on them with plain ones.
import random
import ./choices { Choice }
import ./lists

// Draws `count` lists from the first `courses` courses, and keeps those that aren't redundant.
pub fn draw(edit rng: random.Rng, count: Int, courses: Int, longest: Int) -> List<List<Choice>> {
  var drawn = lists.everyone()
  for _ in 0..count {
    named = Set.of(List.filled_by(1 + rng.below(longest), _ => rng.below(courses))).keys()
    lists.add(edit drawn, named.map(course => {
      Choice { course, minimum: rng.below(2), is_concurrent: rng.below(4) == 0 }
    }))
  }

  drawn
}
