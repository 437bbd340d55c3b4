# Notes

## Open questions
- **May a list name a retired course?** The spec doesn't say. Lists name the old course beside its
  equivalents, because a student who passed only half of a combined course has no new course to
  show for it. If the new system refuses old codes, this has to change.
- **Does one combined course count twice in "any two of these"?** It does if it replaced two of
  them, since it gives credit for both.
- **May a prerequisite that isn't about safety be weakened to fit?** The spec only forbids it for
  safety. But once a prerequisite is left out, students can take it alongside, or never. So nothing
  is weakened unless the user asks for that with `--loosen`.
- **What does a minimum grade mean for a split course?** The student needs it in every part. Grades
  aren't averaged.

## Rules that must always hold
1. A requirement marked exact admits the same students as the original, under the supplied
   equivalences.
2. A safety prerequisite is never weakened to fit a size limit.
3. A course that had to be finished beforehand never becomes one that can be taken alongside.
4. Any requirement that treats someone differently is reported, and each example history really is
   treated as the report says.
5. The catalog stays within the size limits, and has no redundant list.
