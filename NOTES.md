# Notes

## Open questions
None.

## Rules that must always hold
1. A requirement marked exact admits the same students as the original, under the supplied
   equivalences.
2. A safety prerequisite is never weakened, to fit a size limit or by an `approve` statement.
3. A course that had to be finished beforehand never becomes one that can be taken alongside, even
   in an approved entry that waives it.
4. Any requirement that treats someone differently is reported with an example history, and each
   example really is treated as the report says.
5. The catalog stays within the size limits, and has no redundant list.
6. No old requirement is lost: every current course that replaced its course takes it on.
7. A requirement only needs approval for a reason that's true of it.
8. A student's manual approval for one course opens no other.
9. Without manual approval for that course, no entry admits a student whom an original refused,
   whatever the options, except that an approved entry lets them skip the courses waived by name.
   Rules 2 and 3 still hold of the lists that come before a manual approval.
10. If a new student could meet a course's full lists without having finished that course, they can
    meet its fitted lists too, given any approval that those ask for.
11. An approved entry has exactly the lists that staff wrote, and never counts as exact.
12. No course or choice in the catalog is longer than `--max-name`.
13. The report gives every shortened name, with exactly what the catalog has in its place.
14. If every name in the catalog fits `--max-name`, the option changes nothing.
15. No statement continues past a comment in the first column, and no `#` that touches other text
    hides the rest of a statement's line.
16. An `and` or `or` in the last of several items is only accepted inside that item's own
    parentheses.

## Other rules
- Entries are sorted by course code, as text. Lists and choices mostly keep the order of the wording.
- In a quoted name, Unicode's other spaces and hyphens and its invisible marks don't matter either,
  except that a mark that sets the direction of text is refused.
- Any of Unicode's line breaks ends a line, including a lone CR and a form feed.
- A file's first statement may be indented, even after a comment in the first column.
- A statement with a misplaced comment is refused for that alone, at the first line in question.
- A last item that needs parentheses is refused at the line of its first `and` or `or`.
- A course with no requirement has no rows in the catalog.
- A course with a requirement under both its old code and its new one has to meet both.
- If one half of a combined course has no requirement, it counts as open to everyone, unless the
  new course has a requirement of its own.
- A combined course counts for each course that it replaced, even within one "any N of". So does a
  split course for each of its parts. Neither is refused for being listed beside those courses.
- A minimum grade applies to every part of a split course. Grades aren't averaged.
- The new system takes retired codes.
- Unicode's other spaces are dropped from the end of a cut name too. A name that this would leave
  empty is refused.
- A name that isn't in the catalog isn't shortened, so only its full form can clash with a cut one.
- A student's best attempt at a course counts. There's no pass/fail grade, and no "same term only".
- An example history shows the lowest grades that the admitting side takes, and no needless course.
- A course that's combined with its own concurrent prerequisite lists itself as concurrent, and
  isn't circular.
- If one list takes the course itself as concurrent and another asks for it finished, rule 3 stops
  `--loosen` from keeping it as concurrent. So a list with no other way in is left out, or if it's a
  safety list, the course is closed.
- A course that only comes after a circular one isn't itself flagged as circular.
- The input is refused if it has no requirements, two for one code, a course listed twice in
  "any N of", N above the number listed, a code that replaces itself, a safety course that's in no
  requirement or equivalence, a name that begins with `MANUAL APPROVAL`, or parentheses 200 or
  more deep.
- A course can't be named `none`, `nothing`, `better`, `higher`, `above`, `greater` or `equivalent`,
  unless it's in quotes or has a number. Any other single word is taken as a course.
- A course can be named `approve`, `waiving` or `manual`. A statement is only an approval if a
  course's name follows `approve`.
- An approval's waivers are all on its first line, and each list needs a number and a period. A
  choice may have `min` and `concurrent` in either order.
- A waiver that isn't needed is accepted, and the report gives the waivers as they were listed.
- A course may be waived even if it requires a safety course itself, and nobody is held for staff.
- An approval that only adds the manual approval to the full lists is reported as admitting the same
  students, meaning those who have that approval.
- A malformed approval is refused at the line of the mistake, and any other at its first line.
  Approvals are only checked against the requirements once the other statements have no mistakes.
- In looking for loops, a refused approval's lists count as written, unless it's malformed.
- The catalog is replaced whole or not at all, and never overwrites the input.
