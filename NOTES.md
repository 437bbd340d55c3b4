# Notes

README.md says what an original, an entry, a way in and a manual approval are.

## Open questions
None.

## Rules that must always hold
1. An entry that's marked exact admits the same students as each of its originals, under the
   supplied equivalences. Any other has staff's own lists, or needs approval for a reason that's
   true of it.
2. An entry's lists of courses never weaken a safety prerequisite, whether they were fitted to a
   size limit, written by staff, or followed by a manual approval.
3. Nor do those lists ever let a course be taken alongside that had to be finished beforehand, even
   if staff waived it.
4. Without manual approval for that very course, no entry admits a student whom an original refused,
   whatever the options, except that an approved entry lets them skip the courses waived by name.
5. Any entry that treats someone differently is reported with an example history, and each example
   really is treated as the report says.
6. No old requirement is lost: every current course that replaced its course takes it on.
7. If a new student could meet a course's full lists without having finished that course, they can
   meet its fitted lists too, given any approval that those ask for.
8. An approved entry has exactly the lists that staff wrote, and never counts as exact.
9. The catalog stays within `--max-lists`, `--max-choices` and `--max-name`, and has no redundant
   list.
10. The report gives every shortened name, with exactly what the catalog has in its place. If every
    name in the catalog fits `--max-name`, the option changes nothing.
11. No statement continues past a comment in the first column, and no `#` that touches other text
    hides the rest of a statement's line.
12. An `and` or `or` in the last of several items is only accepted inside that item's own
    parentheses.
13. The catalog is replaced whole or not at all, and never overwrites the input.

## Other rules

### Reading the input
- Any of Unicode's line breaks ends a line, including a lone CR and a form feed.
- A file's first statement may be indented, even after a comment in the first column.
- In a quoted name, Unicode's other spaces and hyphens and its invisible marks don't matter either,
  except that a mark that sets the direction of text is refused.
- A course can't be named `none`, `nothing`, `better`, `higher`, `above`, `greater` or `equivalent`,
  unless it's in quotes or has a number. Any other single word that isn't a keyword is taken as a
  course, including `approve`, `waiving` and `manual`. So a statement is only an approval if a
  course's name follows `approve`.
- The input is refused if it has no requirements, two for one code, an "any N of" with fewer than N
  items, a code that replaces itself, a safety course that's in no requirement or equivalence, a
  name that begins with `MANUAL APPROVAL`, or parentheses 200 or more deep.
- A statement that breaks rule 11 is refused for that alone, at the first line in question. One that
  breaks rule 12 is refused at the line of the last item's first `and` or `or`.

### What a requirement means
- A student's best attempt at a course counts. There's no pass/fail grade, and no "same term only".
- A minimum grade applies to every part of a split course. Grades aren't averaged.
- A combined course counts for each course that it replaced, and a split course for each of its
  parts, even within one "any N of". Neither is refused for being listed beside those courses.
- A half of a combined course that has no requirement doesn't count as open to everyone if the new
  course has a requirement of its own.

### Fitting and loops
- If one list takes the course itself as concurrent and another asks for it finished, rule 3 stops
  `--loosen` from keeping it as concurrent. So a list with no other way in is left out, or if it's a
  safety list, the course is closed.
- A course that's combined with its own concurrent prerequisite lists itself as concurrent, and
  isn't circular. Nor is one that only comes after a circular course.
- In looking for loops, a refused approval's lists count as written, unless it's malformed.

### Approvals
- An approval's waivers are all on its first line, and each list needs a number and a period. A
  choice may have `min` and `concurrent` in either order.
- A waiver that isn't needed is accepted, and the report gives the waivers as they were listed.
- A malformed approval is refused at the line of the mistake, and any other at its first line.
  Approvals are only checked against the requirements once the other statements have no mistakes.

### The catalog and the report
- Entries are sorted by course code, as text. Lists and choices mostly keep the order of the
  wording.
- A course is spelled everywhere as the input first spells it.
- A course with no requirement has no rows in the catalog.
- Unicode's other spaces are dropped from the end of a cut name too. A name that this would leave
  empty is refused.
- An example history shows the lowest grades that the admitting side takes, and no needless course.
- An entry that only adds its manual approval to an original's lists is reported as admitting the
  same students, meaning those who have that approval.
