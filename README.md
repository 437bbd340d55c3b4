# recatalog

Rewrites nested course requirements for a registration system that only takes lists, with one
course needed from each. It honors courses that were split or combined, writes the catalog as CSV,
and prints a report of what needs manual approval, with example course histories.

    stet build
    tmp/main examples/automotive.txt --out catalog.csv --max-lists 4 --max-choices 5

It exits with 0 if every requirement is exact, 1 if some need approval (as two do here), 2 for bad
input and 3 if it couldn't write. The report includes:

    AUT 290 needs manual approval.
      In full it takes 5 lists, and the limit is 4.
      ...
        Admitted before, refused now: AUTO 100 (C), AUTO 130 (D-), AUTO 140 (D-)

## The input

    safety AUTO 100                            # a comment
    AUTO 100 becomes AUT 101                   # renumbered
    AUTO 110 becomes AUT 111 and AUT 112       # split
    AUTO 120 and AUTO 121 become AUT 125       # combined

    AUT 290 requires AUTO 100 min C            # an indented line continues it
      and (MATH 90 or "Placement test")
      and any two of (AUTO 110, AUTO 120, AUTO 130 concurrent)

- A course has to be finished with any passing grade. `min` sets a grade from D- to A+, and
  `concurrent` also accepts taking it now. After parentheses, they apply to every course inside.
- Mixing `and` with `or` takes parentheses.
- Case, spaces and hyphens in a code don't matter. Any other name goes in quotes. If a code was
  reused for a different course, give the old one another name, such as `"AUTO 110 (2019)"`.
- An equivalence gives credit in both directions, and equivalences chain. So write a combined course
  on one line: `A becomes N` and `B becomes N` would make A alone as good as B.
- A new course takes on the requirements of all the courses that it replaced.

## The catalog

    course,status,list,choice,minimum_grade,concurrent
    AUT 111,exact,1,AUTO 100,C,yes
    AUT 111,exact,1,AUT 101,C,yes

Each row is one choice in one list. Old courses stay beside their equivalents, so that old, new and
mixed transcripts all work. The status is `exact`, or `needs approval` if:

- **It's over `--max-lists` or `--max-choices`,** which are unlimited by default. It's made stricter,
  by merging lists into the choices they share and by dropping choices, retired courses first. That
  may refuse more students than the best fit would. If no new student could satisfy lists that fit,
  its only choice is `MANUAL APPROVAL`, and staff admit each student.
- **`--loosen` left something out,** in place of that last step. The report says what. Of the parts
  that `and` joins, any that names a `safety` course or its equivalent is never left out.
- **It combines courses whose requirements differ.** It asks for all of them.
- **Its prerequisites lead back to it,** as when it was combined with its own prerequisite. Decide
  what it should require, and edit the input.
- **Working it out takes over 10,000 lists,** as "any 10" of 20 courses does. It gets
  `MANUAL APPROVAL`, after some seconds.

## What's proved

For each entry, given its parsed requirements, equivalences and safety courses, and for every
course history (`rewrite` in src/entries.stet):

- An exact entry admits the same students as each of its originals, under the equivalences.
- Without `--loosen`, no entry admits anyone whom an original refused.
- With or without it, whoever is admitted meets every safety prerequisite, and taking a course
  alongside never helps to admit a student who had to finish it first. A prerequisite that
  `--loosen` leaves out isn't checked at all.
- Each example history is admitted and refused as stated.
- The lists are within the limits, and none is implied by another.

These are only tested: reading the input, finding which requirements, equivalents and safety courses
belong to a course, writing the CSV and the report, spotting circular prerequisites, and that an
entry is exact or stays open when it can. One test compares the written CSV with a plain model, on
random requirements and students.
