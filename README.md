# recatalog

Rewrites nested course requirements for a registration system that only takes lists, with one
course needed from each. It honors courses that were split or combined, writes the catalog as CSV,
and prints a report of what needs manual approval, with example course histories.

    stet build
    tmp/main examples/automotive.txt --out catalog.csv --max-lists 4 --max-choices 5

It exits with 0 if every requirement is exact or approved, 1 if some need approval (as two do here),
2 for bad input or names that clash when cut, and 3 if it couldn't write. The report includes:

    AUT 290 needs manual approval.
      In full it takes 5 lists, and the limit is 4.
      ...
        Admitted before, refused now: AUTO 100 (C), AUTO 130 (D-), AUTO 140 (D-)

## The input

    safety AUTO 100                            # a comment
    AUTO 100 becomes AUT 101                   # renumbered
    AUTO 110 becomes AUT 111 and AUT 112       # split
    AUTO 120 and AUTO 121 become AUT 125       # combined

    AUT 290 requires AUTO 100 min C            # an indented line continues it
      and (MATH 90 or "Placement test")
      and any two of (AUTO 110, AUTO 120, AUTO 130 concurrent)

- A course has to be finished with any passing grade. `min` sets a grade from D- to A+, and
  `concurrent` also accepts taking it now. After parentheses, they apply to every course inside.
- `any N of` is refused if two items name the same course, and that course alone could meet each, as
  in `any two of (A or B, A or C, D)`. Two codes that are each as good as the other are the same
  course. If N is 1 or all the items, only a code that's listed twice by itself is refused.
- Mixing `and` with `or` takes parentheses.
- Only a comma makes separate items. So if `any N of` has several, the last is refused if `and` or
  `or` joins it outside parentheses of its own. Write `(A, B, C)` or `(A, (B or C))`, and not
  `(A, B or C)`. This can't catch a slip in an earlier item or an only one: `(A or B, C)` is two
  items, and `(A and B)` is one.
- A comment in the first column ends the statement above it, and a later line that would continue
  that statement is refused. So comment out all of a statement's lines, and indent a note inside
  one. This can't catch a first line that's deleted, or commented out with an indented `#`: the
  lines below it still join the statement above.
- A line that begins with `#`, indented or not, is a comment. After other text, a `#` outside quotes
  needs a space or tab before it, and one or the line's end after it. Any other is refused, so write
  `"Module #2"` in quotes. This can't catch `Module # 2`, which is `Module` and then a comment.
- Case, spaces and hyphens in a code don't matter. Any other name goes in quotes. If a code was
  reused for a different course, give the old one another name, such as `"AUTO 110 (2019)"`.
- `or higher`, `or equivalent` and the like are refused, so list the courses that are meant. `min C`
  already means C or better. For a course that requires nothing, write no requirement.
- An equivalence gives credit in both directions, and equivalences chain. So write a combined course
  on one line: `A becomes N` and `B becomes N` would make A alone as good as B.
- A new course takes on the requirements of all the courses that it replaced.

## The catalog

    course,status,list,choice,minimum_grade,concurrent
    AUT 111,exact,1,AUTO 100,C,yes
    AUT 111,exact,1,AUT 101,C,yes

Each row is one choice in one list. Old courses stay beside their equivalents, so that old, new and
mixed transcripts all work. The status is `approved` if staff wrote the lists (see below). Otherwise
it's `exact`, or `needs approval` if:

- **It's over `--max-lists` or `--max-choices`,** which are unlimited by default. It's made stricter,
  by merging lists into the choices they share and by dropping choices, retired courses first. That
  may refuse more students than the best fit would. Each list keeps a way in for a new student.
  Taking the course itself alongside is one. Having finished it isn't, and is dropped even before
  retired courses, unless the course needs itself even in full. If no stricter lists that fit have a
  way in, the course is closed: its only choice is an approval of its own, such as
  `MANUAL APPROVAL FOR AUT 290`, which staff grant to each student whom they admit.
- **`--loosen` left something out,** in place of that last step. The report says what, and the entry
  ends with a list that has only its approval, so that students wait until staff have checked. Its
  examples are of students who have that approval. Of the parts that `and` joins, any that names a
  `safety` course or its equivalent is never left out. A course that only requires a safety course
  may be, so declare it as `safety` too if it mustn't. The approval counts toward `--max-lists`, and
  the course is still closed if that leaves no room, or too little for safety.
- **It combines courses whose requirements differ.** It asks for all of them.
- **Its prerequisites lead back to it,** as when it was combined with its own prerequisite. Decide
  what it should require, and approve that. Fitting doesn't look for longer loops, through other
  courses, so it can cause one by dropping the way in.
- **Working it out takes over 10,000 lists,** as "any 10" of 20 courses does. It gets
  `MANUAL APPROVAL`.

## How long it takes

"Any 4 of" 40 electives takes a second or two, with or without limits, and a few such groups joined
by `and` take little more than they do apart. Two kinds of requirement can still take minutes, and
nothing is printed or written until all are done:

- Large groups that name the same courses and are alternatives to each other, such as
  `any 4 of (…) min B or any 5 of (…) min C` over the same 16 courses. Each list of one is tried with
  each list of the other.
- Under `--max-lists`, many groups or alternatives that overlap in many ways, such as 20 groups of
  "any 4 of" 12, drawn from the same 100 courses. It has to search for few enough courses that meet
  them all.

## Shortening names

With `--max-name N`, a course or a choice of over N code points is cut to its first N, less any
spaces that this leaves at its end. That includes manual approvals. The input and the report keep
the full names, and the report ends with those that were cut:

    Shortened in the catalog:
      MANUAL APPROVAL FOR AUT 290 -> MANUAL APPRO
      Placement test -> Placement te

The run is refused, with exit code 2 and no catalog, if a cut name would stand for two things that
the catalog has to tell apart. The message names them, so raise N or rename one in the input. A cut
name stands for all that are cut to it, and for any course in the input, or its manual approval,
that keeps that name. Case, spaces and hyphens don't tell names apart.

- Courses may share a name only if they're choices in just the same lists, on the same terms, as an
  old code and its new one usually are. Each keeps its row. If one has rows as a course, the others
  have to be retired.
- Manual approvals never share one. So a catalog with two of them is refused unless N reaches past
  `MANUAL APPROVAL FOR ` to where their courses' names differ.

## Approving a course's lists

Staff record what they decide anywhere in the input:

    approve AUT 125 waiving MATH 90            # waivers are optional, and take commas between them
      1. AUTO 100 min C or AUT 101 min C

- Each indented line is one list, as the report shows it, but with quotes on names that need them.
  Its number is ignored.
- The entry has just those lists and choices, in that order. No equivalents are added, and nothing
  is fitted. With no lists, it's open to everyone and has no rows.
- The last list may be the course's own `MANUAL APPROVAL FOR AUT 125` alone. As the only list, it
  closes the course and passes checks 2 to 7.

An approval is refused if it's malformed, repeats a course within a list, or is for a course that's
retired, has no entry or is already approved. Otherwise it's refused for the first of these that
applies, with those words in the message. A refusal exits with 2 and writes no catalog.

1. `safety`: it waives a safety course or an equivalent.
2. `limit`: it's over a size limit, counting the manual approval. Or `redundant`: one list of
   courses implies another.
3. `too large`: the originals take too many lists to work out.
4. `safety`: the lists of courses admit someone who doesn't meet a part that `--loosen` protects,
   whatever is waived. A course that only requires a safety course isn't protected.
5. `finished`: they admit someone whom an original refused, and take as concurrent a course that had
   to be finished for that original, even a waived one.
6. `not waived`: they admit someone who'd fail an original even with an A+ in each waived course.
   This is skipped if the entry ends with its manual approval.
7. `no way in`: a list of courses has no current course, or the course is circular. Loops are found
   with the approved lists, so approving one course can free others.

The report counts approved entries apart from exact ones, and still shows whom each treats
differently. If a manual approval follows other lists, the examples are of students who have it.

## What's proved

The proofs start at the parsed input and stop at the finished entries, before their names are cut
and they're written out (`build` in src/catalog.stet, `rewrite` in src/entries.stet and `entry` in
src/approval_checks.stet). They cover every course history.

- An equivalence gives credit in both directions, equivalences chain, and nothing else gives credit
  for a course that wasn't taken. The safety courses are the declared ones and all that equivalences
  link to them.
- A current course has one entry if it or any course that it replaced has a requirement, and there
  are no other entries. Those requirements are its *originals*. If half of a combined course was
  open to everyone, that counts as an original too.
- An exact entry admits the same students as each of its originals.
- Whoever satisfies an entry's lists of courses meets its safety prerequisites. Those are the parts
  of an original, joined by `and`, that name a safety course. This holds with `--loosen` and with
  waivers.
- If those lists admit anyone whom an original refused, none of them takes as concurrent a course
  that had to be finished for that original.

The last two rules leave two things to staff:

- A closed course has no lists of courses, so its manual approval alone admits a student. Staff have
  to check everything, including safety. That's so whether it was closed by `approve`, by a limit or
  as too large.
- A safety course that's only reached through another prerequisite isn't protected. `--loosen` may
  leave that prerequisite out, and an approval may waive it or leave it to manual approval.

Of approved entries:

- Unless the input is refused, each approval has an entry with exactly its lists and waivers. That
  entry is approved, and so isn't exact.
- Whoever it admits without manual approval would meet each original, given an A+ in each waived
  course.

Of the checks on one approval (that these carry over to the catalog is only tested):

- An entry that they accept waives no safety course, and is within the size limits. None of its
  lists of courses implies another, and each has a current course.
- It has a true example for each original and direction in which anyone is treated differently.
- An approval that passes checks 1, 2, 4, 5 and 6, and has a current course in each list, isn't
  refused by them. It's only `too large` in the sense below, and never if it closes the course.

Of entries that aren't approved:

- Without manual approval, no entry admits anyone whom an original refused, whatever the options. If
  `--loosen` left lists out, the entry ends with its manual approval. It names those lists, and
  checking them by hand makes up the difference.
- If anyone is newly refused or newly admitted, the entry needs approval, and has an example of that
  for the original in question. Each example is admitted and refused as stated. For a loosened
  entry, both are about students who have its manual approval.
- The lists are within the size limits, counting the manual approval, and no list of courses implies
  another.
- An entry is exact whenever any lists within the limits could be, unless it's flagged as circular
  or too large.
- It's only too large if an original, or a part of one, multiplies out to over 10,000 lists,
  counting the redundant ones. A course's equivalents are counted as the program finds them.
- Unless it's too large, an entry is only closed if every way in for a new student takes more
  courses than `--max-lists`. With `--loosen`, the limit also has to be 1, or safety alone has to
  leave no room for the manual approval. If the course has another way in, having finished it
  doesn't count as one. Nor does taking it alongside, where the rule on concurrent courses stops
  `--loosen` from allowing that.
- Unless an entry is closed or too large, a new student can meet its lists of courses if one could
  meet the originals. If that didn't take having finished the course itself, it still doesn't. It
  isn't proved that they can get into the courses on those lists.

Of `--max-name` (`cut` and `names_to_cut` in src/short_names.stet):

- A cut name is a beginning of the full one, and is within the limit. One that fits is left alone.
- The list of shortened names has just the entries' names that are too long, each with its cut form.
  If there are none, the option doesn't refuse the run.
- If anything is shortened, any two of the input's courses or their manual approvals that end up
  spelled the same are choices in just the same lists, on the same terms. If both are current
  courses, neither has rows of its own.

That last rule only covers one run's input, and takes a name that's not in the catalog at its full
length. So `MATH 1010` may be cut to `MATH 101`, and stay marked exact, even if the college has a
MATH 101 that the input doesn't name. And `MANUAL APPRO` may stand for a different course's approval
in the next run. Check the report's shortened names against those that the new system already has.

## What's only tested

- Reading the input and the options, writing the CSV and the report, the exit codes, and replacing
  the catalog whole. That includes the rules for comments, `#` and last items.
- That the CSV has the cut names and the report has their list, in order, and just where a name is
  cut. Refusing cut names that differ only in case, spaces or hyphens, or that are empty, and
  accepting those that do no harm.
- Refusing a code that ends up replacing itself. That's what makes every old requirement reach a
  current course, and lets a new student meet it.
- Refusing a course that would count twice. The proofs count items, and not different courses.
- That manual approval for one course opens no other. To the proofs, it's a list that nobody
  satisfies.
- Which courses are flagged as circular, and refusing an approval for that.
- That an approval isn't wrongly refused as retired or as having no entry, which reason a refusal
  gives, and the course or example history in its message.
- That an example has no needless course or grade, and which choices and lists fitting keeps.
- That the program finishes, and doesn't crash. The proofs are about runs that do finish. Tests
  draw large block changes, webs of renumberings and long histories, and expect their exact answers.
- How long it takes. Scripts in test/ and slow/ give each run on groups of electives 10 seconds.

One test runs the command on random files, with split and combined courses, safety courses under any
of their codes, and random options. It checks the CSV and the report, including each example history,
against a plain model that shares no code with the program (src/test_helpers/colleges.tests). Another adds random
approvals, and checks each refusal too (src/test_helpers/approval_model.tests). It borrows the program's search
for loops, which has a model of its own. A third gives the courses names that begin alike, and checks
what `--max-name` writes or refuses (src/test_helpers/short_name_checks.tests).
