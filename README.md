# recatalog

This program is for a college that's moving to a registration system with simpler prerequisites.
The old requirements mix "and", "or", "any two of", minimum grades and concurrent enrollment. The
new system only takes lists, and a student needs one course from each list.

You give it a text file with the old requirements, and with the courses that were renumbered, split
or combined. It writes the new catalog as CSV. It also prints a report of the courses that staff
have to look at, with examples of students who'd be treated differently.

## A first run

The file examples/small.txt has one renumbered course and two requirements:

    safety AUTO 100              # This is Shop Safety.
    AUTO 100 becomes AUT 101     # It was renumbered.

    AUT 215 requires AUTO 100 min C
    AUT 290 requires AUTO 100 min C and (MATH 90 or MATH 120 or "Placement test")

Suppose that the new system allows two choices in a list. Build the program, and run it on a copy of
that file:

    stet build
    cp examples/small.txt tmp/small.txt
    tmp/main tmp/small.txt --out catalog.csv --max-choices 2

It prints this report:

    2 requirements: 1 exact, 1 needing manual approval.

    AUT 290 needs manual approval.
      In full a list has 3 choices, and the limit is 2.
      The catalog asks for one course from each list:
        1. AUTO 100 min C or AUT 101 min C
        2. MATH 90 or MATH 120
      Original: AUT 290 requires AUTO 100 min C and (MATH 90 or MATH 120 or "Placement test")
        Admitted before, refused now: AUTO 100 (C), Placement test (D-)

    Exact: AUT 215

    In no equivalence, so taken as unchanged: AUT 215, AUT 290, MATH 120, MATH 90, Placement test

AUT 215 is *exact*, which means that it admits the same students as before. AUT 290 had to lose a
choice, so it now refuses a student who has AUTO 100 and the placement test. Read the last line too,
since a mistyped course or a forgotten renumbering shows up there.

The program writes this to catalog.csv, where each row is one choice in one list:

    course,status,list,choice,minimum_grade,concurrent
    AUT 215,exact,1,AUTO 100,C,no
    AUT 215,exact,1,AUT 101,C,no
    AUT 290,needs approval,1,AUTO 100,C,no
    AUT 290,needs approval,1,AUT 101,C,no
    AUT 290,needs approval,2,MATH 90,D-,no
    AUT 290,needs approval,2,MATH 120,D-,no

Suppose that staff would rather keep the placement test than MATH 120. They record that by adding an
approval to the end of tmp/small.txt:

    approve AUT 290
      1. AUTO 100 min C or AUT 101 min C
      2. MATH 90 or "Placement test"

The same command now checks their lists, accepts them, and begins its report like this:

    2 requirements: 1 exact, 1 approved, 0 needing manual approval.

    AUT 290 is approved.
      The catalog asks for one course from each list:
        1. AUTO 100 min C or AUT 101 min C
        2. MATH 90 or Placement test
      Original: AUT 290 requires AUTO 100 min C and (MATH 90 or MATH 120 or "Placement test")
        Admitted before, refused now: AUTO 100 (C), MATH 120 (D-)

The catalog's rows for AUT 290 become these:

    AUT 290,approved,1,AUTO 100,C,no
    AUT 290,approved,1,AUT 101,C,no
    AUT 290,approved,2,MATH 90,D-,no
    AUT 290,approved,2,Placement test,D-,no

There's a larger input in examples/automotive.txt. Try it with `--max-lists 4 --max-choices 5`.

## The words used here

- An *equivalence* says that old courses became new ones. The old ones are then *retired*, and every
  other course that the input names is *current*. A *new student* can only take current courses.
- An *entry* is what the catalog asks of a student for one current course.
- An entry's *originals* are the requirements that it takes the place of: the course's own, and
  those of every course that it replaced. If half of a combined course was open to everyone, that
  counts as an original too.
- A *way in* is a choice that a new student could use to get into a course, so it has to be a
  current course. Taking the course itself alongside is a way in, but having finished it isn't.
- A *safety course* is one that the input declares as `safety`, or an equivalent of one. Of the
  parts that `and` joins in an original, each that names a safety course is a *safety prerequisite*.
- A course's *manual approval* is a choice such as `MANUAL APPROVAL FOR AUT 290`, which staff grant
  to each student whom they admit. It's always alone in the entry's last list, and any others are
  its *lists of courses*. The course is *held* if it has both, and *closed* if the manual approval
  is its only list.
- An *approval* is an `approve` statement, in which staff write a course's lists themselves.
- A course is *circular* if its prerequisites lead back to it, so that no new student can enter it.

## The options

| Option | What it does |
|-|-|
| `--out CATALOG` | It says where to write the catalog, and is required. |
| `--max-lists N` | It allows a course at most N lists, counting its manual approval. |
| `--max-choices N` | It allows a list at most N choices. |
| `--loosen` | It holds a course that can't fit, in place of closing it, and leaves some lists to staff. |
| `--max-name N` | It cuts the catalog's names to N characters. See "Shortening names". |

There's no limit unless you give one. The program exits with 0 if every entry is exact or approved,
and with 1 if some need approval. It exits with 2 for bad input or for names that clash when they're
cut, and with 3 if it couldn't write.

**An entry that's over `--max-lists` or `--max-choices` is made stricter,** which is called
*fitting*. Lists are merged into the choices that they share, and choices are dropped, retired
courses first. That may refuse more students than the best fit would. Each list keeps a way in.
Having finished the course itself is dropped even before retired courses, unless the course needs
itself even with no limits. If no stricter lists that fit have a way in, the course is closed.

**With `--loosen`, such a course is held instead.** The entry keeps the lists that there's room for,
and the report says which were left out. Students wait until staff have checked those and granted
the manual approval, and the report's examples are of students who have it. A safety prerequisite is
never left out. A course that only requires a safety course may be, so declare it as `safety` too if
it mustn't. The course is still closed if the manual approval leaves no room for other lists, or too
little for safety.

## The input

The input has statements like these, in any order, and any approvals.

    safety AUTO 100                            # a comment
    AUTO 100 becomes AUT 101                   # renumbered
    AUTO 110 becomes AUT 111 and AUT 112       # split
    AUTO 120 and AUTO 121 become AUT 125       # combined

    AUT 290 requires AUTO 100 min C            # an indented line continues it
      and (MATH 90 or "Placement test")
      and any two of (AUTO 110, AUTO 120, AUTO 130 concurrent)

- A course has to be finished with any passing grade. `min` sets a grade from D- to A+, and
  `concurrent` also accepts taking it now. After parentheses, they apply to every course inside.
- `any N of` is refused if two items name the same course, and that course alone could meet each, as
  in `any two of (A or B, A or C, D)`. Two codes that are each as good as the other are the same
  course. If N is 1 or all the items, only a code that's listed twice by itself is refused.
- Mixing `and` with `or` takes parentheses.
- Only a comma makes separate items. So if `any N of` has several, the last is refused if `and` or
  `or` joins it outside parentheses of its own. Write `(A, B, C)` or `(A, (B or C))`, and not
  `(A, B or C)`. This can't catch a slip in an earlier item or an only one: `(A or B, C)` is two
  items, and `(A and B)` is one.
- A comment in the first column ends the statement above it, and a later line that would continue
  that statement is refused. So comment out all of a statement's lines, and indent a note inside
  one. This can't catch a first line that's deleted, or commented out with an indented `#`: the
  lines below it still join the statement above.
- A line that begins with `#`, indented or not, is a comment. After other text, a `#` outside quotes
  needs a space or tab before it, and one or the line's end after it. Any other is refused, so write
  `"Module #2"` in quotes. This can't catch `Module # 2`, which is `Module` and then a comment.
- Case, spaces and hyphens in a code don't matter. Any other name goes in quotes. If a code was
  reused for a different course, give the old one another name, such as `"AUTO 110 (2019)"`.
- `or higher`, `or equivalent` and the like are refused, so list the courses that are meant. `min C`
  already means C or better. For a course that requires nothing, write no requirement.
- An equivalence gives credit in both directions, and equivalences chain. So write a combined course
  on one line: `A becomes N` and `B becomes N` would make A alone as good as B.
- A new course takes on the requirements of all the courses that it replaced.

## The catalog

Old courses stay in the lists beside their equivalents, so that old, new and mixed transcripts all
work. An entry's status is `approved` if staff wrote its lists. Otherwise it's `exact`, unless one
of these makes it `needs approval`:

- **It's over `--max-lists` or `--max-choices`,** so it was made stricter, held or closed.
- **Its originals differ,** as when it combines courses that had different requirements. It asks for
  all of them.
- **It's circular,** as when it was combined with its own prerequisite. Decide what it should
  require, and approve that. Fitting doesn't look for longer loops, through other courses, so it can
  cause one by dropping the way in.
- **It's too large,** which means that working it out takes over 10,000 lists, as "any 10" of 20
  courses does. The course is closed.

## Approving a course's lists

Staff record what they decide anywhere in the input. To let students skip a course that an original
asked for, they *waive* it:

    approve AUT 125 waiving MATH 90            # waivers are optional, and take commas between them
      1. AUTO 100 min C or AUT 101 min C

- Each indented line is one list, as the report shows it, but with quotes on names that need them.
  Its number is ignored.
- The entry has just those lists and choices, in that order. No equivalents are added, and nothing
  is fitted. With no lists, it's open to everyone and has no rows.
- The last list may be the course's own `MANUAL APPROVAL FOR AUT 125` alone. As the only list, it
  closes the course and passes checks 2 to 7.

An approval is refused if it's malformed, repeats a course within a list, or is for a course that's
retired, has no entry or is already approved. Otherwise it's refused for the first of these that
applies, with those words in the message. A refusal exits with 2 and writes no catalog.

1. `safety`: it waives a safety course or an equivalent.
2. `limit`: it's over a size limit, counting the manual approval. Or `redundant`: one list of
   courses implies another.
3. `too large`: the originals take too many lists to work out.
4. `safety`: the lists of courses admit someone who doesn't meet a safety prerequisite, whatever is
   waived. A course that only requires a safety course isn't protected.
5. `finished`: they admit someone whom an original refused, and take as concurrent a course that had
   to be finished for that original, even a waived one.
6. `not waived`: they admit someone who'd fail an original even with an A+ in each waived course.
   This is skipped if the entry ends with its manual approval.
7. `no way in`: a list of courses has no current course, or the course is circular. Loops are found
   with the approved lists, so approving one course can free others.

The report counts approved entries apart from exact ones, and still shows whom each treats
differently. If the course is held, the examples are of students who have its manual approval.

## Shortening names

With `--max-name N`, a course or a choice of over N characters (Unicode code points) is cut to its
first N, less any spaces that this leaves at its end. That includes manual approvals. The input and
the report keep the full names, and the report ends with those that were cut:

    Shortened in the catalog:
      MANUAL APPROVAL FOR AUT 290 -> MANUAL APPRO
      Placement test -> Placement te

The run is refused, with exit code 2 and no catalog, if a cut name would stand for two things that
the catalog has to tell apart. The message names them, so raise N or rename one in the input. A cut
name stands for all that are cut to it, and for any course in the input, or its manual approval,
that keeps that name. Case, spaces and hyphens don't tell names apart.

- Courses may share a name only if they're choices in just the same lists, on the same terms, as an
  old code and its new one usually are. Each keeps its row. If one has rows as a course, the others
  have to be retired.
- Manual approvals never share one. So a catalog with two of them is refused unless N reaches past
  `MANUAL APPROVAL FOR ` to where their courses' names differ.

## How long it takes

"Any 4 of" 40 electives takes a second or two, with or without limits, and a few such groups joined
by `and` take little more than they do apart. Two kinds of requirement can still take minutes, and
nothing is printed or written until all are done:

- Large groups that name the same courses and are alternatives to each other, such as
  `any 4 of (…) min B or any 5 of (…) min C` over the same 16 courses. Each list of one is tried
  with each list of the other.
- Under `--max-lists`, many groups or alternatives that overlap in many ways, such as 20 groups of
  "any 4 of" 12, drawn from the same 100 courses. It has to search for few enough courses that meet
  them all.

## What's proved

A rule that's *proved* has been checked by mathematics, for every input and every course history
that a student could have. A rule that's *tested* has only been tried on examples.

The proofs cover the middle of the job. They start once the input has been read, and stop at the
finished entries, before their names are cut and they're written out. They're about runs that
finish, and they take your equivalences and safety courses as you gave them.

### Every entry

- **Credit follows the equivalences.** They give credit in both directions, and they chain. Nothing
  else gives credit for a course that wasn't taken. The safety courses are just the declared ones
  and all that equivalences link to them.
- **No requirement is lost.** A current course has one entry if it, or any course that it replaced,
  has a requirement. There are no other entries.
- **Exact means exact.** An exact entry admits the same students as each of its originals.
- **Safety is kept.** Whoever satisfies an entry's lists of courses meets its safety prerequisites,
  even with `--loosen` or a waiver.
- **A course that had to be finished can't be taken alongside instead.** If an entry's lists of
  courses admit anyone whom an original refused, none of them takes as concurrent a course that had
  to be finished for that original.

The last two rules leave two things to staff:

- A closed course has no lists of courses, so its manual approval alone admits a student. Staff have
  to check everything, including safety. That's so whether it was closed by `approve`, by a limit or
  as too large.
- A safety course that's only reached through another prerequisite isn't protected. `--loosen` may
  leave that prerequisite out, and an approval may waive it or leave it to manual approval.

### Entries that the program wrote

- **Nobody new gets in unless staff let them.** Without manual approval, no entry admits anyone whom
  an original refused, whatever the options. If `--loosen` left lists out, the course is held. The
  entry names those lists, and checking them by hand makes up the difference.
- **Every difference is shown.** If anyone is newly refused or newly admitted, the entry needs
  approval, and has an example of that for the original in question. Each example really is admitted
  and refused as stated. For a held course, all this is about students who have its manual approval.
- **The entry fits.** It's within `--max-lists` and `--max-choices`, counting the manual approval.
  None of its lists of courses makes another needless.
- **It's exact whenever it can be.** If any lists within the limits could be exact, the entry is,
  unless it's flagged as circular or too large.
- **It's only too large if it really is large.** An original, or a part of one, has to multiply out
  to over 10,000 lists. That counts the needless lists too, and counts a course's equivalents as the
  program finds them.
- **A course isn't closed without need.** Unless it's too large, it's only closed if a new student
  would need more courses than `--max-lists` to get in. With `--loosen`, the limit also has to be 1,
  or safety alone has to leave no room for the manual approval. If the course has another way in,
  having finished it doesn't count as one. Nor does taking it alongside, where the rule on finished
  courses stops `--loosen` from allowing that.
- **New students keep a way in.** Unless the course is closed, a new student can meet its lists of
  courses if one could meet the originals. If that didn't take having finished the course itself, it
  still doesn't. It isn't proved that they can get into the courses on those lists.

### Entries that staff approved

- **Staff get what they wrote.** Unless the input is refused, each approval has an entry with
  exactly its lists and waivers. That entry is marked approved, and never exact.
- **Only waived courses can be skipped.** Whoever the entry admits without manual approval would
  meet each original, given an A+ in each waived course.

The next three rules are proved of the checks on a single approval. It's only tested that they carry
over to the whole catalog.

- An approval that's accepted waives no safety course, and is within the size limits. None of its
  lists of courses makes another needless, and each has a current course.
- It has a true example for each original and direction in which anyone is treated differently.
- An approval that passes checks 1, 2, 4, 5 and 6, and has a current course in each list, isn't
  refused by them. It's only `too large` in the sense above, and never if it closes the course.

### Shortened names

- **A cut name is a beginning of the full one,** and is within the limit. One that fits is left
  alone.
- **Every cut is listed.** The list has just the entries' names that are too long, each with its cut
  form. If there are none, the option doesn't refuse the run.
- **Names only come out the same if it doesn't matter which one a student has.** If anything is
  shortened, any two of the input's courses or their manual approvals that end up spelled the same
  are choices in just the same lists, on the same terms. If both are current courses, neither has
  rows of its own.

That last rule only covers one run's input, and takes a name that's not in the catalog at its full
length. So `MATH 1010` may be cut to `MATH 101`, and stay marked exact, even if the college has a
MATH 101 that the input doesn't name. And `MANUAL APPRO` may stand for a different course's approval
in the next run. Check the report's shortened names against those that the new system already has.

## What's only tested

- Reading the input and the options is only tested, including the rules for comments, `#` and last
  items. So are writing the CSV and the report, the exit codes, and replacing the catalog whole.
- Tests check that the CSV has the cut names, that the report lists them in order, and just where a
  name is cut. They check that cut names are refused if they're empty, or differ only in case,
  spaces or hyphens, and accepted if they do no harm.
- Tests check that a code that ends up replacing itself is refused. That's what makes every old
  requirement reach a current course, and lets a new student meet it.
- Tests check that a course that would count twice is refused. The proofs count items, and not
  different courses.
- Tests check that manual approval for one course opens no other. To the proofs, it's a list that
  nobody satisfies.
- Tests check which courses are flagged as circular, and that an approval is refused for that.
- Tests check that an approval isn't wrongly refused as retired or as having no entry. They also
  check which reason a refusal gives, and the course or example history in its message.
- Tests check that an example has no needless course or grade, and which choices and lists fitting
  keeps.
- It isn't proved that the program finishes, or that it never crashes. Tests draw large block
  changes, webs of renumberings and long histories, and expect their exact answers.
- Nothing is proved about how long it takes. Scripts give each run on groups of electives 10
  seconds.

One test runs the command on random files, with split and combined courses, safety courses under any
of their codes, and random options. It checks the CSV and the report, including each example
history, against a plain model that shares no code with the program. Another adds random approvals,
and checks each refusal too. It borrows the program's search for loops, which has a model of its
own. A third gives the courses names that begin alike, and checks what `--max-name` writes or
refuses.

## For programmers

`stet prove --thorough` runs the proofs, and `stet test --thorough --scripts` runs the tests.
slow/electives.sh has to be run by hand. NOTES.md has the rules that must always hold.

A run goes through these modules in src/, in this order:

| Step | Where it starts | What it uses |
|-|-|-|
| Read the input into a `Source` | `reader.read` | tokens, names, wording, approval_reader, double_counting |
| Find each course's originals, and any loops | `catalog.build` | equivalences, deadlocks |
| Rewrite a course's originals as lists | `entries.rewrite` | requirements, lists, fit, merge, course_search, loosen, examples |
| Or check its approval | `approval_checks.entry` | safety, examples, approval_messages |
| Check the cut names | `short_names.names_to_cut` | admission |
| Write the catalog and the report | `catalog_file.text`, `report.text` | admission |

`conversion.convert` runs the first four steps, and gathers the input's mistakes. admission.stet
says whether an entry is held or closed, and what its rows are.

The rules under "What's proved" are mostly the claims of `catalog.build`, `entries.rewrite`,
`approval_checks.entry` and `short_names.names_to_cut`. Where a module x.stet has many terms for its
claims, they're in x_terms.stet, and its lemmas are in x_lemmas.stet. Its own tests are in x.tests.
The tests of the whole command are in src/command_tests/, by subject, and the models and other
helpers are in src/test_helpers/.
