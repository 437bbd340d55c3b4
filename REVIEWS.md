# Reviews

The owner has answered both of these. The two bugs of speed are fixed, the input in gaps 7, 10 and 11
is refused, and the rest is to stay as it is.

## 2027-01-08, after `--max-name`

One bug, of speed. No wrong answer, lost data or panic was found, apart from the gaps listed below.

### Tried
- 4,000 random colleges with splits, combinations, limits and names that begin alike. For the 3,424
  that weren't refused as input, the CSV was checked against the wording on random histories, and
  the 2,992 that `--max-name` accepted were compared with the uncut catalog and report.
- Cuts at commas, accents and emoji, old and new names cut to one, a course cut to the same name as
  its manual approval, and odd or huge limits.
- `--out` reaching the input by a link, a hard link or /dev/stdin, a full disk for the report, the
  catalog as input, the input twice, and UTF-16.
- Closed, loosened, waived and circular courses, wording that resembles keywords, 1,000 renumberings
  in a chain, and about 60 large "any N of" requirements.

### Bug: "any four of" 40 electives takes over two minutes

    awk 'BEGIN {
      for (n = 100; n < 140; n++) print "AUTO " n " becomes AUT " n
      printf "AUT 900 requires any 4 of (AUTO 100"
      for (n = 101; n < 140; n++) printf ", AUTO " n
      print ")"
    }' > in.txt
    tmp/main in.txt --out catalog.csv --max-lists 4 --max-choices 5

- **Right:** the same answer in seconds. A capstone could well ask for four of a program's
  electives. In full that's 9,880 lists, one for each three courses left out, and a script lists
  them in 0.2 s. README.md only warns of a minute, and only for requirements over 10,000 lists.
- **Seen:** it printed nothing for 138 s, and then gave its report. The rest of the catalog waits
  too. It's as slow without the limits, and takes 47 s without the renumberings.
- With renumbered courses, any 3 of 80 took 212 s, though that's just 3,160 lists. Any 4 of 50 took
  162 s to be called too large. `any 4 of (…) min B or any 5 of (…) min C`, over the same 16 courses,
  took 107 s. These ran beside other runs. Any 4 of 20 takes under a second.

### For the owner to decide
Each of these was seen. They look deliberate, or lie beyond what the program is told, but could hurt.

1. **A cut name can be another real course's.** Only names in the input are checked.
   `AUT 210 requires MATH 1010` with `--max-name 8` asks for `MATH 101`, is marked exact and exits
   with 0. If the college has a MATH 101, it now opens AUT 210. Only the report's list of shortened
   names shows it. Should the program be given all the college's names?
2. **A long name that has no row isn't checked in its cut form,** though the new system can't hold
   it in full. With `safety "Shop safety"`, `AUT 210 requires "Shop safety"` and
   `"Shop sales" becomes RET 100`, `--max-name 7` asks for `Shop sa` and exits with 0. If transcripts
   are cut the same way, Shop sales meets the safety prerequisite.
3. **A cut manual approval can pass to another course in the next run.** At `--max-name 12`, a run
   that closes just AUT 290 and a later one that closes just AUT 125 both write `MANUAL APPRO`. So
   whoever still has the first gets into AUT 125. NOTES.md rejects numbering for this very reason.
4. **A closed course leaves safety wholly to staff.** With `safety S 1` and
   `X 1 requires S 1 and A 1`, `--max-lists 1` makes the manual approval the only list. So does
   approving that list, which exits with 0. The approval alone then admits a student, and the report
   doesn't point out that S 1 is a safety course. Should it?
5. **A waiver can drop a safety course that's one step away.** With `safety S 1`, `B 1 requires S 1`
   and `X 1 requires B 1`, `approve X 1 waiving B 1` opens X 1 to everyone and exits with 0, with no
   word of safety. NOTES.md has this as settled.
6. **Fitting can shut every new student out of two courses.** With
   `AUT 210 requires AUT 220 or MATH 90` and `AUT 220 requires AUT 210`, `--max-choices 1` keeps
   AUT 220 and drops MATH 90. Both are then reported as circular, though keeping MATH 90 would fit.
7. **A `#` in an unquoted name hides the rest of the line.** `AUT 290 requires Module #2 and S 1` is
   exact and asks only for `Module`, even if S 1 is a safety course that's used elsewhere.
8. **One course can meet "any two of".** After `AUTO 100 becomes AUT 101`,
   `any two of (AUTO 100, AUT 101)` is exact and takes either alone. A combined course likewise
   counts for both its halves.
9. **Two courses renumbered to one stand in for each other.** With `safety S 1`, `S 1 becomes N 1`
   and `B 1 becomes N 1`, B 1 alone meets the safety prerequisite, and the entry is exact.

## 2027-01-08, a second look: fitting, approvals and loops

One bug of speed, and two small refusals that NOTES.md rules out. No wrong catalog, lost data or
panic was found, apart from the gaps listed below.

### Tried
- 6,000 random colleges with splits, combinations, safety courses, limits and `--loosen`, each also
  with its statements shuffled. For the 5,600 that weren't refused, a separate script checked the
  circular flags, and that each example history is true and has no needless course or grade.
- Pasting every entry back as an approval, in the 3,154 of those that had no loop. Each gave the
  same lists and exit code 0. Of 16,800 altered approvals, 5,450 were accepted, and none of those
  weakened safety or skipped an unwaived course on random histories.
- Several small "any N of" groups under `--max-lists`, and 4,200 entries that all need fitting (4 s).
- A write that fails partway, a closed standard output, `--out` as a folder, a dangling link or a
  private file, input from a pipe, and input that's empty, padded with NULs or in Windows-1252.
- Commented-out and wrongly indented lines, English lists, ranges of codes, and pasted names.

### Bug 1: a few groups of electives take minutes to be found over `--max-lists`

    awk 'BEGIN {
      printf "AUT 990 requires"
      for (g = 1; g <= 4; g++) {
        printf "%s any 3 of (AUTO %d00", (g > 1 ? "\n  and" : ""), g
        for (n = 1; n < 12; n++) printf ", AUTO %d%02d", g, n
        printf ")"
      }
      print ""
    }' > in.txt
    tmp/main in.txt --out catalog.csv --max-lists 10

- **Right:** the course is closed, in seconds. A capstone could ask for three electives from each of
  four areas. That's 12 different courses, which 10 lists can't ask for.
- **Seen:** it printed nothing for 166 s, and then closed the course. The rest of the catalog waits
  too. Any 2 of 20 in four groups, with `--max-lists 7`, took 98 s. Any 2 of 10 in six groups, with
  `--max-lists 10`, took 48 s. These ran beside other runs.
- This isn't the last review's bug, which is as slow without limits. These first two have just 264
  and 80 lists in full, and take 0.01 s without the limit. The second takes 2 s with a limit of 6,
  and 0.01 s with a limit of 8.

### Bug 2 (small): a quoted name with an invisible direction mark is refused

    printf 'X 1 requires "AUTO\342\200\216 100"\n' > in.txt

- **Right:** X 1 requires AUTO 100. NOTES.md says that Unicode's invisible marks don't matter in a
  quoted name, and pasted text can carry this one, U+200E.
- **Seen:** exit code 2 and `expected a course, but found 'AUTO� 100'`. The same goes for U+202C.
  A zero-width space, U+200B, is accepted.

### Bug 3 (trivial): parentheses exactly 200 deep are refused
`X 1 requires A 1`, with 200 pairs of parentheses around `A 1`, should be exact, since NOTES.md only
refuses those "over 200 deep". It exits with 2, as nested too deeply. 199 pairs are accepted.

### For the owner to decide
These were seen too, and go on from the list above.

10. **Commenting out a statement's first line gives the rest to the statement before.** This is
    exact, exits with 0, and lets D 1 stand in for the safety course. Blank lines between the
    statements don't stop it. An approval's lists pass to the approval before in the same way.

        safety S 1
        X 1 requires S 1
        # Y 1 requires C 1
          or D 1

11. **A list in plain English is read another way, and marked exact.**
    `any two of (A 1, B 1 or C 1)` refuses a student with B 1 and C 1, and
    `any two of (A 1, B 1, C 1 and D 1)` refuses one with A 1 and C 1. The last two courses count as
    one item. Should an item with `and` or `or` need parentheses, as mixing those does?
12. **A safety course that's combined with the course after it can never be opened.** With
    `safety S 1`, `B 1 requires S 1` and `S 1 and B 1 become N 1`, N 1 is circular, and README.md
    says to approve what it should require. But approving it with no lists, waiving S 1, or with
    `N 1 concurrent` is refused for safety. Staff can only close it and admit each student by hand,
    or edit the old requirement or the `safety` line.
13. **There's no way to say that a course was dropped with no replacement.** `OLD 1 becomes none` is
    refused. Left out, it counts as current, so `X 1 requires OLD 1 or NEW 1` with `--max-choices 1`
    keeps just OLD 1. And `S 1 becomes discontinued` with `B 1 becomes discontinued` is accepted,
    and lets B 1 meet a safety prerequisite of S 1, marked exact.
14. **Names that differ only by a space or hyphen between digits are one course.**
    `X 1 requires "Module 1-2" and "Module 12"` is exact and asks only for `Module 1-2`, even if
    Module 12 is a safety course. Nothing says that two spellings were merged.
15. **The catalog has a name's first spelling, wherever that was.** One `safety auto100`, or one
    pasted name with a zero-width space, spells AUTO 100 that way in every row. That matters if the
    new system matches names exactly, and nobody can see a zero-width space in the report.
16. **Shorthand is taken for a course.** `AUTO 110-112`, `MATH 90+` and the `B` of `AUTO 110A and B`
    each become a course that nobody has, in an exact entry. So does a mistyped course in an
    approval's own list, which exits with 0. Only the report's list of unchanged courses shows it.
17. **A loosened entry can say "The catalog admits the same students."** With
    `A 1 and B 1 become N 1`, `A 1 requires P 1`, `B 1 requires Q 1 and R 1` and
    `--max-lists 2 --loosen`, it says so of A 1, though everyone now needs manual approval. README.md
    explains that, but the report's line doesn't.
