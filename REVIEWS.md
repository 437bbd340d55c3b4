# Reviews

## 2027-01-08, after `--max-name`

One bug, of speed. No wrong answer, lost data or panic was found, apart from the gaps listed below.

### Tried
- 4,000 random colleges with splits, combinations, limits and names that begin alike. For the 3,424
  that weren't refused as input, the CSV was checked against the wording on random histories, and
  the 2,992 that `--max-name` accepted were compared with the uncut catalog and report.
- Cuts at commas, accents and emoji, old and new names cut to one, a course cut to the same name as
  its manual approval, and odd or huge limits.
- `--out` reaching the input by a link, a hard link or /dev/stdin, a full disk for the report, the
  catalog as input, the input twice, and UTF-16.
- Closed, loosened, waived and circular courses, wording that resembles keywords, 1,000 renumberings
  in a chain, and about 60 large "any N of" requirements.

### Bug: "any four of" 40 electives takes over two minutes

    awk 'BEGIN {
      for (n = 100; n < 140; n++) print "AUTO " n " becomes AUT " n
      printf "AUT 900 requires any 4 of (AUTO 100"
      for (n = 101; n < 140; n++) printf ", AUTO " n
      print ")"
    }' > in.txt
    tmp/main in.txt --out catalog.csv --max-lists 4 --max-choices 5

- **Right:** the same answer in seconds. A capstone could well ask for four of a program's
  electives. In full that's 9,880 lists, one for each three courses left out, and a script lists
  them in 0.2 s. README.md only warns of a minute, and only for requirements over 10,000 lists.
- **Seen:** it printed nothing for 138 s, and then gave its report. The rest of the catalog waits
  too. It's as slow without the limits, and takes 47 s without the renumberings.
- With renumbered courses, any 3 of 80 took 212 s, though that's just 3,160 lists. Any 4 of 50 took
  162 s to be called too large. `any 4 of (…) min B or any 5 of (…) min C`, over the same 16 courses,
  took 107 s. These ran beside other runs. Any 4 of 20 takes under a second.

### For the owner to decide
Each of these was seen. They look deliberate, or lie beyond what the program is told, but could hurt.

1. **A cut name can be another real course's.** Only names in the input are checked.
   `AUT 210 requires MATH 1010` with `--max-name 8` asks for `MATH 101`, is marked exact and exits
   with 0. If the college has a MATH 101, it now opens AUT 210. Only the report's list of shortened
   names shows it. Should the program be given all the college's names?
2. **A long name that has no row isn't checked in its cut form,** though the new system can't hold
   it in full. With `safety "Shop safety"`, `AUT 210 requires "Shop safety"` and
   `"Shop sales" becomes RET 100`, `--max-name 7` asks for `Shop sa` and exits with 0. If transcripts
   are cut the same way, Shop sales meets the safety prerequisite.
3. **A cut manual approval can pass to another course in the next run.** At `--max-name 12`, a run
   that closes just AUT 290 and a later one that closes just AUT 125 both write `MANUAL APPRO`. So
   whoever still has the first gets into AUT 125. NOTES.md rejects numbering for this very reason.
4. **A closed course leaves safety wholly to staff.** With `safety S 1` and
   `X 1 requires S 1 and A 1`, `--max-lists 1` makes the manual approval the only list. So does
   approving that list, which exits with 0. The approval alone then admits a student, and the report
   doesn't point out that S 1 is a safety course. Should it?
5. **A waiver can drop a safety course that's one step away.** With `safety S 1`, `B 1 requires S 1`
   and `X 1 requires B 1`, `approve X 1 waiving B 1` opens X 1 to everyone and exits with 0, with no
   word of safety. NOTES.md has this as settled.
6. **Fitting can shut every new student out of two courses.** With
   `AUT 210 requires AUT 220 or MATH 90` and `AUT 220 requires AUT 210`, `--max-choices 1` keeps
   AUT 220 and drops MATH 90. Both are then reported as circular, though keeping MATH 90 would fit.
7. **A `#` in an unquoted name hides the rest of the line.** `AUT 290 requires Module #2 and S 1` is
   exact and asks only for `Module`, even if S 1 is a safety course that's used elsewhere.
8. **One course can meet "any two of".** After `AUTO 100 becomes AUT 101`,
   `any two of (AUTO 100, AUT 101)` is exact and takes either alone. A combined course likewise
   counts for both its halves.
9. **Two courses renumbered to one stand in for each other.** With `safety S 1`, `S 1 becomes N 1`
   and `B 1 becomes N 1`, B 1 alone meets the safety prerequisite, and the entry is exact.
