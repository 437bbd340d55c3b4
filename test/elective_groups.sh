#!/bin/sh
# Runs the built program, $PROGRAM, on several groups of electives under --max-lists. No run may take
# 10 seconds of CPU time.
set -eu
. "$(dirname "$0")/electives.helpers"

# Joins $1 groups of "any $2 of" $3 courses. Each group's numbers start $4 after the last one's.
groups() {
  for at in $(seq 0 $(($1 - 1))); do any_of "$2" "$3" $((100 + at * $4)); done |
    paste -s -d '&' - | sed 's/&/ and /g'
}

echo "AUT 990 requires $(groups 4 3 12 100)" | sed 's/ and /\n  and /g' > four
run 1 four --max-lists 10
diff - report <<END
1 requirement: 0 exact, 1 needing manual approval.

AUT 990 needs manual approval.
  In full it takes 264 lists, and the limit is 10.
  It can't fit without being weakened, so staff have to admit each student.
  The catalog asks for one course from each list:
    1. MANUAL APPROVAL FOR AUT 990
  Original: AUT 990 requires $(groups 4 3 12 100)
    Admitted before, refused now: AUTO 100 (D-), AUTO 101 (D-), AUTO 102 (D-), AUTO 200 (D-), AUTO 201 (D-), AUTO 202 (D-), AUTO 300 (D-), AUTO 301 (D-), AUTO 302 (D-), AUTO 400 (D-), AUTO 401 (D-), AUTO 402 (D-)

In no equivalence, so taken as unchanged: AUT 990, $(codes 12 100), $(codes 12 200), $(codes 12 300), $(codes 12 400)
END
