#!/bin/sh
# Runs the built program, $PROGRAM, on several groups of electives under --max-lists. No run may take
# 10 seconds of CPU time.
set -eu
. "$(dirname "$0")/electives.helpers"

# Joins $1 groups of "any $2 of" $3 courses. Each group's numbers start $4 after the last one's.
groups() {
  for at in $(seq 0 $(($1 - 1))); do any_of "$2" "$3" $((100 + at * $4)); done |
    paste -s -d '&' - | sed 's/&/ and /g'
}

echo "AUT 990 requires $(groups 4 3 12 100)" | sed 's/ and /\n  and /g' > four
run 1 four --max-lists 10
diff - report <<END
1 requirement: 0 exact, 1 needing manual approval.

AUT 990 needs manual approval.
  In full it takes 264 lists, and the limit is 10.
  It can't fit without being weakened, so staff have to admit each student.
  The catalog asks for one course from each list:
    1. MANUAL APPROVAL FOR AUT 990
  Original: AUT 990 requires $(groups 4 3 12 100)
    Admitted before, refused now: AUTO 100 (D-), AUTO 101 (D-), AUTO 102 (D-), AUTO 200 (D-), AUTO 201 (D-), AUTO 202 (D-), AUTO 300 (D-), AUTO 301 (D-), AUTO 302 (D-), AUTO 400 (D-), AUTO 401 (D-), AUTO 402 (D-)

In no equivalence, so taken as unchanged: AUT 990, $(codes 12 100), $(codes 12 200), $(codes 12 300), $(codes 12 400)
END

# The file $1 takes $2 courses of a new student. It has to be closed at each lower limit, and no other.
try_limits() {
  for limit in $(seq $(($2 + 3))) 40; do
    run 1 "$1" --max-lists "$limit"
    if grep -q 'MANUAL APPROVAL' catalog.csv; then is_closed=1; else is_closed=0; fi
    if [ "$is_closed" != $((limit < $2)) ]; then
      echo "$1 takes $2 courses, but at --max-lists $limit, closed is $is_closed"
      exit 1
    fi
  done
}

# The first four numbers on a line are for `groups`, so groups overlap if the fourth is below the
# third. The fifth is how many of each group's courses were split in two, and the rest were
# renumbered. The last is the fewest courses that a new student needs.
while read -r count needed courses step split fewest; do
  name="$count-of-$needed-of-$courses-by-$step-split-$split"
  for at in $(seq 0 $(((count - 1) * step + courses - 1))); do
    n=$((100 + at))
    if [ $((at % step)) -lt "$split" ]; then rest=" and LAB $n"; else rest=; fi
    echo "AUTO $n becomes AUT $n$rest"
  done > "$name"
  echo "AUT 990 requires $(groups "$count" "$needed" "$courses" "$step")" >> "$name"
  try_limits "$name" "$fewest"
done <<END
4 3 12 12 0 12
4 2 30 30 0 8
6 2 10 10 0 12
8 3 12 12 0 24
4 5 12 12 0 20
3 3 40 40 0 9
4 3 12 12 3 12
4 2 6 6 6 16
5 3 12 11 0 11
6 4 12 10 0 14
4 2 6 5 5 10
END
