#!/bin/sh
# Runs the built program, $PROGRAM, on groups of electives. No run may take 10 seconds of CPU time.
set -eu
. "$(dirname "$0")/electives.helpers"

{ renumber 40 100; echo "AUT 900 requires $(any_of 4 40 100)"; } > 4-of-40
run 1 4-of-40 --max-lists 4 --max-choices 5
diff - report <<END
1 requirement: 0 exact, 1 needing manual approval.

AUT 900 needs manual approval.
  In full it takes 9880 lists, and the limit is 4.
  In full a list has 74 choices, and the limit is 5.
  The catalog asks for one course from each list:
    1. AUTO 101 or AUT 101 or AUTO 105 or AUT 105
    2. AUTO 100 or AUT 100 or AUTO 103 or AUT 103
    3. AUTO 102 or AUT 102
    4. AUT 104 or AUT 106 or AUT 107 or AUT 108 or AUT 109
  Original: AUT 900 requires $(any_of 4 40 100)
    Admitted before, refused now: AUTO 100 (D-), AUTO 102 (D-), AUTO 103 (D-), AUTO 104 (D-)
    Admitted before, refused now: AUTO 101 (D-), AUTO 102 (D-), AUTO 104 (D-), AUTO 105 (D-)
    Admitted before, refused now: AUTO 100 (D-), AUTO 101 (D-), AUTO 103 (D-), AUTO 104 (D-)

In no equivalence, so taken as unchanged: AUT 900
END

{ renumber 80 100; echo "AUT 900 requires $(any_of 3 80 100)"; } > 3-of-80
run 0 3-of-80
[ "$(wc -l < catalog.csv)" = $((1 + 3160 * 156)) ]

try_group 3 80 3160
try_group 4 40 9880

# It's also quick beside other courses, and with electives that were combined.
{
  renumber 38 100
  echo "AUTO 138 and AUTO 139 become AUT 138"
  echo "AUT 900 requires MATH 90 and ($(any_of 4 40 100) min C or SHOP 100) and WELD 100"
} > nested
run 0 nested
