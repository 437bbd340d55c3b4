#!/bin/sh
# Runs the built program, $PROGRAM, on a very large catalog and on a requirement that explodes.
set -eu

awk 'BEGIN {
  for (n = 0; n < 1000; n++) print "OLD " n " becomes NEW " n "A and NEW " n "B"
  for (n = 4; n < 1000; n++) {
    print "OLD " n " requires OLD " (n - 4) " min C"
    print "  and any two of (OLD " (n - 3) ", OLD " (n - 2) ", OLD " (n - 1) " concurrent)"
  }
}' > college
"$PROGRAM" college --out college.csv > report
grep -q '^1,992 requirements: 1,992 exact' report

awk 'BEGIN {
  print "SMALL 1 requires A 0"
  print "HUGE 1 requires (A 0 and B 0)"
  for (n = 1; n < 40; n++) print "  or (A " n " and B " n ")"
}' > huge
code=0
"$PROGRAM" huge --out huge.csv --max-lists 5 > report || code=$?
[ "$code" = 1 ]
grep -qF 'multiply into more than 10,000 lists' report
grep -qF 'Admitted before, refused now: A 0 (D-), B 0 (D-)' report
cat > expected <<END
course,status,list,choice,minimum_grade,concurrent
HUGE 1,needs approval,1,MANUAL APPROVAL FOR HUGE 1,D-,no
SMALL 1,exact,1,A 0,D-,no
END
diff expected huge.csv

# Every course of the large catalog is approved, with a waiver and without the old codes.
awk 'BEGIN {
  for (n = 4; n < 1000; n++) for (half = 0; half < 2; half++) {
    print "approve NEW " n (half ? "B" : "A") " waiving OLD " (n - 3)
    print "  1. NEW " (n - 4) "A min C\n  2. NEW " (n - 4) "B min C"
    print "  3. NEW " (n - 1) "A concurrent\n  4. NEW " (n - 1) "B concurrent"
  }
}' >> college
"$PROGRAM" college --out college.csv --max-lists 4 --max-choices 1 > report
grep -q '^1,992 requirements: 0 exact, 1,992 approved, 0 needing' report

# Staff can close a course whose requirement explodes, but can't give it lists.
printf 'approve HUGE 1\n  1. MANUAL APPROVAL FOR HUGE 1\n' | cat - huge > closed
"$PROGRAM" closed --out closed.csv > report
grep -qF 'Admitted before, refused now: A 0 (D-), B 0 (D-)' report
sed 's/needs approval/approved/' expected | diff - closed.csv

printf 'approve HUGE 1\n  1. A 0\n  2. B 0\n' | cat - huge > listed
code=0
"$PROGRAM" listed --out listed.csv 2> errors || code=$?
[ "$code" = 2 ]
[ ! -e listed.csv ]
grep -q '^listed:1: .*too large' errors

# Every name of a large catalog is shortened. At 4 characters, they clash in groups of ten.
awk 'BEGIN {
  for (n = 10000; n < 15000; n++) {
    print "\"" n " with a long title\" requires \"" (n + 5000) " with a long title\""
  }
}' > titles
"$PROGRAM" titles --out full.csv > report
"$PROGRAM" titles --out short.csv --max-name 6 > report
sed 's/ with a long title//g' full.csv | diff - short.csv
[ "$(grep -c '^  \([0-9]*\) with a long title -> \1$' report)" = 10000 ]

code=0
"$PROGRAM" titles --out clashing.csv --max-name 4 2> errors || code=$?
[ "$code" = 2 ]
[ ! -e clashing.csv ]
[ "$(grep -c 'has to tell apart' errors)" = 1000 ]
