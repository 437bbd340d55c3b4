#!/bin/sh
# Runs the built program, $PROGRAM, on groups of electives. No run may take 10 seconds of CPU time.
set -eu

# Prints "any $1 of" $2 courses, whose numbers start at $3.
any_of() { echo "any $1 of ($(seq -s ', ' -f 'AUTO %g' "$3" $(($3 + $2 - 1))))"; }

# Renumbers $1 courses, starting at $2.
renumber() { seq "$2" $(($2 + $1 - 1)) | sed 's/.*/AUTO & becomes AUT &/'; }

# Expects exit code $1 for the file $2 and any options, and saves the report.
run() {
  expected_code=$1
  shift
  code=0
  (ulimit -t 10; exec "$PROGRAM" "$@" --out catalog.csv > report) || code=$?
  if [ "$code" != "$expected_code" ]; then
    echo "$*: expected exit code $expected_code within 10 seconds, but got $code"
    exit 1
  fi
}

{ renumber 40 100; echo "AUT 900 requires $(any_of 4 40 100)"; } > 4-of-40
run 1 4-of-40 --max-lists 4 --max-choices 5
diff - report <<END
1 requirement: 0 exact, 1 needing manual approval.

AUT 900 needs manual approval.
  In full it takes 9880 lists, and the limit is 4.
  In full a list has 74 choices, and the limit is 5.
  The catalog asks for one course from each list:
    1. AUTO 101 or AUT 101 or AUTO 105 or AUT 105
    2. AUTO 100 or AUT 100 or AUTO 103 or AUT 103
    3. AUTO 102 or AUT 102
    4. AUT 104 or AUT 106 or AUT 107 or AUT 108 or AUT 109
  Original: AUT 900 requires $(any_of 4 40 100)
    Admitted before, refused now: AUTO 100 (D-), AUTO 102 (D-), AUTO 103 (D-), AUTO 104 (D-)
    Admitted before, refused now: AUTO 101 (D-), AUTO 102 (D-), AUTO 104 (D-), AUTO 105 (D-)
    Admitted before, refused now: AUTO 100 (D-), AUTO 101 (D-), AUTO 103 (D-), AUTO 104 (D-)

In no equivalence, so taken as unchanged: AUT 900
END

{ renumber 80 100; echo "AUT 900 requires $(any_of 3 80 100)"; } > 3-of-80
run 0 3-of-80
[ "$(wc -l < catalog.csv)" = $((1 + 3160 * 156)) ]

# Whatever its shape, a group of up to 10,000 lists is quick, and so is each way of fitting it. Each
# line has N, the courses, and the lists in full.
while read -r needed courses lists; do
  group=$(any_of "$needed" "$courses" 100)
  { renumber "$courses" 100; echo "AUT 900 requires $group"; } > "$needed-of-$courses"
  run 0 "$needed-of-$courses"
  tail -n 1 catalog.csv | grep -q "^AUT 900,exact,$lists,"
  for limit in "$needed" $((lists / 2)) $((lists - 1)); do
    run 1 "$needed-of-$courses" --max-lists "$limit"
  done

  # A list has two codes for each of these, so some limits keep only new codes, and some both.
  listed=$((courses - needed + 1))
  for limit in 1 $((listed - 1)) $((2 * listed - 1)); do
    run 1 "$needed-of-$courses" --max-choices "$limit"
  done

  run 1 "$needed-of-$courses" --max-lists $((needed - 1)) --loosen
done <<END
2 300 300
3 80 3160
4 40 9880
7 16 8008
38 40 9880
END

# It's also quick beside other courses, and with electives that were combined.
{
  renumber 38 100
  echo "AUTO 138 and AUTO 139 become AUT 138"
  echo "AUT 900 requires MATH 90 and ($(any_of 4 40 100) min C or SHOP 100) and WELD 100"
} > nested
run 0 nested
