# For the scripts that run the built program, $PROGRAM, on groups of electives.

# Lists $1 courses, whose numbers start at $2.
codes() { seq -s ', ' -f 'AUTO %g' "$2" $(($2 + $1 - 1)); }

# Prints "any $1 of" $2 courses, whose numbers start at $3.
any_of() { echo "any $1 of ($(codes "$2" "$3"))"; }

# Renumbers $1 courses, starting at $2.
renumber() { seq "$2" $(($2 + $1 - 1)) | sed 's/.*/AUTO & becomes AUT &/'; }

# Expects exit code $1 for the file $2 and any options, and saves the report.
run() {
  expected_code=$1
  shift
  code=0
  (ulimit -t 10; exec "$PROGRAM" "$@" --out catalog.csv > report) || code=$?
  if [ "$code" != "$expected_code" ]; then
    echo "$*: expected exit code $expected_code within 10 seconds, but got $code"
    exit 1
  fi
}

# Runs "any $1 of" $2 renumbered courses, which is $3 lists, in full and with each way of fitting it.
try_group() {
  { renumber "$2" 100; echo "AUT 900 requires $(any_of "$1" "$2" 100)"; } > "$1-of-$2"
  run 0 "$1-of-$2"
  tail -n 1 catalog.csv | grep -q "^AUT 900,exact,$3,"
  for limit in "$1" $(($3 / 2)) $(($3 - 1)); do run 1 "$1-of-$2" --max-lists "$limit"; done
  run 1 "$1-of-$2" --max-lists $(($1 - 1)) --loosen

  # A list has two codes for each of these, so some limits keep only new codes, and some both.
  listed=$(($2 - $1 + 1))
  for limit in 1 $((listed - 1)) $((2 * listed - 1)); do
    run 1 "$1-of-$2" --max-choices "$limit"
  done
}
