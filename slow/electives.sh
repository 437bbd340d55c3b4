#!/bin/sh
# More of test/electives.sh. Run it in an empty folder, with the built program's path in $PROGRAM.
set -eu
. "$(dirname "$0")/../test/electives.helpers"

try_group 2 300 300
try_group 7 16 8008
try_group 38 40 9880

{ renumber 40 100; echo "AUT 900 requires $(any_of 4 40 100)"; } > 4-of-40
for limit in $(seq 73); do run 1 4-of-40 --max-choices "$limit"; done
