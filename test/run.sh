#!/bin/sh
# Runs the built program, $PROGRAM, with the Python module that ships beside it.
set -eu

examples=$(dirname "$0")/../examples
"$PROGRAM" replay "$examples/three-weeks.json" > report
diff "$examples/three-weeks.txt" report

"$PROGRAM" invent --seed 3 > season.json
python3 -m json.tool season.json > /dev/null
"$PROGRAM" replay --seed 3 > expected
"$PROGRAM" replay - < season.json > report
diff expected report

code=0
"$PROGRAM" replay missing.json 2> error || code=$?
test "$code" = 2
grep -q 'no such file' error
