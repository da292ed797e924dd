#!/bin/sh
# Runs the built program, $PROGRAM, with the Python module that ships beside it.
set -eu

"$PROGRAM" invent --seed 3 > season.json
python3 -m json.tool season.json > /dev/null
