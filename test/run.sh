#!/bin/sh
# Runs the built program, $PROGRAM, on the example.
set -e

example=$(cd "$(dirname "$0")/../example" && pwd)
scratch=$(mktemp -d)
trap 'rm -rf "$scratch"' EXIT
cd "$scratch"

"$PROGRAM" "$example/policy.json" "$example/laptops.jsonl" --at 2027-01-07T12:00:00Z > out
diff "$example/notices.txt" out

# A bad line on standard input gives exit code 2, and doesn't hide the laptops after it.
code=0
{ echo '{'; cat "$example/laptops.jsonl"; } |
  "$PROGRAM" "$example/policy.json" - --at 2027-01-07T12:00:00Z > out 2> err || code=$?
[ "$code" = 2 ]
grep -q 'line 1 was skipped' err
diff "$example/notices.txt" out
