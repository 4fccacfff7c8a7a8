#!/bin/sh
# Runs the commands of README.md's daily run, and compares their output with what it shows.
set -e

project=$(cd "$(dirname "$0")/.." && pwd)
scratch=$(mktemp -d)
trap 'rm -rf "$scratch"' EXIT
cd "$scratch"

# Prints the lines of README.md's code blocks in this language.
blocks() { sed -n "/^\`\`\`$1\$/,/^\`\`\`\$/p" "$project/README.md" | grep -v '^```'; }

# The built program, $PROGRAM, stands in for the one that the first command builds.
mkdir tmp
ln -s "$PROGRAM" tmp/standing
ln -s "$project/example" example
blocks sh | grep -v '^stet build' > commands
blocks text > expected

# A reader may well go through it twice.
for _ in 1 2; do
  sh -e commands > out
  grep -v '^$' out | diff expected -  # README.md leaves out the blank line that ends a notice.
  diff example/notices.txt tmp/notices.txt
done
