#!/bin/sh
# Adds the package to a new project as README.md says, runs each example there, and compares what it
# prints with the output that README.md shows.
set -e
. test/support/scratch.sh

# Prints README.md's nth fenced block in the given language.
block() {
  awk -v fence="\`\`\`$1" -v n="$2" \
    'inside && $0 == "```" { exit } inside; $0 == fence && ++seen == n { inside = 1 }' \
    "$package/README.md"
}

block stet 1 >"$work/first"
new_importer app src/main.stet <"$work/first"

for example in 1 2 3; do
  block stet $example >src/main.stet
  block text $example >expected
  test -s expected

  # A release proves the package's guards again, which can fail here and pass in the package itself.
  # The second example's test multiplies, so the proofs can't count on it not to panic.
  stet release
  out/main >printed
  diff expected printed
done
