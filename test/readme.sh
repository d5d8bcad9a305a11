#!/bin/sh
# Adds the package to a new project as README.md says, runs the example there, and compares what it
# prints with the output that README.md shows.
set -e
package=$(pwd)
work=$(mktemp -d)
trap 'rm -r "$work"' EXIT

# Prints README.md's first fenced block in the given language.
block() {
  awk -v fence="\`\`\`$1" 'inside && $0 == "```" { exit } inside; $0 == fence { inside = 1 }' \
    "$package/README.md"
}

cd "$work"
cp "$package/package.stet" .
mkdir src
block stet >src/main.stet
block text >expected
test -s expected

stet add "$package" acme/knobs

# A release proves the package's guards again, which can fail here and pass in the package itself.
stet release
out/main >printed
diff expected printed
