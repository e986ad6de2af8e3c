#!/bin/sh
# Runs README.md's first example as it's shown, and expects the report that follows it.
set -eu

# Prints README.md's block of code in the language $1.
block() {
  sed -n "/^\`\`\`$1\$/,/^\`\`\`\$/p" "$(dirname "$0")/../README.md" | grep -v '^```'
}

mkdir -p tmp
ln -s "$PROGRAM" tmp/main
block sh > example
sh -e example > out
block text | diff - out
