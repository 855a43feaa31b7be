#!/bin/sh
# Checks that README.md's commands print what it shows, with the built program, $PROGRAM.
set -eu
project=$(dirname "$0")/..

# Prints the lines of README.md's code blocks that are marked with the language $1.
blocks() {
  awk -v opening='```'"$1" '/^```/ { is_inside = $0 == opening; next } is_inside' "$project/README.md"
}

mkdir tmp
ln -s "$PROGRAM" tmp/main
cp -R "$project/examples" .
blocks sh > commands
blocks text > expected
[ -s expected ] || { echo 'README.md shows no output'; exit 1; }
sh -e commands > out 2>&1
diff expected out
