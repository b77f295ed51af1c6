#!/bin/sh
# Runs README.md's commands with the built program, $PROGRAM, and compares what they print with what
# it shows.
set -eu
project=$(cd "$(dirname "$0")/.." && pwd)
work=$(mktemp -d)
trap 'rm -rf "$work"' EXIT
cd "$work"
mkdir tmp
cp "$PROGRAM" tmp/power-bill
ln -s "$project/example" example

# The lines of all of README.md's blocks in one language.
blocks() { sed -n '/^```'"$1"'$/,/^```$/p' "$project/README.md" | grep -v '^```'; }

blocks sh | grep -v '^stet build ' > commands
blocks text > shown
sh -e commands > printed
diff shown printed
