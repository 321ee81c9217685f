#!/bin/sh
# Runs the example in README.md with the built program, and compares its quote with the one shown.
set -eu

readme=$(dirname "$0")/../README.md

print_block() { sed -n "/^\`\`\`$1\$/,/^\`\`\`\$/p" "$readme" | sed '1d;$d'; }

mkdir tmp
ln -s "$PROGRAM" tmp/main
print_block sh | grep -v '^stet build$' | sh > out

test -s out
print_block text | diff - out
