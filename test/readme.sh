#!/bin/sh
# Runs README.md's commands with the built program, $PROGRAM, and looks for the output that it shows.
set -eu
project=$(cd "$(dirname "$0")/.." && pwd)

mkdir tmp
ln -s "$PROGRAM" tmp/payout-check
ln -s "$project/examples" examples

for section in 'One sale' 'Many sales'; do
  sed -n "/^### $section\$/,/^### /s/^    //p" "$project/README.md" > blocks

  # The command is first, and ends at the first line with no backslash at its end.
  sed '/[^\\]$/q' blocks > command
  tail -n "+$(($(wc -l < command) + 1))" blocks > shown
  test -s shown

  code=0
  sh ./command > out || code=$?
  test "$code" = 1
  while IFS= read -r line; do grep -qxF -- "$line" out; done < shown
done
