#!/bin/sh
# Runs the commands in README.md's sh blocks, and checks that they print each line of its text blocks.
set -eu

readme=$(dirname "$0")/../README.md
blocks() { awk -v fence='```'"$1" '/^```/ { inside = $0 == fence; next } inside && NF' "$readme"; }

ln -s "$PROGRAM" parity
blocks sh > commands
blocks text > shown
test -s shown

sh -e commands > printed
if grep -vxFf printed shown; then
  echo "README.md shows the lines above, but its commands don't print them"
  exit 1
fi
