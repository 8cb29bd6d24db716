#!/bin/sh
# Runs each command that README.md shows, and compares what it prints. It runs in an empty folder.
set -eu

project=$(dirname "$0")/..
cp -R "$project/demo" demo
sed -n '/^```console$/,/^```$/p' "$project/README.md" | grep -v '^```' > shown

grep '^\$ tmp/main ' shown | while read -r prompt program arguments; do
  echo "$prompt $program $arguments"
  "$PROGRAM" $arguments
done > printed

diff shown printed
