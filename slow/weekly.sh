#!/bin/sh
# Runs test/weekly.py with 5,000 people, which takes some 15 minutes. It needs `stet build` first.
set -eu

project=$(cd "$(dirname "$0")/.." && pwd)
scratch=$(mktemp -d)
trap 'rm -r "$scratch"' EXIT
cd "$scratch"
PROGRAM="$project/tmp/main" "$project/test/weekly.py" 5000
