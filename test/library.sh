#!/bin/sh
# Adds the library to a new program, as its users do. It runs in an empty folder.
set -eu

project=$(dirname "$0")/..
stet new . tool empty
stet add "$project" org/travelchecks
