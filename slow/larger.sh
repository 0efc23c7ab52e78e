#!/bin/sh
# Runs the checks of test/large.sh on a city of 81 zones. The tests' own build takes over a minute
# on it:
#
#     stet build -o tmp/fares && PROGRAM=tmp/fares slow/larger.sh
set -eu

PROGRAM=$(realpath "$PROGRAM")
checks=$(realpath "$(dirname "$0")/../test/large.sh")
folder=$(mktemp -d)
trap 'rm -r "$folder"' EXIT
cd "$folder"
"$checks" 9 9001
