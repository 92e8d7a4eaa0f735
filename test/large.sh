#!/bin/sh
# Runs each program in test/large, which checks the answers or the speed for large inputs. They're
# built first, since only an optimized build is quick enough.
set -e
folder=$(mktemp -d)
trap 'rm -rf "$folder"' EXIT
for program in test/large/*.stet; do
  echo "$program"
  stet build "$program" -o "$folder/check"
  "$folder/check"
done
