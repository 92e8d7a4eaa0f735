#!/bin/sh
# Runs each program in large/, which checks the answers or the speed for large inputs. They're built
# first, since only an optimized build is quick enough. They aren't in test/, where stet would take
# them for scripts.
set -e
folder=$(mktemp -d)
trap 'rm -rf "$folder"' EXIT
for program in large/*.stet; do
  echo "$program"
  stet build "$program" -o "$folder/check"
  "$folder/check"
done
