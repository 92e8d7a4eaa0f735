#!/bin/sh
# Checks that 200,000 strays are placed quickly, which only an optimized build shows.
set -e
folder=$(mktemp -d)
trap 'rm -rf "$folder"' EXIT
stet build bench/placing.stet -o "$folder/placing"
"$folder/placing"
