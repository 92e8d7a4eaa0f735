#!/bin/sh
# Checks that 200,000 strays are set aside quickly, which only an optimized build shows.
set -e
folder=$(mktemp -d)
trap 'rm -rf "$folder"' EXIT
stet build bench/strays.stet -o "$folder/strays"
"$folder/strays"
