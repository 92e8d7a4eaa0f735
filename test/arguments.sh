#!/bin/sh
# Checks that calls with large arguments are quick, which only an optimized build shows.
set -e
folder=$(mktemp -d)
trap 'rm -rf "$folder"' EXIT
stet build bench/arguments.stet -o "$folder/arguments"
"$folder/arguments"
