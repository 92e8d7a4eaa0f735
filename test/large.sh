#!/bin/sh
# Checks the answers for 100,000 items. It's built first, since that takes minutes unoptimized.
set -e
folder=$(mktemp -d)
trap 'rm -rf "$folder"' EXIT
stet build bench/rings.stet -o "$folder/rings"
"$folder/rings"
