#!/bin/sh
# Runs each example in README.md from a project that adds the package, and checks that it prints the
# text that follows it.
set -e
package=$(pwd)
folder=$(mktemp -d)
trap 'rm -rf "$folder"' EXIT
awk -v folder="$folder" '
  /^```stet$/ { count += 1; file = folder "/" count ".stet"; next }
  /^```text$/ { file = folder "/" count ".txt"; next }
  /^```/ { file = ""; next }
  file != "" { print > file }
' README.md

mkdir "$folder/project"
cd "$folder/project"
stet new . tool empty
stet add "$package" local/spectral
for example in "$folder"/*.stet; do
  cp "$example" src/main.stet
  stet run src/main.stet > "$folder/printed"
  diff "${example%.stet}.txt" "$folder/printed"
done
