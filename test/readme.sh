#!/bin/sh
# Each example in README.md runs in a new program, and prints the text that's shown below it.
set -e
package=$PWD
folder=$(mktemp -d)
trap 'rm -rf "$folder"' EXIT

stet new "$folder/user" tool empty
cd "$folder/user"
stet add "$package" local/pairings
rm -f src/*.tests

awk -v folder="$folder" '
  /^```stet$/ { count += 1; file = folder "/" count ".stet"; next }
  /^```text$/ { file = folder "/" count ".txt"; next }
  /^```$/ { file = ""; next }
  file { print > file }
' "$package/README.md"

for example in "$folder"/*.stet; do
  cp "$example" src/main.stet
  stet run > "$folder/printed"
  diff "${example%.stet}.txt" "$folder/printed"
done
