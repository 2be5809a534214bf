#!/bin/sh
# Runs each of README.md's examples, and compares what it prints with the text block after it.
set -eu

folder=tmp/readme
trap 'rm -rf "$folder"' EXIT
mkdir -p "$folder"

# Prints the nth block in this language.
block() {
  awk -v fence="\`\`\`$1" -v n="$2" '/^```/ { is_in = ($0 == fence && ++seen == n); next } is_in' README.md
}

count=$(grep -c '^```stet$' README.md)
for n in $(seq "$count"); do
  # Inside its own folder, the package goes by its plain name.
  block stet "$n" | sed 's|^import stats/impute|import impute|' > "$folder/example.stet"
  block text "$n" > "$folder/shown.txt"
  stet run "$folder/example.stet" > "$folder/printed.txt"
  diff "$folder/shown.txt" "$folder/printed.txt"
done
