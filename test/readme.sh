#!/bin/sh
# Each example in README.md prints just what's shown after it.
set -eu

. test/new_importer.sh

# Prints the nth block of a language.
block() {
  awk -v language="$1" -v wanted="$2" '
    /^```/ { is_inside = ($0 == "```" language && ++count == wanted); next }
    is_inside
  ' "$package/README.md"
}

count=$(grep -c -x '```stet' "$package/README.md")
for n in $(seq "$count"); do
  block stet "$n" > src/main.stet
  stet run src/main.stet > printed
  block text "$n" | diff - printed
done
