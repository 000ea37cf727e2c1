#!/bin/sh
# Runs each whole program in README.md, and checks that it prints what its comments say.
set -e
mkdir -p tmp
work=$(mktemp -d tmp/readme_XXXXXX)
trap 'rm -rf "$work"' EXIT

awk -v work="$work" '
  /^```/ { file = "" }
  /^import local\/sparse/ { file = work "/example_" NR ".stet"; sub("local/", "../../") }
  file { print > file }
' README.md

for example in "$work"/example_*.stet; do
  sed -n 's|.*Console.print.*  // ||p' "$example" > "$work/expected"
  stet build --dev "$example" -o "$work/example"
  "$work/example" | diff "$work/expected" -
done
