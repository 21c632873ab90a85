#!/bin/sh
# Runs each program in README.md as it tells a new user to, and compares what that prints with the
# text that follows it there.
set -e
package=$(pwd)
work=$(mktemp -d)
trap 'rm -rf "$work"' EXIT
cd "$work"
awk '
  /^```stet/ { file = ++count ".stet"; next }
  /^```text/ { file = count ".txt"; next }
  /^```/ { file = ""; next }
  file { print > file }
' "$package/README.md"

stet new example tool empty
cd example
stet add "$package" lab/snapshots
for program in "$work"/*.stet; do
  cp "$program" src/main.stet
  stet run src/main.stet > "$work/printed"
  diff "${program%.stet}.txt" "$work/printed"
done
