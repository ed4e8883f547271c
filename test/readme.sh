#!/bin/sh
# Runs each of README.md's examples in a program that has added the package, and expects it to print
# what the comments on its Console.print lines say.
set -e
package=$PWD
work=$(mktemp -d)
trap 'rm -rf "$work"' EXIT
awk -v work="$work" '
  /^```stet/ { file = work "/example" ++count ".txt"; next }
  /^```/ { file = "" }
  file { print > file }
' README.md

stet new "$work/program" tool empty > /dev/null
cd "$work/program"
stet add "$package" local/handles > /dev/null
for example in "$work"/example*.txt; do
  cp "$example" src/main.stet
  stet run src/main.stet > "$work/printed"
  sed -n 's|.*Console\.print.*  // ||p' "$example" | diff - "$work/printed"
done
