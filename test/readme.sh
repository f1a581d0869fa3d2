#!/bin/sh
# Follows README.md as a user would: adds the package to a new program, and runs each example there.
# The block of text after an example is what it has to print.
set -eu

package=$PWD
readme=$package/README.md
program=$(mktemp -d)
examples=$(mktemp -d)
trap 'rm -rf "$program" "$examples"' EXIT
cd "$program"

name=$(sed -n 's/.*`stet add DIR \([^`]*\)`.*/\1/p' "$readme")
stet new . tool empty
stet add "$package" "$name"

# Write the first example to 1.stet and its output to 1.txt, and so on.
awk -v folder="$examples" '
  /^```stet$/ { count += 1; file = folder "/" count ".stet"; next }
  /^```text$/ { file = folder "/" count ".txt"; next }
  /^```$/ { file = ""; next }
  file != "" { print > file }
' "$readme"

# If there's no example, or one has no output, `cp` or `diff` fails for the lack of a file.
for example in "$examples"/*.stet; do
  cp "$example" src/main.stet
  stet run src/main.stet > printed.txt
  diff -u "${example%.stet}.txt" printed.txt
done
