#!/bin/sh
# Follows README.md as a user would: adds the package to a new program, and runs the example there.
# The comment that ends each Console.print line says what it has to print.
set -eu

package=$PWD
readme=$package/README.md
program=$(mktemp -d)
trap 'rm -rf "$program"' EXIT
cd "$program"

name=$(sed -n 's/.*`stet add DIR \([^`]*\)`.*/\1/p' "$readme")
stet new . tool empty
stet add "$package" "$name"

sed -n '/^```stet$/,/^```$/p' "$readme" | sed '/^```/d' > src/main.stet
sed -n 's|.*Console\.print.*  // ||p' src/main.stet > promised.txt
if [ ! -s promised.txt ]; then
  echo "README.md has no example that says what it prints" >&2
  exit 1
fi

stet run src/main.stet > printed.txt
diff -u promised.txt printed.txt
