#!/bin/sh
# Checks that the built program, $PROGRAM, prints just what README.md's examples show.
set -eu
project=$(dirname "$0")/..

# Prints what's in README.md's fenced blocks of one kind.
blocks() {
  awk -v fence='```'"$1" '/^```/ { is_inside = ($0 == fence); next } is_inside' "$project/README.md"
}

mkdir out
ln -s "$PROGRAM" out/bothways
cp "$project/demo.grammar" .
blocks grammar > animals.grammar
blocks console > shown
[ -s shown ]

sed -n 's/^\$ //p' shown | while IFS= read -r command; do
  printf '$ %s\n' "$command"

  # `read` exits with 1 if a reply has no reading.
  sh -c "$command" < /dev/null 2>&1 || [ $? -eq 1 ] || echo "The command failed."
done > printed

diff shown printed
