#!/bin/sh
# Each of README.md's examples can be released, and prints what its comments say.
set -eu
. importer/project.sh

# A section has at most one example.
awk '/^## / { heading = substr($0, 4) } /^```stet$/ { print heading }' "$package/README.md" \
  > "$work/headings"
test -s "$work/headings"

while read -r heading; do
  readme_example "$heading" > src/main.stet
  sed -n 's|.*Console.print(.*)  // ||p' src/main.stet > "$work/expected"
  stet release < /dev/null
  out/main | diff "$work/expected" -
done < "$work/headings"
