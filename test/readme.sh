#!/bin/sh
# Each of README.md's examples can be released, and prints what its comments say.
set -eu
. test/importer/project.sh

expect_comments() { sed -n 's|.*Console.print(.*)  // ||p' src/main.stet | diff - "$work/printed"; }

# A section has at most one example.
awk '/^## / { heading = substr($0, 4) } /^```stet$/ { print heading }' "$package/README.md" \
  > "$work/headings"
test -s "$work/headings"

while read -r heading; do
  readme_code stet "$heading" > src/main.stet
  stet release < /dev/null
  out/main > "$work/printed"
  expect_comments
done < "$work/headings"

# The first one also runs after README.md's own commands, from an empty folder.
mkdir "$work/empty"
cd "$work/empty"
readme_code sh 'Getting started' | sed "s|PATH_TO_THIS_FOLDER|'$package'|" > "$work/commands"
sh -e "$work/commands"
readme_code stet 'Getting started' > src/main.stet
stet run > "$work/printed"
expect_comments
