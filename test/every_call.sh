#!/bin/sh
# A program that makes every call can be released. A release proves the package's generic code again
# at the importer's types, without most of its claims, so it can refuse code that passes every check
# here.
set -eu
. test/importer/project.sh

program=$package/test/importer/every_call.stet.txt

# A call that's added to the package has to be added to the program too.
names=$(sed -n 's/^pub fn [A-Za-z]*\.\([a-z_]*\).*/\1/p' "$package"/*.stet)
test -n "$names"
for name in $names; do
  grep -qF ".$name(" "$program" || { echo "the program doesn't call $name"; exit 1; }
done

cp "$program" src/main.stet
stet release
test "$(out/main a b c | sort -u)" = true

# An importer may also demand that every loop ends.
printf 'must terminate\n\n' | cat - "$program" > src/main.stet
stet release
