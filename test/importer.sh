#!/bin/sh
# Uses the package as its users do, from a project of their own, and releases that project. A
# release proves the package's generic code again at the importer's types, without most of its
# claims, so it can refuse code that passes every check here.
set -eu

package=$PWD
work=$(mktemp -d)
trap 'rm -rf "$work"' EXIT

stet new "$work/app" tool empty
cd "$work/app"
stet add "$package" me/everyscale

# The README's example is released, and prints what its comments say.
sed -n '/^```stet$/,/^```$/p' "$package/README.md" | grep -v '^```' > src/main.stet
stet release
sed -n 's|.*Console.print(.*)  // ||p' src/main.stet > "$work/expected"
out/main | diff "$work/expected" -
