#!/bin/sh
# Tests README.md's cache example, just as it's written there, on routes of our own.
set -eu
. test/importer/project.sh

readme_code stet 'Caching floats with a grid' > src/main.stet
cp "$package/test/importer/cache.tests.txt" src/main.tests
stet test
