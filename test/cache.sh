#!/bin/sh
# Tests README.md's cache example, just as it's written there, on the routes in importer/cache.tests.
set -eu
. importer/project.sh

readme_code stet 'Caching floats with a grid' > src/main.stet
cp "$package/importer/cache.tests" src/main.tests
stet test
