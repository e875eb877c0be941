#!/bin/sh
# Adds the package to a project of its own, as README.md says to, and runs all of tests/ there.
#
# Code in this folder can't stand in for that. It's part of the package, so it may do things that
# an importer may not, such as comparing records that have private fields.

set -eu

package=$PWD
project=$(mktemp -d)
trap 'rm -rf "$project"' EXIT
cd "$project"

head -n 1 "$package/package.stet" > package.stet
stet add "$package" local/optimistic > /dev/null
echo '  may use Random, tasks' >> package.stet

mkdir tests
for file in "$package"/tests/*.tests; do
  sed 's|^import optimistic|import local/optimistic|' "$file" > "tests/${file##*/}"
done

stet test
