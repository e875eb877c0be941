#!/bin/sh
# Adds the package to a project of its own, as README.md says to, and runs all of tests/ there.
#
# Code in this folder can't stand in for that. It's part of the package, so it may do things that
# an importer may not, such as comparing records that have private fields.

set -eu

package=$PWD
project=$(mktemp -d)
trap 'rm -rf "$project"' EXIT
cd "$project"

head -n 1 "$package/package.stet" > package.stet
stet add "$package" local/optimistic > /dev/null
echo '  may use Random, tasks' >> package.stet

mkdir tests
for file in "$package"/tests/*.tests "$package"/tests/helpers.stet; do
  sed 's|^import optimistic|import local/optimistic|' "$file" > "tests/${file##*/}"
done

stet test

# An importer can't make up a waiter, or turn one into another.
for forgery in 'waiter = Waiter { id: 0, tag: 0 }' 'waiter.id = 0' 'waiter.tag = 0'; do
  cat > forge.stet << END
import local/optimistic { Waiter }

pub fn forge(edit waiter: Waiter) { $forgery }
END

  if stet check forge.stet > said 2>&1 || ! grep -q 'error: private-field:' said; then
    cat said
    echo "This should have been refused for using a private field: $forgery"
    exit 1
  fi
done
