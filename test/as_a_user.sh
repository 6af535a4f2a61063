#!/bin/sh
# Adds the package to a new program, as README.md says to, and tests it from there. Code inside the
# package's folder is allowed things that a user's isn't, such as comparing private fields.
set -eu

package=$PWD
work=$(mktemp -d)
trap 'rm -rf "$work"' EXIT

stet new "$work/user" tool empty
cd "$work/user"
stet add "$package" local/scorecard

# Whatever the tests in tests/ do, a user should be able to do too.
mkdir -p tests/nightly
for file in $(cd "$package" && ls tests/*.tests tests/nightly/*.tests); do
  sed 's|^import scorecard|import local/scorecard|' "$package/$file" > "$file"
done

stet test
