#!/bin/sh
# Adds the package to a new program, as README.md says to, and tests it from there. Code inside the
# package's folder is allowed things that a user's isn't, such as comparing private fields.
. test/new_program.sh

# Whatever the tests in tests/ do, a user should be able to do too.
mkdir -p tests/nightly
for file in $(cd "$package" && ls tests/*.tests tests/nightly/*.tests); do
  sed 's|^import scorecard|import local/scorecard|' "$package/$file" > "$file"
done

stet test
