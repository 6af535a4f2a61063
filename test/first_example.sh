#!/bin/sh
# Runs README.md's first example just as it's shown.
. test/new_program.sh

readme 'Getting started' stet > src/main.stet
printed=$(stet run)
[ "$printed" = "$(readme 'Getting started' text)" ] || fail "the example printed: $printed"
