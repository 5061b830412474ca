#!/bin/sh
# Checks that README.md's C example works as it's shown there.
. test/common.sh

# Prints README.md's one fenced block of a kind.
block() { sed -n '/^```'"$1"'$/,/^```$/p' "$project/README.md" | grep -v '^```'; }

block c | expect_same 'README.md shows the example as it is' "$project/hosts/c/example.c"

block sh > commands.sh || fail 'README.md has no commands for the example'
(cd "$project" && sh -e "$work/commands.sh") > printed.txt 2> errors.txt ||
  fail "README.md's commands didn't work: $(cat errors.txt)"

# The build prints too, so the last command is run again by itself.
(cd "$project" && $(tail -1 "$work/commands.sh")) > printed.txt || fail 'the example failed'
block text | expect_same 'README.md shows what the example prints' printed.txt
