#!/bin/sh
# Builds the library for C, and runs the C tests and the trainer's drills. It starts in the
# package's folder.
set -eu

stet build --lib c tunnel.stet -o dist/c
for program in test_tunnel trainer; do
  cc -O2 -Wall -Wextra -Werror -iquote dist/c hosts/c/$program.c dist/c/libtunnel.a -pthread \
    -o dist/$program
done

dist/test_tunnel

# Steady running spoils nothing.
dist/trainer steady > dist/steady.txt
test "$(grep -c '^cart' dist/steady.txt)" = 60
test "$(grep -c '^cart [0-9]*: sound' dist/steady.txt)" = 60

# A gap lets cold air through to the carts behind it, and spares the ones ahead.
dist/trainer gap 4 > dist/gap.txt
test "$(grep -c ' gap$' dist/gap.txt)" = 4
grep -q '^cart 120: sound' dist/gap.txt
grep -A1 '^cart 121: crack_risk' dist/gap.txt | grep -q 'cooling_shock at position 24 (slow cooling)'
grep -q '^cart 138: sound' dist/gap.txt

# A stoppage overfires the four carts that stand in the fire, each in its own place.
dist/trainer stoppage 180 > dist/stoppage.txt
test "$(grep -c too_much_firing dist/stoppage.txt)" = 4
grep -A1 '^cart 98:' dist/stoppage.txt | grep -q 'too_much_firing at position 22 (firing)'
grep -A1 '^cart 101:' dist/stoppage.txt | grep -q 'too_much_firing at position 19 (firing)'

status=0
dist/trainer stoppage soon 2> /dev/null || status=$?
test $status = 2
