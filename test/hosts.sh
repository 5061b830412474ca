#!/bin/sh
# Releases the library for C, checks its header, and runs the C tests and the trainer's drills. It
# starts in the package's folder.
set -eu

# A plain build would leave a header in dist/c that calls every claim unproved.
stet release tunnel.stet --lib c --no-tests -o dist/c

# The header has to agree with README.md about what's proved.
grep -q 'Claims proved' dist/c/tunnel.h
if grep -A3 'not proved' dist/c/tunnel.h; then exit 1; fi

# Only a push moves a cart, and each call that can change a kiln has to claim its part of that.
awk '
  /^\/\/ - `/ { claims = claims $0 }
  /^static inline .*\(tunnel_Kiln \*self.*;$/ {
    calls++
    wanted = /tunnel_Kiln_push/ ? "is_pushed(" : "`is_unmoved(@carts, old @carts)`"
    if (!index(claims, wanted)) { print "no claim about the order of carts: " $0; failed = 1 }
  }
  !/^\/\// { claims = "" }
  END { exit failed || calls < 9 }
' dist/c/tunnel.h

for program in test_tunnel trainer; do
  cc -O2 -Wall -Wextra -Werror -iquote dist/c hosts/c/$program.c dist/c/libtunnel.a -pthread \
    -o dist/$program
done

dist/test_tunnel

# Steady running spoils nothing.
dist/trainer steady > dist/steady.txt
test "$(grep -c '^cart' dist/steady.txt)" = 60
test "$(grep -c '^cart [0-9]*: sound' dist/steady.txt)" = 60

# A gap lets cold air through to the carts behind it, and spares the ones ahead.
dist/trainer gap 4 > dist/gap.txt
test "$(grep -c ' gap$' dist/gap.txt)" = 4
grep -q '^cart 120: sound' dist/gap.txt
grep -A1 '^cart 121: crack_risk' dist/gap.txt | grep -q 'cooling_shock at position 24 (slow cooling)'
grep -q '^cart 138: sound' dist/gap.txt

# A stoppage overfires the four carts that stand in the fire, each in its own place.
dist/trainer stoppage 180 > dist/stoppage.txt
test "$(grep -c too_much_firing dist/stoppage.txt)" = 4
grep -A1 '^cart 98:' dist/stoppage.txt | grep -q 'too_much_firing at position 22 (firing)'
grep -A1 '^cart 101:' dist/stoppage.txt | grep -q 'too_much_firing at position 19 (firing)'

# Those three drills print what they did before there were margins and alarms.
test "$(cat dist/steady.txt dist/gap.txt dist/stoppage.txt | cksum)" = '285369310 21654'

# Steady running raises no alarm, and each cart leaves with its eight margins.
dist/trainer alarms 0 > dist/quiet.txt
if grep '^alarm' dist/quiet.txt; then exit 1; fi
test "$(grep -c '^    margin' dist/quiet.txt)" = 480
grep -A8 '^cart 79:' dist/quiet.txt | grep -q 'margin quartz_shock  *2.5 degrees at position 28 '

# A watched stoppage is the same stoppage, with an alarm for each limit that's broken.
dist/trainer alarms 180 > dist/alarms.txt
grep -v -e '^alarm' -e '^    margin' dist/alarms.txt | cmp - dist/stoppage.txt
head -1 dist/alarms.txt | grep -q '^alarm at 33:12: too_much_firing warning, cart 98 at position 22 '
test "$(grep -c '^alarm.* broken,' dist/alarms.txt)" = "$(grep -c '^    ' dist/stoppage.txt)"
grep -A10 '^cart 97:' dist/alarms.txt | grep -q 'margin cooling_shock  *-128.1 degrees'

# Prints the ids of the carts in a drill that have one of these verdicts.
carts() { sed -En "s/^cart ([0-9]+): ($2),.*/\1/p" "$1"; }
spoiled='crack_risk|overfired|underfired'

# A drill goes on past cart 138 until it has shown all that its upset spoiled.
dist/trainer gap 8 > dist/long_gap.txt
test "$(carts dist/long_gap.txt crack_risk)" = "$(seq 121 140)"
tail -1 dist/long_gap.txt | grep -q '^cart 141: sound'
dist/trainer stoppage 600 > dist/long_stoppage.txt
test "$(carts dist/long_stoppage.txt $spoiled)" = "$(seq 97 153)"
tail -1 dist/long_stoppage.txt | grep -q '^cart 154: sound'
dist/trainer alarms 600 > dist/long_alarms.txt
grep -v -e '^alarm' -e '^    margin' dist/long_alarms.txt | cmp - dist/long_stoppage.txt

# Whatever the upset, the last cart is sound, and each cart that set off an alarm by breaking a limit is
# reported as spoiled.
for drill in 'gap 6' 'gap 20' 'gap 50' 'alarms 300' 'alarms 420' 'alarms 1440'; do
  dist/trainer $drill > dist/drill.txt
  grep '^cart' dist/drill.txt | tail -1 | grep -q ': sound'
  for id in $(sed -En 's/^alarm.* broken, cart ([0-9]+) .*/\1/p' dist/drill.txt); do
    carts dist/drill.txt $spoiled | grep -qx "$id"
  done
done

# Runs the steady drill in a works that a sed command has changed. It has to report each cart up to the
# given one, and no more, with alarms and without.
changed_works() {
  mkdir -p dist/changed
  cp hosts/c/trainer.c dist/changed
  sed "$1" hosts/c/works.h > dist/changed/works.h
  cc -iquote dist/c dist/changed/trainer.c dist/c/libtunnel.a -pthread -o dist/changed/trainer
  dist/changed/trainer steady > dist/changed.txt
  test "$(carts dist/changed.txt "sound|$spoiled")" = "$(seq 79 "$2")"
  dist/changed/trainer alarms 0 | grep -v -e '^alarm' -e '^    margin' | cmp - dist/changed.txt
}

# The carts whose ids meet a condition go in too hot for their water, and break `steam` at once.
spoiling() { changed_works "s/celsius = HALL_CELSIUS/celsius = $1 ? 201 : HALL_CELSIUS/" "$2"; }

# A sound cart doesn't end a drill while a spoiled one is inside. Cart 180 goes in as 138 comes out.
spoiling 'id == 139' 140
spoiling 'id == 180' 181
spoiling 'id == 181' 138

# A drill gives up at cart 300, and says so unless that's the cart that ends it.
gave_up="the kiln hadn't recovered by cart 300"
changed_works 's/min_firing_minutes = 40/min_firing_minutes = 140/' 300
test "$(tail -1 dist/changed.txt)" = "$gave_up"
spoiling 'id % 30 == 29' 300
test "$(tail -1 dist/changed.txt)" = "$gave_up"
spoiling 'id % 30 == 29 \&\& id < 300' 300
tail -1 dist/changed.txt | grep -q '^cart 300: sound'

status=0
dist/trainer stoppage soon 2> /dev/null || status=$?
test $status = 2

# A drill whose results couldn't be written hasn't succeeded.
status=0
dist/trainer steady >&- 2> /dev/null || status=$?
test $status = 1
status=0
dist/trainer alarms 180 >&- 2> /dev/null || status=$?
test $status = 1
