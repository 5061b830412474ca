#!/bin/sh
# Checks that a drill goes on until the kiln has recovered, and gives up at cart 300.
. test/common.sh
release_library
compile "$project/hosts/c/trainer.c"

# A drill goes on past cart 138 until it has shown all that its upset spoiled.
drill gap 8
expect_equal 'the carts that 8 gaps crack' "$(carts gap_8.txt crack_risk)" "$(seq 121 140)"
tail -1 gap_8.txt | expect_line "'gap 8' ends with the next cart" '^cart 141: sound'

drill stoppage 600
expect_equal 'the carts that ten hours spoil' "$(carts stoppage_600.txt $spoiled)" "$(seq 97 153)"
tail -1 stoppage_600.txt | expect_line "'stoppage 600' ends with the next cart" '^cart 154: sound'

drill alarms 600
without_alarms alarms_600.txt | expect_same 'watching changes no long stoppage' stoppage_600.txt

# Whatever the upset, the last cart is sound, and each cart that set off an alarm by breaking a limit
# is reported as spoiled.
expect_recovery() {
  drill "$1" "$2"
  grep '^cart' "$1_$2.txt" | tail -1 | expect_line "'$*' ends with a sound cart" ': sound'
  for id in $(sed -En 's/^alarm.* broken, cart ([0-9]+) .*/\1/p' "$1_$2.txt"); do
    carts "$1_$2.txt" $spoiled | expect_line "'$*' reports cart $id as spoiled" "^$id\$"
  done
}

for gaps in 6 20 50; do expect_recovery gap $gaps; done
for minutes in 300 420 1440; do expect_recovery alarms $minutes; done

# expect_last_cart EDIT ID runs the steady drill in a works that a sed command has changed. It has to
# report each cart up to that one, and no more, with alarms and without.
expect_last_cart() {
  cp "$project/hosts/c/trainer.c" .
  sed "$1" "$project/hosts/c/works.h" > works.h
  compile trainer.c
  drill steady
  expect_equal "the carts after $1" "$(carts steady.txt "sound|$spoiled")" "$(seq 79 "$2")"
  drill alarms 0
  without_alarms alarms_0.txt | expect_same "watching changes nothing after $1" steady.txt
}

# Prints an edit by which the carts whose ids meet a condition go in too hot for their water, and
# break `steam` at once.
spoil() { printf 's/celsius = HALL_CELSIUS/celsius = %s ? 201 : HALL_CELSIUS/' "$1"; }

# A sound cart doesn't end a drill while a spoiled one is inside. Cart 180 goes in as 138 comes out.
expect_last_cart "$(spoil 'id == 139')" 140
expect_last_cart "$(spoil 'id == 180')" 181
expect_last_cart "$(spoil 'id == 181')" 138

# A drill gives up at cart 300, and says so unless that's the cart that ends it.
gave_up="the kiln hadn't recovered by cart 300"
expect_last_cart 's/min_firing_minutes = 40/min_firing_minutes = 140/' 300
expect_equal 'a drill gives up if every cart is underfired' "$(tail -1 steady.txt)" "$gave_up"
expect_last_cart "$(spoil 'id % 30 == 29')" 300
expect_equal 'a drill gives up if a spoiled cart is always inside' "$(tail -1 steady.txt)" "$gave_up"
expect_last_cart "$(spoil 'id % 30 == 29 \&\& id < 300')" 300
tail -1 steady.txt | expect_line 'a kiln can recover at cart 300' '^cart 300: sound'
