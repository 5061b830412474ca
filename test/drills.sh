#!/bin/sh
# Checks what the trainer's drills print, and how it exits. recovery.sh checks where they end.
. test/common.sh
release_library
compile "$project/hosts/c/trainer.c"

# Steady running

drill steady
expect_equal 'steady running shows 60 carts' "$(grep -c '^cart' steady.txt)" 60
expect_equal 'steady running spoils nothing' "$(carts steady.txt sound)" "$(seq 79 138)"

for upset in gap stoppage; do
  drill $upset 0
  expect_same "a $upset of 0 is steady running" steady.txt < ${upset}_0.txt
done

# Gaps

drill gap 4
expect_equal 'the kiln shows its gaps' "$(grep -c ' gap$' gap_4.txt)" 4
expect_line 'a gap spares the cart ahead of it' '^cart 120: sound' < gap_4.txt
grep -A1 '^cart 121: crack_risk' gap_4.txt |
  expect_line 'a gap chills the cart behind it' 'cooling_shock at position 24 (slow cooling)'
expect_line 'the kiln recovers from a gap' '^cart 138: sound' < gap_4.txt

drill gap 42
sed '/^pos/,$d' gap_42.txt > ahead.txt
sed '1,/^pos/d' gap_42.txt > behind.txt
expect_equal 'the carts that gaps push out are sound' "$(carts ahead.txt sound)" "$(seq 79 120)"
expect_equal '42 gaps empty the kiln' "$(grep -c ' gap$' gap_42.txt)" 42
expect_equal 'an empty kiln cracks the next carts' "$(carts behind.txt crack_risk)" "$(seq 121 157)"
tail -1 gap_42.txt | expect_line 'the kiln recovers from being empty' '^cart 158: sound'

# Stoppages

drill stoppage 180
expect_equal 'a stoppage overfires four carts' "$(grep -c too_much_firing stoppage_180.txt)" 4
grep -A1 '^cart 98:' stoppage_180.txt |
  expect_line 'the first is overfired where it stood' 'too_much_firing at position 22 (firing)'
grep -A1 '^cart 101:' stoppage_180.txt |
  expect_line 'the last is overfired where it stood' 'too_much_firing at position 19 (firing)'

drill stoppage 240
expect_equal 'the carts that a four-hour stoppage cracks' \
  "$(carts stoppage_240.txt crack_risk)" "$(seq 97 118; seq 122 123; seq 125 130)"
expect_equal 'the carts that a four-hour stoppage spares' \
  "$(carts stoppage_240.txt sound)" "$(seq 79 96; seq 119 121; echo 124; seq 131 138)"

# Every line of the three plain drills in README.md

for file in steady.txt gap_4.txt stoppage_180.txt; do
  expect_same "the drill prints test/expected/$file" "$project/test/expected/$file" < $file
done

# Alarms

drill alarms 0
if grep '^alarm' alarms_0.txt; then fail 'steady running raised an alarm'; fi
expect_equal 'each of 60 carts has eight margins' "$(grep -c '^    margin' alarms_0.txt)" 480
grep -A8 '^cart 79:' alarms_0.txt |
  expect_line 'a margin has its room and place' 'margin quartz_shock  *2.5 degrees at position 28 '

drill alarms 180
without_alarms alarms_180.txt | expect_same 'watching changes no stoppage' stoppage_180.txt
head -1 alarms_180.txt | expect_line 'the first alarm is for a cart in the fire' \
  '^alarm at 33:12: too_much_firing warning, cart 98 at position 22 '
expect_equal 'each breach has an alarm' \
  "$(grep -c '^alarm.* broken,' alarms_180.txt)" "$(grep -c '^    ' stoppage_180.txt)"
grep -A10 '^cart 97:' alarms_180.txt |
  expect_line 'a broken limit has a negative margin' 'margin cooling_shock  *-128.1 degrees'

# Prints the seconds from warning to breach, or "none", for each cart that breaks quartz_shock.
awk '/^alarm.* quartz_shock / {
  split($3, time, ":")
  second = 60 * time[1] + time[2]
  cart = $7
  if (/ warning,/) warned[cart] = second
  else print (cart in warned ? second - warned[cart] : "none")
}' alarms_180.txt > notice.txt
expect_equal "README.md's quartz breaches with no warning" "$(grep -c none notice.txt)" 9
expect_equal "README.md's quartz warnings of 3 to 6 seconds" "$(grep -c '^[3-6]$' notice.txt)" 8
expect_equal "README.md's quartz breaches in all" "$(grep -c . notice.txt)" 17

# Failures

for arguments in '' 'gap -1' 'steady 5' 'alarms' 'stoppage 1.5' 'stoppage soon'; do
  status=0
  ./trainer $arguments > out.txt 2> error.txt || status=$?
  expect_equal "the exit code of 'trainer $arguments'" $status 2
  expect_same "'trainer $arguments' prints no results" /dev/null < out.txt
  expect_equal "the message from 'trainer $arguments'" "$(cat error.txt)" \
    'usage: trainer steady | gap POSITIONS | stoppage MINUTES | alarms MINUTES'
done

for arguments in 'steady' 'alarms 180'; do
  status=0
  ./trainer $arguments >&- 2> /dev/null || status=$?
  expect_equal "the exit code of 'trainer $arguments' when it can't write its results" $status 1
done
