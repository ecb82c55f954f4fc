#!/bin/sh
# Runs the built program, $PROGRAM, on a real disk. It starts in an empty folder.
set -eu

"$PROGRAM" --help | grep -q usage

"$PROGRAM" pit init
"$PROGRAM" pit exit portal > /dev/null
"$PROGRAM" pit area stope > /dev/null

# Twenty officers each add a tunnel between the same two places at once, and then each closes one.
# Exactly one of them reconnects the stope, and exactly one cuts it off.
for i in $(seq 20); do "$PROGRAM" pit tunnel "drive-$i" portal stope > "added-$i" & done
wait
for i in $(seq 20); do "$PROGRAM" pit close "drive-$i" > "closed-$i" & done
wait

test "$(cat added-* | grep -c 'reconnected: stope')" = 1
test "$(cat closed-* | grep -c 'cut off: stope')" = 1
test "$(cat added-* closed-* | grep -o '^#[0-9]*' | sort -u | wc -l)" -eq 40
test "$("$PROGRAM" pit connected portal stope)" = "portal and stope are not connected"

# Twenty officers each correct the same tunnel at once. Only one of them moves it.
"$PROGRAM" pit area store > /dev/null
"$PROGRAM" pit open drive-1 > /dev/null
for i in $(seq 20); do "$PROGRAM" pit move drive-1 portal store > "moved-$i" & done
wait

test "$(cat moved-* | grep -c 'reconnected: store')" = 1
test "$(cat moved-* | grep -c 'already on file')" = 19
"$PROGRAM" pit check > /dev/null
