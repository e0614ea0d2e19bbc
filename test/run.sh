#!/bin/sh
# Runs the built program, $PROGRAM, in an empty folder.
set -e
. "$(dirname "$0")/helpers.sh"

# The child repeats the words that the boards creaked.
yes '' | "$PROGRAM" --seed 7 > night
creaks=$(sed -n 's/^[^ ][^:]*: \([A-Z][A-Z]*\)$/\1/p' night | paste -s -d ' ' -)
test -n "$creaks"
grep -qx "    $creaks[.?]" night

# Bytes that aren't text, a very long line and an early end all give the same walk.
{ printf '\377\r\n'; head -c 20000000 /dev/zero; } | "$PROGRAM" --seed 7 | cmp - night

# Input that can't be read is reported, but only once the child is in the crib.
exits_with 1 "$PROGRAM" --seed 7 < . > out
cmp out night

for seed in -9223372036854775808 9223372036854775807; do
  "$PROGRAM" --seed "$seed" < /dev/null | grep -q 'sleeps soundly'
done
