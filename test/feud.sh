#!/bin/sh
# Keeps a feud with the built program, $PROGRAM, in an empty folder.
set -e
. "$(dirname "$0")/helpers.sh"
umask 022

# A new diary is an ordinary file, and an old one keeps its permissions and its link.
"$PROGRAM" --diary hall.txt --seed 7 < /dev/null > night
test -n "$(find hall.txt -perm 644)"
chmod 600 hall.txt
ln -s hall.txt link
"$PROGRAM" --diary link < /dev/null > night
test -n "$(find hall.txt -perm 600)"
test -h link

# Of two hard links, only the one that's played gets the night.
cp hall.txt before
ln hall.txt twin
"$PROGRAM" --diary twin < /dev/null > night
grep -qx 'Week 1, Night 3' twin
cmp hall.txt before

# Input that can't be read is reported, but the night is written.
exits_with 1 "$PROGRAM" --diary hall.txt < . > night
test "$("$PROGRAM" --diary hall.txt --recap | tail -n 1)" = 'Next: Week 1, Night 4'

# If the diary can't be written either, the walk finishes and both reasons are given.
exits_with 1 "$PROGRAM" --diary nowhere/hall.txt < . > night
grep -q 'sleeps soundly' night
grep -q 'standard input' err
grep -q nowhere/hall.txt err

# A pipe can't take a night. Its writer has gone, so looking in it again would wait for ever.
mkfifo pipe
cat hall.txt > pipe &
exits_with 1 timeout 20 "$PROGRAM" --diary pipe < /dev/null > night
grep -q "couldn't write tonight down" err

# A night that nobody could hear isn't written.
cp hall.txt before
exits_with 101 "$PROGRAM" --diary hall.txt < /dev/null >&-
cmp hall.txt before

# A century of nights is read, and kept.
for _ in 4 5 6 7; do "$PROGRAM" --diary hall.txt < /dev/null > night; done
awk 'NR == 1 { print; next } { week[++count] = $0 } END {
  for (number = 1; number <= 5218; number++) for (at = 1; at <= count; at++) {
    line = week[at]
    print (line ~ /^Week 1,/ ? "Week " number substr(line, 7) : line)
  }
}' hall.txt > before
cp before long.txt
"$PROGRAM" --diary long.txt --name Abcdef-ghijkl < /dev/null > night
grep -q "^Abcdefghijkl sighs" night
grep -qx 'LULLABY WITH FLOORBOARDS, No. 7, Week 5219, Night 1' night
head -c "$(wc -c < before)" long.txt | cmp - before
test "$("$PROGRAM" --diary long.txt --recap | wc -l)" -eq $((5218 * 7 + 2))
