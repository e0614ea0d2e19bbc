#!/bin/sh
# Tries the built program, $PROGRAM, on both sides of a diary's limit, in an empty folder.
set -e
. "$(dirname "$0")/helpers.sh"
limit=200000000

# The first argument is the file that the error has to name.
is_refused() {
  file=$1
  shift
  exits_with 1 "$PROGRAM" --diary "$file" "$@" > out
  test ! -s out
  grep -q "$file.*200,000,000 bytes" err
}

"$PROGRAM" --diary small.txt --seed 7 < /dev/null > out
cp small.txt next.txt
"$PROGRAM" --diary next.txt < /dev/null > out
night_size=$(($(wc -c < next.txt) - $(wc -c < small.txt)))

# Prints small.txt at this size. Spaces in front of a sung line don't change the next night.
padded_to() {
  head -n 3 small.txt
  head -c $(($1 - $(wc -c < small.txt))) /dev/zero | tr '\0' ' '
  tail -n +4 small.txt
}

# A byte too many is refused, in a file or a pipe.
padded_to $((limit + 1)) > hall.txt
is_refused hall.txt < /dev/null
is_refused hall.txt --recap
cat hall.txt | is_refused /dev/stdin --recap

# So is a file with no end.
is_refused /dev/zero < /dev/null
is_refused /dev/zero --recap

# A night that would go a byte over is played, but not written.
padded_to $((limit - night_size + 1)) > hall.txt
exits_with 1 "$PROGRAM" --diary hall.txt < /dev/null > out
grep -q 'sleeps soundly' out
grep -q "couldn't write tonight down.*hall.txt.*200,000,000 bytes" err
padded_to $((limit - night_size + 1)) | cmp - hall.txt

# One that just fits is written, and the full diary still opens, in a file or a pipe.
padded_to $((limit - night_size)) > hall.txt
"$PROGRAM" --diary hall.txt < /dev/null > out
test "$(wc -c < hall.txt)" -eq "$limit"
"$PROGRAM" --diary next.txt --recap > recap
"$PROGRAM" --diary hall.txt --recap | cmp - recap
cat hall.txt | "$PROGRAM" --diary /dev/stdin --recap | cmp - recap
