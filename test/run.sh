#!/bin/sh
# Plays the built program, $PROGRAM, in an empty folder.
set -e

# Each of these seeds can be survived, and no two of them end on the same page.
for seed in $(seq 0 38) 18446744073709551615; do
  echo 'deputy 100' | "$PROGRAM" --seed "$seed" > out
  grep -qF 'THE OFFICE HAS ENDURED' out
  sed -n '/THE FIRST COPY/,/true copy/p' out | cksum >> pages
done
test "$(sort -u pages | wc -l)" -eq 40

# A Keeper who only presses Enter loses, and the game ends though there is more input.
yes '' | "$PROGRAM" --seed 1 > out
grep -qF 'THE OFFICE HAS FALLEN' out

# A huge line, bytes that aren't text and a huge number are all taken calmly.
{
  head -c 20000000 /dev/zero | tr '\0' x
  printf '\nrescue \377\376\nnext 9223372036854775807\n'
} | "$PROGRAM" --seed 1 > out
grep -qF 'no such order' out
grep -qF "can't tell which word" out
grep -qF 'THE OFFICE HAS FALLEN' out

# So are huge names for a creed, a path and a look-alike, and a vowed reign is played to its end.
{
  for order in 'vow' 'paths' 'coax staff to'; do
    printf '%s ' "$order"
    head -c 20000000 /dev/zero | tr '\0' x
    echo
  done
  printf 'vow wild\ncoax staff to stag\ndeputy 9223372036854775807\n'
} | "$PROGRAM" --seed 1 > out
grep -qF 'Name a creed' out
grep -qF "can't tell which word" out
grep -qF "No clerk would take 'staff'" out
grep -qF 'You vowed 70 seasons to the Wild' out

# A huge 'wait' is refused, and a Keeper who only waits loses at the same copy as by pressing Enter.
{
  printf 'wait '
  head -c 20000000 /dev/zero | tr '\0' x
  echo
  yes wait
} | "$PROGRAM" --seed 1 > out
grep -qF "Type 'wait' alone" out
sed -n '/THE OFFICE HAS FALLEN/,$p' out > waited
test -s waited
yes '' | "$PROGRAM" --seed 1 | sed -n '/THE OFFICE HAS FALLEN/,$p' | cmp - waited
