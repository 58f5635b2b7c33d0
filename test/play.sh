#!/bin/sh
# Plays whole games with the built program, $PROGRAM.
set -eu
. "$(dirname "$0")/helpers.sh"

count_to_ten() { printf '%s\n' ka mi su lo han 'han ka' '' '' '' 'mi han'; }

# A language of fives, from its first word to its rhyme.
{ count_to_ten; printf '%s\n' 1001 '' '/read lo han han mi'; } | "$PROGRAM" > out
expect_text 'I think you count by fives.'
expect_text '1,001 sheep: “han su han han han ka”'
expect_text '“lo han han mi” is 102 sheep.'
expect_text "I've found no flock too large to name."
expect_text 'A COUNTING RHYME'

# The largest flock has a long name in a language of twos, and it reads back.
twos() { printf '%s\n' a b 'b a' 'b-b' '8 = b-b-b' '6 = b a-b'; }
{ twos; echo 9223372036854775807; } | "$PROGRAM" > out
name=$(sed -n 's/^9,223,372,036,854,775,807 sheep: “\(.*\)”$/\1/p' out)
{ twos; echo "/read $name"; } | "$PROGRAM" > out
expect_text 'is 9,223,372,036,854,775,807 sheep.'

# A long evening: two thousand guesses are accepted, and then one is corrected.
{ count_to_ten; awk 'BEGIN { for (i = 0; i < 2000; i++) print "" }'; echo zork; } | "$PROGRAM" > out
expect_text "So 2,011 is “zork”, which isn't what my rules give."

# A word of 100,000 letters.
long=$(awk 'BEGIN { for (i = 0; i < 50000; i++) printf "ba" }')
printf '%s\n' ka "$long" "$long ka" | "$PROGRAM" > out
expect_text 'I think you count by twos.'

# Pasted with an invisible character after every syllable, it's the same word.
pasted=$(printf '%s' "$long" | sed "s/ba/ba$(printf '\342\200\213')/g")
printf '%s\n' "$long" "$pasted" | "$PROGRAM" > out
expect_text 'is ambiguous: it could be 1 or 2.'

# Two thousand lessons are given on the way to the largest flock, and all are taken back.
{
  count_to_ten
  echo 9223372036854775807
  awk 'BEGIN { for (i = 0; i < 2000; i++) print "6 = han ka" }'
  echo gro
  awk 'BEGIN { for (i = 0; i <= 2000; i++) print "/undo" }'
  echo
} | "$PROGRAM" > out
expect_text '9,223,372,036,854,775,807 sheep: “'
