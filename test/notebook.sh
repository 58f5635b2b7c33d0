#!/bin/sh
# Opens, changes and reopens a notebook of 10,000 words with the built program, $PROGRAM, and makes
# tables from it.
set -eu
. "$(dirname "$0")/helpers.sh"

awk '
  function english(n,    round, rest) {
    if (n < 20) return small[n]
    if (n < 100) return tens[int(n / 10)] (n % 10 ? "-" small[n % 10] : "")
    round = n < 1000 ? english(int(n / 100)) " hundred" : english(int(n / 1000)) " thousand"
    rest = n < 1000 ? n % 100 : n % 1000
    return rest ? round (rest < 100 ? " and " : " ") english(rest) : round
  }

  BEGIN {
    split("one two three four five six seven eight nine ten eleven twelve thirteen fourteen" \
      " fifteen sixteen seventeen eighteen nineteen", small)
    split("ten twenty thirty forty fifty sixty seventy eighty ninety", tens)
    for (n = 1; n <= 10000; n++) print n " = " english(n)
  }
' > english.txt

# She builds the largest table from the first 2,100 words, and leaves their notebook as it is.
tab=$(printf '\t')
sed "s/ = /$tab/" english.txt > expected.tsv
head -n 2100 english.txt > words.txt
cp words.txt e.txt
echo '/table 1 10,000 e.tsv' | timeout 10 "$PROGRAM" e.txt > out
expect_text "I've written 10,000 names in e.tsv."
cmp e.tsv expected.tsv
cmp e.txt words.txt

# The next lesson goes in the notebook, and not in the table.
printf '%s\n' '/table 1 10,000 e.tsv' '' | timeout 10 "$PROGRAM" e.txt > out
expect_text '2101 = two thousand one hundred and one' e.txt
cmp e.tsv expected.tsv

# A table doesn't replace the notebook under another name, and she doesn't wait on a pipe.
cp e.txt words.txt
ln -s e.txt link
ln e.txt twin
mkfifo pipe
for name in link twin "$PWD/e.txt" pipe; do
  echo "/table 1 5 $name" | timeout 10 "$PROGRAM" e.txt > out
  expect_text "I couldn't write $name."
  cmp e.txt words.txt
done

# With none of her own lines, she has to find the rules from the words alone.
printf '%s\n' '' '/gate 54,321' | timeout 10 "$PROGRAM" english.txt > out
expect_text 'Welcome back! I remember 10,000 words.'
expect_text '10001 = ten thousand and one' english.txt

echo '/save dialect.txt' | timeout 10 "$PROGRAM" english.txt > out
expect_text 'Welcome back! I remember 10,001 words.'
expect_text 'Sheep 54,321. I say “fifty-four thousand three hundred and twenty-one”.'
cmp english.txt dialect.txt

# She's killed in the middle of a long run of lessons. Her seal still holds, or she would have gone
# back to the lowest untaught number.
yes '' | timeout -s KILL 1 "$PROGRAM" dialect.txt > out || true
"$PROGRAM" dialect.txt < /dev/null > out
grep -q '^Sheep 5[4-9],[0-9]*\. I say “fifty-' out || { head out; exit 1; }
