#!/bin/sh
# Gives the built program, $PROGRAM, the large regular languages that once stalled her. She has ten
# seconds for each.
set -eu
. "$(dirname "$0")/helpers.sh"

# Plays standard input, with the notebook if one is named.
play() {
  timeout 10 "$PROGRAM" "$@" > out || { echo "she stalled or failed: $*"; exit 1; }
}

# A game of 26 typed words, which falls one short of the whole number.
echo '1=nu,2=to,3=si,4=toka,5=di,6=nu di,9=nu mate di-to,10=di-to,24=nu mate lono,25=lono,
26=lono nu,29=nu mate lono di,49=nu mate to-lono,50=to-lono,124=nu mate pina,125=pina,
126=pina li nu,249=nu mate pinato,250=pinato,624=nu mate na,625=na,626=na lo nu,
1249=nu mate pi,1250=pi,1251=pi ha nu,2499=nu mate topi' | tr -d '\n' | tr , '\n' |
  awk -F= '{ while (++n < $1) print ""; print $2 }' > typed
{ cat typed; printf '%s\n' 2498 '/save short.txt'; } | play
expect_text '2,498 sheep: “pi ha na lo pinatoka li toka-lono si di-toka”'

grep -v '^@' short.txt > words.txt
play words.txt < /dev/null
expect_text 'I remember 2,499 words.'

# Ten thousand words in fives and twenties, which fall short in the same way.
awk '
  function name(n,    unit) {
    if (n in word) return word[n]
    if (n % 5 == 4) return "ka de " name(n + 1)
    unit = n > 8000 ? 8000 : n > 400 ? 400 : n > 20 ? 20 : 5
    return n % unit ? name(n - n % unit) " e " name(n % unit) : name(n / unit) " " word[unit]
  }

  BEGIN {
    split("ka mi su lo han", word)
    word[20] = "gro"; word[400] = "tam"; word[8000] = "vel"
    for (n = 1; n <= 10000; n++) print n " = " name(n)
  }
' > score.txt

# The first game writes her rules down, so that the second spends its time on the lesson.
for change in '/gate 1' '12 = dozo'; do
  printf '%s\n' "$change" 10001 10004 | play score.txt
  expect_text '10,001 sheep: “vel e han tam e ka”'
  expect_text '10,004 sheep: “ka de vel e han tam e han”'
done

# English, with a thousand numbers scattered below a trillion.
awk '
  function english(n,    power, rest) {
    if (n < 20) return small[n]
    if (n < 100) return tens[int(n / 10)] (n % 10 ? "-" small[n % 10] : "")
    power = n >= 1e9 ? 9 : n >= 1e6 ? 6 : n >= 1000 ? 3 : 2
    rest = n % 10 ^ power
    return english((n - rest) / 10 ^ power) " " large[power] (rest ? " " english(rest) : "")
  }

  function put(n) { printf "%.0f = %s\n", n, english(n) }

  BEGIN {
    split("one two three four five six seven eight nine ten eleven twelve thirteen fourteen" \
      " fifteen sixteen seventeen eighteen nineteen", small)
    split("ten twenty thirty forty fifty sixty seventy eighty ninety", tens)
    split("- hundred thousand - - million - - billion", large)
    for (n = 1; n <= 130; n++) put(n)
    put(1000); put(1e6); put(1e9)
    for (i = 1; i <= 1000; i++) put(i * 7654321987 % 1e12)
  }
' > far.txt

# With the multiplier after "billion", no hunch names the billions, and she needs hundreds of rules.
sed -e 's/= one billion$/= billion/' -e 's/= \(..*\) billion/= billion \1/' far.txt > backward.txt
play backward.txt < /dev/null
expect_text 'I remember 1,133 words.'

nines='nine hundred ninety-nine'
for change in '/gate 1' '12 = dozen'; do
  printf '%s\n' "$change" 999,999,999,999 | play far.txt
  expect_text "999,999,999,999 sheep: “$nines billion $nines million $nines thousand $nines”"
done
