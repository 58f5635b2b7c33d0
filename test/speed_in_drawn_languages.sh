#!/bin/sh
# Draws large regular languages, and has the built program, $PROGRAM, find their rules from the
# words alone. She has ten seconds for each, and must then name numbers that she wasn't taught.
set -eu

# Writes a notebook to words.txt, and some other numbers with their names to unseen.txt. A counted
# language goes up to 10,000, and words each unit in its own way. A scattered one has 1 to 130, its
# units and 1,000 numbers below a trillion. Its units are all used alike, and the largest rhymes
# with the one below, as "billion" does.
draw() {
  awk -v seed="$1" -v spread="$2" -v shortfall="$3" '
    function below(n) { seed = seed * 16807 % 2147483647; return seed % n }
    function pick(choices,    list) { return list[below(split(choices, list, ",")) + 1] }

    function coin(    text) {
      do {
        text = pick("k,m,s,l,p,t,n,r") pick("a,e,i,o,u") pick("k,m,s,l,p,t,n,r") pick("a,e,i,o,u")
      } while (text in coined)
      coined[text] = 1
      return text
    }

    function name(n,    at, rest) {
      if (n % base == base - 1 && (shortfall == "whole" || shortfall == "part" && n < unit[2]))
        return digit[1] " de " name(n + 1)
      if (n < base) return digit[n]
      for (at = top; unit[at] > n; at--) {}
      if (n == unit[at]) return word[at]
      rest = n % unit[at]
      return rest ? name(n - rest) plus[at] name(rest) : name(n / unit[at]) times[at] word[at]
    }

    function put(n, file) {
      line = sprintf("%.0f = %s", n, name(n))
      if (!(line in written)) print line > file
      written[line] = 1
    }

    BEGIN {
      for (i = 0; i < 5; i++) below(2)
      is_counted = spread == "counted"
      base = pick("5,6,8,10,12") + 0
      for (n = 1; n < base; n++) digit[n] = coin()

      for (size = base; size < (is_counted ? 4000 : 1e10); size *= ratio) {
        ratio = !is_counted ? (size < 300 ? size : 300) : size == base ? 4 : pick("4,5,20")
        unit[++top] = size
        word[top] = coin()
        is_new = is_counted || top == 1
        plus[top] = is_new ? pick(" , e , na ") : plus[1]
        times[top] = is_new ? pick("-,") : times[1]
      }

      if (is_counted) {
        for (n = 1; n <= 10000; n++) put(n, "words.txt")
        for (n = 10001; n <= 10020; n++) put(n, "unseen.txt")
        exit
      }

      word[top] = "b" substr(word[top - 1], 2)
      most = unit[top] * 300 < 1e12 ? unit[top] * 300 : 1e12
      for (n = 1; n <= 130; n++) put(n, "words.txt")
      for (at = 1; at <= top; at++) put(unit[at], "words.txt")
      for (i = 1; i <= 1020; i++) {
        put((below(1e6) * 1e6 + below(1e6)) % most + 1, i <= 1000 ? "words.txt" : "unseen.txt")
      }
    }
  '
}

seed=0
for spread in counted scattered; do
  for shortfall in whole whole whole part part none; do
    seed=$((seed + 1))
    draw $seed $spread $shortfall
    label="language $seed ($spread, shortfall: $shortfall)"
    cut -d ' ' -f 1 unseen.txt | timeout 10 "$PROGRAM" words.txt > out ||
      { echo "she stalled or failed in $label"; exit 1; }

    sed -n 's/^\([0-9,]*\) sheep: “\(.*\)”$/\1 = \2/p' out | tr -d , > said.txt
    cmp -s said.txt unseen.txt || { echo "she misnamed a number in $label"; exit 1; }
  done
done
