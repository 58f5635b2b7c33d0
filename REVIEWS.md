# Reviews

## 2027-01-09, at 4547571

I played the built program with about 25 real or borrowed counting systems, 600 generated regular
languages counted to 1,500, and 2,500 random games that were each reopened from their notebook. I
opened notebooks of up to 10,000 words, and made the largest tables. I tried links, devices, other
encodings and line ends, a notebook cut short, edited or removed in a game, two games writing at
once, kills during writes, and piping her into herself. I saw no panic, no taught word said wrongly
and no torn notebook. I didn't try a full disk or a file that I had no right to write.

### Bugs

**1. In a regular language that falls short, one correction can stall the game for minutes.**
This game gives 26 words, and presses Enter for each of the other sheep up to 2,499:

    echo '1=nu,2=to,3=si,4=toka,5=di,6=nu di,9=nu mate di-to,10=di-to,24=nu mate lono,25=lono,
    26=lono nu,29=nu mate lono di,49=nu mate to-lono,50=to-lono,124=nu mate pina,125=pina,
    126=pina li nu,249=nu mate pinato,250=pinato,624=nu mate na,625=na,626=na lo nu,
    1249=nu mate pi,1250=pi,1251=pi ha nu,2499=nu mate topi' | tr -d '\n' | tr , '\n' |
      awk -F= '{ while (++n < $1) print ""; print $2 }' | tmp/main

- She should answer each line in a few seconds. The language only adds, multiplies and falls one
  short (rule 5), and README.md gives about three seconds for the rules of 10,000 English words.
- She took 11 seconds for each of 1,249, 1,250 and 1,251. She hadn't answered 2,499 when I stopped
  her after 8 minutes at full CPU. There's no way out but to kill her, which loses a game that has
  no notebook. A notebook with just those 2,499 word lines hadn't opened after 8 minutes either.

A plainer language of fives and twenties shows it too, at a larger size:

    awk 'function f(n, u) {
      if (n in w) return w[n]
      if (n % 5 == 4) return "ka de " f(n + 1)
      u = n > 8000 ? 8000 : n > 400 ? 400 : n > 20 ? 20 : 5
      return n % u ? f(n - n % u) " e " f(n % u) : f(n / u) " " w[u]
    }
    BEGIN { split("ka mi su lo han", w); w[20] = "gro"; w[400] = "tam"; w[8000] = "vel"
      for (n = 1; n <= 10000; n++) print n " = " f(n) }' > score.txt

- `tmp/main score.txt` took 78 seconds to open. Once she has written in it, it opens at once, but
  the single lesson `12 = dozo` then took 110 seconds.

**2. `/table` wipes out a file of words and notes that was saved as UTF-16.** That's what Notepad's
"Unicode" and a spreadsheet's "Unicode text" write.

    printf '# hill\r\n1 = ka\r\n2 = mi\r\n' | iconv -t UTF-16 > hill.txt
    printf 'yan\n/table 1 1 hill.txt\n' | tmp/main

- She should leave it alone, as she does one in Latin-1. README.md says that a table doesn't replace
  "any text file that has a word line or a `#` note", and rule 12 says that she never writes over a
  word or a note that she hasn't read. NOTES.md excepts a binary file, "not UTF-8, and with a zero
  byte". That takes in UTF-16, but this file is text to its owner.
- She said "I've written 1 name in hill.txt.", and the note and both words were gone.

### For the owner to decide
I tried each of these. They look deliberate, but could hurt.
- **`/undo` after a mistyped `/gate` takes back the last lesson.** After `10 = mi han` and
  `/gate 20`, it says "Very well, 10 is as it was.", and nothing redoes that. /help agrees with her,
  but README.md's table says "your last change", and `/gate` is a change for a notebook.
- **A line of yours that begins with `@` is deleted without a word.** She opens a notebook that has
  `@todo ask gran about 7`, and drops that line at her next write. Any other stray line stops her.
- **A damaged notebook isn't safe from `/table`.** One that ends in half a character and zero bytes
  counts as binary, and is replaced, though its earlier words could have been rescued.
- **A notebook with bare carriage returns for line ends is misread.** `1 = ka`, CR, `2 = mi` opens
  as the one word “ka 2 = mi”. If it begins with a note, she remembers 0 words.
- **Some of her own tables can't be made afresh.** She calls one a notebook if you've added a `#`
  line, or if all its names begin with `=`. The first is NOTES.md's open question.
- **A table's names reach a spreadsheet as they are,** so `=1+1` may be run as a formula, and `"mi`
  may swallow the rows after it. I saw them in the file, and had no spreadsheet to try.
- **Names that differ only by a joiner get no warning,** though `ka` and `k`, U+200D, `a` look alike.
- **A table can take the place of her missing notebook, through a link to it.** She then says that
  someone has changed it, and the game is kept only if you `/save` it.

## 2027-01-09, at 86f5180

The last review mostly counted in order, so I skipped about. I taught English, Japanese, Korean,
Esperanto and Turkish by their units, and then asked for numbers of up to 19 digits. I played 200
generated languages that repeat or mix their units, 300 in which I took any offer to pile up words,
and 1,500 games of scattered lessons and questions. I timed tables of huge numbers in ambiguous
languages, and tried a file-size limit in place of a full disk, and Ctrl-D, Ctrl-C and an arrow key
at a terminal. I saw no panic, endless questioning or torn notebook. I ran as root, so a file that
I have no right to write is still untried. The code hasn't changed, so the two bugs above stand.

### Bugs

**3. After "two hundred" and "two thousand", one more regular word makes her drop a right theory
and count by twos.** Here is Japanese, counted to 101 and then taught by its round numbers:

    { printf '%s\n' 一 二 三 四 五 六 七 八 九 十 十一 '' '' '' '' '' '' '' '' 二十; yes '' | head -79
      printf '%s\n' 百 '' '200 = 二百' '1000 = 千' '2000 = 二千' 345 '10000 = 一万' 345
    } | tmp/main

- She should say “三百四十五” for 345 both times. The language only adds and multiplies, so once she
  has guessed it she needs no more corrections (rule 5). She foresaw both 200 and 2,000, and if
  those two lessons are left out, she names every number below 10,000 rightly.
- At 10,000 she said "I think you count by twos, tens and hundreds", and dropped her rules for
  multiplying hundreds and thousands. 345 became “二百五十四十五”, and 9,500 of the numbers below
  10,000 were wrong. Her grammar lists 4, 6 and 8 as exceptions, and reports a clash that the
  language doesn't have.
- Teaching 300 mends it, but correcting other numbers may not. I went on to check 345, 382, 419 and
  so on up to 10,000, leaving out multiples of ten. She needed 112 corrections in those 235, the
  last at 9,706, and then called 300 “二二七十五”. Korean and Esperanto go the same way.

README.md's own language shows it in ten words:

    printf '%s\n' ka mi su lo han 'han ka' '10 = mi han' '25 = gro' '50 = mi gro' 15 \
      '125 = tam' 15 | tmp/main

- She says “su han” for 15, and should again. But after 125 she counts "by twos and fives", and
  needs a new word for 15.

**4. In plain English, a thousand scattered large numbers stall her for over five minutes.** Unlike
bug 1, nothing falls short here. These are 1 to 130, three units, and 1,000 numbers below a trillion:

    awk 'function f(n, u, r) {
      if (n < 20) return w[n]
      if (n < 100) return t[int(n / 10)] (n % 10 ? "-" w[n % 10] : "")
      u = n >= 1e9 ? 9 : n >= 1e6 ? 6 : n >= 1000 ? 3 : 2; r = n % 10 ^ u
      return f((n - r) / 10 ^ u) " " big[u] (r ? " " f(r) : "")
    }
    function put(n) { printf "%.0f = %s\n", n, f(n) }
    BEGIN { split("one two three four five six seven eight nine ten eleven twelve thirteen" \
        " fourteen fifteen sixteen seventeen eighteen nineteen", w)
      split("ten twenty thirty forty fifty sixty seventy eighty ninety", t)
      split("- hundred thousand - - million - - billion", big)
      for (n = 1; n <= 130; n++) put(n)
      put(1000); put(1e6); put(1e9)
      for (i = 1; i <= 1000; i++) put(i * 7654321987 % 1e12) }' > far.txt

- `tmp/main far.txt` should open in seconds. It has 1,133 words, and README.md gives ten seconds
  for 10,000 English words.
- It took 5 minutes 38 seconds, in silence. Typed in as lessons, the same lines took 38 seconds in
  all, and the one correction `12 = dozen` then took five minutes more.
- A random 1,000 below a trillion took four minutes. With 500 of the numbers above, it took 12
  seconds, and 1,000 below a billion took under one. So few users will meet it.

### For the owner to decide
I tried each of these. They look deliberate, but could hurt.
- **The grammar can say "I've found no flock too large to name" when she can't name a small one.**
  NOTES.md says that this comes from a search. In 11 of the 1,500 games, a table stopped earlier
  than the grammar's "I'll need a new word for", or where it foresaw no gap. Here she has just
  asked for a word for 2,070:

      printf '%s\n' ka mi su kasu '' susu '57 = susususutam' '27 = susususugro' \
        7743410133749860024 vel '' '45 = tam' '/gate 2321' '' \
        '178 = kasususususugrogrotamtamtam' 2070 | tmp/main

- **A column that you've added to a table is lost when it's made afresh.** A gloss after a second
  tab doesn't count as a note, so she replaces the file with no warning. She also replaces the file
  that her own input comes from, or that her output goes to.
- **A note at the end of a word line becomes part of the word.** A notebook with
  `2 = mi  # from gran` opens with no complaint, and she calls 2 “mi # from gran”.
- **A lesson with a wide equals sign names the wrong sheep.** `12 ＝ dozo`, as a Japanese keyboard
  may type it, becomes the name of the number that she asked about. So does `12 dozo`.
