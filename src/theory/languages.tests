// Counting systems, written out independently of the program's rules.

const english_small: List<Text> = split_words(
  "one two three four five six seven eight nine ten eleven twelve thirteen fourteen fifteen"
    + " sixteen seventeen eighteen nineteen"
)

const english_tens: List<Text> =
  split_words("ten twenty thirty forty fifty sixty seventy eighty ninety")

fn split_words(text: Str) -> List<Text> { text.words().map(word => "{word}") }

fn nth(words: Str, position: Int) -> Text { split_words(words)[position - 1] }

pub fn english(n: Int) -> Text {
  if n < 20 { return english_small[n - 1] }
  if n < 100 {
    tens = english_tens[n / 10 - 1]
    return if n % 10 == 0 { tens } else { "{tens}-{english(n % 10)}" }
  }

  (unit, word) = if n < 1000 { (100, "hundred") } else { (1000, "thousand") }
  round = "{english(n / unit)} {word}"
  rest = n % unit
  if rest == 0 { return round }
  if rest < 100 { "{round} and {english(rest)}" } else { "{round} {english(rest)}" }
}

pub fn japanese(n: Int) -> Text {
  for (unit, word) in [(1000, "千"), (100, "百"), (10, "十")] {
    if n < unit { continue }
    multiplier = if n / unit == 1 { "" } else { japanese(n / unit) }
    rest = if n % unit == 0 { "" } else { japanese(n % unit) }
    return "{multiplier}{word}{rest}"
  }

  nth("一 二 三 四 五 六 七 八 九", n)
}

pub fn roman(n: Int) -> Text {
  for (value, letters) in [
    (1000, "M"),
    (900, "CM"),
    (500, "D"),
    (400, "CD"),
    (100, "C"),
    (90, "XC"),
    (50, "L"),
    (40, "XL"),
    (10, "X"),
    (9, "IX"),
    (5, "V"),
    (4, "IV"),
    (1, "I"),
  ] {
    if n >= value { return letters + roman(n - value) }
  }

  ""
}

// Up to 99.
pub fn german(n: Int) -> Text {
  if n <= 12 {
    return nth("eins zwei drei vier fünf sechs sieben acht neun zehn elf zwölf", n)
  }

  if n < 20 {
    return nth("drei vier fünf sech sieb acht neun", n - 12) + "zehn"
  }

  tens = nth("zwanzig dreißig vierzig fünfzig sechzig siebzig achtzig neunzig", n / 10 - 1)
  if n % 10 == 0 {
    tens
  } else if n % 10 == 1 {
    "einund{tens}"
  } else {
    "{german(n % 10)}und{tens}"
  }
}

// Up to 99.
pub fn french(n: Int) -> Text {
  if n <= 16 {
    return nth(
      "un deux trois quatre cinq six sept huit neuf dix onze douze treize quatorze quinze seize",
      n,
    )
  }

  if n == 80 { return "quatre-vingts" }
  if n > 80 { return "quatre-vingt-{french(n - 80)}" }
  round = min(n / 10, 6) * 10
  tens = nth("dix vingt trente quarante cinquante soixante", round / 10)
  if n == round {
    tens
  } else if n % 10 == 1 {
    "{tens} et {french(n - round)}"
  } else {
    "{tens}-{french(n - round)}"
  }
}

// Up to 97.
pub fn latin(n: Int) -> Text {
  if n <= 10 {
    return nth("unus duo tres quattuor quinque sex septem octo novem decem", n)
  }

  if n <= 17 {
    return nth("un duo tre quattuor quin se septen", n - 10) + "decim"
  }

  if n % 10 == 8 { return "duode{latin(n + 2)}" }
  if n % 10 == 9 { return "unde{latin(n + 1)}" }
  tens = nth(
    "viginti triginta quadraginta quinquaginta sexaginta septuaginta octoginta nonaginta",
    n / 10 - 1,
  )
  if n % 10 == 0 { tens } else { "{tens} {latin(n % 10)}" }
}

// A shepherds' score from the north of England, up to 20.
pub fn yan_tan(n: Int) -> Text {
  if n <= 10 {
    return nth("yan tan tethera pethera pimp sethera lethera hovera covera dik", n)
  }

  if n == 15 { return "bumfit" }
  if n == 20 { return "figgot" }
  "{yan_tan(n % 5)}-a-{yan_tan(n - n % 5)}"
}

// This one is invented. It counts by fives and 25s, and says 29 as one short of 30, and not as 25
// and 4.
pub fn one_short(n: Int) -> Text {
  if n % 5 == 4 { return "ka to {one_short(n + 1)}" }
  if n <= 3 { return ["ka", "mi", "su"][n - 1] }

  (unit, word) = if n < 25 { (5, "han") } else { (25, "gro") }
  if n % unit > 0 { return "{one_short(n - n % unit)} na {one_short(n % unit)}" }
  if n == unit { word } else { "{one_short(n / unit)} {word}" }
}
