// Spells numbers out as a grammar book does, for tests. It shares nothing with the readers.

fn nth(words: Str, index: Int) -> Text { words.words().get(index) else panic("no such word") }

pub fn english(number: Int) -> Text {
  for (size, name) in [
    (1_000_000_000, "billion"),
    (1_000_000, "million"),
    (1000, "thousand"),
    (100, "hundred"),
  ] {
    if number < size { continue }
    head = "{english(number / size)} {name}"
    rest = number % size
    if rest == 0 { return head }
    return if rest < 100 { "{head} and {english(rest)}" } else { "{head} {english(rest)}" }
  }

  if number < 10 {
    return nth("zero one two three four five six seven eight nine", number)
  }

  teens = "ten eleven twelve thirteen fourteen fifteen sixteen seventeen eighteen nineteen"
  if number < 20 { return nth(teens, number - 10) }
  tens = nth("twenty thirty forty fifty sixty seventy eighty ninety", number / 10 - 2)
  if number % 10 == 0 { tens } else { "{tens}-{english(number % 10)}" }
}

pub fn french(number: Int) -> Text {
  for (size, name) in [
    (1_000_000_000, "milliard"),
    (1_000_000, "million"),
    (1000, "mille"),
    (100, "cent"),
  ] {
    if number < size { continue }
    (count, rest) = (number / size, number % size)
    is_plural = count > 1 and (size > 1000 or (size == 100 and rest == 0))
    word = if is_plural { "{name}s" } else { "{name}" }
    head = if count == 1 and size <= 1000 { word } else { "{french(count)} {word}" }
    return if rest == 0 { head } else { "{head} {french(rest)}" }
  }

  if number < 10 {
    return nth("zéro un deux trois quatre cinq six sept huit neuf", number)
  }

  teens = "dix onze douze treize quatorze quinze seize dix-sept dix-huit dix-neuf"
  if number < 20 { return nth(teens, number - 10) }
  if number == 80 { return "quatre-vingts" }
  if number > 80 { return "quatre-vingt-{french(number - 80)}" }
  base = min(number / 10, 6)
  tens = nth("vingt trente quarante cinquante soixante", base - 2)
  match number - base * 10 {
    0 => tens
    1 => "{tens} et un"
    11 => "{tens} et onze"
    rest => "{tens}-{french(rest)}"
  }
}
