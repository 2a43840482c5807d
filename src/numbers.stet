// Reads a whole written number, in digits or words, with its fraction and its scale words.
import ./measures
import ./number_words { skip_hyphen }
import ./numerals
import ./ordinals
import ./passage { Found, Passage }
import ./rational { Rational }

pub data Number {
  value: Rational,
  scale: Rational? = none,  // The million of "1.5 million". It's already counted in `value`.
  is_ordinal: Bool = false,
}

fn plain(take value: Rational, end: Int) -> Found<Number> { Found { value: Number { value }, end } }

pub fn read_scale_word(passage: Passage, at: Int) -> Found<Rational>? {
  word = match passage.language {
    :english => passage.key(at)
    :french => passage.key(at).trim_suffix("s")
  }

  if passage.key(at) == "milles" { return none }  // Those are miles.
  if word is "dozen" | "douzaine" { return Found { value: rational.whole(12), end: at + 1 } }
  exponent = try number_words.scale_exponent(passage.language, word)
  Found { value: rational.power_of_ten(exponent), end: at + 1 }
}

// One scale word, or two as in "mille milliards".
fn read_scale(passage: Passage, at: Int) -> Found<Rational>? {
  first = try read_scale_word(passage, skip_hyphen(passage, at))
  second = read_scale_word(passage, skip_hyphen(passage, first.end)) else return first
  if not first.value.is_smaller_than(second.value) { return first }
  Found { value: first.value.times(second.value), end: second.end }
}

// A lower-case t is a tonne.
fn letter_exponent(passage: Passage, at: Int) -> Size? {
  match passage.key(at) {
    "k" => 3
    "m" => 6
    "b" | "bn" | "g" | "md" | "mds" => 9
    "t" if passage.is_capitalized(at) => 12
    else => none
  }
}

fn plural_exponent(passage: Passage, at: Int) -> Size? {
  if passage.key(at) == "milles" { return none }
  number_words.scale_exponent(passage.language, try passage.key(at).strip_suffix("s"))
}

// Whether a currency's sign comes just before the number at `start`, or before its minus sign.
fn follows_sign(passage: Passage, start: Int) -> Bool {
  end = if passage.key(start - 1) == "-" { start - 1 } else { start }
  any at in end - 2..end { measures.read_sign(passage, at)?.end == end }
}

// The M of "$5M" or "5 M$", and the plural of "$5 millions". Away from a currency's sign, they
// could be metres, or the "millions of people" of "in 2027 millions of people".
fn read_money_scale(passage: Passage, start: Int, at: Int) -> Found<Rational>? {
  exponent = try (letter_exponent(passage, at) else plural_exponent(passage, at))
  if not follows_sign(passage, start) and measures.read_sign(passage, at + 1) is none {
    return none
  }

  // "$5 B.C. fee", "$5 T-shirt" and "$5 T4"
  next = passage.skip(at + 1, ". -")
  is_name = passage.is_glued(at + 1)
    and passage.is_glued(next)
    and if next == at + 1 { passage.digits(next) is not none } else { passage.is_word(next) }
  if is_name and not passage.is_glued(at) { return none }
  Found { value: rational.power_of_ten(exponent), end: at + 1 }
}

// The 5 of "$5/100 kg", where the slash means "per". Before a scale, as in "$1/2 million", it makes
// a fraction. A small g or m is no scale there, but grams or metres.
pub fn read_unit_price(passage: Passage, at: Int) -> Found<Number>? {
  _ = try passage.digits_after(at + 1, "/")
  is_scaled = (read_scale(passage, at + 3) else read_money_scale(passage, at, at + 3)) is not none
  if is_scaled and passage.displayed(at + 3) is not "g" | "m" { return none }
  plain(try rational.from_digits(try passage.digits(at)), at + 1)
}

// A scale that has no number, as in "in thousands of dollars", "(M$)" and "several million".
pub fn read_lone_scale(passage: Passage, at: Int) -> Rational? {
  word = passage.key(at)
  if (word.starts_with("multi") or passage.follows(at, "several | few | many | multi -"))
      and number_words.scale_exponent(passage.language, word.trim_prefix("multi"))
        is some(exponent) {
    return rational.power_of_ten(exponent)
  }

  touches_sign = (passage.key(at - 1) == "$" and passage.is_glued(at))
    or (passage.key(at + 1) == "$" and passage.is_glued(at + 1))
  exponent = if touches_sign { letter_exponent(passage, at) } else { none }
  rational.power_of_ten(try (exponent else plural_exponent(passage, at)))
}

// "Thousandth" or "millionième".
fn read_ordinal_scale(passage: Passage, at: Int) -> Found<Rational>? {
  stem = try passage.key(at).trim_suffix("s").strip_suffix(passage.pick("th", "ieme"))
  word = if stem == "mill" { "mille" } else { stem }
  exponent = try number_words.scale_exponent(passage.language, word)
  Found { value: rational.power_of_ten(exponent), end: at + 1 }
}

// The number of parts that a word such as "thirds" or "quart" could cut a whole into.
fn parts(passage: Passage, at: Int) -> Size? {
  if passage.is_any(at, passage.pick("half", "demi demie moitie")) { return 2 }
  if passage.is_any(at, passage.pick("", "tiers")) { return 3 }
  if passage.after(at, "quart de travail | quarts de travail") is not none { return none }

  singular = passage.key(at).trim_suffix("s")
  if singular == passage.pick("quarter", "quart") { return 4 }
  count = try number_words.ordinal(passage.language, singular)
  if count >= 3 { count } else { none }
}

fn denominator(passage: Passage, at: Int, numerator: Size) -> Size? {
  count = try parts(passage, at)
  word = passage.key(at)
  if count == 2 or word == "tiers" { return count }

  // With no other sign, "un cinquième rapport" is a fifth report, and "for three quarters" a
  // period.
  is_period = word == "quarters"
    and (numerator != 3 or passage.is_any(at - 2, "for in over within after first last next past"))
  has_sign = passage.key(at - 1) == "-" or passage.is_any(at + 1, "of de du des d")
  is_part = if word.ends_with("s") {
    has_sign or (1 < numerator < count and not is_period)
  } else {
    has_sign and numerator == 1
  }

  if is_part { count } else { none }
}

// The "and a half" or "et trois quarts" that adds to a number.
pub fn read_added_fraction(passage: Passage, at: Int) -> Found<Rational>? {
  for (phrases, below) in [
    ("and a half | - and - a - half | and one - half | et demi | et demie", 2),
    ("et quart", 4),
  ] {
    end = passage.after(at, phrases) else continue
    return Found { value: rational.fraction(1, below), end }
  }

  if passage.key(at) != passage.pick("and", "et") { return none }
  (above, part_at) = if passage.key(at + 1) == passage.pick("a", "un") {
    (1, at + 2)
  } else {
    count = try number_words.read(passage, at + 1)
    if count.value.is_ordinal { return none }
    (count.value.number, skip_hyphen(passage, count.end))
  }

  below = try parts(passage, part_at)
  end = part_at + 1

  // "And a third party", "and a quarter's rent" and "and two thirds of them" start something new.
  if passage.key(end) == "'" { return none }
  is_last = not passage.is_word(end)
    or read_scale_word(passage, end) is not none
    or measures.read_suffix(passage, end, has_scale: false) is not none
    or ((above > 1 or below == 4) and not passage.is_any(end, "of de du des d"))
  is_plural = passage.key(part_at).ends_with("s")
  if is_last and above < below and (above == 1 or is_plural) {
    Found { value: rational.fraction(above, below), end }
  } else {
    none
  }
}

// A fraction in words. It takes the words that link it to a unit, as in "half an hour".
fn read_fraction(passage: Passage, at: Int) -> Found<Number>? {
  (numerator, part_at) = if number_words.read(passage, at) is some(count) {
    if count.value.is_ordinal { return none }
    (count.value.number, skip_hyphen(passage, count.end))
  } else if passage.is_any(at, passage.pick("a", ""))
      or passage.after(at, "le quart | le tiers") is not none {
    (1, at + 1)
  } else if passage.is_any(at, passage.pick("half", "demi moitie")) {
    (1, at)
  } else {
    return none
  }

  // "Un tiers" is more often a third party.
  is_party = passage.key(part_at) == "tiers"
    and numerator == 1
    and not passage.is_any(part_at + 1, "de du des d")
  if is_party { return none }

  value = rational.fraction(numerator, try denominator(passage, part_at, numerator))
  links = passage.pick("of a | of an | a | an", "d ' un | d ' une | d ' | de")
  plain(value, passage.after(part_at + 1, links) else (part_at + 1))
}

// The decimals of "two point five" or "deux virgule vingt-cinq".
fn read_spoken_decimals(passage: Passage, at: Int) -> Found<Rational>? {
  if passage.key(at) != passage.pick("point", "virgule") { return none }
  var digits = "", end = at + 1
  while number_words.read(passage, end) is some(count) and not count.value.is_ordinal {
    digits.add("{count.value.number}")
    end = count.end
  }

  Found { value: try rational.from_digits(digits, digits.size), end }
}

fn read_words(passage: Passage, at: Int, may_have_and: Bool) -> Found<Number>? {
  if read_fraction(passage, at) is some(fraction) { return fraction }
  if read_scale_word(passage, at) is not none and not passage.key(at).ends_with("s") {
    return plain(rational.whole(1), at)  // The one of "mille" isn't written.
  }

  count = try number_words.read(passage, at, may_have_and)
  value = rational.whole(count.value.number)
  if count.value.is_ordinal { return ordinal(value, count.end) }
  decimals = read_spoken_decimals(passage, count.end) else return plain(value, count.end)
  plain(value.plus(decimals.value), decimals.end)
}

// The end of the "rd" of 3rd, or the "er" of 1er. It's `at` if there's none.
pub fn skip_ordinal_suffix(passage: Passage, at: Int) -> Int {
  suffixes = passage.pick(ordinals.english_endings, ordinals.french_endings)
  if passage.is_glued(at) { passage.skip(at, suffixes) } else { at }
}

// Adds the smaller parts that follow a scale word, as in "two million five hundred thousand".
fn add_smaller_parts(passage: Passage, head: Found<Number>, may_have_and: Bool) -> Found<Number> {
  var total = copy head
  while total.value.scale is some(limit)
      and read_words(
        passage,
        number_words.skip_joiner(passage, total.end, may_have_and),
        may_have_and,
      ) is some(part)
      and not part.value.is_ordinal {
    (so_far, count) = (total.value.value, part.value.value)
    scale = read_scale(passage, part.end)
      else return if count.is_smaller_than(limit) {
        plain(so_far.plus(count), part.end)
      } else {
        total
      }

    value = if count.times(scale.value).is_smaller_than(limit) {
      so_far.plus(count.times(scale.value))
    } else if limit.is_smaller_than(scale.value) and passage.key(total.end) != "and" {
      so_far.plus(count).times(scale.value)  // As in "mille cinq cents millions".
    } else {
      break
    }

    total = Found { value: Number { value, scale: scale.value }, end: scale.end }
  }

  total
}

fn with_fraction(
  passage: Passage,
  take number: Found<Rational>,
  unit: Rational,
) -> Found<Rational> {
  fraction = read_added_fraction(passage, number.end) else return number
  Found { value: number.value.plus(unit.times(fraction.value)), end: fraction.end }
}

fn with_scale(passage: Passage, start: Int, head: Found<Rational>) -> Found<Number> {
  count = with_fraction(passage, head, rational.whole(1))
  scale = (read_scale(passage, count.end) else read_money_scale(passage, start, count.end))
    else return plain(count.value, count.end)
  scaled = Found { value: count.value.times(scale.value), end: scale.end }
  total = with_fraction(passage, scaled, scale.value)
  Found { value: Number { value: total.value, scale: scale.value }, end: total.end }
}

// The thousands that go on from a scale word, as in "1 million 500 000" and "1 million 500 mille".
fn add_thousands(passage: Passage, take head: Found<Number>) -> Found<Number> {
  limit = head.value.scale else return head
  if not passage.is_spaced(head.end) { return head }
  numeral = numerals.read(passage, head.end) else return head
  part = with_scale(passage, head.end, numeral)
  is_grouped = passage.digits(head.end + 1) is not none and numeral.end > head.end + 1
  is_thousands = part.value.scale is not none or (passage.language == :french and is_grouped)
  if not is_thousands or not part.value.value.is_smaller_than(limit) { return head }
  Found { ..part, value: Number { ..part.value, value: head.value.value.plus(part.value.value) } }
}

fn ordinal(take value: Rational, end: Int) -> Found<Number> {
  Found { value: Number { value, is_ordinal: true }, end }
}

fn read_digits(passage: Passage, at: Int) -> Found<Number>? {
  numeral = try numerals.read(passage, at)
  end = skip_ordinal_suffix(passage, numeral.end)
  if end > numeral.end { return ordinal(numeral.value, end) }
  add_thousands(passage, with_scale(passage, at, numeral))
}

fn read_spelled(passage: Passage, at: Int) -> Found<Number>? {
  if read_ordinal_scale(passage, at) is some(scale) { return ordinal(scale.value, scale.end) }
  may_have_and = passage.key(at - 1) != "between"
  head = try read_words(passage, at, may_have_and)
  if head.value.is_ordinal { return head }
  if read_ordinal_scale(passage, skip_hyphen(passage, head.end)) is some(scale) {
    return ordinal(head.value.value.times(scale.value), scale.end)
  }

  scaled = with_scale(passage, at, Found { value: head.value.value, end: head.end })
  add_smaller_parts(passage, scaled, may_have_and)
}

pub fn read(passage: Passage, at: Int) -> Found<Number>? {
  number = try (read_digits(passage, at) else read_spelled(passage, at))

  // "Thirty (30)" gives one number. If the two differ, each is read by itself.
  if passage.key(number.end) == "("
      and (read_digits(passage, number.end + 1) else read_spelled(passage, number.end + 1))
        is some(again)
      and again.value.value == number.value.value
      and passage.key(again.end) == ")" {
    return Found { ..number, end: again.end + 1 }
  }

  number
}
