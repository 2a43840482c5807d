// Reads a number together with what it measures: money, a percentage, a period or nothing.
import ./measures { Measure }
import ./numbers { Number }
import ./numerals
import ./passage { Found, Passage }
import ./rational
import ./values { Value }

pub data Amount {
  number: Number,
  measure: Measure? = none,
  has_suffix: Bool = false,  // Nothing can be left out after "5 $", but it can after "$5".
  is_certain: Bool = true,   // It's false for a word such as "un", which may only be an article.
}

pub fn Amount.value(self) -> Value {
  measure = @measure else return :amount(@number.value, :plain)
  :amount(@number.value.times(measure.size()), measure.unit)
}

// The token as a year, if it could be a notice's.
pub fn year(passage: Passage, at: Int) -> Size? {
  number = try numerals.small(passage, at, 4, 4)
  if 1800 <= number <= 2199 { number } else { none }
}

pub fn is_article(passage: Passage, at: Int) -> Bool {
  passage.is_any(at, passage.pick("a an", "un une"))
}

pub fn is_french_plural(passage: Passage, at: Int) -> Bool {
  word = passage.key(at)
  (word.ends_with("s") or word.ends_with("x"))
    and not passage.is_any(at, "apres aux dans depuis des les mais nous puis sans sous vers vous")
}

// Whether a word that stands alone is certainly meant as a number.
fn is_certain_number(passage: Passage, at: Int) -> Bool {
  match passage.key(at) {
    "un" | "une" | "first" | "premier" | "premiere" | "premiers" | "premieres" => false
    "one" => not passage.is_any(at - 1, "no any each every the this that which")
      and not passage.is_any(at + 1, "of another who may must can should -")
    "second" | "seconde" => not passage.is_any(at - 1, "per par")
    "third" => not passage.is_any(passage.skip(at + 1, "-"), "party parties")
    "half" | "demi" => passage.key(at + 1) != "-" and not passage.is_any(at - 1, "first second")
    // It also means new, as in "un véhicule neuf".
    "neuf" => not passage.is_any(at - 2, "un le du au ce tout son votre '")
      or is_french_plural(passage, at + 1)
    else => true
  }
}

// Whether an article and a unit, which end at `end`, certainly give a period. "For a year" does,
// but "$5 a month", "in a tax year" and "un jour" needn't.
fn is_certain_by_its_words(passage: Passage, at: Int, end: Int) -> Bool {
  match passage.language {
    :english => end == at + 2
      and passage.is_any(at - 1, "within after than least most to for in of is has have about over")
    :french => {
      cues =
        "dans | sous | apres | pendant | moins | plus d ' | moins d ' | delai d ' | est d ' | a"
      is_vague = passage.is_any(at + 1, "annee journee jour exercice")
      not passage.is_any(end, "donne donnee") and (not is_vague or passage.follows(at, cues))
    }
  }
}

fn is_age(passage: Passage, at: Int, end: Int) -> Bool {
  passage.language == :english
    and (passage.follows(at, "age | aged | ages | age of | ages of")
      or (passage.is_any(at - 1, "under over")
        and passage.is_any(at - 2, "children youth adults persons anyone"))
      or passage.after(end, "or older | and older | and over | or younger") is not none)
}

// An English article, or a word such as "twice", that may stand for a number.
fn read_loose_word(passage: Passage, at: Int) -> Found<Number>? {
  if passage.language != :english { return none }
  count = match passage.key(at) {
    "a" | "an" | "once" | "single" => 1
    "twice" | "both" => 2
    else => return none
  }

  Found { value: Number { value: rational.whole(count) }, end: at + 1 }
}

fn read_measure(passage: Passage, at: Int, number: Found<Number>) -> Found<Measure>? {
  if number.value.is_ordinal { return none }
  suffix = try measures.read_suffix(passage, number.end, number.value.scale is not none)

  // These aren't measures: "the 2027 tax year", "en 2027 pour cent foyers" and "a second notice".
  if suffix.value is :years | :percent and year(passage, at) is not none { return none }
  if suffix.value == :seconds and is_article(passage, at) { return none }
  suffix
}

fn read_without_prefix(passage: Passage, at: Int) -> Found<Amount>? {
  strict = numbers.read(passage, at)
  number = try (strict else read_loose_word(passage, at))
  is_one_word = number.end == at + 1
  is_certain = if strict is none {
    passage.key(at) == "twice"
  } else {
    not is_one_word or is_certain_number(passage, at)
  }

  if read_measure(passage, at, number) is some(suffix) {
    may_be_article = is_one_word
      and suffix.value.unit.kind == :period
      and (is_article(passage, at) or strict is none)
    amount = Amount {
      number: number.value,
      measure: suffix.value,
      has_suffix: true,
      is_certain: not may_be_article or is_certain_by_its_words(passage, at, suffix.end),
    }

    return Found { value: amount, end: suffix.end }
  }

  if strict is none and is_article(passage, at) { return none }
  measure: Measure? = if is_age(passage, at, number.end) { :years } else { none }
  Found { value: Amount { number: number.value, measure, is_certain }, end: number.end }
}

fn read_with_prefix(passage: Passage, at: Int) -> Found<Amount>? {
  sign = try measures.read_sign(passage, at)
  number_at = if passage.is_glued(sign.end + 1) { passage.skip(sign.end, "-") } else { sign.end }
  if passage.is_word(number_at) { return none }
  var number =
    try (numbers.read_unit_price(passage, number_at) else numbers.read(passage, number_at))
  if number_at > sign.end { number.value.value = number.value.value.negated() }

  currency = measures.with_country(passage, Found { ..sign, end: number.end })
  Found { value: Amount { number: number.value, measure: currency.value }, end: currency.end }
}

// The 30 of "pendant 2 h 30".
fn bare_minutes(passage: Passage, at: Int) -> Size? {
  minutes = try numerals.small(passage, at, 2, 2)
  is_close = passage.is_glued(at) or passage.is_spaced(at)
  if passage.language == :french and is_close and minutes < 60 { minutes } else { none }
}

// Adds what follows a unit, as in "deux ans et demi" and "five dollars and fifty cents".
fn with_remainder(passage: Passage, take found: Found<Amount>) -> Found<Amount> {
  measure = found.value.measure else return found
  if not found.value.has_suffix { return found }

  (part, end) = if numbers.read_added_fraction(passage, found.end) is some(fraction) {
    (fraction.value, fraction.end)
  } else if measure == :hours and bare_minutes(passage, found.end) is some(minutes) {
    (rational.fraction(minutes, 60), passage.skip(found.end + 1, "min minutes"))
  } else {
    next = read_without_prefix(passage, passage.skip(found.end, "and et")) else return found
    smaller = next.value.measure else return found
    share = next.value.number.value.times(smaller.size())
    is_remainder = smaller.unit == measure.unit
      and smaller.size().is_smaller_than(measure.size())
      and share.is_smaller_than(measure.size())
    if not is_remainder { return found }
    (share.times(rational.fraction(measure.over, measure.times)), next.end)
  }

  number = Number { value: found.value.number.value.plus(part) }
  Found { value: Amount { ..found.value, number, is_certain: true }, end }
}

// A dash is a minus sign if it touches its number, and not the word or figure before it.
fn is_minus(passage: Passage, at: Int) -> Bool {
  passage.key(at) == "-"
    and passage.is_glued(at + 1)
    and (not passage.is_glued(at) or passage.is_any(at - 1, "( | ="))
    and not passage.is_word(at + 1)
}

pub fn read(passage: Passage, at: Int) -> Found<Amount>? {
  start = if is_minus(passage, at) { at + 1 } else { at }
  found = try (read_with_prefix(passage, start) else read_without_prefix(passage, start))
  var whole = with_remainder(passage, found)
  if start > at {
    whole.value.number.value = whole.value.number.value.negated()
  }

  whole
}
