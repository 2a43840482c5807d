// Reads the English and French words for numbers up to the hundreds, and for scales.
import ./passage { Found, Language, Passage }

pub data Count { number: Size, is_ordinal: Bool = false }

// Numbers the words from `first`, in steps of `step`.
fn series(words: Str, first: Size, step: Size) -> List<(Text, Size)> {
  var numbered = List<(Text, Size)>()
  for word in words.words() { numbered.push((word, first + step * numbered.size)) }
  numbered
}

const english_cardinals: Map<Text, Size> = Map.of_pairs(
  series("zero one two three four five six seven eight nine ten eleven twelve", 0, 1)
    + series("thirteen fourteen fifteen sixteen seventeen eighteen nineteen", 13, 1)
    + series("twenty thirty forty fifty sixty seventy eighty ninety hundred", 20, 10)
)

const french_cardinals: Map<Text, Size> = Map.of_pairs(
  series("zero un deux trois quatre cinq six sept huit neuf dix onze douze", 0, 1)
    + series("treize quatorze quinze seize", 13, 1)
    + series("vingt trente quarante cinquante soixante septante huitante nonante cent", 20, 10)
    + [("une", 1), ("vingts", 20), ("octante", 80), ("cents", 100)]
)

fn english_ordinal(word: Str) -> Size? {
  match word {
    "first" => 1
    "second" => 2
    "third" => 3
    "fifth" => 5
    "eighth" => 8
    "ninth" => 9
    "twelfth" => 12
    else => english_cardinals.get((try word.strip_suffix("th")).replace("tie", "ty"))
  }
}

fn french_ordinal(word: Str) -> Size? {
  match word.trim_suffix("s") {
    "premier" | "premiere" => 1
    "second" | "seconde" => 2
    "cinquieme" => 5
    "neuvieme" => 9
    singular => {
      stem = try singular.strip_suffix("ieme")
      french_cardinals.get(stem) else french_cardinals.get("{stem}e")
    }
  }
}

pub fn ordinal(language: Language, word: Str) -> Size? {
  match language {
    :english => english_ordinal(word)
    :french => french_ordinal(word)
  }
}

pub fn read_word(passage: Passage, at: Int) -> Found<Count>? {
  word = passage.key(at)
  cardinal = match passage.language {
    :english => english_cardinals.get(word)
    :french => french_cardinals.get(word)
  }

  if cardinal is some(number) { return Found { value: Count { number }, end: at + 1 } }
  number = try ordinal(passage.language, word)
  Found { value: Count { number, is_ordinal: true }, end: at + 1 }
}

// Steps over a hyphen that joins two words, even across the end of a line.
pub fn skip_hyphen(passage: Passage, at: Int) -> Int {
  if passage.displayed(at) is "-" | "\u{2010}" | "\u{2011}" and passage.is_glued(at) {
    at + 1
  } else {
    at
  }
}

// The word that may go on from `so_far`. An ordinal ends its number, and French has its own
// ordinals for the end of one: "vingt et unième", but "les vingt premiers".
fn next_word(passage: Passage, so_far: Found<Count>, at: Int) -> Found<Count>? {
  if so_far.value.is_ordinal or ends_no_number(passage, at) { return none }
  read_word(passage, at)
}

fn ends_no_number(passage: Passage, at: Int) -> Bool {
  word = passage.key(at)
  passage.language == :french and (word.starts_with("premier") or word.starts_with("second"))
}

fn sum(first: Found<Count>, last: Found<Count>) -> Found<Count> {
  Found { ..last, value: Count { ..last.value, number: first.value.number + last.value.number } }
}

// One word, or one of the pairs that French uses like one: dix-sept and quatre-vingts.
fn read_term(passage: Passage, at: Int) -> Found<Count>? {
  first = try read_word(passage, at)
  if passage.language == :english { return first }
  second = next_word(passage, first, skip_hyphen(passage, first.end)) else return first
  match (first.value.number, second.value.number) {
    (10, 7..=9) => sum(first, second)
    (4, 20) => Found { ..second, value: Count { ..second.value, number: 80 } }
    else => first
  }
}

// The units that go on from a word for tens, as in "twenty-one" and "soixante et onze".
fn read_units(passage: Passage, tens: Found<Count>) -> Found<Count>? {
  after_tens = skip_hyphen(passage, tens.end)
  has_and = passage.key(after_tens) == "et"
  at = if has_and { skip_hyphen(passage, after_tens + 1) } else { after_tens }
  _ = try next_word(passage, tens, at)
  units = try read_term(passage, at)

  takes_teens = passage.language == :french and tens.value.number is 60 | 80
  if not 1 <= units.value.number <= (if takes_teens { 19 } else { 9 }) { return none }
  if has_and and units.value.number is not 1 | 11 { return none }

  // "Twenty one-day passes" are twenty passes.
  starts_compound = at == tens.end and skip_hyphen(passage, units.end) > units.end
  if passage.language == :english and starts_compound { none } else { units }
}

fn read_below_hundred(passage: Passage, at: Int) -> Found<Count>? {
  first = try read_term(passage, at)
  if first.value.number == 100 { return none }
  if first.value.number < 20 { return first }
  sum(first, read_units(passage, first) else return first)
}

// The word for a hundred, with what multiplies it. "Cinquante cents" is money, not 5,000.
fn read_hundreds(passage: Passage, at: Int) -> Found<Count>? {
  first = try (read_below_hundred(passage, at) else read_word(passage, at))
  if first.value.number == 100 {
    return if passage.key(at) == "cents" { none } else { first }
  }

  hundred = try next_word(passage, first, skip_hyphen(passage, first.end))
  if hundred.value.number != 100 { return none }
  is_multiple = first.value.number is 2..=9
    or (first.value.number is 11..=19 and passage.is_any(hundred.end, "dollars euros"))
  if passage.language == :french and not is_multiple { return none }
  Found { ..hundred, value: Count { ..hundred.value, number: first.value.number * 100 } }
}

// Steps over what joins the parts of a number. In "between one hundred and five hundred", the
// "and" doesn't.
pub fn skip_joiner(passage: Passage, at: Int, may_have_and: Bool) -> Int {
  after_hyphen = skip_hyphen(passage, at)
  if may_have_and { passage.skip(after_hyphen, "and") } else { after_hyphen }
}

pub fn read(passage: Passage, at: Int, may_have_and: Bool = true) -> Found<Count>? {
  hundreds = read_hundreds(passage, at) else return read_below_hundred(passage, at)
  rest_at = skip_joiner(passage, hundreds.end, may_have_and)
  if next_word(passage, hundreds, rest_at) is none or read_hundreds(passage, rest_at) is not none {
    return hundreds
  }

  sum(hundreds, read_below_hundred(passage, rest_at) else return hundreds)
}

// A scale word's power of ten. A French billion is a thousand English ones.
pub table scale_exponent(language: Language, singular: Str) -> Size? {
  :english | "thousand"           => 3
  :french  | "mille" or "millier" => 3
  _        | "million"            => 6
  _        | "milliard"           => 9
  :english | "billion"            => 9
  :french  | "billion"            => 12
  :english | "trillion"           => 12
  :english | "quadrillion"        => 15
  :french  | "billiard"           => 15
  :french  | "trillion"           => 18
  _        | _                    => none
}
