// Recognizes a line's label, which is a number that may be a section's, and an annex's title.
import unicode
import ./measures
import ./mentions
import ./number_words { skip_hyphen }
import ./numerals
import ./numeric_dates
import ./passage { Found, Passage }
import ./section_names { Numeral }

pub type Style =
  | marked      // "## 3 Fees", "## III. Fees" or "Section 3"
  | punctuated  // "3. Fees", "3) Fees" or "3.1 Fees"
  | bare        // "3 Fees"

pub data Label {
  numeral: Numeral,
  number: List<Size>,  // It's empty for a Roman numeral or a letter.
  style: Style,
  end: Int,             // The first token after it.
  rest: Text,           // The rest of the line, as it's written.
  may_be_amount: Bool,  // As "1.1 Business days" may.
} where style == :marked or not number.is_empty()

// What follows a number that has no full stop or dash.
type Sequel = title | title_or_unit | sentence

// A title follows a section's number. Anything else goes on with a sentence, as in "1.5 million",
// "3 March" and "Section 3 of the Act".
fn sequel(passage: Passage, start: Int, end: Int) -> Sequel {
  if end == passage.tokens.size { return :title }
  if passage.is_glued(end) { return :sentence }
  if passage.is_word(end) and not passage.is_capitalized(end) { return :sentence }
  if passage.is_any(end, "% , ; + = / |") { return :sentence }
  if passage.key(end) == "(" and passage.digits(end + 1) is not none { return :title }

  if not mentions.find_all(passage).any(mention => mention.start == start and mention.end > end) {
    return :title
  }

  is_unit = passage.is_word(end)
    and measures.read_sign(passage, end) is none
    and measures.read_suffix(passage, end, has_scale: false) is not none
  if not is_unit { return :sentence }
  if passage.is_word(start - 1) { :title } else { :title_or_unit }
}

// The rest of the line after the token at `last`.
fn rest_after(passage: Passage, last: Int) -> Text {
  passage.display.written_tail(unicode.trim(passage.display.text[passage.tokens[last].end..]))
}

// The ways to write each digit, from the thousands down. None is the start of a later one.
const roman_digits = [
  "MMM MM M",
  "CM DCCC DCC DC D CD CCC CC C",
  "XC LXXX LXX LX L XL XXX XX X",
  "IX VIII VII VI V IV III II I",
]

pub fn is_roman(word: Str) -> Bool {
  var rest = word
  for forms in roman_digits {
    if forms.words().first_where(form => rest.starts_with(form)) is some(digit) {
      rest = rest[digit.size..]
    }
  }

  rest.is_empty()
}

// The "II.", "A." or "A.1" that a Markdown heading's text starts with.
fn read_lettered(passage: Passage, at: Int) -> Label? {
  if not passage.is_capitalized(at) or passage.key(at + 1) != "." or not passage.is_glued(at + 1) {
    return none
  }

  var numeral: Text = passage.displayed(at)
  if numeral.char_count() > 1 and not is_roman(numeral) { return none }

  // "U.S." and "C.-B." are abbreviations, but "I.A." is a part of section I.
  next = skip_hyphen(passage, at + 2)
  is_abbreviation =
    passage.is_word(next) and passage.is_glued(next) and passage.key(next + 1) == "."
  if is_abbreviation and numeral is not "I" | "V" | "X" and numeral.char_count() == 1 {
    return none
  }

  var end = at + 1
  while passage.digits_after(end, ".") is some(part) {
    numeral.add(".{part}")
    end += 2
  }

  end = passage.skip(end, ".")
  rest = rest_after(passage, end - 1)
  Label { numeral, number: [], style: :marked, end, rest, may_be_amount: false }
}

// The 3 of "3.1", or the 1 of "Article premier".
fn read_first_part(passage: Passage, at: Int) -> Found<Size>? {
  if passage.key(at - 1) == "article" and passage.after(at, "premier | 1 er") is some(end) {
    if end == at + 1 or passage.is_glued(at + 1) { return Found { value: 1, end } }
  }

  Found { value: try numerals.small(passage, at, 1, 3), end: at + 1 }
}

// `is_underlined` says that the line is a Markdown heading, though it has no # in front.
pub fn read(passage: Passage, is_underlined: Bool = false) -> Label? {
  // "03.04.27 Hearing"
  if numeric_dates.read_surely_ambiguous(passage, 0) is not none { return none }

  // "[3. Fees](#fees)" is in a table of contents.
  front = passage.display.text[..(try passage.tokens.first()).start]
  if front.has('[') or front.has('`') { return none }

  var start = 0
  while passage.key(start) == "#" { start += 1 }
  is_heading = if start > 0 { not passage.is_glued(start) } else { is_underlined }
  if is_heading and read_lettered(passage, start) is some(label) { return label }

  if passage.is_capitalized(start) { start = passage.skip(start, "section article part partie") }
  start = passage.skip(start, "§")
  if start > 0 and passage.key(start - 1) == "#" and passage.is_glued(start) { return none }

  first = try read_first_part(passage, start)
  var number: List<Size> = [first.value], end = first.end
  while passage.digits_after(end, ".") is not none {
    number.push(try numerals.small(passage, end + 1, 1, 3))
    end += 2
  }

  // A struck-out sentence may wrap before its last number, and leave "2.~~" on the next line.
  if start == 0 and passage.is_glued(end + 1) and passage.after(end, ". ~ ~") is not none {
    return none
  }

  has_stop = passage.is_any(end, ". )")
    and passage.is_glued(end)
    and passage.digits_after(end, passage.key(end)) is none
  has_dash = passage.is_any(end, ": - —")
    and (start > 0 or passage.is_capitalized(end + 1))
    and not passage.is_glued(end + 1)
  next: Sequel = if has_stop or has_dash { :title } else { sequel(passage, start, end) }
  if next == :sentence { return none }

  style: Style = if start > 0 {
    :marked
  } else if has_stop or has_dash or number.size > 1 {
    :punctuated
  } else {
    :bare
  }

  if has_stop or has_dash { end += 1 }
  Label {
    numeral: section_names.numeral(number),
    number,
    style,
    end,
    rest: rest_after(passage, end - 1),
    may_be_amount: next == :title_or_unit,
  }
}

// The marks that Markdown may put around a line's words. Those that format them aren't even tokens.
const marks = "# - + | [ ] ~ \\"

// A line such as "Annex A" or "**PART II**", under which the sections may be numbered afresh.
pub fn is_annex_title(line: Passage) -> Bool {
  var first = 0, last = line.tokens.size - 1
  while line.is_any(first, marks) { first += 1 }
  while line.is_any(last, marks) { last -= 1 }

  is_compound = skip_hyphen(line, first + 1) > first + 1 and line.is_glued(first + 2)  // Part-time
  line.is_any(first, "annex appendix schedule part annexe appendice partie")
    and not is_compound
    and not line.is_any(last, ". :")
}

// Whether `next` is the very next number after `previous`, at any depth.
pub fn is_successor(previous: [Size], next: [Size]) -> Bool {
  var shared = 0
  while shared < min(previous.size, next.size) and previous[shared] == next[shared] { shared += 1 }
  if shared == next.size { return false }
  before = if shared < previous.size { previous[shared] } else { 0 }
  next[shared] == before + 1 and next[shared + 1..].all(part => part <= 1)
}
