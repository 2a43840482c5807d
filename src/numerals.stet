// Reads numbers that are written in digits, such as 1,500.25, 1 500,25 and 2½.
import ./number_words { skip_hyphen }
import ./passage { Found, Passage }
import ./rational { Rational }

// The token as a small whole number, if it has from `fewest` to `most` digits.
pub fn small(passage: Passage, at: Int, fewest: Int, most: Int) -> Size? {
  claim if result is some(number) and most <= 4 { number <= 9999 }

  digits = try passage.digits(at)
  if fewest <= digits.size <= most { Size.of(try digits.to_int()) } else { none }
}

// Whether the digits end a name such as T4 or COVID-19, and so don't begin a longer figure.
pub fn is_in_name(passage: Passage, at: Int) -> Bool {
  if passage.digits(at) is none or not passage.is_glued(at) { return false }
  name = if skip_hyphen(passage, at - 1) == at { at - 2 } else { at - 1 }
  passage.is_word(name) and passage.is_capitalized(name)
}

fn end_of_spaced_groups(passage: Passage, first: Int) -> Int {
  var end = first + 1
  while passage.is_spaced(end) and passage.digits(end)?.size == 3 { end += 1 }
  end
}

// In "1,500" the comma separates thousands in English and decimals in French. A mark that's
// repeated, or that has the other mark after it, can only separate thousands.
fn end_of_marked_groups(passage: Passage, first: Int) -> Int {
  mark = passage.key(first + 1)
  if mark is not "," | "." { return first + 1 }

  var end = first + 1
  while passage.digits_after(end, mark)?.size == 3 { end += 2 }
  other_mark = if mark == "," { "." } else { "," }
  is_thousands = (mark == "," and passage.language == :english)
    or end > first + 3
    or passage.digits_after(end, other_mark) is not none
  if is_thousands { end } else { first + 1 }
}

fn read_whole_part(passage: Passage, at: Int) -> Found<Text>? {
  first = try passage.digits(at)
  if first.size > 3 or first.starts_with("0") { return Found { value: first, end: at + 1 } }

  end = max(end_of_spaced_groups(passage, at), end_of_marked_groups(passage, at))
  var digits = ""
  for group in at..end {
    if passage.digits(group) is some(more) { digits.add(more) }
  }

  Found { value: digits, end }
}

// The digits after a decimal mark. A mark that comes again makes a list, as in "1,2,3".
fn read_decimals(passage: Passage, at: Int) -> Found<Text>? {
  mark = passage.key(at)
  if mark is not "," | "." { return none }
  var digits: Text = try passage.digits_after(at, mark), end = at + 2
  if passage.digits_after(end, mark) is not none { return none }
  if passage.digits_after(at - 2, mark) is not none { return none }

  // Long decimals may be spaced in threes too, as in 0,123 45.
  while passage.key(end - 1).size == 3
      and digits.size % 3 == 0
      and passage.is_spaced(end)
      and passage.digits(end) is some(more)
      and more.size <= 3 {
    digits.add(more)
    end += 1
  }

  Found { value: digits, end }
}

// A fraction below one, as ¾ or as 3/4.
fn read_fraction(passage: Passage, at: Int) -> Found<Rational>? {
  if passage.key(at).cut('/') is (above, some(below)) and not above.is_empty() {
    (numerator, denominator) = (try above.to_int(), try below.to_int())
    return Found { value: rational.fraction(numerator, denominator), end: at + 1 }
  }

  _ = try passage.digits_after(at + 1, "/")
  (numerator, denominator) = (try small(passage, at, 1, 2), try small(passage, at + 2, 1, 3))
  if not 0 < numerator < denominator or passage.key(at + 3) == "/" { return none }
  Found { value: rational.fraction(numerator, denominator), end: at + 3 }
}

// A decimal with no zero in front, as in ".5%" or "$.50".
fn read_bare_decimals(passage: Passage, at: Int) -> Found<Rational>? {
  if passage.key(at) != "." or not passage.is_glued(at + 1) { return none }
  if passage.is_glued(at) and not passage.is_any(at - 1, "$ ( -") { return none }
  digits = try passage.digits(at + 1)
  Found { value: try rational.from_digits(digits, digits.size), end: at + 2 }
}

pub fn read(passage: Passage, at: Int) -> Found<Rational>? {
  if (read_fraction(passage, at) else read_bare_decimals(passage, at)) is some(found) {
    return found
  }

  whole = try read_whole_part(passage, at)
  if read_decimals(passage, whole.end) is some(decimals) {
    value = try rational.from_digits(whole.value + decimals.value, decimals.value.size)
    return Found { value, end: decimals.end }
  }

  value = try rational.from_digits(whole.value)
  fraction = read_fraction(passage, whole.end) else return Found { value, end: whole.end }
  Found { value: value.plus(fraction.value), end: fraction.end }
}
