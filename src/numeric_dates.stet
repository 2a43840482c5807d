// Reads dates that are all digits, such as 2027-03-04, 03/04/2027 and 03 04 2027. Both orders of
// day and month are in use in both languages, so neither is ever assumed.
import ./amounts
import ./calendar { Date }
import ./numerals { small }
import ./passage { Found, Passage }
import ./times
import ./values { Value }

// The value of digits that could be any of `candidates`.
fn value_of(candidates: [Date]) -> Value {
  // One reading is never chosen over another.
  claim every a in candidates {
    every b in candidates {
      if a != b and a.exists() and b.exists() {
        result is :ambiguous_date(all) and all.has(a) and all.has(b)
      }
    }
  }

  var readings = List<Date>()
  for at, date in candidates {
    invariant every seen in candidates[..at] {
      if seen.exists() { readings.has(seen) }
    }

    if date.exists() { readings.push_unique(date) }
  }

  match readings {
    [] => :impossible_date
    [only] => :date(only)
    else => :ambiguous_date(readings)
  }
}

fn both_orders(first: Int, second: Int, year: Int?) -> List<Date> {
  [Date { year, month: second, day: first }, Date { year, month: first, day: second }]
}

fn day_and_month(first: Int, second: Int, year: Int?) -> Value {
  // Two different numbers that could each be a month give both readings, in any year.
  claim if 1 <= first <= 12
      and 1 <= second <= 12
      and first != second
      and 0 <= (year else 0) <= 9999 {
    result is :ambiguous_date(readings)
      and readings.has(Date { year, month: first, day: second })
      and readings.has(Date { year, month: second, day: first })
  }

  value_of(both_orders(first, second, year))
}

// Two digits stand for a year from 1969 to 2068, as they do in POSIX.
fn full_year(short: Size) -> Int {
  if short < 69 { 2000 + short } else { 1900 + short }
}

// A date such as 03/04/27, whose year may also come first if that part has two digits.
fn with_short_year(first: Size, second: Size, third: Size, may_start_with_year: Bool) -> Value {
  claim if 1 <= first <= 12 and 1 <= second <= 12 and first != second and third <= 99 {
    result is :ambiguous_date(_)
  }

  var candidates = both_orders(first, second, full_year(third))
  if may_start_with_year {
    candidates.push(Date { year: full_year(first), month: second, day: third })
  }

  value_of(candidates)
}

// A slash may have spaces around it, and a line may end after a dash. Otherwise a dash or a full
// stop with a space is punctuation.
fn is_joined_by(passage: Passage, at: Int, mark: Str) -> Bool {
  if passage.key(at) != mark { return false }
  if mark == "/" or passage.digits_after(at, mark) is not none { return true }
  mark == "-"
    and passage.is_glued(at)
    and passage.digits(at + 1) is not none
    and passage.written(at, at + 2).has('\n')
}

fn is_padded(passage: Passage, at: Int) -> Bool {
  passage.key(at).size == 2 and passage.key(at + 2).size == 2
}

// "03 - 04 - 2027", which only its year tells from a list.
fn read_spaced_dashes(passage: Passage, at: Int) -> Value? {
  for dash in [at + 1, at + 3] {
    if passage.key(dash) != "-" or not passage.is_spaced(dash) { return none }
  }

  (first, second) = (try small(passage, at, 1, 2), try small(passage, at + 2, 1, 2))
  value = day_and_month(first, second, try amounts.year(passage, at + 4))
  if value == :impossible_date { none } else { value }
}

fn year_among_spaces(passage: Passage, at: Int) -> Size? {
  year = try small(passage, at, 4, 4)
  if 1900 <= year <= 2099 { year } else { none }
}

// "2027 03 04" or "03 04 2027".
pub fn read_with_spaces(passage: Passage, at: Int) -> Value? {
  // Such a date is never passed over, or given one reading, if it has two.
  claim if passage.is_spaced(at + 1)
      and passage.is_spaced(at + 2)
      and small(passage, at, 2, 2) is some(first)
      and small(passage, at + 1, 2, 2) is some(second)
      and small(passage, at + 2, 4, 4) is some(year)
      and 1 <= first <= 12
      and 1 <= second <= 12
      and first != second
      and 1900 <= year <= 2099 {
    result is some(:ambiguous_date(_))
  }

  if not passage.is_spaced(at + 1) or not passage.is_spaced(at + 2) { return none }
  second = try small(passage, at + 1, 2, 2)
  value = if small(passage, at, 2, 2) is some(first) {
    day_and_month(first, second, try year_among_spaces(passage, at + 2))
  } else {
    year = try year_among_spaces(passage, at)
    values.of_date(Date { year, month: second, day: try small(passage, at + 2, 2, 2) })
  }

  if value == :impossible_date { none } else { value }
}

fn read_three_parts(passage: Passage, at: Int, mark: Str) -> Value? {
  // A date such as 03/04/2027 is never passed over, or given one reading.
  claim if is_joined_by(passage, at + 3, mark)
      and small(passage, at, 1, 2) is some(first)
      and small(passage, at + 2, 1, 2) is some(second)
      and small(passage, at + 4, 4, 4) is not none
      and 1 <= first <= 12
      and 1 <= second <= 12
      and first != second {
    result is some(:ambiguous_date(_))
  }

  if not is_joined_by(passage, at + 3, mark) { return none }
  second = try small(passage, at + 2, 1, 2)
  if small(passage, at, 4, 4) is some(year) {
    return values.of_date(Date { year, month: second, day: try small(passage, at + 4, 1, 2) })
  }

  first = try small(passage, at, 1, 2)
  if small(passage, at + 4, 4, 4) is some(year) { return day_and_month(first, second, year) }

  // With a short year, the digits might be a file's number, or a clause's such as 4.2.10.
  third = try small(passage, at + 4, 2, 2)
  is_clause = mark == "."
    and not is_padded(passage, at)
    and not passage.key(at + 2).starts_with("0")
    and not passage.is_any(at - 1, passage.pick("on by before after until due", "le"))
  if is_clause or passage.digits_after(at + 5, mark) is not none { return none }

  // In "£20.01.10/1/2027", the 10 starts a date that has its whole year.
  if passage.digits_after(at + 5, "/") is not none
      and passage.digits_after(at + 7, "/")?.size == 4 {
    return none
  }

  value = with_short_year(first, second, third, may_start_with_year: passage.key(at).size == 2)
  if value == :impossible_date { none } else { value }
}

// The second year of a span such as 2026-27.
fn next_year(passage: Passage, at: Int) -> Size? {
  year = try amounts.year(passage, at)
  _ = try (passage.digits_after(at + 1, "-") else passage.digits_after(at + 1, "/"))
  short = try small(passage, at + 2, 2, 2)
  if short == (year + 1) % 100 or short > max(year % 100, 12) {
    year + (short - year).floor_mod(100)
  } else {
    none
  }
}

fn read_month_and_year(passage: Passage, at: Int) -> Date? {
  if amounts.year(passage, at) is some(year) {
    return Date { year, month: try small(passage, at + 2, 2, 2), day: none }
  }

  year = try amounts.year(passage, at + 2)
  Date { year, month: try small(passage, at, 2, 2), day: none }
}

// 3/4 may be a date, unless it's a fraction of what follows, as in "3/4 of them". A dash makes a
// range, as in 10-12, unless a leading zero shows that it doesn't.
fn read_without_year(passage: Passage, at: Int, mark: Str) -> Value? {
  (first, second) = (try small(passage, at, 1, 2), try small(passage, at + 2, 1, 2))
  cues = passage.pick("on by before after until due from since", "le du au des")
  is_date = if mark == "/" {
    has_time = passage.is_any(at + 3, "at a") and times.read(passage, at + 4) is not none
    starts_afresh = passage.is_capitalized(at + 3) and passage.starts_line(at + 3)
    is_noun = passage.is_word(at + 3) and not has_time and not starts_afresh
    is_fraction = first < second and (is_noun or passage.is_any(at + 3, "% -"))
    is_padded(passage, at)
      or not is_fraction
      or passage.is_any(at - 1, cues)
      or passage.key(at + 2).starts_with("0")
  } else {
    is_padded(passage, at) and min(first, second) < 10
  }

  if is_date { day_and_month(first, second, none) } else { none }
}

fn read_two_parts(passage: Passage, at: Int, mark: Str) -> Value? {
  if mark == "." or passage.digits_after(at + 3, mark) is not none { return none }
  value = if read_month_and_year(passage, at) is some(date) {
    values.of_date(date)
  } else {
    try read_without_year(passage, at, mark)
  }

  if value == :impossible_date { none } else { value }
}

pub fn read(passage: Passage, at: Int) -> Found<List<Value>>? {
  if read_with_spaces(passage, at) is some(value) { return Found { value: [value], end: at + 3 } }
  mark = passage.key(at + 1)
  if mark is not "/" | "-" | "." { return none }
  if read_spaced_dashes(passage, at) is some(value) { return Found { value: [value], end: at + 5 } }
  if not is_joined_by(passage, at + 1, mark) { return none }

  if read_three_parts(passage, at, mark) is some(value) {
    return Found { value: [value], end: at + 5 }
  }

  _ = try passage.digits_after(at + 1, mark)
  if next_year(passage, at) is some(last) {
    years = [try amounts.year(passage, at), last].map(year => values.of_number(year))
    return Found { value: years, end: at + 3 }
  }

  Found { value: [try read_two_parts(passage, at, mark)], end: at + 3 }
}

// Whether a date with no year could be the end of the figure before it, as it could in "5 3/4",
// "$3/4", "$-3/4", "9:05/10:05" and "March 03-04".
fn may_end_figure(passage: Passage, at: Int) -> Bool {
  is_after_number = passage.digits(at - 2) is not none
  if passage.key(at + 1) == "-" { return passage.key(at - 1) != "-" or is_after_number }
  if passage.is_glued(at) {
    is_after_amount = is_after_number or passage.is_any(at - 2, "$ € £")
    return passage.key(at - 1) != "-" or (is_after_amount and passage.is_glued(at - 1))
  }

  passage.key(at).size == 1
    and not passage.key(at + 2).starts_with("0")
    and (passage.key(at + 2).size == 2 or passage.key(at) < passage.key(at + 2))
}

// An ambiguous date that can't be anything else, whatever is before it.
pub fn read_surely_ambiguous(passage: Passage, at: Int) -> Found<Value>? {
  found = try read(passage, at)
  [value] = found.value else return none
  is_sure = if found.end == at + 5 {
    // It isn't the end of a longer number, such as 1.03.04.27.
    passage.digits(at - 2) is none or passage.digits_after(at - 1, passage.key(at + 1)) is none
  } else if passage.digits(at + 1) is not none {
    // It isn't the middle of two dates that start with their years, as in "2027 03 04 2027 05 06".
    read_with_spaces(passage, at - 1) is none or read_with_spaces(passage, at + 2) is none
  } else {
    not may_end_figure(passage, at)
  }

  if is_sure and value is :ambiguous_date(_) { Found { value, end: found.end } } else { none }
}
