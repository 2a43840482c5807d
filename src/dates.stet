// Reads dates that name their month, such as "March 3, 2027" and "du 3 au 5 mars".
import ./amounts
import ./calendar { Date }
import ./number_words
import ./numbers
import ./numerals
import ./numeric_dates
import ./passage { Found, Passage }
import ./times
import ./values { Weekday }

// Each month's full name, and then its abbreviations.
const english_months = [
  "january jan", "february feb", "march mar", "april apr", "may", "june jun", "july jul",
  "august aug", "september sept sep", "october oct", "november nov", "december dec",
]

const french_months = [
  "janvier janv jan", "fevrier fevr fev", "mars", "avril avr", "mai", "juin", "juillet juil juill",
  "aout", "septembre sept", "octobre oct", "novembre nov", "decembre dec",
]

fn index_names(months: [Str]) -> Map<Text, Month> {
  var by_name = Map<Text, Month>()
  for index, names in months {
    for rank, name in names.words().list() {
      by_name[name] = Month { number: index + 1, is_abbreviated: rank > 0 }
    }
  }

  by_name
}

pub data Month { number: Int, is_abbreviated: Bool }

const english_month_names = index_names(english_months)
const french_month_names = index_names(french_months)

fn has_dot(passage: Passage, at: Int) -> Bool {
  passage.key(at + 1) == "." and passage.is_glued(at + 1)
}

fn full_weekday(passage: Passage, at: Int) -> Weekday? {
  name = passage.key(at).trim_suffix("s")
  match passage.language {
    :english => Weekday.from_name(name)
    :french => {
      names = ["lundi", "mardi", "mercredi", "jeudi", "vendredi", "samedi", "dimanche"]
      Weekday.all[try names.find(name)]
    }
  }
}

pub fn short_weekday(passage: Passage, at: Int) -> Weekday? {
  (is_marked, names) = match passage.language {
    :english => (
      passage.is_capitalized(at),
      ["mon", "tue tues", "wed", "thu thur thurs", "fri", "sat", "sun"],
    )
    :french => (has_dot(passage, at), ["lun", "mar", "mer", "jeu", "ven", "sam", "dim"])
  }

  if is_marked {
    Weekday.all[try names.find_where(keys => passage.is_any(at, keys))]
  } else {
    none
  }
}

// The words that a range or a list links to the one at `at`, as in "Mon. to Fri.".
fn linked_words(passage: Passage, at: Int) -> List<Int> {
  links = passage.pick("- , / to through and or", "- , / a au et ou")
  after = passage.skip(at + 1, ".")
  var words = List<Int>()
  if passage.is_any(after, links) { words.push(after + 1) }
  if passage.is_any(at - 1, links) {
    words.push(if passage.key(at - 2) == "." { at - 3 } else { at - 2 })
  }

  words
}

// "Sun" and "mer." are words too, so an abbreviation needs a date, a time or another weekday.
pub fn weekday(passage: Passage, at: Int) -> Weekday? {
  short = short_weekday(passage, at) else return full_weekday(passage, at)
  next = passage.skip(passage.skip(at + 1, "."), ", :")
  is_day = read(passage, next) is not none
    or numeric_dates.read(passage, next) is not none
    or passage.is_hidden_date(next)
    or times.read(passage, next) is not none
    or linked_words(passage, at).any(other => {
      (short_weekday(passage, other) else full_weekday(passage, other)) is not none
    })

  if is_day { short } else { none }
}

pub fn read_month(passage: Passage, at: Int) -> Found<Month>? {
  if passage.displayed(at) == "may" { return none }
  month = try match passage.language {
    :english => english_month_names.get(passage.key(at))
    :french => french_month_names.get(passage.key(at))
  }

  takes_dot =
    month.is_abbreviated and passage.key(at + 1) == "." and passage.digits(at + 2) is not none
  Found { value: month, end: if takes_dot { at + 2 } else { at + 1 } }
}

// Whether the number from `at` to `end` is only the start of an amount, as in "in March 30 days".
// A singular unit doesn't count, because of "the March 31 year-end".
fn starts_amount(passage: Passage, at: Int, end: Int) -> Bool {
  amount = amounts.read(passage, at) else return false
  has_year = passage.key(end) == "," and amounts.year(passage, end + 1) is not none
  is_singular = passage.is_any(amount.end - 1, "day week month year heure jour")
  amount.end > end and not has_year and not is_singular
}

fn read_year(passage: Passage, after_month: Int) -> Found<Int>? {
  at = passage.skip(after_month, passage.pick(", - of", ", -"))
  if amounts.year(passage, at) is some(year) {
    return if starts_amount(passage, at, at + 1) {
      none
    } else {
      Found { value: year, end: at + 1 }
    }
  }

  if not passage.is_word(at) { return none }
  spelled = try numbers.read(passage, at)
  Found { value: try spelled.value.value.whole_in(2001, 2099), end: spelled.end }
}

fn read_day(passage: Passage, at: Int) -> Found<Int>? {
  if numerals.small(passage, at, 1, 2) is some(day) {
    return Found { value: day, end: numbers.skip_ordinal_suffix(passage, at + 1) }
  }

  count = try number_words.read(passage, at)
  is_day = match passage.language {
    :english => count.value.is_ordinal
    :french => count.value.is_ordinal == (count.value.number == 1)
  }

  if is_day and count.value.number <= 31 {
    Found { value: count.value.number, end: count.end }
  } else {
    none
  }
}

// Days such as "3, 4 and 5". A comma alone doesn't make a list, so the last link is something else.
pub fn read_days(passage: Passage, at: Int) -> Found<List<Int>>? {
  first = try read_day(passage, at)
  links = passage.pick(
    ", and | , or | and the | to the | and | or | to | through | until | - | ,",
    "et le | ou le | et | ou | au | - | ,",
  )

  var days: List<Int> = [first.value], end = first.end
  var listed = Found { value: copy days, end }
  while passage.after(end, links) is some(next_at)
      and read_day(passage, next_at) is some(next)
      and not days.has(next.value) {
    days.push(next.value)
    end = next.end
    if passage.key(next_at - 1) != "," { listed = Found { value: copy days, end } }
  }

  listed
}

fn dated(passage: Passage, days: [Int], month: Int, end: Int) -> Found<List<Date>>? {
  year = read_year(passage, end)
  if year is none and days.any(day => day > 31) { return none }
  Found { value: days.map(day => Date { year: year?.value, month, day }), end: year?.end else end }
}

// Whether a number that ends at `end` has no noun after it, unlike the 12 of "March 3 and 12
// staff".
fn stands_alone(passage: Passage, end: Int) -> Bool {
  if passage.is_word(end) {
    passage.is_any(end, "at in on of for from to by and or between inclusive only will is are")
  } else {
    not (passage.is_glued(end) and passage.is_glued(end + 1) and passage.is_any(end, "- : /"))
  }
}

fn read_month_first(passage: Passage, at: Int) -> Found<List<Date>>? {
  if passage.language != :english { return none }
  month = try read_month(passage, at)
  day_at = passage.skip(month.end, "the")
  day = try read_day(passage, day_at)
  if starts_amount(passage, day_at, day.end) { return none }
  if passage.is_word(day_at) and not stands_alone(passage, day.end) { return none }

  days = try read_days(passage, day_at)
  is_list = stands_alone(passage, days.end) and not starts_amount(passage, days.end - 1, days.end)
  if is_list {
    dated(passage, days.value, month.value.number, days.end)
  } else {
    dated(passage, [day.value], month.value.number, day.end)
  }
}

pub fn read_day_first(passage: Passage, at: Int) -> Found<List<Date>>? {
  days = try read_days(passage, at)

  // In "room 12 and 3 March", only the second number is a day.
  opens_list = not passage.is_word(at - 1)
    or (passage.is_any(at - 1, "h heure heures midi minuit") and passage.starts_line(at))
    or passage.is_any(at - 1, passage.pick("on from between the of for", "le les du des"))
  if days.value.size > 1 and not opens_list { return none }

  links = passage.pick("day of | of | -", "jour de | jour d ' | -")
  month_at = passage.after(days.end, links) else days.end

  // In "Table 2 March 3" the day comes second, but in "on 3 March 10 a.m." it doesn't.
  if read_month_first(passage, month_at) is some(other)
      and (not opens_list or other.value.any(date => date.year is not none)) {
    return none
  }

  month = try read_month(passage, month_at)
  dated(passage, days.value, month.value.number, month.end)
}

fn is_lower_case_word(passage: Passage, at: Int) -> Bool {
  passage.is_word(at) and not passage.is_capitalized(at)
}

// With no number beside it, an English month needs its capital, and an abbreviation its full stop
// or another month. "May" and the French "sept." need more than that.
fn is_month_by_itself(passage: Passage, at: Int, month: Month) -> Bool {
  if passage.language == :english and not passage.is_capitalized(at) { return false }
  is_linked = linked_words(passage, at).any(other => read_month(passage, other) is not none)
  if is_linked and (passage.language == :english or has_dot(passage, at)) { return true }
  if month.is_abbreviated and not has_dot(passage, at) { return false }
  cues = "in by until of before after from to since through and or between early late for during "
    + "each every last next -"
  match (passage.language, passage.key(at)) {
    (:english, "may") => passage.is_any(at - 1, cues)
      or not passage.is_word(at + 1)
      or (passage.is_word(at - 1) and is_lower_case_word(passage, at + 1))
    (:french, "sept") =>
      passage.is_any(at - 1, "en avant depuis debut fin") or is_lower_case_word(passage, at + 2)
    else => true
  }
}

fn read_without_day(passage: Passage, at: Int) -> Found<List<Date>>? {
  month = try read_month(passage, at)
  year = read_year(passage, month.end)
  if year is none and not is_month_by_itself(passage, at, month.value) { return none }

  date = Date { year: year?.value, month: month.value.number, day: none }
  Found { value: [date], end: year?.end else month.end }
}

pub fn read(passage: Passage, at: Int) -> Found<List<Date>>? {
  read_day_first(passage, at) else read_month_first(passage, at) else read_without_day(passage, at)
}
