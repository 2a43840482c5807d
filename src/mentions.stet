// Finds every figure in a paragraph.
import ./amounts { Amount }
import ./calendar { Date }
import ./dates
import ./line_dates
import ./numbers
import ./numerals
import ./numeric_dates
import ./passage { Found, Passage }
import ./phones
import ./rational
import ./times
import ./values { Value }
import ./zone_mentions

// An amount or a date keeps its parts, since it may share them with its neighbor in a range.
pub type Reading = amount(Amount) | date(Date) | other(Value)

// A figure that covers the tokens from `start` up to `end`.
pub data Mention { reading: Reading, start: Int, end: Int }

pub fn Mention.value(self) -> Value {
  match @reading {
    :amount(amount) => amount.value()
    :date(date) => values.of_date(date)
    :other(value) => value
  }
}

pub fn Mention.is_certain(self) -> Bool {
  match @reading {
    :amount(amount) => amount.is_certain
    :date(_) | :other(_) => true
  }
}

// The 4 of "T4 500 $" isn't part of the amount.
fn read_name_digits(passage: Passage, at: Int) -> List<Mention>? {
  if not numerals.is_in_name(passage, at) or passage.key(at + 1) is "." | "," | "%" { return none }
  number = try rational.from_digits(passage.key(at))
  [Mention { reading: :other(:amount(number, :plain)), start: at, end: at + 1 }]
}

fn read_lone_scale(passage: Passage, at: Int) -> List<Mention>? {
  scale = try numbers.read_lone_scale(passage, at)
  [Mention { reading: :other(:amount(scale, :scale)), start: at, end: at + 1 }]
}

fn read_amount(passage: Passage, at: Int) -> List<Mention>? {
  amount = try amounts.read(passage, at)
  [Mention { reading: :amount(amount.value), start: at, end: amount.end }]
}

// The dates of "March 3 to 5, 2027" share their words, so each of them covers the whole phrase.
fn read_dates(passage: Passage, at: Int) -> List<Mention>? {
  found = try dates.read(passage, at)
  found.value.map(date => Mention { reading: :date(date), start: at, end: found.end })
}

fn covering(found: Found<List<Value>>, start: Int) -> List<Mention> {
  found.value.map(value => Mention { reading: :other(value), start, end: found.end })
}

fn read_times(passage: Passage, at: Int) -> List<Mention>? {
  covering(try times.read(passage, at), at)
}

fn read_phone(passage: Passage, at: Int) -> List<Mention>? {
  phone = try phones.read(passage, at)
  [Mention { reading: :other(:phone(phone.value)), start: at, end: phone.end }]
}

fn read_weekday(passage: Passage, at: Int) -> List<Mention>? {
  [Mention { reading: :other(:weekday(try dates.weekday(passage, at))), start: at, end: at + 1 }]
}

// "24/7", or either half of the French for it, in which the second number adds nothing.
fn read_around_the_clock(passage: Passage, at: Int) -> List<Mention>? {
  if passage.key(at) is not "24" | "7" { return none }
  all_day = Value.amount(rational.whole(24 * 60), :minutes)
  all_week = Value.amount(rational.whole(7), :days)
  if passage.after(at, "24 / 7") is some(end)
      and passage.key(end) != "/"
      and not passage.is_any(at - 1, "on by le du au") {
    return covering(Found { value: [all_day, all_week], end }, at)
  }

  if passage.after(at, "24 heures sur 24 | 24 h sur 24 | 24 h / 24") is some(end) {
    return covering(Found { value: [all_day], end }, at)
  }

  covering(Found { value: [all_week], end: try passage.after(at, "7 jours sur 7 | 7 j / 7") }, at)
}

// The first reader that recognizes the text wins.
fn read(passage: Passage, at: Int) -> List<Mention>? {
  read_around_the_clock(passage, at)
    else numeric_dates.read(passage, at).map(found => covering(found, at))
    else read_dates(passage, at)
    else read_times(passage, at)
    else read_phone(passage, at)
    else read_weekday(passage, at)
    else read_name_digits(passage, at)
    else read_lone_scale(passage, at)
    else read_amount(passage, at)
}

// The dates that always have to be flagged, by their first tokens.
fn ambiguous_dates(passage: Passage) -> Map<Int, List<Mention>> {
  var found = Map<Int, List<Mention>>(), at = 0
  while at < passage.tokens.size {
    if numeric_dates.read_surely_ambiguous(passage, at) is some(date) {
      found[at] = [Mention { reading: :other(date.value), start: at, end: date.end }]
      at = date.end
    } else {
      at += 1
    }
  }

  found
}

fn find_around(passage: Passage, settled: Map<Int, List<Mention>>) -> List<Mention> {
  var mentions = List<Mention>(), at = 0
  while at < passage.tokens.size {
    if settled.get(at) is some(found) {
      mentions.extend(found)
    } else if read(passage, at) is some(found) {
      mentions.extend(found)
    } else {
      at += 1
      continue
    }

    zone_mentions.propose(passage, edit mentions)
    at = mentions[mentions.size - 1].end
  }

  mentions
}

// Ambiguous dates are found first, and then those that start a line. Both are hidden from the other
// readers. Otherwise the figure before one could take its first number, as 17 h would in "17 h
// 03/04/2027".
pub fn find_all(passage: Passage) -> List<Mention> {
  var settled = ambiguous_dates(passage)
  if settled.is_empty()
      and every at in 1..passage.tokens.size { not line_dates.starts_at(passage, at) } {
    return find_around(passage, settled)
  }

  var rest = copy passage
  for start, _ in settled { rest.hide_date(start) }
  for at in reverse 1..rest.tokens.size {
    if line_dates.starts_at(rest, at) and read(rest, at) is some(found) {
      settled[at] = found
      rest.hide_date(at)
    }
  }

  find_around(rest, settled)
}
