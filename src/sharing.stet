// Fills in what a range or a list writes only once, as in "5 to 10%" and "March 3 to April 5,
// 2027". The other edition may well write it twice.
import ./amounts { Amount }
import ./calendar { Date }
import ./dates
import ./mentions { Mention }
import ./passage { Passage }

type Link = range | choice | pair | comma

fn link(passage: Passage, left: Mention, right: Mention) -> Link? {
  if left.start == right.start { return :pair }
  between = passage.tokens[left.end..right.start].map(token => token.key).join(" ")

  // The full stop of "Jan. to Mar. 2027" is an abbreviation's.
  is_short_month = dates.read_month(passage, left.end - 1)?.value.is_abbreviated == true
  words = if is_short_month { between.trim_prefix(". ") } else { between[..] }
  match words.trim_suffix(" le").trim_suffix(" the") {
    "-" | "to" | "through" | "until" | "a" | "au" | "jusqu ' au" => :range
    "or" | ", or" | "ou" => :choice
    "and" | ", and" | "et" => {
      if passage.follows(left.start, "between | entre | entre le") { :range } else { :pair }
    }
    "," => :comma
    else => none
  }
}

// A number that could be waiting for a unit, unlike a year or the number of a clause.
fn is_open(passage: Passage, mention: Mention) -> Bool {
  labels = "section sections article articles part partie phase step etape page level niveau"
  mention.reading is :amount(amount)
    and not amount.has_suffix
    and not amount.number.is_ordinal
    and amounts.year(passage, mention.start) is none
    and not passage.is_any(mention.start - 1, labels)
}

// "$5 to $10 million" starts at five million, but "$500 to $2 million" starts at five hundred.
fn complete(edit amount: Amount, last: Amount) {
  if amount.measure is not none and amount.measure != last.measure { return }
  if amount.number.scale is none and last.number.scale is some(scale) {
    scaled = amount.number.value.times(scale)
    if scaled.is_smaller_than(last.number.value) { amount.number.value = scaled }
  }

  if last.has_suffix and last.measure is not none {
    amount.measure = last.measure
    amount.is_certain = true
  }
}

// Where the range or list that ends at `last` begins.
fn first_of_series(passage: Passage, found: [Mention], last: Size) -> Size {
  if last == 0 or not is_open(passage, found[last - 1]) { return last }
  final_link = link(passage, found[last - 1], found[last]) else return last
  if final_link == :comma { return last }
  if final_link == :range { return last - 1 }

  var first = last - 1
  while first > 0
      and is_open(passage, found[first - 1])
      and link(passage, found[first - 1], found[first]) == :comma {
    first -= 1
  }

  // "And" may only join two separate facts, whose order mustn't matter.
  is_series = final_link == :choice
    or passage.is_any(found[first].start - 1, passage.pick("of at after within", "de a apres les"))
  if is_series { first } else { last }
}

// The second number of "$5-10" or "aged 18 to 64" takes the first one's unit.
fn carries_forward(passage: Passage, left: Mention, right: Mention) -> Bool {
  is_open(passage, left)
    and link(passage, left, right) == :range
    and (passage.key(left.end) == "-" or passage.is_any(left.start - 1, "from between aged ages"))
}

fn share_units(passage: Passage, edit found: List<Mention>) {
  for last in 1..found.size {
    :amount(written) = found[last].reading else continue
    var amount = copy written
    if amount.measure is none
        and found[last - 1].reading is :amount(previous)
        and carries_forward(passage, found[last - 1], found[last]) {
      amount.measure = previous.measure
      found[last].reading = :amount(amount)
    }

    if amount.measure is none and amount.number.scale is none { continue }
    for index in first_of_series(passage, found, last)..last {
      if edit found[index].reading is :amount(open) { complete(edit open, amount) }
    }
  }
}

// A range such as "December 15 to January 15" runs into a new year.
fn years_crossed(first: Date, last: Date, how: Link) -> Int {
  if how == :range and last.month < first.month { 1 } else { 0 }
}

fn share_years(passage: Passage, edit found: List<Mention>) {
  var is_in_list = false
  for right in reverse 1..found.size {
    follows_list = replace(edit is_in_list, false)
    (:date(first), :date(last)) = (found[right - 1].reading, found[right].reading) else continue
    how = link(passage, found[right - 1], found[right]) else continue
    if first.year is none and last.year is some(year) and (how != :comma or follows_list) {
      found[right - 1].reading =
        :date(Date { ..first, year: year - years_crossed(first, last, how) })
      is_in_list = true
    }
  }

  for right in 1..found.size {
    (:date(first), :date(last)) = (found[right - 1].reading, found[right].reading) else continue
    how = link(passage, found[right - 1], found[right]) else continue
    if last.year is none and first.year is some(year) and how != :comma {
      found[right].reading = :date(Date { ..last, year: year + years_crossed(first, last, how) })
    }
  }
}

// Every figure in the passage, with what it shares filled in.
pub fn complete_mentions(passage: Passage) -> List<Mention> {
  var found = mentions.find_all(passage)
  share_units(passage, edit found)
  share_years(passage, edit found)
  found
}
