// Lends a year to the dates of a section that leave it out. Writers give the year once, and a
// translator may put it on another date.
import ./calendar { Date }
import ./edition { Figure }
import ./matching { certain_mentions_of, mentions_of }
import ./terms { Terms }
import ./values { Value }

spec fn is_full_date(value: Value) -> Bool {
  value is :date(date) and date.day is not none and date.year is not none
}

spec fn gives_year(figures: [Figure], year: Int?) -> Bool {
  any figure in figures {
    is_full_date(figure.value) and figure.value is :date(date) and date.year == year
  }
}

// Nothing about a figure changes, but that a day with no year may take one of its own section's.
spec fn is_reading_of(compared: Figure, written: Figure, section: [Figure]) -> Bool {
  compared == written
    or (written.value is :date(bare)
      and bare.day is not none
      and bare.year is none
      and compared.value is :date(dated)
      and compared == Figure { ..written, value: :date(Date { ..bare, year: dated.year }) }
      and gives_year(section, dated.year))
}

pub spec fn only_adds_years(compared: [Figure], written: [Figure]) -> Bool {
  compared.size == written.size
    and every at in 0..written.size { is_reading_of(compared[at], written[at], written) }
}

spec fn reads_alike(compared: [Figure], written: [Figure]) -> Bool {
  compared.size == written.size and every one in 0..written.size {
    every other in 0..written.size {
      if written[one].value == written[other].value { compared[one].value == compared[other].value }
    }
  }
}

pub spec fn values_of(figures: [Figure]) -> [Value] { figures.map(figure => figure.value) }

pub spec fn values_with_terms(figures: [Figure]) -> [(Value, Terms)] {
  figures.map(figure => (figure.value, figure.terms))
}

spec fn is_only_year(figures: [Figure], year: Int) -> Bool {
  gives_year(figures, year) and every other: Int {
    if gives_year(figures, other) { other == year }
  }
}

spec fn gives_two_years(figures: [Figure]) -> Bool {
  any one: Int {
    any other: Int {
      one != other and gives_year(figures, one) and gives_year(figures, other)
    }
  }
}

fn year_of_full_date(value: Value) -> Int? {
  if value is :date(date) and date.day is not none { date.year } else { none }
}

fn only_year(figures: [Figure]) -> Int? {
  claim every year: Int { (result == year) == is_only_year(figures, year) }

  first = try figures.first_where(figure => year_of_full_date(figure.value) is not none)
  year = try year_of_full_date(first.value)
  if figures.all(figure => (year_of_full_date(figure.value) else year) == year) {
    year
  } else {
    none
  }
}

// The year that one edition's dates take. If either has two, there's no telling which is meant.
pub fn year_to_take(own: [Figure], other: [Figure]) -> Int? {
  claim every year: Int {
    (result == year)
      == (is_only_year(own, year) and any theirs: Int { is_only_year(other, theirs) })
  }

  their_year = only_year(other)
  prove if their_year is some(theirs) { is_only_year(other, theirs) }

  if their_year is none { none } else { only_year(own) }
}

pub fn with_year(value: Value, year: Int?) -> Value {
  :date(date) = value else return value
  dated = Date { ..date, year }
  if date.day is not none and date.year is none and dated.exists() { :date(dated) } else { value }
}

pub spec fn lent(figures: [Figure], year: Int?) -> [Figure] {
  opaque

  figures.map(figure => Figure { ..figure, value: with_year(figure.value, year) })
}

fn lend(edit figures: [Figure], year: Int?) {
  proved require year is none or gives_year(figures, year)

  claim figures == lent(old figures, year)
  claim only_adds_years(figures, old figures) and reads_alike(figures, old figures)
  claim if year is none { figures == old figures }

  for edit figure in figures { figure.value = with_year(figure.value, year) }
}

proof fn order_changes_no_year(figures: [Figure], shuffled: [Figure]) {
  require is_permutation(values_of(figures), values_of(shuffled))

  claim every year: Int { gives_year(figures, year) == gives_year(shuffled, year) }
}

proof fn lending_keeps_the_same_facts(english: [Figure], french: [Figure], year: Int?) {
  claim if is_permutation(values_of(english), values_of(french)) {
    is_permutation(values_of(lent(english, year)), values_of(lent(french, year)))
  } by {
    prove values_of(lent(english, year)) == values_of(english).map(value => with_year(value, year))
    prove values_of(lent(french, year)) == values_of(french).map(value => with_year(value, year))
    permutation_map(values_of(english), values_of(french), value => with_year(value, year))
  }

  claim if is_permutation(values_with_terms(english), values_with_terms(french)) {
    is_permutation(values_with_terms(lent(english, year)), values_with_terms(lent(french, year)))
  } by {
    prove values_with_terms(lent(english, year))
      == values_with_terms(english).map(fact => (with_year(fact.0, year), fact.1))
    prove values_with_terms(lent(french, year))
      == values_with_terms(french).map(fact => (with_year(fact.0, year), fact.1))
    permutation_map(
      values_with_terms(english),
      values_with_terms(french),
      fact => (with_year(fact.0, year), fact.1),
    )
  }
}

proof fn values_follow_their_terms(english: [Figure], french: [Figure]) {
  claim if is_permutation(values_with_terms(english), values_with_terms(french)) {
    is_permutation(values_of(english), values_of(french))
  }

  prove values_with_terms(english).map(fact => fact.0) == values_of(english)
  prove values_with_terms(french).map(fact => fact.0) == values_of(french)

  permutation_map(values_with_terms(english), values_with_terms(french), fact => fact.0)
}

// It takes the two editions' figures in one section.
pub fn lend_years(edit english: [Figure], edit french: [Figure]) {
  claim only_adds_years(english, old english) and only_adds_years(french, old french)
  claim if (every figure in old english { not is_full_date(figure.value) })
      or every figure in old french { not is_full_date(figure.value) } {
    english == old english and french == old french
  }

  claim if gives_two_years(old english) or gives_two_years(old french) {
    english == old english and french == old french
  }

  claim english == lent(old english, year_to_take(old english, old french))
  claim french == lent(old french, year_to_take(old french, old english))

  // Dates that are written alike are read alike, wherever they stand.
  claim reads_alike(english, old english) and reads_alike(french, old french)

  // Editions that only differ in their order still do, so reordering is no fault.
  claim if is_permutation(values_of(old english), values_of(old french)) {
    is_permutation(values_of(english), values_of(french))
  } by {
    order_changes_no_year(old english, old french)
    lending_keeps_the_same_facts(old english, old french, year_to_take(old english, old french))
  }

  claim if is_permutation(values_with_terms(old english), values_with_terms(old french)) {
    is_permutation(values_with_terms(english), values_with_terms(french))
  } by {
    values_follow_their_terms(old english, old french)
  }

  (english_year, french_year) = (year_to_take(english, french), year_to_take(french, english))
  lend(edit english, english_year)
  lend(edit french, french_year)
}

spec fn readings(figures: [Figure]) -> [(Value, Bool)] {
  figures.map(figure => (figure.value, figure.is_certain))
}

pub spec fn is_shuffle(figures: [Figure], shuffled: [Figure]) -> Bool {
  is_permutation(readings(figures), readings(shuffled))
}

proof fn shuffling_keeps_years(figures: [Figure], shuffled: [Figure]) {
  require is_shuffle(figures, shuffled)

  claim every year: Int { is_only_year(figures, year) == is_only_year(shuffled, year) }

  prove readings(figures).map(reading => reading.0) == values_of(figures)
  prove readings(shuffled).map(reading => reading.0) == values_of(shuffled)

  permutation_map(readings(figures), readings(shuffled), reading => reading.0)
  order_changes_no_year(figures, shuffled)
}

proof fn counts_are_of_readings(figures: [Figure], year: Int?, value: Value) {
  claim mentions_of(lent(figures, year), value)
    == readings(figures).count(reading => with_year(reading.0, year) == value)
  claim certain_mentions_of(lent(figures, year), value)
    == readings(figures).count(reading => reading.1 and with_year(reading.0, year) == value)

  if figures.size > 0 {
    counts_are_of_readings(figures[..figures.size - 1], year, value)
  }
}

proof fn takes_same_year(
  own: [Figure],
  other: [Figure],
  shuffled_own: [Figure],
  shuffled_other: [Figure],
) {
  require is_shuffle(own, shuffled_own), is_shuffle(other, shuffled_other)

  claim year_to_take(shuffled_own, shuffled_other) == year_to_take(own, other)

  shuffling_keeps_years(own, shuffled_own)
  shuffling_keeps_years(other, shuffled_other)
}

// Once years are lent, an edition gives a value as often, however it and the other are ordered.
pub proof fn order_changes_no_count(
  own: [Figure],
  other: [Figure],
  shuffled_own: [Figure],
  shuffled_other: [Figure],
  value: Value,
) {
  require is_shuffle(own, shuffled_own), is_shuffle(other, shuffled_other)

  claim if year_to_take(own, other) returns year {
    year_to_take(shuffled_own, shuffled_other) == year
      and mentions_of(lent(own, year), value) == mentions_of(lent(shuffled_own, year), value)
      and certain_mentions_of(lent(own, year), value)
        == certain_mentions_of(lent(shuffled_own, year), value)
  }

  takes_same_year(own, other, shuffled_own, shuffled_other)
  if year_to_take(own, other) returns year {
    counts_are_of_readings(own, year, value)
    counts_are_of_readings(shuffled_own, year, value)
  }
}
