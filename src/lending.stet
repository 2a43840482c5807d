// Lends a year to the dates of a section that leave it out. Writers give the year once, and a
// translator may put it on another date.
import ./calendar { Date }
import ./edition { Figure }
import ./values { Value }

spec fn is_full_date(value: Value) -> Bool {
  value is :date(date) and date.day is not none and date.year is not none
}

pub spec fn gives_year(figures: [Figure], year: Int?) -> Bool {
  any figure in figures {
    is_full_date(figure.value) and figure.value is :date(date) and date.year == year
  }
}

// Nothing about a figure changes, but that a day with no year may take one of its own section's.
spec fn is_reading_of(compared: Figure, written: Figure, section: [Figure]) -> Bool {
  compared == written
    or (written.value is :date(bare)
      and bare.day is not none
      and bare.year is none
      and compared.value is :date(dated)
      and compared == Figure { ..written, value: :date(Date { ..bare, year: dated.year }) }
      and gives_year(section, dated.year))
}

pub spec fn only_adds_years(compared: [Figure], written: [Figure]) -> Bool {
  compared.size == written.size
    and every at in 0..written.size { is_reading_of(compared[at], written[at], written) }
}

spec fn reads_alike(compared: [Figure], written: [Figure]) -> Bool {
  compared.size == written.size and every one in 0..written.size {
    every other in 0..written.size {
      if written[one].value == written[other].value { compared[one].value == compared[other].value }
    }
  }
}

pub spec fn is_only_year(figures: [Figure], year: Int) -> Bool {
  gives_year(figures, year) and every other: Int {
    if gives_year(figures, other) { other == year }
  }
}

spec fn gives_two_years(figures: [Figure]) -> Bool {
  any one: Int {
    any other: Int {
      one != other and gives_year(figures, one) and gives_year(figures, other)
    }
  }
}

fn year_of_full_date(value: Value) -> Int? {
  if value is :date(date) and date.day is not none { date.year } else { none }
}

fn only_year(figures: [Figure]) -> Int? {
  claim every year: Int { (result == year) == is_only_year(figures, year) }

  first = try figures.first_where(figure => year_of_full_date(figure.value) is not none)
  year = try year_of_full_date(first.value)
  if figures.all(figure => (year_of_full_date(figure.value) else year) == year) {
    year
  } else {
    none
  }
}

// The year that one edition's dates take. If either has two, there's no telling which is meant.
pub fn year_to_take(own: [Figure], other: [Figure]) -> Int? {
  claim every year: Int {
    (result == year)
      == (is_only_year(own, year) and any theirs: Int { is_only_year(other, theirs) })
  }

  their_year = only_year(other)
  prove if their_year is some(theirs) { is_only_year(other, theirs) }

  if their_year is none { none } else { only_year(own) }
}

pub fn with_year(value: Value, year: Int?) -> Value {
  :date(date) = value else return value
  dated = Date { ..date, year }
  if date.day is not none and date.year is none and dated.exists() { :date(dated) } else { value }
}

pub spec fn lent(figures: [Figure], year: Int?) -> [Figure] {
  opaque

  figures.map(figure => Figure { ..figure, value: with_year(figure.value, year) })
}

fn lend(edit figures: [Figure], year: Int?) {
  proved require year is none or gives_year(figures, year)

  claim figures == lent(old figures, year)
  claim only_adds_years(figures, old figures) and reads_alike(figures, old figures)
  claim if year is none { figures == old figures }

  for edit figure in figures { figure.value = with_year(figure.value, year) }
}

// It takes the two editions' figures in one section.
pub fn lend_years(edit english: [Figure], edit french: [Figure]) {
  claim only_adds_years(english, old english) and only_adds_years(french, old french)
  claim if (every figure in old english { not is_full_date(figure.value) })
      or every figure in old french { not is_full_date(figure.value) } {
    english == old english and french == old french
  }

  claim if gives_two_years(old english) or gives_two_years(old french) {
    english == old english and french == old french
  }

  claim english == lent(old english, year_to_take(old english, old french))
  claim french == lent(old french, year_to_take(old french, old english))

  // Dates that are written alike are read alike, wherever they stand.
  claim reads_alike(english, old english) and reads_alike(french, old french)

  (english_year, french_year) = (year_to_take(english, french), year_to_take(french, english))
  lend(edit english, english_year)
  lend(edit french, french_year)
}
