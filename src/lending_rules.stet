// Proves the rules about lent years that an editor relies on. `lend_years` is proved to give
// `lent`, which only restates the code. These rules are worded apart from it, so a slip in
// `with_year` would break them. Nothing here runs.
import ./calendar { Date }
import ./edition { Figure }
import ./lending { with_year, year_to_take }
import ./values { Value }

spec fn is_full_date(value: Value) -> Bool {
  value is :date(date) and date.day is not none and date.year is not none
}

pub spec fn gives_year(figures: [Figure], year: Int?) -> Bool {
  any figure in figures {
    is_full_date(figure.value) and figure.value is :date(date) and date.year == year
  }
}

pub spec fn is_only_year(figures: [Figure], year: Int) -> Bool {
  gives_year(figures, year) and every other: Int {
    if gives_year(figures, other) { other == year }
  }
}

pub spec fn lent(figures: [Figure], year: Int?) -> [Figure] {
  opaque

  figures.map(figure => Figure { ..figure, value: with_year(figure.value, year) })
}

// Nothing about a figure changes, but that a day with no year may take one of its own section's.
spec fn is_reading_of(compared: Figure, written: Figure, section: [Figure]) -> Bool {
  compared == written
    or (written.value is :date(bare)
      and bare.day is not none
      and bare.year is none
      and compared.value is :date(dated)
      and compared == Figure { ..written, value: :date(Date { ..bare, year: dated.year }) }
      and gives_year(section, dated.year))
}

pub spec fn only_adds_years(compared: [Figure], written: [Figure]) -> Bool {
  compared.size == written.size
    and every at in 0..written.size { is_reading_of(compared[at], written[at], written) }
}

pub proof fn changes_nothing_else(own: [Figure], other: [Figure]) {
  claim only_adds_years(lent(own, year_to_take(own, other)), own)
}

spec fn has_no_full_date(figures: [Figure]) -> Bool {
  every figure in figures { not is_full_date(figure.value) }
}

spec fn gives_two_years(figures: [Figure]) -> Bool {
  any one: Int {
    any other: Int {
      one != other and gives_year(figures, one) and gives_year(figures, other)
    }
  }
}

// No date takes a year if either edition has no full date, or full dates in two years.
pub proof fn needs_one_year_in_each(own: [Figure], other: [Figure]) {
  claim if has_no_full_date(own)
      or has_no_full_date(other)
      or gives_two_years(own)
      or gives_two_years(other) {
    lent(own, year_to_take(own, other)) == own
  }
}

// Dates that are written alike are read alike, wherever they stand.
pub proof fn reads_alike(figures: [Figure], year: Int?, one: Size, other: Size) {
  require one < figures.size, other < figures.size
  require figures[one].value == figures[other].value

  claim lent(figures, year)[one].value == lent(figures, year)[other].value
}
