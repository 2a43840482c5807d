// Lends a year to the dates of a section that leave it out. Writers give the year once, and a
// translator may put it on another date.
import ./calendar { Date }
import ./edition { Figure }
import ./lending_rules { is_only_year, lent }
import ./values { Value }

fn year_of_full_date(value: Value) -> Int? {
  if value is :date(date) and date.day is not none { date.year } else { none }
}

fn only_year(figures: [Figure]) -> Int? {
  claim every year: Int { (result == year) == is_only_year(figures, year) }

  first = try figures.first_where(figure => year_of_full_date(figure.value) is not none)
  year = try year_of_full_date(first.value)
  if figures.all(figure => (year_of_full_date(figure.value) else year) == year) {
    year
  } else {
    none
  }
}

// The year that one edition's dates take. If either has two, there's no telling which is meant.
pub fn year_to_take(own: [Figure], other: [Figure]) -> Int? {
  claim every year: Int {
    (result == year)
      == (is_only_year(own, year) and any theirs: Int { is_only_year(other, theirs) })
  }

  their_year = only_year(other)
  prove if their_year is some(theirs) { is_only_year(other, theirs) }

  if their_year is none { none } else { only_year(own) }
}

pub fn with_year(value: Value, year: Int?) -> Value {
  :date(date) = value else return value
  dated = Date { ..date, year }
  if date.day is not none and date.year is none and dated.exists() { :date(dated) } else { value }
}

fn lend(edit figures: [Figure], year: Int?) {
  claim figures == lent(old figures, year)

  for edit figure in figures { figure.value = with_year(figure.value, year) }
}

// It takes the two editions' figures in one section. lending_rules.stet proves what follows.
pub fn lend_years(edit english: [Figure], edit french: [Figure]) {
  claim english == lent(old english, year_to_take(old english, old french))
  claim french == lent(old french, year_to_take(old french, old english))

  (english_year, french_year) = (year_to_take(english, french), year_to_take(french, english))
  lend(edit english, english_year)
  lend(edit french, french_year)
}
