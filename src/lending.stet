// Lends a year to the dates of a section that leave it out. Writers give the year once, and a
// translator may put it on another date.
import ./calendar { Date }
import ./edition { Figure }
import ./terms { Terms }
import ./values { Value }

spec fn is_full_date(value: Value) -> Bool {
  value is :date(date) and date.day is not none and date.year is not none
}

spec fn gives_year(figures: [Figure], year: Int?) -> Bool {
  any figure in figures {
    is_full_date(figure.value) and figure.value is :date(date) and date.year == year
  }
}

// Nothing about a figure changes, but that a day with no year may take one of its own section's.
spec fn is_reading_of(compared: Figure, written: Figure, section: [Figure]) -> Bool {
  compared == written
    or (written.value is :date(bare)
      and bare.day is not none
      and bare.year is none
      and compared.value is :date(dated)
      and compared == Figure { ..written, value: :date(Date { ..bare, year: dated.year }) }
      and gives_year(section, dated.year))
}

pub spec fn only_adds_years(compared: [Figure], written: [Figure]) -> Bool {
  compared.size == written.size
    and every at in 0..written.size { is_reading_of(compared[at], written[at], written) }
}

// It orders a section's figures as they're read. Their positions put a paragraph's footnotes last.
type Place = (Size, Size)

fn place_of(figure: Figure) -> Place { (figure.sentence, figure.start) }

data FullDate { date: Date, place: Place }

fn full_date(figure: Figure) -> FullDate? {
  :date(date) = figure.value else return none
  if date.day is none or date.year is none { return none }
  FullDate { date, place: place_of(figure) }
}

// The full dates of one edition's section, in reading order.
type Lenders = List<FullDate> where it.size > 0

fn find_lenders(figures: [Figure]) -> Lenders? {
  claim (result is not none) == any figure in figures { is_full_date(figure.value) }
  claim if result is some(lenders) {
    every full in lenders { gives_year(figures, full.date.year) }
  }

  Lenders.of(figures.filter_map(figure => full_date(figure)).sorted_by(full => full.place))
}

// The nearest full date before the figure, or else the first one after it.
fn lender_for(figure: Figure, lenders: Lenders) -> Date {
  earlier = lenders.partition_point(full => full.place < place_of(figure))
  lenders[if earlier > 0 { earlier - 1 } else { 0 }].date
}

fn with_year_of(date: Date, lender: Date) -> Date {
  if date.day is none or date.year is not none { return date }
  dated = Date { ..date, year: lender.year }
  if dated.exists() { dated } else { date }
}

// A date as it's written, and as it would be read beside the full date that lends to it.
data Guess { written: Date, guessed: Date, lender: Date, terms: Terms }

fn guess_for(figure: Figure, lenders: Lenders) -> Guess? {
  :date(written) = figure.value else return none
  lender = lender_for(figure, lenders)
  Guess { written, guessed: with_year_of(written, lender), lender, terms: figure.terms }
}

// What one edition gives more often than the other.
fn uneven<T: Key + Copy>(english: [T], french: [T]) -> Set<T> {
  var balance = Map<T, Int>()
  for item in english { balance.get_or_insert(item, 0) += 1 }
  for item in french { balance.get_or_insert(item, 0) -= 1 }

  balance.retain((_, count) => count != 0)
  Set.of(balance.keys())
}

fn without_year(date: Date) -> Date { Date { ..date, year: none } }

// The days and months that take a year. The guess depends on the order of the facts, which must
// never be a fault. So a date that both editions write alike is left as it is, unless more than the
// order sets it apart.
fn days_that_borrow(english: [Guess], french: [Guess]) -> Set<Date> {
  as_written = uneven(english.map(guess => guess.written), french.map(guess => guess.written))
  as_guessed = uneven(english.map(guess => guess.guessed), french.map(guess => guess.guessed))
  with_terms = uneven(
    english.map(guess => (guess.written, guess.terms)),
    french.map(guess => (guess.written, guess.terms)),
  )

  // Different terms are compared year by year, so long as the editions agree on the years.
  var days = Set.of(with_terms.map(((date, _)) => without_year(date)))
    .difference(Set.of(as_guessed.map(date => without_year(date))))
  days.extend(as_written.map(date => without_year(date)))

  // A full date that's at fault may be why the years differ.
  at_fault = as_written.intersection(as_guessed)
  for guess in english + french {
    if guess.written.year is none and at_fault.has(guess.lender) { days.add(guess.written) }
  }

  days
}

fn lend_to(edit figure: Figure, lenders: Lenders, days: Set<Date>) {
  guess = guess_for(figure, lenders) else return
  if days.has(without_year(guess.written)) { figure.value = :date(guess.guessed) }
}

fn lend(edit figures: [Figure], lenders: Lenders, days: Set<Date>) {
  proved require every full in lenders { gives_year(figures, full.date.year) }

  claim only_adds_years(figures, old figures)

  for edit figure in figures { lend_to(edit figure, lenders, days) }
}

// It takes the two editions' figures in one section.
pub fn lend_years(edit english: [Figure], edit french: [Figure]) {
  claim only_adds_years(english, old english) and only_adds_years(french, old french)
  claim if (every figure in old english { not is_full_date(figure.value) })
      or every figure in old french { not is_full_date(figure.value) } {
    english == old english and french == old french
  }

  english_lenders = find_lenders(english) else return
  french_lenders = find_lenders(french) else return
  days = days_that_borrow(
    english.filter_map(figure => guess_for(figure, english_lenders)),
    french.filter_map(figure => guess_for(figure, french_lenders)),
  )

  lend(edit english, english_lenders, days)
  lend(edit french, french_lenders, days)
}
