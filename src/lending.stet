// Lends a year to the dates of a section that leave it out. Writers give the year once, and a
// translator may put it on another date.
import ./calendar { Date }
import ./edition { Figure }
import ./terms { Terms }

// It orders a section's figures as they're read. Their positions put a paragraph's footnotes last.
type Place = (Size, Size)

fn place_of(figure: Figure) -> Place { (figure.sentence, figure.start) }

data FullDate { date: Date, place: Place }

fn full_date(figure: Figure) -> FullDate? {
  :date(date) = figure.value else return none
  if date.day is none or date.year is none { return none }
  FullDate { date, place: place_of(figure) }
}

// The full dates of one edition's section, in reading order.
type Lenders = List<FullDate> where it.size > 0

fn find_lenders(figures: [Figure]) -> Lenders? {
  Lenders.of(figures.filter_map(figure => full_date(figure)).sorted_by(full => full.place))
}

// The nearest full date before the figure, or else the first one after it.
fn lender_for(figure: Figure, lenders: Lenders) -> Date {
  earlier = lenders.partition_point(full => full.place < place_of(figure))
  lenders[if earlier > 0 { earlier - 1 } else { 0 }].date
}

fn with_year_of(date: Date, lender: Date) -> Date {
  if date.day is none or date.year is not none { return date }
  dated = Date { ..date, year: lender.year }
  if dated.exists() { dated } else { date }
}

// A date as it's written, and as it would be read beside the full date that lends to it.
data Guess { written: Date, guessed: Date, lender: Date, terms: Terms }

fn guess_for(figure: Figure, lenders: Lenders) -> Guess? {
  :date(written) = figure.value else return none
  lender = lender_for(figure, lenders)
  Guess { written, guessed: with_year_of(written, lender), lender, terms: figure.terms }
}

// What one edition gives more often than the other.
fn uneven<T: Key + Copy>(english: [T], french: [T]) -> Set<T> {
  var balance = Map<T, Int>()
  for item in english { balance.get_or_insert(item, 0) += 1 }
  for item in french { balance.get_or_insert(item, 0) -= 1 }

  balance.retain((_, count) => count != 0)
  Set.of(balance.keys())
}

fn without_year(date: Date) -> Date { Date { ..date, year: none } }

// The days and months that take a year. The guess depends on the order of the facts, which must
// never be a fault. So a date that both editions write alike is left as it is, unless more than the
// order sets it apart.
fn days_that_borrow(english: [Guess], french: [Guess]) -> Set<Date> {
  as_written = uneven(english.map(guess => guess.written), french.map(guess => guess.written))
  as_guessed = uneven(english.map(guess => guess.guessed), french.map(guess => guess.guessed))
  with_terms = uneven(
    english.map(guess => (guess.written, guess.terms)),
    french.map(guess => (guess.written, guess.terms)),
  )

  // Different terms are compared year by year, so long as the editions agree on the years.
  var days = Set.of(with_terms.map(((date, _)) => without_year(date)))
    .difference(Set.of(as_guessed.map(date => without_year(date))))
  days.extend(as_written.map(date => without_year(date)))

  // A full date that's at fault may be why the years differ.
  at_fault = as_written.intersection(as_guessed)
  for guess in english + french {
    if guess.written.year is none and at_fault.has(guess.lender) { days.add(guess.written) }
  }

  days
}

fn lend(edit figures: [Figure], lenders: Lenders, days: Set<Date>) {
  for edit figure in figures {
    guess = guess_for(figure, lenders) else continue
    if days.has(without_year(guess.written)) { figure.value = :date(guess.guessed) }
  }
}

// It takes the two editions' figures in one section.
pub fn lend_years(edit english: [Figure], edit french: [Figure]) {
  english_lenders = find_lenders(english) else return
  french_lenders = find_lenders(french) else return
  days = days_that_borrow(
    english.filter_map(figure => guess_for(figure, english_lenders)),
    french.filter_map(figure => guess_for(figure, french_lenders)),
  )

  lend(edit english, english_lenders, days)
  lend(edit french, french_lenders, days)
}
