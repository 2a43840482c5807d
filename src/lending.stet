// Lends a year to the dates of a section that leave it out. Writers give the year once, and a
// translator may put it on another date.
import ./calendar { Date }
import ./edition { Figure }
import ./terms { Terms }
import ./values { Value }

spec fn is_full_date(value: Value) -> Bool {
  value is :date(date) and date.day is not none and date.year is not none
}

spec fn gives_year(figures: [Figure], year: Int?) -> Bool {
  any figure in figures {
    is_full_date(figure.value) and figure.value is :date(date) and date.year == year
  }
}

// Nothing about a figure changes, but that a day with no year may take one of its own section's.
spec fn is_reading_of(compared: Figure, written: Figure, section: [Figure]) -> Bool {
  compared == written
    or (written.value is :date(bare)
      and bare.day is not none
      and bare.year is none
      and compared.value is :date(dated)
      and compared == Figure { ..written, value: :date(Date { ..bare, year: dated.year }) }
      and gives_year(section, dated.year))
}

pub spec fn only_adds_years(compared: [Figure], written: [Figure]) -> Bool {
  compared.size == written.size
    and every at in 0..written.size { is_reading_of(compared[at], written[at], written) }
}

spec fn reads_alike(compared: [Figure], written: [Figure]) -> Bool {
  compared.size == written.size and every one in 0..written.size {
    every other in 0..written.size {
      if written[one].value == written[other].value { compared[one].value == compared[other].value }
    }
  }
}

// It orders a section's figures as they're read. Their positions put a paragraph's footnotes last.
type Place = (Size, Size)

fn place_of(figure: Figure) -> Place { (figure.sentence, figure.start) }

data FullDate { date: Date, place: Place }

fn full_date(figure: Figure) -> FullDate? {
  :date(date) = figure.value else return none
  if date.day is none or date.year is none { return none }
  FullDate { date, place: place_of(figure) }
}

// The full dates of one edition's section, in reading order.
type Lenders = List<FullDate> where it.size > 0

fn find_lenders(figures: [Figure]) -> Lenders? {
  claim (result is not none) == any figure in figures { is_full_date(figure.value) }
  claim if result is some(lenders) {
    every full in lenders { gives_year(figures, full.date.year) }
  }

  Lenders.of(figures.filter_map(figure => full_date(figure)).sorted_by(full => full.place))
}

// The nearest full date before the figure, or else the first one after it.
fn lender_for(figure: Figure, lenders: Lenders) -> Date {
  earlier = lenders.partition_point(full => full.place < place_of(figure))
  lenders[if earlier > 0 { earlier - 1 } else { 0 }].date
}

fn with_year_of(date: Date, lender: Date) -> Date {
  if date.day is none or date.year is not none { return date }
  dated = Date { ..date, year: lender.year }
  if dated.exists() { dated } else { date }
}

// A date as it's written, and as it would be read beside the full date that lends to it.
data Guess { written: Date, guessed: Date, lender: Date, terms: Terms }

fn guess_for(figure: Figure, lenders: Lenders) -> Guess? {
  :date(written) = figure.value else return none
  lender = lender_for(figure, lenders)
  Guess { written, guessed: with_year_of(written, lender), lender, terms: figure.terms }
}

pub spec fn values_of(figures: [Figure]) -> [Value] { figures.map(figure => figure.value) }

pub spec fn values_with_terms(figures: [Figure]) -> [(Value, Terms)] {
  figures.map(figure => (figure.value, figure.terms))
}

fn written_dates(guesses: [Guess]) -> List<Date> { guesses.map(guess => guess.written) }

fn guessed_dates(guesses: [Guess]) -> List<Date> { guesses.map(guess => guess.guessed) }

fn written_with_terms(guesses: [Guess]) -> List<(Date, Terms)> {
  guesses.map(guess => (guess.written, guess.terms))
}

spec fn times_guessed(figures: [Figure], lenders: Lenders, date: Date) -> Int {
  figures.count(figure => guess_for(figure, lenders)?.guessed == date)
}

fn guess_all(figures: [Figure], lenders: Lenders) -> List<Guess> {
  claim every date: Date {
    guessed_dates(result).count_of(date) == times_guessed(figures, lenders, date)
  }

  claim every date: Date {
    written_dates(result).count_of(date) == values_of(figures).count_of(:date(date))
  }

  claim every fact: (Date, Terms) {
    written_with_terms(result).count_of(fact)
      == values_with_terms(figures).count_of((:date(fact.0), fact.1))
  }

  figures.filter_map(figure => guess_for(figure, lenders))
}

// What one edition gives more often than the other.
fn uneven<T: Key + Copy>(english: [T], french: [T]) -> Set<T> {
  claim every item: T {
    result.has(item) == (english.count_of(item) != french.count_of(item))
  }

  var balance = Map<T, Int>()
  for at, item in english {
    invariant every key: T { (balance.get(key) else 0) == english[..at].count_of(key) }

    balance.get_or_insert(item, 0) += 1
  }

  for at, item in french {
    invariant every key: T {
      (balance.get(key) else 0) == english.count_of(key) - french[..at].count_of(key)
    }

    balance.get_or_insert(item, 0) -= 1
  }

  Set.of(balance.keys().filter(item => balance[item] != 0))
}

fn without_year(date: Date) -> Date { Date { ..date, year: none } }

// The days and months that take a year. The guess depends on the order of the facts, which must
// never be a fault. So a date that both editions write alike is left as it is, unless more than the
// order sets it apart.
fn days_that_borrow(english: [Guess], french: [Guess]) -> Set<Date> {
  claim if every date: Date {
    written_dates(english).count_of(date) == written_dates(french).count_of(date)
  } {
    every date: Date {
      if result.has(without_year(date)) {
        guessed_dates(english).count_of(date) == guessed_dates(french).count_of(date)
          and any fact: (Date, Terms) {
            written_with_terms(english).count_of(fact) != written_with_terms(french).count_of(fact)
          }
      }
    }
  }

  as_written = uneven(written_dates(english), written_dates(french))
  as_guessed = uneven(guessed_dates(english), guessed_dates(french))
  with_terms = uneven(written_with_terms(english), written_with_terms(french))
  days_among(english + french, as_written, as_guessed, with_terms)
}

// The three sets have the dates that the editions don't give equally often.
fn days_among(
  guesses: [Guess],
  as_written: Set<Date>,
  as_guessed: Set<Date>,
  with_terms: Set<(Date, Terms)>,
) -> Set<Date> {
  claim if every date: Date { not as_written.has(date) } {
    every date: Date {
      if result.has(without_year(date)) {
        not as_guessed.has(date) and any fact: (Date, Terms) { with_terms.has(fact) }
      }
    }
  }

  // Different terms are compared year by year, so long as the editions agree on the years.
  by_terms = Set.of(with_terms.keys().map(((date, _)) => without_year(date)))
    .difference(Set.of(as_guessed.keys().map(date => without_year(date))))

  // A full date that's at fault may be why the years differ.
  misled = guesses.filter(guess => {
    guess.written.year is none and as_written.has(guess.lender) and as_guessed.has(guess.lender)
  })

  by_terms.union(Set.of(as_written.keys().map(date => without_year(date)) + written_dates(misled)))
}

fn value_after_lending(figure: Figure, lenders: Lenders, days: Set<Date>) -> Value {
  guess = guess_for(figure, lenders) else return figure.value
  if days.has(without_year(guess.written)) { :date(guess.guessed) } else { figure.value }
}

fn lend(edit figures: [Figure], lenders: Lenders, days: Set<Date>) {
  proved require every full in lenders { gives_year(figures, full.date.year) }

  claim only_adds_years(figures, old figures)
  claim if every date: Date { not days.has(without_year(date)) } { figures == old figures }
  claim every value: Value {
    values_of(figures).count_of(value) == count_after_lending(old figures, lenders, days, value)
  } by {
    prove values_of(figures)
      == (old figures).map(figure => value_after_lending(figure, lenders, days))
    lending_keeps_each_day(old figures, lenders, days, value)
  }

  for edit figure in figures { figure.value = value_after_lending(figure, lenders, days) }
}

spec fn count_after_lending(
  figures: [Figure],
  lenders: Lenders,
  days: Set<Date>,
  value: Value,
) -> Int {
  if value is :date(date) and days.has(without_year(date)) {
    times_guessed(figures, lenders, date)
  } else {
    values_of(figures).count_of(value)
  }
}

proof fn lending_keeps_each_day(
  figures: [Figure],
  lenders: Lenders,
  days: Set<Date>,
  value: Value,
) {
  claim figures.map(figure => value_after_lending(figure, lenders, days)).count_of(value)
    == count_after_lending(figures, lenders, days, value)

  if figures.size > 0 {
    lending_keeps_each_day(figures[..figures.size - 1], lenders, days, value)
  }
}

proof fn values_follow_their_terms(english: [Figure], french: [Figure]) {
  claim if is_permutation(values_with_terms(english), values_with_terms(french)) {
    is_permutation(values_of(english), values_of(french))
  }

  prove values_with_terms(english).map(fact => fact.0) == values_of(english)
  prove values_with_terms(french).map(fact => fact.0) == values_of(french)

  permutation_map(values_with_terms(english), values_with_terms(french), fact => fact.0)
}

// It takes the two editions' figures in one section.
pub fn lend_years(edit english: [Figure], edit french: [Figure]) {
  claim only_adds_years(english, old english) and only_adds_years(french, old french)
  claim if (every figure in old english { not is_full_date(figure.value) })
      or every figure in old french { not is_full_date(figure.value) } {
    english == old english and french == old french
  }

  // Dates that are written alike are read alike, wherever they stand.
  claim reads_alike(english, old english) and reads_alike(french, old french)

  // Editions that only differ in their order still do, so reordering is no fault.
  claim if is_permutation(values_of(old english), values_of(old french)) {
    is_permutation(values_of(english), values_of(french))
  }

  claim if is_permutation(values_with_terms(old english), values_with_terms(old french)) {
    english == old english and french == old french
  }

  english_lenders = find_lenders(english) else return
  french_lenders = find_lenders(french) else return
  days = days_that_borrow(guess_all(english, english_lenders), guess_all(french, french_lenders))

  spec same_values = is_permutation(values_of(english), values_of(french))
  proof values_follow_their_terms(english, french)

  prove every date: Date {
    if same_values and days.has(without_year(date)) {
      times_guessed(english, english_lenders, date) == times_guessed(french, french_lenders, date)
    }
  }

  lend(edit english, english_lenders, days)
  lend(edit french, french_lenders, days)
}
