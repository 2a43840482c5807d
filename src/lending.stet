// Lends a year to the dates of a section that leave it out. Writers give the year once, and a
// translator may put it on another date.
import ./calendar { Date }
import ./edition { Figure }

// It orders a section's figures as they're read. Their positions put a paragraph's footnotes last.
type Place = (Size, Size)

fn place_of(figure: Figure) -> Place { (figure.sentence, figure.start) }

data FullDate { date: Date, place: Place }

fn full_date(figure: Figure) -> FullDate? {
  :date(date) = figure.value else return none
  if date.day is none or date.year is none { return none }
  FullDate { date, place: place_of(figure) }
}

// The full dates of one edition's section, in reading order.
type Lenders = List<FullDate> where it.size > 0

fn find_lenders(figures: [Figure]) -> Lenders? {
  Lenders.of(figures.filter_map(figure => full_date(figure)).sorted_by(full => full.place))
}

// The nearest full date before the figure, or else the first one after it.
fn lender_for(figure: Figure, lenders: Lenders) -> Date {
  earlier = lenders.partition_point(full => full.place < place_of(figure))
  lenders[if earlier > 0 { earlier - 1 } else { 0 }].date
}

fn with_year_of(date: Date, lender: Date) -> Date {
  if date.day is none or date.year is not none { return date }
  dated = Date { ..date, year: lender.year }
  if dated.exists() { dated } else { date }
}

fn lend(edit figures: [Figure], lenders: Lenders) {
  for edit figure in figures {
    :date(date) = figure.value else continue
    figure.value = :date(with_year_of(date, lender_for(figure, lenders)))
  }
}

// It takes the two editions' figures in one section.
pub fn lend_years(edit english: [Figure], edit french: [Figure]) {
  english_lenders = find_lenders(english) else return
  french_lenders = find_lenders(french) else return
  lend(edit english, english_lenders)
  lend(edit french, french_lenders)
}
