// Lists the values in a text, for tests. One that may not be a figure at all ends with "?".
import ./edition
import ./findings { Comparison }
import ./report
import ./sharing
import ./passage { Language, Passage }
import ./terms { TermKind }

fn placed_values(passage: Passage) -> List<(Size, Text)> {
  sharing.complete_mentions(passage).map(mention => {
    doubt = if mention.is_certain() { "" } else { "?" }
    (passage.tokens[mention.start].start, "{mention.value().describe()}{doubt}")
  })
}

pub fn values_in(language: Language, text: Str) -> Text {
  passage = Passage(language, text)
  (placed_values(passage) + placed_values(passage.footnotes()))
    .sorted_by(((start, _)) => start)
    .map(((_, value)) => value)
    .join("; ")
}

pub fn english(text: Str) -> Text { values_in(:english, text) }

pub fn french(text: Str) -> Text { values_in(:french, text) }

pub fn compare(english_text: Str, french_text: Str, is_strict: Bool = false) -> List<Comparison> {
  findings.compare(
    edition.read(:english, english_text),
    edition.read(:french, french_text),
    is_strict,
  )
}

// Whether two whole editions pass the check.
pub fn agree(english_text: Str, french_text: Str, is_strict: Bool = false) -> Bool {
  compare(english_text, french_text, is_strict).all(comparison => comparison.fault_count() == 0)
}

// The first line of each finding in the report, whose summary has to count just those.
pub fn headlines(english_text: Str, french_text: Str, is_strict: Bool) -> List<Text> {
  written = report.write(compare(english_text, french_text, is_strict))
  lines = written.lines().filter(line => line.starts_with("  ") and not line.starts_with("   "))
  outcome = if lines.is_empty() { "The figures agree" } else { "\n{lines.size} finding" }
  expect written.contains(outcome)
  lines.map(line => "{line.trim()}")
}

// Each figure that has terms, as in "30 days: at most, after".
pub fn terms_in(language: Language, text: Str) -> Text {
  edition.read(language, text)
    .flat_map(section => section.figures)
    .filter_map(figure => {
      meanings =
        TermKind.all.filter_map(kind => figure.terms.get(kind)).map(term => "{term.meaning}")
      if meanings.is_empty() { none } else { "{figure.value.describe()}: {meanings.join(", ")}" }
    })
    .join("; ")
}

pub fn english_terms(text: Str) -> Text { terms_in(:english, text) }

pub fn french_terms(text: Str) -> Text { terms_in(:french, text) }
