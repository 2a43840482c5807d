// Lists the values in a text, for tests. One that may not be a figure at all ends with "?".
import ./edition
import ./findings
import ./sharing
import ./passage { Language, Passage }
import ./terms { TermKind }

fn placed_values(passage: Passage) -> List<(Size, Text)> {
  sharing.complete_mentions(passage).map(mention => {
    doubt = if mention.is_certain() { "" } else { "?" }
    (passage.tokens[mention.start].start, "{mention.value().describe()}{doubt}")
  })
}

pub fn values_in(language: Language, text: Str) -> Text {
  passage = Passage(language, text)
  (placed_values(passage) + placed_values(passage.footnotes()))
    .sorted_by(((start, _)) => start)
    .map(((_, value)) => value)
    .join("; ")
}

pub fn english(text: Str) -> Text { values_in(:english, text) }

pub fn french(text: Str) -> Text { values_in(:french, text) }

// Whether two whole editions pass the check.
pub fn agree(english_text: Str, french_text: Str) -> Bool {
  findings.compare(edition.read(:english, english_text), edition.read(:french, french_text))
    .all(comparison => comparison.fault_count() == 0)
}

// Each figure that has terms, as in "30 days: at most, after".
pub fn terms_in(language: Language, text: Str) -> Text {
  edition.read(language, text)
    .flat_map(section => section.figures)
    .filter_map(figure => {
      meanings =
        TermKind.all.filter_map(kind => figure.terms.get(kind)).map(term => "{term.meaning}")
      if meanings.is_empty() { none } else { "{figure.value.describe()}: {meanings.join(", ")}" }
    })
    .join("; ")
}

pub fn english_terms(text: Str) -> Text { terms_in(:english, text) }

pub fn french_terms(text: Str) -> Text { terms_in(:french, text) }
