// Lists the values in a text, for tests. One that may not be a figure at all ends with "?".
import ./edition
import ./findings
import ./sharing
import ./passage { Language, Passage }

pub fn values_in(language: Language, text: Str) -> Text {
  found = sharing.complete_mentions(Passage(language, text))
  found.map(m => "{m.value().describe()}{if m.is_certain() { "" } else { "?" }}").join("; ")
}

pub fn english(text: Str) -> Text { values_in(:english, text) }

pub fn french(text: Str) -> Text { values_in(:french, text) }

// Whether two whole editions pass the check.
pub fn agree(english_text: Str, french_text: Str) -> Bool {
  findings.compare(edition.read(:english, english_text), edition.read(:french, french_text))
    .all(comparison => comparison.fault_count() == 0)
}
