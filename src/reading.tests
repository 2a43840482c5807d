// Lists the values in a text, for tests. One that may not be a figure at all ends with "?".
import ./sharing
import ./passage { Language, Passage }

pub fn values_in(language: Language, text: Str) -> Text {
  found = sharing.complete_mentions(Passage(language, text))
  found.map(m => "{m.value().describe()}{if m.is_certain() { "" } else { "?" }}").join("; ")
}

pub fn english(text: Str) -> Text { values_in(:english, text) }

pub fn french(text: Str) -> Text { values_in(:french, text) }
