// The helpers that tests share, to see how a text is read and how two editions compare.
import ./edition { Figure }
import ./findings { Comparison }
import ./passage { Found, Language, Passage }
import ./report
import ./terms { TermKind }

// The figures of a whole edition, as the command reads it. Each paragraph's footnotes come last.
pub fn figures_in(language: Language, text: Str) -> List<Figure> {
  edition.read(language, text).flat_map(section => section.figures)
}

pub fn value_list(language: Language, text: Str) -> List<Text> {
  figures_in(language, text).map(figure => figure.value.describe())
}

// The values on one line. An uncertain figure's ends with "?".
pub fn values_in(language: Language, text: Str) -> Text {
  figures_in(language, text)
    .map(figure => "{figure.value.describe()}{if figure.is_certain { "" } else { "?" }}")
    .join("; ")
}

pub fn english(text: Str) -> Text { values_in(:english, text) }

pub fn french(text: Str) -> Text { values_in(:french, text) }

// What one reader finds at the token `at`, as `describe` puts it, and then any tokens that it left.
pub fn found_by<T>(
  reader: fn(Passage, Int) -> Found<T>?,
  passage: Passage,
  at: Int,
  describe: fn(T) -> Text,
) -> Text {
  found = reader(passage, at) else return "none"
  describe(found.value) + passage.tokens[found.end..].map(token => " {token.key}").join("")
}

pub fn compare(english_text: Str, french_text: Str, is_strict: Bool = false) -> List<Comparison> {
  findings.compare(
    edition.read(:english, english_text),
    edition.read(:french, french_text),
    is_strict,
  )
}

// Whether two whole editions pass the check.
pub fn agree(english_text: Str, french_text: Str, is_strict: Bool = false) -> Bool {
  compare(english_text, french_text, is_strict).all(comparison => comparison.fault_count() == 0)
}

// The first line of each finding in the report, whose summary has to count just those.
pub fn headlines(english_text: Str, french_text: Str, is_strict: Bool) -> List<Text> {
  written = report.write(compare(english_text, french_text, is_strict))
  lines = written.lines().filter(line => line.starts_with("  ") and not line.starts_with("   "))
  outcome = if lines.is_empty() { "The figures agree" } else { "\n{lines.size} finding" }
  expect written.contains(outcome)
  lines.map(line => "{line.trim()}")
}

// Each figure that has terms, as in "30 days: at most, after".
pub fn terms_in(language: Language, text: Str) -> Text {
  figures_in(language, text)
    .filter_map(figure => {
      meanings =
        TermKind.all.filter_map(kind => figure.terms.get(kind)).map(term => "{term.meaning}")
      if meanings.is_empty() { none } else { "{figure.value.describe()}: {meanings.join(", ")}" }
    })
    .join("; ")
}

pub fn english_terms(text: Str) -> Text { terms_in(:english, text) }

pub fn french_terms(text: Str) -> Text { terms_in(:french, text) }
