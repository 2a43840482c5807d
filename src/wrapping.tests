// Wraps a numbered clause at each space in its figure, and just before it. It has to be read as it
// is on one line.
import ./edition
import ./facts { Fact, Form, Seed }
import ./passage { Language }
import ./reading { terms_in }

// Each section's name and values, and then the terms.
fn summary(language: Language, text: Str) -> Text {
  sections = edition.read(language, text).map(section => {
    "{section.name}={section.figures.map(figure => figure.value.describe()).join(", ")}"
  })

  "{sections.join("; ")} / {terms_in(language, text)}"
}

fn bounds_for(kind: facts.Kind, language: Language) -> Str {
  match (kind, language) {
    (:date | :ambiguous_date | :time, :english) =>
      "before|no later than|until|on or after|by Friday"
    (:date | :ambiguous_date | :time, :french) => "avant|au plus tard le|jusqu’à|dès le"
    (_, :english) => "at least|within|up to|at most a"
    (_, :french) => "au moins|dans les|au plus de"
  }
}

// The @ stands for the clause.
const layouts: List<Text> = [
  "1. @",
  "1. @\n\n2. Fin",
  "1. @ Fin.\n2. Fin",
  "4.1 @\n4.2 Fin",
  "1 @\n\n2 Fin",
  "1. Note\n@",
  "## 1. Note\n\n1. @\n2. Fin",
]

fn expect_same_when_wrapped(fact: Fact, form: Form, language: Language, layout: Str) {
  words = fact.written(language, form).split(' ').map(word => "{word}")
  for bound in bounds_for(fact.kind, language).split('|') {
    expected = summary(language, layout.replace("@", "Note {bound} {words.join(" ")}."))
    for at in 0..words.size {
      above = "Note {bound} {words[..at].join(" ")}"
      text = layout.replace("@", "{above}\n{words[at..].join(" ")}.")

      // A list's first or next number is still an item.
      if words[at..] is ["1" | "2"] and layout.contains("@ Fin") { continue }
      expect summary(language, text) == expected
    }
  }
}

// Small numbers look the most like a list's or a section's.
test "a clause reads the same wherever its figure wraps" (size: u16, form: Form, layout: u8) {
  for kind in facts.Kind.all {
    for language in Language.all {
      fact = Seed { kind, size }.fact()
      expect_same_when_wrapped(fact, form, language, layouts[Int(layout) % layouts.size])
    }
  }
}

fn english(text: Str) -> Text { summary(:english, text) }

test "so it does where the rest looks like a label" {
  wrapped = each(
    "1. File within one\n(1) month.",
    "1. File within thirty\n(60) days.",
    "1. (1) File within two\n(2) Business Days.\n(2) Pay $5.",
    "1. Apply before March\n1.",
    "1. Score at least\n2.\n\n2. Fees",
    "1. Wait at least\n1.1 Business days",
  )
  expect english(wrapped) == english(wrapped.cut('\n').0 + " " + (wrapped.cut('\n').1 else ""))
}

test "a list's first or next number is still an item" {
  expect english("1. Apply before\n2. Pay $5") == "=; 1=; 2=5 dollars / "
  expect english("1. Before and after\n1.1 Scope") == "=; 1=; 1.1= / "
  expect english("1. Pay at least\n  1. $5\n  2. $6") == "=; 1=5 dollars, 6 dollars / "
  expect english("## 1. A\n\n1. Pay at least\n2. $6") == "=; 1=6 dollars / "
  expect english("1. Stage three\n(1) pay $5") == "=; 1=3, 5 dollars / "
  expect english("1. Choose one\n(1) day pass;\n(2) week pass") == "=; 1=1 / "
  expect english("(1) Permits: two\n(2) Days: 5") == "=2, 5 / "
}

test "a marked heading doesn't run on, and nor does a title above other words" {
  expect english("{each("## 1.", "Section 1")} Apply before\nMarch 31") == "=; 1=31 March / "
  expect edition.read(:english, "1. Before and after\nPay $5.")[1].sentences.size == 2
}

expect english("1. Pay at least\nFive") == "=; 1=5 / 5: at least"

expect terms_in(:english, "1. No earlier than May 3 nor later than\nJune 4")
  == "3 May: no earlier than; 4 June: no later than"
