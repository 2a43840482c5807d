// Writes out any of a notice's characters as references or escapes. The notice has to be read just
// as it was before, and quoted as it's now written.
import ./edition
import ./passage { Language }
import ./suitability

type Form = plain | decimal | hexadecimal | named | escaped

const names: Map<Char, Text> = Map.of_pairs([
  ('\u{a0}', "nbsp"),
  ('\u{2009}', "thinsp"),
  ('–', "ndash"),
  ('’', "rsquo"),
  ('«', "laquo"),
  ('»', "raquo"),
  ('&', "amp"),
  ('$', "dollar"),
  ('€', "euro"),
  ('¢', "cent"),
  ('%', "percnt"),
  ('à', "agrave"),
  ('é', "eacute"),
  ('É', "Eacute"),
  ('û', "ucirc"),
  ('½', "frac12"),
])

// A character has the same form wherever it is, so a quotation's is known too.
fn written_out(text: Str, forms: [Form]) -> Text {
  text.char_list()
    .map(char => {
      code = Int(char)
      match if char == '\n' { Form.plain } else { forms[code % forms.size] } {
        :decimal => "&#{code};"
        :hexadecimal => "&#x{code.hex(1)};"
        :named if names.has(char) => "&{names[char]};"
        :escaped if "$%&'()*+,-./:#|_[]".contains("{char}") => "\\{char}"
        else => "{char}"
      }
    })
    .join("")
}

// A line break is quoted as a plain space, and a written-out one may be left at a sentence's end.
fn without_spaces(quotation: Str, forms: [Form]) -> Text {
  quotation.replace(written_out(" ", forms), "").replace(" ", "")
}

fn expect_same_quotation(plain: Str, written: Str, forms: [Form]) {
  expect without_spaces(written, forms) == without_spaces(written_out(plain, forms), forms)
}

fn expect_same_reading(language: Language, text: Str, forms: [Form]) {
  written = written_out(text, forms)
  for expected in Language.all {
    expect suitability.problem(expected, written) == suitability.problem(expected, text)
  }

  (plain, sections) = (edition.read(language, text), edition.read(language, written))
  expect sections.map(section => section.name) == plain.map(section => section.name)
  for index, section in sections {
    twin = plain[index]
    expect section.figures.map(f => (f.value, f.is_certain, f.sentence))
      == twin.figures.map(f => (f.value, f.is_certain, f.sentence))
    expect section.sentences.map(s => s.line) == twin.sentences.map(s => s.line)
    for at, figure in section.figures {
      expect_same_quotation(twin.figures[at].written, figure.written, forms)
    }

    for at, sentence in section.sentences {
      expect_same_quotation(twin.sentences[at].text, sentence.text, forms)
      expect written.lines().map(line => line.trim()).join(" ").contains(sentence.text)
    }
  }
}

const english_lines: List<Text> = [
  "",
  "",
  "---",
  "1. Fees",
  "2. Send these:",
  "1.",
  "## Section 3",
  "3.1 Dates",
  "**Annex A**",
  "Pay $1,500.50 within 30\u{a0}days. *Why?* Ask Smith & Sons.",
  "- 5–10% by July 1st, 2027 at 5:30 p.m. ET",
  "(2) Call 1-800-555-0199 by 03/04/2027.",
  "| twenty-five euros | [form](https://a.ca/7?a=1&b=2) |",
]

const french_lines: List<Text> = [
  "",
  "",
  "1. Droits",
  "2. Envoyez\u{a0}:",
  "## Article\u{a0}3",
  "3.1 Échéance",
  "Annexe A",
  "Vingt-Cinq jours à Sept-Îles",
  "Payez 1\u{a0}500,50\u{2009}$ dans les 30\u{a0}mois. «\u{a0}Merci.\u{a0}» Été 2027.",
  "– de 5 à 10\u{a0}% jusqu’au 1er août 2027 à 17 h 30, heure de l’Est",
  "a) vingt-cinq €, 50 ¢ ou 2½ années",
  "Le 3 février, versez 1 \n 500 $.",
]

test "any notice reads the same when it's written out" (
  picks: List<u8>,
  forms: [Form; 13],
  language: Language,
) {
  lines = if language == :english { english_lines } else { french_lines }
  expect_same_reading(language, picks.map(pick => lines[Int(pick) % lines.size]).join("\n"), forms)
}
