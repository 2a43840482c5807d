import ./edition
import ./facts { Form, Seed }
import ./passage { Language }
import ./reading { agree, figures_in, values_in }

test "formatting between a number and its unit hides no wrong deadline" {
  number = each("<b>30</b> ", "`30` ", "[30](/delai) ", "30<br>", "30\\\n")
  expect not agree("Reply within {number}days.", "Répondez dans les {number}mois.")
  expect agree("Reply within {number}days.", "Répondez dans les 30 jours.")
}

const wrappers: List<(Text, Text)> = [
  ("**", "**"),
  ("`", "`"),
  ("<b>", "</b>"),
  ("<STRONG>", "</STRONG>"),
  ("<span class=\"col-2 nowrap\">", "</span>"),
  ("<a href=\"/page-7\">", "</a>"),
  ("[", "](https://a.ca/7)"),
  ("[", "](../form-12.html \"Form 12\")"),
]

test "any fact reads the same with any run of its words formatted" (
  seed: Seed,
  form: Form,
  language: Language,
  start: u8,
  count: u8,
) {
  plain = "Note: {seed.fact().written(language, form)}"
  words = plain.split(' ').list()
  first = Int(start) % words.size
  last = first + Int(count) % (words.size - first)
  for (open, close) in wrappers {
    var marked = words.map(word => "{word}")
    marked[first] = "{open}{marked[first]}"
    marked[last].add(close)
    text = marked.join(" ")
    expect values_in(language, text) == values_in(language, plain)

    sentences = edition.read(language, "Go. {text}")[0].sentences
    expect sentences.map(sentence => sentence.text) == ["Go.", text]
  }
}

test "what only looks like formatting is read" {
  expect values_in(:english, "[note](30 days), a < 5 or b > 6") == "30 days; 5; 6"
  expect values_in(:english, each("100<br>200", "100</td><td>200", "100 [200]")) == "100; 200"
}

test "a footnote between a number and its unit hides no wrong deadline" {
  note = each("<sup>1</sup>", "[^1]", "¹")
  expect not agree("Reply within 30{note} days.", "Répondez dans les 30{note} mois.")
  expect agree("Reply within 30{note} days.", "Répondez dans les 30 jours{note}.")
}

test "a raised exponent is compared" { expect not agree("10⁶ cells", "10⁹ cellules") }

const footnotes: List<Text> = [
  "<sup>12</sup>",
  "<sup id=\"fn3-rf\"><a href=\"#fn3\">12</a></sup>",
  "[^12]",
  "¹²",
]

fn sorted_values(language: Language, text: Str) -> List<Text> {
  figures_in(language, text)
    .map(figure => "{figure.value.describe()} in sentence {figure.sentence}")
    .sorted()
}

test "a footnote after any word of any fact only adds its own number" (
  seed: Seed,
  form: Form,
  language: Language,
  place: u8,
) {
  plain = "Note: {seed.fact().written(language, form)}"
  var words = plain.split(' ').map(word => "{word}")
  at = Int(place) % words.size

  // A footnote does part two runs of digits, so that it can't make "5¹ 100" one number.
  is_before_digits = words.get(at + 1) is some(next) and next[0].is_digit()
  if is_before_digits and words[at].parse_digits(10) is not none { return }
  words[at].add("@")
  for note in footnotes {
    text = words.join(" ").replace("@", note)
    expect sorted_values(language, "Go. {text}") == sorted_values(language, "Go. {plain}; 12")
  }
}

expect values_in(:english, "5¹ 100 m², 30† days") == "5; 100; 30 days; 1"
expect values_in(:english, "x<sup>1</sup> <sup>100</sup>") == "1; 100"
expect values_in(:english, "$5M¹² (USD), 5 m¹²") == "5,000,000 US dollars; 5; 12; 12"
