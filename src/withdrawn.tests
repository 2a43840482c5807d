import sim
import ./drafts { Notice }
import ./edition
import ./facts { Form, Seed }
import ./passage { Language }

// All that the comparison takes from an edition, apart from what it quotes.
fn reading(language: Language, text: Str) -> List<Text> {
  edition.read(language, text).map(section => {
    figures = section.figures.map(figure => {
      "{figure.value.describe()}{if figure.is_certain { "" } else { "?" }} in {figure.sentence}"
    })

    "{section.name} has {section.sentences.size} sentences: {figures.join("; ")}"
  })
}

// Each sentence is in the file, from its line on, and has its figures in it.
fn expect_true_quotations(language: Language, text: Str) {
  lines = text.lines().map(line => line.trim_chars(ascii_set("> ")))
  for section in edition.read(language, text) {
    for sentence in section.sentences {
      later = lines[sentence.line - 1..].filter(line => not line.is_empty()).join(" ")
      expect later.replace(">", "").find_bytes(sentence.text.replace(">", "")) is some(at)
        and at < lines[sentence.line - 1].size
    }

    for figure in section.figures {
      expect section.sentences[figure.sentence].text.contains(figure.written)
    }
  }
}

// The ways to withdraw a fact, which takes the place of the @.
const withdrawals: List<Text> = [
  "~~@~~",
  "**~~@~~**",
  "~~Old. It was\n@.~~",
  "~~@~~ ~~@~~",
  "<del>@</del>",
  "<DEL datetime=\"2027-01-04\">@ <del>or</del> @</DEL>",
  "<s>~~ @</s>",
  "<s>@\n\n## 9. Old\n\n@</s>",
  "<!--@-->",
  "<!-- ~~ <del> @ -->",
  "<!--\n\n## 2. Old\n\n1. @\n\nAnnex A\n\n-->",
]

data Addition { seed: Seed, form: Form, place: u16 }

// Each of a notice's spaces and line breaks is a place to add withdrawn text, even in a figure or a
// heading.
fn with_withdrawn(language: Language, text: Str, additions: [Addition]) -> Text {
  plain = text.char_list().map(char => "{char}")
  var pieces = copy plain
  gaps = List.filled_by(pieces.size, at => at).filter(at => pieces[at] is " " | "\u{a0}" | "\n")
  var used = Set<Int>()
  for addition in additions {
    at = gaps[Int(addition.place) % gaps.size]
    if used.has(at) { continue }
    used.add(at)

    // A heading is one line, so tildes can't go on to the next.
    is_in_heading = plain[..at].join("").split('\n').last()?.starts_with("#") == true
    fitting = withdrawals.filter(way => not (is_in_heading and way.starts_with("~~Old")))
    old_text =
      sim.one_of(fitting).replace("@", addition.seed.fact().written(language, addition.form))
    gap = pieces[at]
    pieces[at] = sim.one_of(
      ["{gap}{old_text}{gap}", "{old_text}{gap}", "{gap}{old_text}"].first_items(
        if gap == "\n" { 1 } else { 3 }
      )
    )
  }

  pieces.join("")
}

test "withdrawn text, wherever it's added, changes no section, sentence or figure" (
  notice: Notice,
  additions: List<Addition>,
  language: Language,
) {
  plain = notice.draft(language).text.replace("\r", "").replace("\u{feff}", "")
  text = with_withdrawn(language, plain, additions)
  expect reading(language, text) == reading(language, plain)
  expect_true_quotations(language, text)
}

test "a mark that's escaped or never closed hides nothing, whatever is withdrawn beside it" (
  seed: Seed,
  form: Form,
  language: Language,
) {
  (fact, old_fact) = (seed.fact(), seed.fact().after(:one_more))
  marks = [
    "~~",
    "~~x",
    "x~~",
    "<del>",
    "</del>",
    "<s>",
    "<!--",
    "-->",
    `\~~x\~~`,
    "&#126;~",
    `\<del>`,
    "&lt;s>",
    `\<!--`,
  ]

  for mark in marks {
    for way in withdrawals {
      // In its own paragraph, a comment's start does run on to the next "-->".
      gap = if mark == "<!--" { "\n\n" } else { " " }
      plain = "Note {mark} is {fact.written(language, form)};{gap}or"
      old_text = way.replace("@", old_fact.written(language, form))
      expect reading(language, "{old_text} {plain} {old_text} no")
        == reading(language, "{plain} no")
    }

    [section] = edition.read(language, "Note {mark} is {fact.written(language, form)}")
      else panic("one section")
    expect section.figures.size == 1
  }
}

fn in_force(text: Str) -> Text { remove(:english, text).text }

test "tildes pair up within a paragraph" {
  expect in_force(each("a ~~b\nc~~ d", "a ~~ b ~~ d", "a ~~b ~~d", "a ~~b~~~~c~~ d")) == "a d"
  expect in_force("a ~~b ~~c and ~~ d~~ e ~~f ~~g~~ h~~") == "a c and e "
  apart = "a ~~b{each("\n\n", "\n- ", "\n2. ", "\n## ", "\n| ")}c~~ d"
  expect in_force("1. {apart}") == "1. {apart}"
}

expect in_force("1. Fees ~~The limit was\n2.~~ apply") == "1. Fees apply"

test "what only looks withdrawn is in force" {
  text = each("~$5 to ~$6", "~~~\n$5\n~~~", "<sup>5</s>", "<s>5</del>", `<s>5\</s>`, `<!-- 5 \-->`)
  expect in_force(text) == text
}

expect in_force(`\\~~5~~`) == `\\`

expect in_force(each("<!-- a <!-- b --> c -->", "<!--> c -->", "<!--\n\n<!-- b --> c -->"))
  == "c -->"

test "a figure closes up around what's withdrawn from it, and is quoted with it" {
  text = each("1 ~~400~~ 500 $", "1&nbsp;<s>400</s>&nbsp;500 $", "1 <!-- a --> <s>4</s> 500 $")
  [figure] = edition.read(:french, "<s>9</s>{text}<s>9</s>")[0].figures else panic("one figure")
  expect (figure.value.describe(), figure.written) == ("1,500 dollars", text)
}

test "withdrawn text is quoted with the sentence that it's in or beside" {
  text = "<!-- a -->\n~~b~~ Pay $1. ~~$3~~ $2 is\n<!-- c\n\nd -->\ndue. <s>e</s>\n~~f~~\nGo."
  expect edition.read(:english, text)[0].sentences.map(sentence => (sentence.line, sentence.text))
    == [(2, "~~b~~ Pay $1."), (2, "~~$3~~ $2 is <!-- c d --> due. <s>e</s>"), (8, "Go.")]
}
