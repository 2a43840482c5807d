import ./edition
import ./reading { agree }

// Each section as "name=paragraph/paragraph", with a space for each line break.
fn shape(text: Str, language: Language = :english) -> Text {
  split(language, Source(text, []))
    .map(
      section => "{section.name}={section.paragraphs.map(p => p.text.replace("\n", " ")).join("/")}"
    )
    .join("; ")
}

test "sections and paragraphs" {
  expect shape("Notice\n\n1. Fees\nPay\nnow.\n\nOr later.\n1.1 More\n2. End")
    == "=Notice; 1=Fees Pay now./Or later.; 1.1=More; 2=End"
  expect shape("\u{feff}1. A\r\n\r\n3. C\r\n") == "=; 1=A; 3=C"
  expect shape("No numbers\n- one\n(2) two\n| a |\n| b |") == "=No numbers/one (2) two/| a |/| b |"
  expect shape("1 Fees\n\n2 Dates") == "=; 1=Fees; 2=Dates"
  expect shape("1 Main Street\n\n1. Fees") == "=1 Main Street; 1=Fees"
}

test "a wrapped figure doesn't start a section" {
  expect shape("1. A\nPay by March\n2. Thanks.") == "=; 1=A Pay by March 2. Thanks."
  expect shape("1. A\nIt reached\n75. Good.") == "=; 1=A It reached 75. Good."
  expect shape("1. A\n\n1.5 million came.") == "=; 1=A/1.5 million came."
}

test "nor does the rest of a figure that a line break cuts" {
  expect shape("1. A\nSoit 5 p.\n100.", :french) == "=; 1=A Soit 5 p. 100."
  expect shape("1. Il y en a 1\n500. Merci.", :french) == "=; 1=Il y en a 1 500. Merci."
  expect shape("1. A\nPay by Jan.\n15. Thanks.") == "=; 1=A Pay by Jan. 15. Thanks."
  minutes = each("01", "02", "30")
  expect shape("1. Avant 17 h\n{minutes}.", :french) == "=; 1=Avant 17 h {minutes}."
}

test "the next section starts even after what could be half a figure" {
  expect shape("1. Pay by 5 Jan.\n2. B") == "=; 1=Pay by 5 Jan.; 2=B"
  expect shape("01. A\n02. B") == "=; 1=A; 2=B"
  expect shape("1. Avant 17 h\n\n30. B", :french) == "=; 1=Avant 17 h; 30=B"
}

test "a numbered list stays in its section" {
  expect shape("## 1. A\n\n1. x\n2. y\n\n## 2. B") == "=; 1=A/x/y; 2=B"
  expect shape("1. A\n  1. x\n  2. y\n2. B") == "=; 1=A/x/y; 2=B"
  expect shape("1. Send:\n\n1. x\n2. y\n3. z\n\n2. B") == "=; 1=Send:/x/y/z; 2=B"
  expect shape("1. A\n2. Send:\n1. x\n2. y\n\n3. C") == "=; 1=A; 2=Send:/x/y; 3=C"
}

test "layout tells a list's next item from the next section" {
  expect shape("2. B\n\n1. x\n2. y\n3. z") == "=; 2=B/x/y/z"
  expect shape("2. B\n\n1. x\n\n2. y\n\n3. z\n\n3. C") == "=; 2=B/x/y/z; 3=C"
  expect shape("2. B\n\n1. x\n\n2. y\n\n3. C") == "=; 2=B/x/y; 3=C"
  expect shape("2. B\n1. x\n2. y\n3. C") == "=; 2=B/x/y; 3=C"
  expect shape("1. A\n  1. x\n2. B") == "=; 1=A/x; 2=B"
  expect shape("1. A\n\n1. x\n\n2. B\n\n1. y\n2. z") == "=; 1=A/x; 2=B/y/z"
  expect shape("1. A\n\n1. x\n\n2. B\n\nAnnex\n\n1. C\n\n2. D")
    == "=; 1=A/x; 2=B/Annex; 1 (use 2)=C; 2 (use 2)=D"
}

test "a list goes on after a nested one, and after an item that seems unfinished" {
  expect shape("5. A\n\n1. x\n  1. p\n  2. q\n2. y") == "=; 5=A/x/p/q/y"
  expect shape("5. A\n\n1. Sign in\n2. Pay; and\n3. Wait") == "=; 5=A/Sign in/Pay; and/Wait"
  expect shape("5. A\n\n1. See section\n   2. Pay.") == "=; 5=A/See section 2. Pay."
  expect shape("5. A\n\n1. Pay\nby March\n2. Thanks.") == "=; 5=A/Pay by March 2. Thanks."
}

test "a list may start right under a title that seems unfinished" {
  expect shape("5. How to sign in\n1. x\n2. y") == "=; 5=How to sign in/x/y"
  expect shape("5. The limit is\n1. Thanks.\n6. B") == "=; 5=The limit is 1. Thanks.; 6=B"
  expect shape("1. The limit is\n1.\n2. B") == "=; 1=The limit is 1.; 2=B"
}

test "or under a sentence that its items finish" {
  expect shape("1. A\n\nIt applies to\n1. x\n2. y\n\n2. B") == "=; 1=A/It applies to/x/y; 2=B"
  expect shape("1. A\n\nIt applies to\n  1. x\n\n  2. y") == "=; 1=A/It applies to/x/y"
  expect shape("1. A\n\nThe limit is\n1. Thanks.\n\n2. B") == "=; 1=A/The limit is 1. Thanks.; 2=B"
  expect shape("1. A\nThe limit is\n1. Thanks.\n2. B") == "=; 1=A The limit is 1. Thanks.; 2=B"
  expect shape("1. A\n\nPay by March\n1. Thanks.\n2. B") == "=; 1=A/Pay by March 1. Thanks.; 2=B"
}

test "an item may wrap to the margin, and still seem unfinished" {
  expect shape("5. A\n\n1. Pay\nnow; and\n2. Wait") == "=; 5=A/Pay now; and/Wait"
  expect shape("5. A\n\n1. Pay\n\nSee section\n2. Wait") == "=; 5=A/Pay/See section 2. Wait"
}

expect shape("1. A\n\n2. B\n\nAnnex\n\n1. C") == "=; 1=A; 2=B/Annex; 1 (use 2)=C"

test "an annex's title lets the numbering restart, once" {
  title = each(
    "Annex A",
    "## APPENDIX",
    "**Schedule 2: Fees**",
    "> _Part II_",
    "annexe",
    "Appendice B – Droits",
    "[Partie A](#a)",
  )
  expect shape("1. A\n\n{title}\n\nSee below.\n\n1. B\n\n1. x")
    == "=; 1=A/{title.trim_prefix("> ")}/See below.; 1 (use 2)=B/x"
}

test "other lines don't" {
  line = each(
    "Fees",
    "See Annex A",
    "Annex A.",
    "**Schedule:**",
    "## Annex A: ##",
    "Part-time staff",
    "Parties",
  )
  expect shape("1. A\n\n{line}\n\n1. x") == "=; 1=A/{line}/x"
  expect shape("1. Schedule\n\n1. x") == "=; 1=Schedule/x"
  expect shape("2. B\n\n1. x") == "=; 2=B/x"
}

test "a marked heading restarts the numbering, and a list in an annex is still a list" {
  expect shape("1. A\n\n{each("## 1", "Section 1")} B") == "=; 1=A; 1 (use 2)=B"
  expect shape("1. A\n\nAnnex\n\nSend:\n\n1. x") == "=; 1=A/Annex/Send:/x"
  expect shape("## 1. A\n\nAnnex\n\n1. x") == "=; 1=A/Annex/x"
}

test "a paragraph knows its line" {
  sections = edition.read(:english, "\n1. A\n\nb\nc\n\nd")
  expect sections[1].sentences.map(sentence => sentence.line) == [2, 4, 7]
}

test "an amount that moves to the next section is found, whatever that section starts with" {
  (english, french) = each(
    (
      "1. A\n\nPay $5.\n\n1.1 Business days\n\nPay $6.",
      "1. A\n\n6 $.\n\n1.1 Jours ouvrables\n\n5 $.",
    ),
    ("1 (1) Pay $5.\n\n2 (1) Pay $6.", "1 (1) Payez 6 $.\n\n2 (1) Payez 5 $."),
    ("1.1 Pay $5; or\n1.2 Pay $6.", "1.1 Payez 6 $; ou\n1.2 Payez 5 $."),
    ("1. Pay $5.\r2. Pay $6.", "1. Payez 6 $.\r2. Payez 5 $."),
  )
  expect not agree(english, french)
}

test "sections that agree are matched, whatever they start with" {
  expect agree("## 1 Fees\n\n## 2 Hours of service", "## 1 Droits\n\n## 2 Ouverture")
  expect agree("(1) Pay $5; and\n(2) Pay $6.", "(1) Payez 6 $;\n(2) Payez 5 $.")
}

type Labeling = stop | bare | nested | marked | named

table Title  | english: Str       | french: Str {
  fees       | "Fees"             | "Droits"
  hours      | "Hours of service" | "Heures de service"
  days       | "Business days"    | "Jours ouvrables"
  minutes    | "Minutes"          | "Exercice des pouvoirs"
  money      | "Dollar limits"    | "Points de base"
  subsection | "(1) The fee"      | "(1) Les droits"
}

table Ending | english: Str | french: Str {
  paragraph  | ".\n\n"      | ".\n\n"
  line       | ".\n"        | ".\n"
  semicolon  | ";\n"        | " ;\n"
  conjunct   | "; and\n"    | "; et\n"
  disjunct   | "; or\n"     | " ; ou\n"
}

test "every numbered clause is a section, with its own amount" (
  clauses: List<(Title, Ending)>,
  labeling: Labeling,
  language: Language,
) {
  // With bare numbers, it takes a 1 and a 2 to show that they number anything.
  all = [(Title.subsection, Ending.line)] + clauses + [(Title.fees, Ending.line)]
  var text = "", expected: List<(Text, List<Text>)> = [("", [])]
  for index, (title, ending) in all {
    number = if labeling == :nested { "1.{index + 1}" } else { "{index + 1}" }
    text.add(match labeling {
      :stop => "{number}. "
      :bare | :nested => "{number} "
      :marked => "## {number} "
      :named => "Article {number} "
    })

    text.add(match language {
      :english => "{title.english}: €{index}{ending.english}"
      :french => "{title.french} : €{index}{ending.french}"
    })

    expected.push((number, ["€{index}"]))
  }

  for line_end in ["\n", "\r\n", "\r"] {
    found = edition.read(language, text.replace("\n", line_end)).map(section => {
      amounts = section.figures.filter(figure => figure.value.kind() != :number)
      (section.name, amounts.map(figure => figure.written))
    })

    expect found == expected
  }
}

test "an amount in capitals is only a heading if it has the next section's number" {
  expect shape("## 1 A\n\n## 30 Days to Pay\n\n2.5 Hours") == "=; 1=A/## 30 Days to Pay/2.5 Hours"
  expect shape("1 Year\n\n2 Years") == "=1 Year/2 Years"
}

test "the first article may be numbered as French law does it" {
  expect agree("Section 1\n\nPay $5.", "Article {each("premier", "1er")}\n\nPayez 5 $.")
}

// Written digit by digit, which isn't how they're recognized.
fn roman(number: Int) -> Text {
  var text = "M".repeat(number / 1000)
  for (unit, letters) in [(100, "CDM"), (10, "XLC"), (1, "IVX")] {
    digit = ["", "0", "00", "000", "01", "1", "10", "100", "1000", "02"][number / unit % 10]
    for place in digit.bytes { text.push(letters[Int(place - '0')]) }
  }

  text
}

type RomanNumber = Int where 1 <= it <= 3999
type Letter = u8 where 'A' <= it <= 'Z'
type Name = roman(RomanNumber) | letter(Letter)

test "every Roman or lettered heading starts a section, so a figure that leaves it is reported" (
  drawn: List<Name>,
  title: Title,
  ending: Ending,
) {
  var names: List<Text> = ["I", "A"]
  for name in drawn {
    names.push_unique(match name {
      :roman(number) => roman(number)
      :letter(letter) => "{Char(letter)}"
    })
  }

  for form in ["# @. %", "### **@.** %", "## @\\. %", "## @.\n%", "\n@. %\n---"] {
    var english = "", french = "", shifted = ""
    for index, name in names {
      heading = form.replace("@", name)
      english.add("{heading.replace("%", title.english)}\nPay €{index}{ending.english}")
      french.add("{heading.replace("%", title.french)}\nPayez €{index}{ending.french}")
      next = (index + 1) % names.size
      shifted.add("{heading.replace("%", title.french)}\nPayez €{next}{ending.french}")
    }

    expect agree(english, french)
    comparisons = reading.compare(english, shifted)
    at_fault = comparisons.filter(comparison => not comparison.findings.is_empty())
    expect at_fault.map(comparison => comparison.english.name) == names
  }
}

test "\"Article premier\" starts a section just where \"Article 1\" does" (language: Language) {
  for above in ["", "Avis\n", "Avis.\n", "Voir le\n", "2. Droits\n\n", "Annexe\n\n"] {
    for article in ["Article", "ARTICLE", "## Article", "**Article", "article", "L’article"] {
      for sequel in [
        "", ".", " – Objet", " : Objet", " Objet", " (1) Il", ".2", " de la Loi", ", b",
      ] {
        expected = split(language, Source("{above}{article} 1{sequel}\n\nFin", []))
        for first in ["premier", "Premier", "PREMIER", "1er", "1ER", "1<sup>er</sup>", "1ᵉʳ"] {
          expect split(language, Source("{above}{article} {first}{sequel}\n\nFin", []))
              .map(section => section.name)
            == expected.map(section => section.name)
        }
      }
    }
  }
}

test "a Roman or lettered section is named as it's written, and numbered ones go on under it" {
  expect not agree("## II. Fees", "## 2. Droits")
  expect shape("## I. P\n### A. x\n## II. Q\n### A. y") == "=; I=P; A=x; II=Q; A (use 2)=y"
  expect shape("## I. P\n### 1 Fees\n## II. Q\n### 2 Business days")
    == "=; I=P; 1=Fees; II=Q; 2=Business days"
  expect shape("Thanks.\nM. Tremblay\n---") == "=Thanks. M. Tremblay"
}

test "a wrapped date with spaces starts no section" {
  expect shape("01\n02 2027 A") == "=01 02 2027 A"
  expect shape("1. On 2027\n04\n15. B") == "=; 1=On 2027 04 15. B"
}
