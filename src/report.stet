// Writes the findings up for an editor.
import printf
import ./alignment { Alignment }
import ./edition { Figure, Section }
import ./findings { Comparison, Finding }
import ./pairing
import ./passage { Language }
import ./terms { TermKind }

// An edition's text can't be allowed to send commands to the terminal.
fn printable(text: Str) -> Text { printf.replace_control_chars(text.replace("\t", " ")) }

spec fn quotes(text: [u8], language: Language, figure: Figure) -> Bool {
  if printable(figure.written) returns written {
    text.contains(language.title + " \"" + written + "\"")
  }
}

spec fn quotes_both(text: [u8], finding: Finding) -> Bool {
  (if finding.english is some(figure) { quotes(text, :english, figure) })
    and if finding.french is some(figure) { quotes(text, :french, figure) }
}

spec fn gives_sentence(text: [u8], language: Language, section: Section, index: Int) -> Bool {
  section.sentences.get(index) is some(sentence)
    and if printable(sentence.text) returns written {
      text.contains(
        language.title + ", line " + signed_decimal(sentence.line) + ": " + written + "\n"
      )
    }
}

// The text quotes each of the finding's figures, and gives its sentence with that sentence's line.
spec fn shows(text: [u8], comparison: Comparison, finding: Finding) -> Bool {
  quotes_both(text, finding)
    and (if finding.english is some(figure) {
      gives_sentence(text, :english, comparison.english, figure.sentence)
    })
    and if finding.french is some(figure) {
      gives_sentence(text, :french, comparison.french, figure.sentence)
    }
}

pub spec fn shows_every_fault(text: [u8], comparison: Comparison) -> Bool {
  (every finding in comparison.findings { shows(text, comparison, finding) })
    and (every finding in comparison.term_findings { shows(text, comparison, finding) })
    and match comparison.presence {
      :both => true
      :english_only =>
        text.contains("The French edition has no section " + comparison.english.name + ".\n")
      :french_only =>
        text.contains("The English edition has no section " + comparison.english.name + ".\n")
    }
}

// The figure as it's written, and how it was read if that isn't obvious.
fn quoted(figure: Figure, language: Language) -> Text {
  claim quotes(result, language, figure)

  meaning = figure.value.describe()
  reading = if meaning == figure.written { "" } else { " ({meaning})" }
  "{language.title} \"{printable(figure.written)}\"{reading}"
}

fn verdict(figures: [Figure], when_sound: Str) -> Str {
  from when_sound

  if figures.any(figure => figure.value is :ambiguous_date(_)) { return "Ambiguous date" }
  if figures.any(figure => figure.value.is_doubtful()) { "Impossible" } else { when_sound }
}

fn pair_headline(english: Figure, french: Figure) -> Text {
  claim quotes(result, :english, english) and quotes(result, :french, french)

  is_ambiguous = english.value is :ambiguous_date(_) or french.value is :ambiguous_date(_)
  note = if not is_ambiguous {
    ""
  } else if english.value == french.value {
    "; both are ambiguous"
  } else if pairing.share_a_reading(english.value, french.value) {
    "; one reading matches"
  } else {
    "; no reading matches"
  }

  "{verdict([english, french], "Different")}: {quoted(english, :english)}, {quoted(french, :french)}{note}"
}

fn quoted_with_term(figure: Figure, language: Language, kind: TermKind) -> Text {
  claim quotes(result, language, figure)

  term = figure.terms.get(kind) else panic("a term's finding only has figures with such a term")
  "{language.title} \"{printable(figure.written)}\" ({term.meaning})"
}

fn term_headline(finding: Finding, kind: TermKind) -> Text {
  claim quotes_both(result, finding)

  match (finding.english, finding.french) {
    (some(english), some(french)) => "Different {kind.name}: {quoted_with_term(english, :english, kind)}, {quoted_with_term(french, :french, kind)}"
    (some(english), none) =>
      "{kind.title} missing from the French: {quoted_with_term(english, :english, kind)}"
    (none, some(french)) =>
      "{kind.title} missing from the English: {quoted_with_term(french, :french, kind)}"
    (none, none) => panic("a finding has a figure")
  }
}

fn headline(finding: Finding) -> Text {
  claim quotes_both(result, finding)

  if finding.about is some(kind) { return term_headline(finding, kind) }
  match (finding.english, finding.french) {
    (some(english), some(french)) => pair_headline(english, french)
    (some(english), none) =>
      "{verdict([english], "Missing from the French")}: {quoted(english, :english)}"
    (none, some(french)) =>
      "{verdict([french], "Missing from the English")}: {quoted(french, :french)}"
    (none, none) => panic("a finding has a figure")
  }
}

// The sentence to show from one edition. It's a guess if that edition doesn't have the figure.
fn place(own: Figure?, other: Figure?, counterparts: [Size?]) -> Size? {
  if own is some(figure) { return figure.sentence }
  figure = other else panic("a finding has a figure")
  counterparts[figure.sentence]
}

data Places { english: Size?, french: Size? }

fn places(finding: Finding, alignment: Alignment) -> Places {
  Places {
    english: place(finding.english, finding.french, alignment.in_english),
    french: place(finding.french, finding.english, alignment.in_french),
  }
}

fn sentence_line(section: Section, language: Language, index: Size?, is_guess: Bool) -> Text {
  claim if index is some(at) and not is_guess { gives_sentence(result, language, section, at) }

  sentence = section.sentences[index else return "    {language.title}: no text in this section\n"]
  note = if is_guess { " (closest sentence)" } else { "" }
  "    {language.title}, line {sentence.line}{note}: {printable(sentence.text)}\n"
}

// Findings about the same two sentences are listed together, above one copy of them.
fn group_text(comparison: Comparison, group: [Finding], shown: Places) -> Text {
  proved require every finding in group {
    (if finding.english is some(figure) { shown.english == figure.sentence })
      and if finding.french is some(figure) { shown.french == figure.sentence }
  }

  claim every finding in group { shows(result, comparison, finding) }

  var text = ""
  for at, finding in group {
    invariant every done in group[..at] { quotes_both(text, done) }

    text.add("  {headline(finding)}\n")
  }

  text.add(
    sentence_line(
      comparison.english,
      :english,
      shown.english,
      is_guess: group.all(finding => finding.english is none),
    )
  )
  text.add(
    sentence_line(
      comparison.french,
      :french,
      shown.french,
      is_guess: group.all(finding => finding.french is none),
    )
  )
  text + "\n"
}

fn findings_text(comparison: Comparison, listed: [Finding]) -> Text {
  claim every finding in listed { shows(result, comparison, finding) }

  in_order = listed.sorted_by(finding => places(finding, comparison.alignment).english else 0)
  groups = in_order.group_by(finding => places(finding, comparison.alignment))
  prove every finding in listed { in_order.has(finding) }
  prove every finding in in_order {
    any _, group in groups { group.has(finding) }
  }

  var text = ""
  for shown, group in groups {
    invariant every key, done in groups {
      _rest.has(key) or every finding in done { shows(text, comparison, finding) }
    }

    text.add(group_text(comparison, group, shown))
  }

  text
}

fn section_text(comparison: Comparison) -> Text {
  claim shows_every_fault(result, comparison)

  name = comparison.english.name
  title = if name.is_empty() { "Before any numbered section" } else { "Section {name}" }
  absence = match comparison.presence {
    :both => ""
    :english_only => "  The French edition has no section {name}.\n\n"
    :french_only => "  The English edition has no section {name}.\n\n"
  }

  "{title}\n{absence}{findings_text(comparison, comparison.findings + comparison.term_findings)}"
}

fn certain_count(section: Section) -> Int { section.figures.count(figure => figure.is_certain) }

// The counts let an editor see that the editions were really read.
fn summary(comparisons: [Comparison]) -> Text {
  claim result.starts_with("The figures agree.") == findings.all_agree(comparisons)

  faults = comparisons.sum(comparison => comparison.fault_count())
  english = comparisons.sum(comparison => certain_count(comparison.english))
  french = comparisons.sum(comparison => certain_count(comparison.french))
  sections = comparisons.count(comparison => not comparison.english.name.is_empty())
  prove (faults == 0) == findings.all_agree(comparisons)
  outcome = if faults == 0 { "The figures agree" } else { faults.with_noun("finding", "findings") }
  prove outcome.size > 0 and (outcome[0] == 'T') == (faults == 0)
  "{outcome}. Read {english.with_noun("figure", "figures")} in English and {french.with_commas()} in French, "
    + "in {sections.with_noun("numbered section", "numbered sections")}.\n"
}

pub fn write(comparisons: [Comparison]) -> Text {
  claim every comparison in comparisons { shows_every_fault(result, comparison) }
  claim result.ends_with(summary(comparisons))
  claim if findings.all_agree(comparisons) { result == summary(comparisons) }

  var text = ""
  for comparison in comparisons {
    if comparison.fault_count() > 0 { text.add(section_text(comparison)) }
  }

  text + summary(comparisons)
}
