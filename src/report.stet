// Writes the findings up for an editor.
import printf
import ./edition { Figure, Section }
import ./findings { Comparison, Finding }
import ./pairing
import ./passage { Language }

// An edition's text can't be allowed to send commands to the terminal.
fn printable(text: Str) -> Text { printf.replace_control_chars(text.replace("\t", " ")) }

// The figure as it's written, and how it was read if that isn't obvious.
fn quoted(figure: Figure, language: Language) -> Text {
  meaning = figure.value.describe()
  reading = if meaning == figure.written { "" } else { " ({meaning})" }
  "{language.title} \"{printable(figure.written)}\"{reading}"
}

fn verdict(figures: [Figure], when_sound: Str) -> Str {
  from when_sound

  if figures.any(figure => figure.value is :ambiguous_date(_)) { return "Ambiguous date" }
  if figures.any(figure => figure.value.is_doubtful()) { "Impossible" } else { when_sound }
}

fn pair_headline(english: Figure, french: Figure) -> Text {
  is_ambiguous = english.value is :ambiguous_date(_) or french.value is :ambiguous_date(_)
  note = if not is_ambiguous {
    ""
  } else if english.value == french.value {
    "; both are ambiguous"
  } else if pairing.share_a_reading(english.value, french.value) {
    "; one reading matches"
  } else {
    "; no reading matches"
  }

  "{verdict([english, french], "Different")}: {quoted(english, :english)}, {quoted(french, :french)}{note}"
}

fn headline(finding: Finding) -> Text {
  match (finding.english, finding.french) {
    (some(english), some(french)) => pair_headline(english, french)
    (some(english), none) =>
      "{verdict([english], "Missing from the French")}: {quoted(english, :english)}"
    (none, some(french)) =>
      "{verdict([french], "Missing from the English")}: {quoted(french, :french)}"
    (none, none) => panic("a finding has a figure")
  }
}

// The sentence to show from one edition. It's a guess if that edition doesn't have the figure.
data Place { sentence: Size?, is_guess: Bool }

fn place(own: Figure?, other: Figure?, counterparts: [Size?]) -> Place {
  if own is some(figure) { return Place { sentence: figure.sentence, is_guess: false } }
  figure = other else panic("a finding has a figure")
  Place { sentence: counterparts[figure.sentence], is_guess: true }
}

fn sentence_line(section: Section, language: Language, places: [Place]) -> Text {
  index = places[0].sentence else return "    {language.title}: no text in this section\n"
  sentence = section.sentences[index]
  note = if places.all(each_place => each_place.is_guess) { " (closest sentence)" } else { "" }
  "    {language.title}, line {sentence.line}{note}: {printable(sentence.text)}\n"
}

data Entry { headline: Text, english: Place, french: Place }

// Findings about the same two sentences are listed together, above one copy of them.
fn findings_text(comparison: Comparison) -> Text {
  entries = comparison.findings.map(finding => Entry {
    headline: headline(finding),
    english: place(finding.english, finding.french, comparison.alignment.in_english),
    french: place(finding.french, finding.english, comparison.alignment.in_french),
  })

  var text = ""
  in_order = entries.sorted_by(entry => entry.english.sentence else 0)
  for _, group in in_order.group_by(entry => (entry.english.sentence, entry.french.sentence)) {
    for entry in group { text.add("  {entry.headline}\n") }
    text.add(sentence_line(comparison.english, :english, group.map(entry => entry.english)))
    text.add(sentence_line(comparison.french, :french, group.map(entry => entry.french)))
    text.add("\n")
  }

  text
}

fn section_text(comparison: Comparison) -> Text {
  name = comparison.english.name
  title = if name.is_empty() { "Before any numbered section" } else { "Section {name}" }
  absence = match comparison.presence {
    :both => ""
    :english_only => "  The French edition has no section {name}.\n\n"
    :french_only => "  The English edition has no section {name}.\n\n"
  }

  "{title}\n{absence}{findings_text(comparison)}"
}

fn certain_count(section: Section) -> Int { section.figures.count(figure => figure.is_certain) }

// The counts let an editor see that the editions were really read.
fn summary(comparisons: [Comparison]) -> Text {
  faults = comparisons.sum(comparison => comparison.fault_count())
  english = comparisons.sum(comparison => certain_count(comparison.english))
  french = comparisons.sum(comparison => certain_count(comparison.french))
  sections = comparisons.count(comparison => not comparison.english.name.is_empty())
  outcome = if faults == 0 { "The figures agree" } else { faults.with_noun("finding", "findings") }
  "{outcome}. Read {english.with_noun("figure", "figures")} in English and {french.with_commas()} in French, "
    + "in {sections.with_noun("numbered section", "numbered sections")}.\n"
}

pub fn write(comparisons: [Comparison]) -> Text {
  var text = ""
  for comparison in comparisons {
    if comparison.fault_count() > 0 { text.add(section_text(comparison)) }
  }

  text + summary(comparisons)
}
