// Writes the two editions of a notice with several sections, and keeps track of the section, the
// sentence and the line that each fact was put in.
import ./facts { Fact, Form, Seed, Slip }
import ./passage { Language }
import ./reading

// Section 0 is the text before the first heading.
pub type SectionNumber = Int where 0 <= it <= 3

// What comes between a fact and the one before it.
pub type Break = same_sentence | wrapped_sentence | same_line | line | paragraph | bullet | quote

pub data Wording { form: Form, before: Break, rank: u8, is_bold: Bool, is_wrapped: Bool }

// What became of an English fact in the French edition.
pub type Fate = kept | slipped(Slip) | moved(SectionNumber) | repeated | english_only | french_only

pub data Entry { seed: Seed, section: SectionNumber, fate: Fate, english: Wording, french: Wording }

pub data Layout { is_marked: Bool, has_last_section: Bool, is_from_windows: Bool }

pub data Notice { entries: List<Entry>, english: Layout, french: Layout }

pub data Sentence { section: SectionNumber, line: Int, text: Text }

// A fact as it was written, with its sentence's position in the draft.
pub data Mention { section: SectionNumber, fact: Fact, written: Text, sentence: Size }

pub data Draft {
  language: Language,
  text: Text = "",
  sections: List<SectionNumber> = [0],
  sentences: List<Sentence> = [],
  mentions: List<Mention> = [],
}

fn Draft.start_sentence(edit self, section: SectionNumber, gap: Str) {
  @text.add(gap)
  @sentences.push(Sentence { section, line: @text.count("\n") + 1, text: "" })
}

fn Draft.add_words(edit self, words: Str) {
  @text.add(words)
  @sentences[@sentences.size - 1].text.add(words.replace("\n", " "))
}

fn Draft.end_sentence(edit self) {
  if not @text.ends_with(".") { @add_words(".") }
}

fn Draft.add_fact(edit self, section: SectionNumber, fact: Fact, wording: Wording) {
  (opening, link) = if @language == :english { ("Note:", "also") } else { ("Avis :", "puis") }
  is_open = @mentions.last()?.section == section
  if is_open and wording.before is :same_sentence | :wrapped_sentence {
    @add_words(if wording.before == :same_sentence { "; {link} " } else { ";\n{link} " })
  } else {
    if is_open { @end_sentence() }
    @start_sentence(section, match wording.before {
      :same_line if is_open => " "
      :line if is_open => "\n"
      :bullet => "\n- "
      :quote => "\n\n> "
      else => "\n\n"
    })

    @add_words("{opening} ")
  }

  written = fact.written(@language, wording.form)
  emphasis = if wording.is_bold { "**" } else { "" }
  wrapped = if wording.is_wrapped and written.cut_last(' ') is (head, some(tail)) {
    "{head}\n{tail}"
  } else {
    written
  }

  @add_words("{emphasis}{wrapped}{emphasis}")
  @mentions.push(Mention { section, fact, written, sentence: @sentences.size - 1 })
}

fn facts_of(entry: Entry, language: Language) -> List<(SectionNumber, Fact)> {
  (section, fact) = (entry.section, entry.seed.fact())
  match (language, entry.fate) {
    (:english, :french_only) | (:french, :english_only) => []
    (:french, :slipped(slip)) => [(section, fact.after(slip))]
    (:french, :moved(other)) => [(other, fact)]
    (:french, :repeated) => [(section, fact), (section, fact)]
    else => [(section, fact)]
  }
}

fn Entry.wording(self, language: Language) -> Wording {
  if language == :english { @english } else { @french }
}

pub fn Notice.draft(self, language: Language) -> Draft {
  layout = if language == :english { @english } else { @french }
  var draft = Draft { language }
  for section in 0..if layout.has_last_section { 4 } else { 3 } {
    if section == 0 {
      draft.start_sentence(section, "")
    } else {
      draft.sections.push(section)
      draft.start_sentence(section, "\n\n{if layout.is_marked { "## " } else { "" }}{section}. ")
    }

    draft.add_words(if language == :english { "Fees" } else { "Droits" })
    for entry in @entries.sorted_by(entry => entry.wording(language).rank) {
      for (place, fact) in facts_of(entry, language) {
        if place == section { draft.add_fact(section, fact, entry.wording(language)) }
      }
    }
  }

  if layout.is_from_windows { draft.text = "\u{feff}{draft.text.replace("\n", "\r\n")}" }
  draft
}

fn Draft.count(self, section: SectionNumber, fact: Fact) -> Int {
  @mentions.count(mention => mention.section == section and mention.fact == fact)
}

// The model: how many of this edition's mentions of a fact have to be reported in a section.
pub fn Draft.owed(self, other: Draft, section: SectionNumber, fact: Fact) -> Int {
  confirmed = if fact.kind == :ambiguous_date { 0 } else { other.count(section, fact) }
  max(@count(section, fact) - confirmed, 0)
}

// Whether nothing has to be reported about this edition's side of a section.
pub fn Draft.is_confirmed(self, other: Draft, section: SectionNumber) -> Bool {
  @sections.has(section) == other.sections.has(section)
    and @mentions.all(mention => @owed(other, section, mention.fact) == 0)
}

fn sections_at_fault(english: Draft, french: Draft) -> List<Text> {
  reading.compare(english.text, french.text)
    .filter(comparison => comparison.fault_count() > 0)
    .map(comparison => comparison.english.name)
}

fn expect_model_verdicts(notice: Notice) {
  (english, french) = (notice.draft(:english), notice.draft(:french))
  var expected = List<Text>()
  for section in 0..4 {
    if english.is_confirmed(french, section) and french.is_confirmed(english, section) { continue }
    expected.push(if section == 0 { "" } else { "{section}" })
  }

  expect sections_at_fault(english, french) == expected
}

test "each section's verdict is the model's" (notice: Notice) { expect_model_verdicts(notice) }

// The same notice with nothing to report. Few generated ones are like that by chance.
pub fn Notice.mended(self) -> Notice {
  Notice {
    entries: @entries
      .filter(entry => entry.seed.kind != :ambiguous_date)
      .map(entry => Entry { ..entry, fate: :kept }),
    english: Layout { ..@english, has_last_section: true },
    french: Layout { ..@french, has_last_section: true },
  }
}

test "one fault among facts that agree is found in just its sections" (notice: Notice, odd: Entry) {
  var sound = notice.mended()
  expect sections_at_fault(sound.draft(:english), sound.draft(:french)).is_empty()
  sound.entries.push(odd)
  expect_model_verdicts(sound)
}
