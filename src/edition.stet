// Reads an edition into its sections, each with its sentences and their figures.
import ./mentions { Mention }
import ./outline { Paragraph }
import ./passage { Language, Passage }
import ./rows
import ./sentences { Sentences }
import ./sharing
import ./source { Source, Span }
import ./terms { Terms }
import ./values { Value }
import ./withdrawn

pub data Figure {
  value: Value,
  is_certain: Bool,  // It's false for a word such as "un", which may not be a number at all.
  terms: Terms,
  written: Text,
  position: Size,  // Among the section's figures.
  sentence: Size,  // Its position in the section.
}

pub data Sentence {
  text: Text,      // As the file has it.
  in_force: Text,  // The same, without what's withdrawn.
  line: Size,
}

pub data Section { name: Text, sentences: List<Sentence> = [], figures: List<Figure> = [] }

// Zones are found before sentences are, so one may owe itself to a time in an earlier sentence.
fn drop_stray_zones(edit found: List<Mention>, sentences: Sentences) {
  var sentence_of_time: Size? = none
  found.retain(mention => {
    sentence = sentences.index_of(mention.start)
    if mention.reading is :other(:time(_) | :impossible_time) { sentence_of_time = sentence }
    mention.reading is not :other(:zone(_)) or sentence_of_time == sentence
  })
}

// Where the source has this part of the paragraph, without the spaces at its ends.
fn placed(paragraph: Paragraph, span: Span) -> Span {
  text = paragraph.text[span.start..span.end]
  start = span.end - text.trim_start().size
  Span { start: paragraph.place(start), end: paragraph.place(start + text.trim().size) }
}

// `cuts` has the displayed byte at which each of the paragraph's sentences starts, but the first.
fn Section.add_figures(
  edit self,
  passage: Passage,
  found: [Mention],
  their_terms: [Terms],
  cuts: [Size],
  quote: fn(Span) -> Text,
) {
  claim @name == old @name

  for index, mention in found {
    start = passage.tokens[mention.start].start
    @figures.push(Figure {
      value: mention.value(),
      is_certain: mention.is_certain(),
      terms: their_terms[index],
      written: quote(passage.written_span(mention.start, mention.end)),
      position: @figures.size,
      sentence: @sentences.size + cuts.partition_point(cut => cut <= start),
    })
  }
}

fn Section.add_paragraph(edit self, language: Language, source: Source, paragraph: Paragraph) {
  claim @name == old @name

  passage = Passage(language, paragraph.text)
  if passage.tokens.is_empty() and passage.raised.is_empty() { return }
  var found = if paragraph.is_row {
    rows.complete_mentions(passage)
  } else {
    sharing.complete_mentions(passage)
  }

  sentences = Sentences.find(passage, found, paragraph.heading)
  drop_stray_zones(edit found, sentences)

  // A row is quoted as one sentence, though no term reaches past a full stop in it.
  cuts: List<Size> = if paragraph.is_row {
    []
  } else {
    List.filled_by(
      sentences.count() - 1,
      index => passage.tokens[sentences.end(index)].formatted_start,
    )
  }

  footnotes = passage.footnotes()
  var notes = sharing.complete_mentions(footnotes)
  found_terms = terms.read_all(passage, edit found, sentences)
  note_terms = terms.read_all(footnotes, edit notes, Sentences.single(footnotes))
  @add_figures(
    passage,
    found,
    found_terms,
    cuts,
    span => source.quote_figure(placed(paragraph, span)),
  )
  @add_figures(
    footnotes,
    notes,
    note_terms,
    cuts,
    span => source.quote_figure(placed(paragraph, span)),
  )

  var start: Size = 0
  for end in cuts.map(cut => passage.display.written_start(cut)) + [paragraph.text.size] {
    quotation = source.quote_sentence(placed(paragraph, Span { start, end }))
    @sentences.push(Sentence {
      text: quotation.text,
      in_force: paragraph.text[start..end],
      line: quotation.line,
    })

    start = end
  }
}

fn read_section(language: Language, source: Source, part: outline.Section) -> Section {
  claim result.name == part.name

  var section = Section { name: part.name }
  for paragraph in part.paragraphs { section.add_paragraph(language, source, paragraph) }
  section
}

pub spec fn has_distinct_names(sections: [Section]) -> Bool {
  sections.all_distinct(section => section.name)
}

pub fn read(language: Language, text: Str) -> List<Section> {
  claim has_distinct_names(result)

  source = withdrawn.remove(language, text)
  outline.split(language, source).map(part => read_section(language, source, part))
}
