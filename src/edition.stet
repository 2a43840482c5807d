// Reads an edition into its sections, each with its sentences and their figures.
import ./bounds
import ./dates
import ./labels { Style }
import ./mentions { Mention }
import ./outline { Paragraph }
import ./passage { Language, Passage }
import ./rows
import ./sharing
import ./source { Source, Span }
import ./terms { Terms }
import ./values { Value }
import ./withdrawn

pub data Figure {
  value: Value,
  is_certain: Bool,  // It's false for a word such as "un", which may not be a number at all.
  terms: Terms,
  written: Text,
  position: Size,  // Among the section's figures.
  sentence: Size,  // Its position in the section.
}

pub data Sentence {
  text: Text,      // As the file has it.
  in_force: Text,  // The same, without what's withdrawn.
  line: Size,
}

pub data Section { name: Text, sentences: List<Sentence> = [], figures: List<Figure> = [] }

const abbreviations = "mr mrs ms dr st ste no nos art s ss para inc ltd ltee mme vs"
const closers = ") ] \" ” » '"

// Where the full stop would be, if a sentence started at this token.
fn stop_before(passage: Passage, at: Int) -> Int {
  if passage.is_any(at - 1, closers) { at - 2 } else { at - 1 }
}

// Whether a sentence starts at this token, unless it's inside a figure. `is_inside` says that of
// each token.
fn starts_sentence(passage: Passage, at: Int, is_inside: [Bool]) -> Bool {
  if passage.is_glued(at) or passage.is_any(at, ") ] ” » ? ! : ; , (") { return false }
  if passage.is_word(at) and not passage.is_capitalized(at) { return false }

  stop = stop_before(passage, at)
  ends_figure = is_inside.get(stop - 1) == true and not is_inside[stop]  // As the M of "$5M" does.
  is_initial =
    passage.key(stop - 1).size == 1 and passage.is_capitalized(stop - 1) and not ends_figure
  is_abbreviated = is_initial or passage.is_any(stop - 1, abbreviations)
  passage.is_any(stop, "? !") or (passage.key(stop) == "." and not is_abbreviated)
}

// A title often has no full stop, and no blank line under it. But after an unmarked number, the
// line may be a clause that wraps between a bound and its figure.
fn first_after_title(passage: Passage, found: [Mention], heading: Style) -> Int? {
  line_end = try passage.display.text.find('\n')
  at = try passage.tokens.find_where(token => token.start > line_end)
  if heading != :marked
      and found.any(mention => mention.start == at)
      and bounds.awaits_figure(passage, at) {
    return none
  }

  if passage.is_capitalized(at) and not passage.is_any(at - 1, "on by of in to the ,") {
    at
  } else {
    none
  }
}

// Whether the full stop before a figure is an abbreviation's, in the middle of a deadline such as
// "5 p.m. Fri. March 5".
fn continues_deadline(passage: Passage, mention: Mention) -> Bool {
  stop = stop_before(passage, mention.start)
  match mention.value().kind() {
    :date | :weekday if passage.follows(stop + 1, "a . m . | p . m .") => true
    :date | :time => passage.key(stop) == "." and dates.short_weekday(passage, stop - 1) is not none
    else => false
  }
}

// The first token of each sentence after the first. Figures are found first, so that the full stop
// of "Jan. 5" or "5 p.m. ET" can't split one.
fn sentence_starts(passage: Passage, found: [Mention], heading: Style?) -> List<Int> {
  var is_inside = List.filled(passage.tokens.size, false)
  for mention in found {
    goes_on = mention.reading is :other(:zone(_)) or continues_deadline(passage, mention)
    first = if goes_on { mention.start } else { mention.start + 1 }
    is_inside[first..mention.end].fill(true)
  }

  after_title = if heading is some(style) { first_after_title(passage, found, style) } else { none }
  var starts = List<Int>()
  for at in 1..passage.tokens.size {
    if not is_inside[at] and (at == after_title or starts_sentence(passage, at, is_inside)) {
      starts.push(at)
    }
  }

  starts
}

// Zones are found before sentences are, so one may owe itself to a time in an earlier sentence.
fn drop_stray_zones(edit found: List<Mention>, starts: [Int]) {
  var sentence_of_time: Size? = none
  found.retain(mention => {
    sentence = starts.partition_point(start => start <= mention.start)
    if mention.reading is :other(:time(_) | :impossible_time) { sentence_of_time = sentence }
    mention.reading is not :other(:zone(_)) or sentence_of_time == sentence
  })
}

// Where the source has this part of the paragraph, without the spaces at its ends.
fn placed(paragraph: Paragraph, span: Span) -> Span {
  text = paragraph.text[span.start..span.end]
  start = span.end - text.trim_start().size
  Span { start: paragraph.place(start), end: paragraph.place(start + text.trim().size) }
}

// `cuts` has the displayed byte at which each of the paragraph's sentences starts, but the first.
fn Section.add_figures(
  edit self,
  passage: Passage,
  found: [Mention],
  their_terms: [Terms],
  cuts: [Size],
  quote: fn(Span) -> Text,
) {
  claim @name == old @name

  for index, mention in found {
    start = passage.tokens[mention.start].start
    @figures.push(Figure {
      value: mention.value(),
      is_certain: mention.is_certain(),
      terms: their_terms[index],
      written: quote(passage.written_span(mention.start, mention.end)),
      position: @figures.size,
      sentence: @sentences.size + cuts.partition_point(cut => cut <= start),
    })
  }
}

fn Section.add_paragraph(edit self, language: Language, source: Source, paragraph: Paragraph) {
  claim @name == old @name

  passage = Passage(language, paragraph.text)
  if passage.tokens.is_empty() and passage.raised.is_empty() { return }
  var found = if paragraph.is_row {
    rows.complete_mentions(passage)
  } else {
    sharing.complete_mentions(passage)
  }

  starts = sentence_starts(passage, found, paragraph.heading)
  drop_stray_zones(edit found, starts)

  // A row is quoted as one sentence, though no term reaches past a full stop in it.
  cuts: List<Size> = if paragraph.is_row {
    []
  } else {
    starts.map(at => passage.tokens[at].formatted_start)
  }

  footnotes = passage.footnotes()
  var notes = sharing.complete_mentions(footnotes)
  found_terms = terms.read_all(passage, edit found, starts)
  note_terms = terms.read_all(footnotes, edit notes, [])
  @add_figures(
    passage,
    found,
    found_terms,
    cuts,
    span => source.quote_figure(placed(paragraph, span)),
  )
  @add_figures(
    footnotes,
    notes,
    note_terms,
    cuts,
    span => source.quote_figure(placed(paragraph, span)),
  )

  var start: Size = 0
  for end in cuts.map(cut => passage.display.written_start(cut)) + [paragraph.text.size] {
    quotation = source.quote_sentence(placed(paragraph, Span { start, end }))
    @sentences.push(Sentence {
      text: quotation.text,
      in_force: paragraph.text[start..end],
      line: quotation.line,
    })

    start = end
  }
}

fn read_section(language: Language, source: Source, part: outline.Section) -> Section {
  claim result.name == part.name

  var section = Section { name: part.name }
  for paragraph in part.paragraphs { section.add_paragraph(language, source, paragraph) }
  section
}

pub spec fn has_distinct_names(sections: [Section]) -> Bool {
  sections.all_distinct(section => section.name)
}

pub fn read(language: Language, text: Str) -> List<Section> {
  claim has_distinct_names(result)

  source = withdrawn.remove(language, text)
  outline.split(language, source).map(part => read_section(language, source, part))
}
