// Settles a paragraph's figures: which there are, which are certain, and their terms and sentences.
import ./articles
import ./mentions { Mention }
import ./outline { Paragraph }
import ./passage { Language, Passage }
import ./rows
import ./sentences { Sentences }
import ./sharing
import ./source { Span }
import ./terms { Terms }
import ./values { Value }
import ./zone_mentions

// A figure as it will be compared. Its span and its sentence count from the paragraph's start.
pub data Settled { value: Value, is_certain: Bool, terms: Terms, span: Span, sentence: Size }

// The footnotes' figures come last. Each span is of the paragraph's text, as it's written.
pub data Reading { figures: List<Settled> = [], sentences: List<Span> = [] }

// The displayed byte at which each quoted sentence starts, but the first.
data Cuts { bytes: List<Size> = [] }

fn Cuts.between(passage: Passage, sentences: Sentences) -> Cuts {
  ends = List.filled_by(sentences.count() - 1, index => sentences.end(index))
  Cuts { bytes: ends.map(at => passage.tokens[at].formatted_start) }
}

fn Cuts.sentence_of(self, byte: Size) -> Size { @bytes.partition_point(cut => cut <= byte) }

fn Cuts.written_spans(self, passage: Passage) -> List<Span> {
  var spans = List<Span>(), start: Size = 0
  for cut in @bytes {
    end = passage.display.written_start(cut)
    spans.push(Span { start, end })
    start = end
  }

  spans.push(Span { start, end: passage.display.written.size })
  spans
}

fn settle(
  passage: Passage,
  take found: List<Mention>,
  sentences: Sentences,
  cuts: Cuts,
) -> List<Settled> {
  zone_mentions.confirm(edit found, sentences)
  var figures = found.map(mention => Settled {
    value: mention.value(),
    is_certain: mention.is_certain(),
    terms: Terms {},
    span: passage.written_span(mention.start, mention.end),
    sentence: cuts.sentence_of(passage.tokens[mention.start].start),
  })

  // Terms are read while "a month" is uncertain, since it may be a rate's. They then settle that.
  for (subject, its_terms) in terms.read_all(passage, found, sentences) {
    edit figure = figures[subject.mention]
    figure.terms = its_terms
    if articles.is_certain_period(passage, subject, its_terms, sentences) {
      figure.is_certain = true
    }
  }

  figures
}

pub fn read(language: Language, paragraph: Paragraph) -> Reading {
  passage = Passage(language, paragraph.text)
  if passage.tokens.is_empty() and passage.raised.is_empty() { return Reading {} }
  found = if paragraph.is_row {
    rows.complete_mentions(passage)
  } else {
    sharing.complete_mentions(passage)
  }

  sentences = Sentences.find(passage, found, paragraph.heading)

  // A row is quoted as one sentence, though no term reaches past a full stop in it.
  cuts = if paragraph.is_row { Cuts {} } else { Cuts.between(passage, sentences) }
  var figures = settle(passage, found, sentences, cuts)

  notes = passage.footnotes()
  figures.append(settle(notes, sharing.complete_mentions(notes), Sentences.single(notes), cuts))
  Reading { figures, sentences: cuts.written_spans(passage) }
}
