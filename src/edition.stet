// Reads an edition into its sections, each with its sentences and their figures.
import ./outline { Paragraph }
import ./passage { Language }
import ./settling { Reading }
import ./source { Source, Span }
import ./terms { Terms }
import ./values { Value }
import ./withdrawn

pub data Figure {
  value: Value,
  is_certain: Bool,  // It's false for a word such as "un", which may not be a number at all.
  terms: Terms,
  written: Text,
  position: Size,  // Among the section's figures.
  sentence: Size,  // Its position in the section.
}

pub data Sentence {
  text: Text,      // As the file has it.
  in_force: Text,  // The same, without what's withdrawn.
  line: Size,
}

pub data Section { name: Text, sentences: List<Sentence> = [], figures: List<Figure> = [] }

// Where the source has this part of the paragraph, without the spaces at its ends.
fn placed(paragraph: Paragraph, span: Span) -> Span {
  text = paragraph.text[span.start..span.end]
  start = span.end - text.trim_start().size
  Span { start: paragraph.place(start), end: paragraph.place(start + text.trim().size) }
}

fn Section.add_paragraph(edit self, language: Language, source: Source, paragraph: Paragraph) {
  claim @name == old @name

  Reading { figures, sentences } = settling.read(language, paragraph)
  for figure in take figures {
    @figures.push(Figure {
      written: source.quote_figure(placed(paragraph, figure.span)),
      value: take figure.value,
      is_certain: figure.is_certain,
      terms: figure.terms,
      position: @figures.size,
      sentence: @sentences.size + figure.sentence,
    })
  }

  for span in sentences {
    quotation = source.quote_sentence(placed(paragraph, span))
    @sentences.push(Sentence {
      text: quotation.text,
      in_force: paragraph.text[span.start..span.end],
      line: quotation.line,
    })
  }
}

fn read_section(language: Language, source: Source, part: outline.Section) -> Section {
  claim result.name == part.name

  var section = Section { name: part.name }
  for paragraph in part.paragraphs { section.add_paragraph(language, source, paragraph) }
  section
}

pub spec fn has_distinct_names(sections: [Section]) -> Bool {
  sections.all_distinct(section => section.name)
}

pub fn read(language: Language, text: Str) -> List<Section> {
  claim has_distinct_names(result)

  source = withdrawn.remove(language, text)
  outline.split(language, source).map(part => read_section(language, source, part))
}
