// Splits an edition into numbered sections, and those into paragraphs.
import ./labels { Style }
import ./lines { Line, Place }
import ./lists { Lists }
import ./numbering { Numbering }
import ./passage { Language }
import ./section_names { Namer, Numeral }
import ./source { Source }

// Where one of a paragraph's lines starts.
data Anchor { in_paragraph: Size, in_source: Size }

// Its text has the source's line breaks, but not the lines' margins, numbers and bullets.
pub type Paragraph {
  pub readonly text: Text,
  pub readonly heading: Style?,  // That of the section's number, if the paragraph follows one.
  pub readonly is_row: Bool,
  anchors: List<Anchor>,
}

// A paragraph that starts with `tail`, which is the end of the line.
fn Paragraph.new(line: Line, tail: Str, heading: Style? = none) -> Paragraph {
  anchor = Anchor { in_paragraph: 0, in_source: line.end - tail.size }
  Paragraph { text: tail, heading, is_row: line.is_row, anchors: [anchor] }
}

fn Paragraph.add_line(edit self, line: Line) {
  @anchors.push(Anchor { in_paragraph: @text.size + 1, in_source: line.end - line.written.size })
  @text.add("\n{line.written}")
}

// Where the source has this byte of the paragraph.
pub fn Paragraph.place(self, at: Size) -> Size {
  anchor = @anchors[@anchors.partition_point(anchor => anchor.in_paragraph <= at) - 1]
  anchor.in_source + at - anchor.in_paragraph
}

// Its name is its number. The text before the first number is a section with an empty name.
pub data Section { name: Text, paragraphs: List<Paragraph> = [] }

type Outline { sections: List<Section>, namer: Namer }
  claim @sections.all_distinct(section => section.name)
  claim every section in @sections { not @namer.may_give(section.name) }

fn Outline.start_section(edit self, numeral: Numeral) {
  @sections.push(Section { name: @namer.next(numeral) })
}

fn Outline.start_paragraph(edit self, take paragraph: Paragraph) {
  @sections[@sections.size - 1].paragraphs.push(paragraph)
}

fn Outline.extend_paragraph(edit self, line: Line) {
  edit paragraphs = @sections[@sections.size - 1].paragraphs
  paragraphs[paragraphs.size - 1].add_line(line)
}

// A line with no label may still start a paragraph, as a bullet or a row does.
fn Outline.add_prose(edit self, place: Place, edit open: Lists) {
  line = place.line
  if line.is_blank() { return }
  if line.item is some(item) and (not item.is_subsection or open.starts_subsection(place)) {
    open.note_subsection(line)
    @start_paragraph(Paragraph(line, item.text))
  } else if place.open_above() is none or line.stands_apart() or open.has_next_letter(line) {
    @start_paragraph(Paragraph(line, line.written))
  } else {
    @extend_paragraph(line)
  }
}

pub fn split(language: Language, edition: Source) -> List<Section> {
  claim result.all_distinct(section => section.name)

  all = lines.read_all(language, edition)
  var outline = Outline { sections: [Section { name: "" }], namer: Namer() }
  var numbers = Numbering(all), open = Lists(), settled = List<Line>()
  for index, line in all {
    place = Place { language, index, above: settled, line, below: all[index + 1..] }
    role = numbers.role(place, open)
    match (role, line.label) {
      (:heading, some(label)) => {
        numbers.note_heading(place, label)
        open = Lists()
        open.note_subsection(line)
        outline.start_section(label.numeral)
        outline.start_paragraph(Paragraph(line, label.rest, heading: label.style))
        settled.push(line)
      }
      (:item, some(label)) => {
        open.start_item(place, label)
        open.note_subsection(line)
        outline.start_paragraph(Paragraph(line, label.rest))
        settled.push(line)
      }
      else => {
        prose = line.as_prose(language)
        outline.add_prose(Place { ..place, line: prose }, edit open)
        settled.push(prose)
      }
    }

    numbers.note_line(line, role)
    open.note_line(line)
    if settled.size > lines.lines_in_reach { _ = settled.remove(0) }
  }

  outline.sections
}
