// Splits an edition into numbered sections, and those into paragraphs.
import unicode
import ./labels { Label, Style }
import ./lines { Line, Place }
import ./lists { LastItem, Lists }
import ./markdown { Display }
import ./passage { Language }
import ./section_names { Namer }
import ./source { Source }

// Where one of a paragraph's lines starts.
data Anchor { in_paragraph: Size, in_source: Size }

// Its text has the source's line breaks, but not the lines' margins, numbers and bullets.
pub type Paragraph {
  pub readonly text: Text,
  pub readonly heading: Style?,  // That of the section's number, if the paragraph follows one.
  pub readonly is_row: Bool,
  anchors: List<Anchor>,
}

// A paragraph that starts with `tail`, which is the end of the line.
fn Paragraph.new(line: Line, tail: Str, heading: Style? = none) -> Paragraph {
  anchor = Anchor { in_paragraph: 0, in_source: line.end - tail.size }
  Paragraph { text: tail, heading, is_row: line.is_row, anchors: [anchor] }
}

fn Paragraph.add_line(edit self, line: Line) {
  @anchors.push(Anchor { in_paragraph: @text.size + 1, in_source: line.end - line.written.size })
  @text.add("\n{line.written}")
}

// Where the source has this byte of the paragraph.
pub fn Paragraph.place(self, at: Size) -> Size {
  anchor = @anchors[@anchors.partition_point(anchor => anchor.in_paragraph <= at) - 1]
  anchor.in_source + at - anchor.in_paragraph
}

// Its name is its number. The text before the first number is a section with an empty name.
pub data Section { name: Text, paragraphs: List<Paragraph> = [] }

type Role = heading | item | prose

type Outline {
  sections: List<Section>,
  has_bare_numbers: Bool,
  heading: Heading? = none,
  lists: Lists,
  is_after_annex_title: Bool = false,  // One has come since the last heading.
  namer: Namer,
}
  claim @sections.all_distinct(section => section.name)
  claim every section in @sections { not @namer.may_give(section.name) }

data Heading {
  number: List<Size>,  // A Roman or lettered heading keeps the last one, for the next to follow.
  is_marked: Bool,
  indent: Size,
  // A blank line is above it or in its section, so the next heading should have one.
  is_spaced: Bool,
}

// One such line, as in "1 Main Street", isn't a way of numbering. Nor are "1 Year" and "2 Years".
fn has_bare_numbers(all: [Line]) -> Bool {
  firsts = all
    .filter_map(line => line.label)
    .filter(label => { label.style == :bare and label.number[0] is 1 | 2 })

  [1, 2].all(number => firsts.any(label => label.number[0] == number))
    and firsts.any(label => not label.may_be_amount)
}

// Whether one of the `later` lines could be the next section's heading, and has this number. An
// item of another list couldn't, and nor could a section of an annex.
fn comes_again(number: [Size], heading: Heading, later: [Line]) -> Bool {
  var is_after_annex_title = false, number_above: Size? = none
  for line in later {
    if line.is_annex_title { is_after_annex_title = true }
    if line.is_blank() { number_above = none }
    label = line.label else continue
    if label.style == :bare or line.indent > heading.indent { continue }
    if is_after_annex_title and label.number == [1] { return false }

    is_item = heading.is_spaced and label.style == :punctuated and number_above == number[0] - 1
    if label.number == number and not is_item { return true }
    number_above = if label.number is [only] { only } else { none }
  }

  false
}

// Whether an unmarked line with this indent ranks below the heading, and so can't be the next one.
fn Heading.outranks(self, indent: Size) -> Bool { @is_marked or indent > @indent }

// Whether a list's next number is its next item, and not the section after this one.
fn Heading.keeps_in_list(
  self,
  previous: LastItem,
  label: Label,
  indent: Size,
  later: [Line],
) -> Bool {
  if @outranks(indent) or not labels.is_successor(@number, label.number) { return true }

  // It's both the list's next number and the next section's, so the layout has to tell.
  is_joined_to_list = @is_spaced and not previous.is_before_blank and indent == previous.indent
  is_joined_to_list or comes_again(label.number, self, later)
}

// Whether a number belongs to a list inside the current section.
fn Outline.is_item(self, place: Place, label: Label) -> Bool {
  heading = @heading else return false
  if label.style == :punctuated and label.number == [1] {
    return heading.outranks(place.line.indent)
      or not @is_after_annex_title
      or place.break_before() != :blank
      or @is_after_colon()
  }

  previous = @lists.item_before(label) else return false
  heading.keeps_in_list(previous, label, place.line.indent, place.below)
}

// The line above a list may seem unfinished, as "How to sign in" does. The 1 under it then needs a
// 2 to show that it's a list's.
fn Outline.opens_list(self, place: Place) -> Bool {
  heading = @heading else return false
  if not place.line.has_item_number(1) { return false }
  if place.above.last()?.label is none and place.continues_figure() { return false }

  first = LastItem(place, 1)
  for at, line in place.below {
    if line.is_blank() and not heading.outranks(first.indent) { return false }
    label = line.label else continue
    if line.indent > first.indent { continue }
    return line.indent == first.indent
      and line.has_item_number(2)
      and heading.keeps_in_list(first, label, line.indent, place.below[at + 1..])
  }

  false
}

fn Outline.is_after_colon(self) -> Bool {
  @sections.last() is some(section)
    and section.paragraphs.last() is some(paragraph)
    and unicode.trim(Display(paragraph.text).text).ends_with(":")
}

// Whether a line's unmarked number is a figure that the line above has begun, or has a bound for.
fn is_wrapped(place: Place) -> Bool {
  if place.line.label?.style == :marked or place.line.is_row { return false }
  place.follows_bound() or place.continues_figure()
}

// Whether a number has a text to label, beside it or right under it.
fn has_text(label: Label, later: [Line]) -> Bool {
  if not label.rest.is_empty() { return not label.may_be_amount }
  later.first() is some(below) and not below.is_blank() and below.label is none
}

fn Outline.last_number(self) -> List<Size> {
  if @heading is some(heading) { heading.number } else { [] }
}

fn Outline.role(self, place: Place) -> Role {
  line = place.line
  before = place.break_before()
  label = line.label else return :prose
  is_next = labels.is_successor(@last_number(), label.number)
  if label.may_be_amount and not is_next { return :prose }
  if line.is_markdown_heading() { return :heading }
  if before == :mid_sentence and not @lists.is_right_under_item(place) and not @opens_list(place) {
    return :prose
  }

  // The "02." of "17 h 02." would otherwise pass for the next item or section.
  if line.text.starts_with("0") and place.continues_figure() { return :prose }

  is_item = @is_item(place, label)
  is_in_turn = (is_item or is_next) and has_text(label, place.below)
  if not is_in_turn and is_wrapped(place) { return :prose }
  if is_item { return :item }

  is_heading = if label.style == :bare {
    @has_bare_numbers and is_next and before != :unsure
  } else if label.style == :punctuated and label.number.size > 1 and label.rest.is_empty() {
    is_next  // It may be a decimal in a column.
  } else {
    is_next or (before != :unsure and not place.continues_figure())
  }

  if is_heading { :heading } else { :prose }
}

fn Outline.start_section(edit self, label: Label, indent: Size, is_spaced: Bool) {
  name = @namer.next(label.numeral)
  @sections.push(Section { name })
  number = if label.number.is_empty() { @last_number() } else { label.number }
  @heading = Heading { number, is_marked: label.style == :marked, indent, is_spaced }

  @lists = Lists()
  @is_after_annex_title = false
}

fn Outline.note_blank_line(edit self) {
  if edit @heading is some(heading) { heading.is_spaced = true }
}

fn Outline.start_paragraph(edit self, take paragraph: Paragraph) {
  @sections[@sections.size - 1].paragraphs.push(paragraph)
}

fn Outline.extend_paragraph(edit self, line: Line) {
  edit paragraphs = @sections[@sections.size - 1].paragraphs
  paragraphs[paragraphs.size - 1].add_line(line)
}

fn Outline.add_labeled(edit self, place: Place, label: Label, role: Role) {
  line = place.line
  if role == :heading {
    is_spaced = place.above.last()?.is_blank() else false
    @start_section(label, line.indent, is_spaced)
    @start_paragraph(Paragraph(line, label.rest, heading: label.style))
  } else {
    @lists.start_item(place, label)
    @start_paragraph(Paragraph(line, label.rest))
  }

  @lists.note_subsection(line)
}

fn Outline.add_prose(edit self, place: Place) {
  line = place.line
  if line.is_annex_title { @is_after_annex_title = true }
  if line.is_blank() {
    @note_blank_line()
  } else if line.item is some(item)
      and (not item.is_subsection or @lists.starts_subsection(place)) {
    @lists.note_subsection(line)
    @start_paragraph(Paragraph(line, item.text))
  } else if place.open_above() is none or line.stands_apart() or @lists.has_next_letter(line) {
    @start_paragraph(Paragraph(line, line.written))
  } else {
    @extend_paragraph(line)
  }
}

pub fn split(language: Language, edition: Source) -> List<Section> {
  claim result.all_distinct(section => section.name)

  all = lines.read_all(language, edition)
  var outline = Outline {
    sections: [Section { name: "" }],
    has_bare_numbers: has_bare_numbers(all),
    lists: Lists(),
    namer: Namer(),
  }

  var settled = List<Line>()
  for index, line in all {
    place = Place { language, above: settled, line, below: all[index + 1..] }
    role = outline.role(place)
    if role != :prose and line.label is some(label) {
      outline.add_labeled(place, label, role)
      settled.push(line)
    } else {
      prose = line.as_prose(language)
      outline.add_prose(Place { ..place, line: prose })
      settled.push(prose)
    }

    outline.lists.note_line(line)
  }

  outline.sections
}
