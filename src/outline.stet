// Splits an edition into numbered sections, and those into paragraphs.
import unicode
import ./bounds
import ./dates
import ./labels { Label, Style }
import ./markdown { Display }
import ./markers
import ./mentions
import ./number_words
import ./numeric_dates
import ./passage { Language, Passage }
import ./rows
import ./section_names { Namer }
import ./source { Source, Span }

// Where one of a paragraph's lines starts.
data Anchor { in_paragraph: Size, in_source: Size }

// Its text has the source's line breaks, but not the lines' margins, numbers and bullets.
pub type Paragraph {
  pub readonly text: Text,
  pub readonly heading: Style?,  // That of the section's number, if the paragraph follows one.
  pub readonly is_row: Bool,
  anchors: List<Anchor>,
}

// A paragraph that starts with `tail`, which is the end of the line.
fn Paragraph.new(line: Line, tail: Str, heading: Style? = none) -> Paragraph {
  anchor = Anchor { in_paragraph: 0, in_source: line.end - tail.size }
  Paragraph { text: tail, heading, is_row: line.is_row, anchors: [anchor] }
}

fn Paragraph.add_line(edit self, line: Line) {
  @anchors.push(Anchor { in_paragraph: @text.size + 1, in_source: line.end - line.written.size })
  @text.add("\n{line.written}")
}

// Where the source has this byte of the paragraph.
pub fn Paragraph.place(self, at: Size) -> Size {
  anchor = @anchors[@anchors.partition_point(anchor => anchor.in_paragraph <= at) - 1]
  anchor.in_source + at - anchor.in_paragraph
}

// Its name is its number. The text before the first number is a section with an empty name.
pub data Section { name: Text, paragraphs: List<Paragraph> = [] }

data Line {
  written: Str,
  end: Size,   // Where `written` ends in the source.
  text: Text,  // What it displays. That's empty for a blank line or a rule.
  indent: Size,
  label: Label?,
  letter: u8?,        // The b of "b. Renewal".
  subsection: Size?,  // The 2 of "(2) Renewal".
  item: markers.Item?,
  is_annex_title: Bool,
  is_row: Bool,
}

// Whether the line is a heading by Markdown's other way of marking one.
fn is_underlined(edition: Source, spans: [Span], index: Size) -> Bool {
  below = spans.get(index + 1) else return false
  rule = unicode.trim(edition.text[below.start..below.end])
  rule.size > 1
    and (rule.trim_chars("-").is_empty() or rule.trim_chars("=").is_empty())
    and (index == 0 or source.is_blank(edition.text[spans[index - 1].start..spans[index - 1].end]))
}

fn read_line(language: Language, edition: Source, spans: [Span], index: Size) -> Line {
  span = spans[index]
  (margin, inside) =
    unicode.split_prefix_where(edition.text[span.start..span.end], source.is_margin)
  written = unicode.trim(inside)
  (_, trailing) = unicode.split_suffix_where(inside, char => char.is_space())
  passage = Passage(language, written)
  content = unicode.trim(passage.display.text)
  text = if content.trim_chars(ascii_set("-=")).is_empty() { "" } else { content }
  label = labels.read(passage, is_underlined(edition, spans, index))
  found = markers.read(passage, label?.end else 0)
  Line {
    written,
    end: span.end - trailing.size,
    text,
    indent: margin.size,
    label,
    letter: found.letter,
    subsection: found.subsection,
    item: markers.read_item(passage),
    is_annex_title: labels.is_annex_title(passage),
    is_row: rows.is_row(passage, label?.end else 0),
  }
}

// A number that turns out to label nothing is a cell, if a tab follows it.
fn Line.take_as_prose(edit self, language: Language) {
  is_decimal = (@label else return).number.size > 1
  @is_row = rows.is_row(Passage(language, @written), 0)
  if @is_row and is_decimal { @label = none }  // Or the decimal under it would pass for a heading.
}

// The lines as one text, in which nothing can run across a paragraph's end.
fn joined(lines: [Line]) -> Text {
  lines
    .map(line => if line.text.is_empty() or stands_apart(line) { "|" } else { line.written })
    .join("\n")
}

// Whether a line starts with a number of a date such as "03 04 2027", which can take three lines.
fn starts_in_date(language: Language, lines: [Line], index: Size) -> Bool {
  above = joined(lines[..index].last_items(2))
  at = Passage(language, above).tokens.size
  passage = Passage(language, "{above}\n{joined(lines[index..].first_items(3))}")
  any start in at - 2..=at { numeric_dates.read_with_spaces(passage, start) is not none }
}

fn read_lines(language: Language, edition: Source) -> List<Line> {
  spans = edition.lines()
  var lines = List.filled_by(spans.size, index => read_line(language, edition, spans, index))
  for index in 0..lines.size {
    if lines[index].label?.style == :bare and starts_in_date(language, lines, index) {
      lines[index].take_as_prose(language)
      lines[index].label = none
    }
  }

  lines
}

// How surely the text before a line has ended.
type Break = blank | ended | unsure | mid_sentence

fn break_after(language: Language, line: Line) -> Break {
  if line.text.is_empty() { return :blank }
  passage = Passage(language, line.written)
  last = passage.tokens.size - 1
  if line.text.starts_with("#") or passage.is_any(last, ". : ; ? ! |") { return :ended }

  if passage.follows(last + 1, "; and | ; or | ; et | ; ou") { return :ended }

  // A wrapped line can leave the "2." of "March 2." at the start of the next one.
  joining = "of on by to at in is than and or section de du le a au et ou est article"
  is_month = language == :english and dates.read(passage, last) is not none
  is_cut = (passage.is_any(last, joining) and not passage.is_capitalized(last))
    or (is_month and line.label is none)
  if is_cut and not line.is_row {
    :mid_sentence
  } else if line.label is not none {
    :ended
  } else {
    :unsure
  }
}

type Role = heading | item | prose

type Outline {
  language: Language,
  sections: List<Section>,
  has_bare_numbers: Bool,
  heading: Heading? = none,
  last_items: List<Item> = [],  // One for each list that could go on, from the outermost.
  letters: Set<u8> = Set(),     // The last of each lettered list that could go on.
  last_subsection: Size? = none,
  is_after_annex_title: Bool = false,  // One has come since the last heading.
  namer: Namer,
}
  claim @sections.all_distinct(section => section.name)
  claim every section in @sections { not @namer.may_give(section.name) }

data Heading {
  number: List<Size>,  // A Roman or lettered heading keeps the last one, for the next to follow.
  is_marked: Bool,
  indent: Size,
  // A blank line is above it or in its section, so the next heading should have one.
  is_spaced: Bool,
}

data Item {
  number: Size,
  indent: Size,
  line: Size,                     // Its position among the lines.
  is_before_blank: Bool = false,  // A blank line has come since.
}

fn Item.is_continued_by(self, label: Label) -> Bool {
  label.style == :punctuated and label.number == [@number + 1]
}

// One such line, as in "1 Main Street", isn't a way of numbering. Nor are "1 Year" and "2 Years".
fn has_bare_numbers(lines: [Line]) -> Bool {
  firsts = lines
    .filter_map(line => line.label)
    .filter(label => { label.style == :bare and label.number[0] is 1 | 2 })

  [1, 2].all(number => firsts.any(label => label.number[0] == number))
    and firsts.any(label => not label.may_be_amount)
}

// Whether one of the `later` lines could be the next section's heading, and has this number. An
// item of another list couldn't, and nor could a section of an annex.
fn comes_again(number: [Size], heading: Heading, later: [Line]) -> Bool {
  var is_after_annex_title = false, number_above: Size? = none
  for line in later {
    if line.is_annex_title { is_after_annex_title = true }
    if line.text.is_empty() { number_above = none }
    label = line.label else continue
    if label.style == :bare or line.indent > heading.indent { continue }
    if is_after_annex_title and label.number == [1] { return false }

    is_item = heading.is_spaced and label.style == :punctuated and number_above == number[0] - 1
    if label.number == number and not is_item { return true }
    number_above = if label.number is [only] { only } else { none }
  }

  false
}

// Whether an unmarked line with this indent ranks below the heading, and so can't be the next one.
fn Heading.outranks(self, indent: Size) -> Bool { @is_marked or indent > @indent }

// Whether a list's next number is its next item, and not the section after this one.
fn Heading.keeps_in_list(self, previous: Item, label: Label, indent: Size, later: [Line]) -> Bool {
  if @outranks(indent) or not labels.is_successor(@number, label.number) { return true }

  // It's both the list's next number and the next section's, so the layout has to tell.
  is_joined_to_list = @is_spaced and not previous.is_before_blank and indent == previous.indent
  is_joined_to_list or comes_again(label.number, self, later)
}

// Whether a number belongs to a list inside the current section.
fn Outline.is_item(self, label: Label, indent: Size, before: Break, later: [Line]) -> Bool {
  heading = @heading else return false
  if label.style == :punctuated and label.number == [1] {
    return heading.outranks(indent)
      or not @is_after_annex_title
      or before != :blank
      or @is_after_colon()
  }

  previous = @last_items.first_where(item => item.is_continued_by(label)) else return false
  heading.keeps_in_list(previous, label, indent, later)
}

// An item may end as a wrapped line does, as in "Sign in" or "Pay the fee; and".
fn Outline.is_right_under_item(self, lines: [Line], index: Size) -> Bool {
  @last_items.any(item => {
    lines[index].has_item_number(item.number + 1)
      and lines[index].indent == item.indent
      and (item.line == index - 1
        or lines[index - 1].indent > item.indent
        or not (item.is_before_blank or @continues_figure(lines, index)))
  })
}

// So may the line above a list, as in "How to sign in" or "The fees apply to". The 1 under it then
// needs a 2 to show that it's a list's.
fn Outline.opens_list(self, lines: [Line], index: Size) -> Bool {
  heading = @heading else return false
  if not lines[index].has_item_number(1) { return false }
  if lines[index - 1].label is none and @continues_figure(lines, index) { return false }

  first = Item { number: 1, indent: lines[index].indent, line: index }
  for at in index + 1..lines.size {
    line = lines[at]
    if line.text.is_empty() and not heading.outranks(first.indent) { return false }
    label = line.label else continue
    if line.indent > first.indent { continue }
    return line.indent == first.indent
      and line.has_item_number(2)
      and heading.keeps_in_list(first, label, line.indent, lines[at + 1..])
  }

  false
}

fn Line.has_item_number(self, number: Size) -> Bool {
  @label is some(label)
    and label.style == :punctuated
    and label.number == [number]
    and not label.rest.is_empty()
}

fn Outline.is_after_colon(self) -> Bool {
  @sections.last() is some(section)
    and section.paragraphs.last() is some(paragraph)
    and unicode.trim(Display(paragraph.text).text).ends_with(":")
}

// The line above, if this one could go on from it.
fn open_above(lines: [Line], index: Size) -> read Line? {
  above = try lines.get(index - 1)
  if above.text.is_empty() or stands_apart(above) { none } else { above }
}

// Whether a line starts with the rest of a figure from the line above, as the 100 of "5 p. 100"
// may.
fn Outline.continues_figure(self, lines: [Line], index: Size) -> Bool {
  above = (open_above(lines, index) else return false).written
  if starts_in_date(@language, lines, index) { return true }
  first_below = Passage(@language, above).tokens.size
  mentions.find_all(Passage(@language, "{above}\n{lines[index].written}"))
    .any(mention => mention.start < first_below < mention.end)
}

// Whether a line's unmarked number is a figure that the line above has begun, or has a bound for.
fn Outline.is_wrapped(self, lines: [Line], index: Size) -> Bool {
  above = open_above(lines, index) else return false
  if lines[index].label?.style == :marked or lines[index].is_row { return false }
  passage = Passage(@language, above.written)
  (above.label?.style != :marked and bounds.awaits_figure(passage, passage.tokens.size))
    or @continues_figure(lines, index)
}

// Whether a number has a text to label, beside it or right under it.
fn has_text(label: Label, later: [Line]) -> Bool {
  if not label.rest.is_empty() { return not label.may_be_amount }
  later.first() is some(below) and not below.text.is_empty() and below.label is none
}

fn Outline.last_number(self) -> List<Size> {
  if @heading is some(heading) { heading.number } else { [] }
}

fn Outline.role(self, lines: [Line], index: Size, before: Break) -> Role {
  line = lines[index]
  label = line.label else return :prose
  is_next = labels.is_successor(@last_number(), label.number)
  if label.may_be_amount and not is_next { return :prose }
  if line.text.starts_with("#") { return :heading }
  if before == :mid_sentence
      and not @is_right_under_item(lines, index)
      and not @opens_list(lines, index) {
    return :prose
  }

  // The "02." of "17 h 02." would otherwise pass for the next item or section.
  if line.text.starts_with("0") and @continues_figure(lines, index) { return :prose }

  later = lines[index + 1..]
  is_item = @is_item(label, line.indent, before, later)
  is_in_turn = (is_item or is_next) and has_text(label, later)
  if not is_in_turn and @is_wrapped(lines, index) { return :prose }
  if is_item { return :item }

  is_heading = if label.style == :bare {
    @has_bare_numbers and is_next and before != :unsure
  } else if label.style == :punctuated and label.number.size > 1 and label.rest.is_empty() {
    is_next  // It may be a decimal in a column.
  } else {
    is_next or (before != :unsure and not @continues_figure(lines, index))
  }

  if is_heading { :heading } else { :prose }
}

fn Outline.start_section(edit self, label: Label, indent: Size, is_spaced: Bool) {
  name = @namer.next(label.numeral)
  @sections.push(Section { name })
  number = if label.number.is_empty() { @last_number() } else { label.number }
  @heading = Heading { number, is_marked: label.style == :marked, indent, is_spaced }

  @last_items.clear()
  @letters.clear()
  @last_subsection = none
  @is_after_annex_title = false
}

// An item takes the place of the one before it, and ends any list that was nested in that one.
fn Outline.start_item(edit self, label: Label, indent: Size, line: Size) {
  if @last_items.last() is some(last) and last.is_continued_by(label) { _ = @last_items.pop() }
  @last_items.retain(item => item.indent < indent)
  @last_items.push(Item { number: label.number[0], indent, line })
}

// It may skip one, since an item may have been withdrawn.
fn Outline.has_next_letter(self, line: Line) -> Bool {
  line.letter is some(letter) and (@letters.has(letter - 1) or @letters.has(letter - 2))
}

fn Outline.note_letter(edit self, letter: u8) {
  _ = @letters.swap_remove(letter - 1)
  @letters.add(letter)
}

fn Outline.note_subsection(edit self, line: Line) {
  @last_subsection = line.subsection else @last_subsection
}

fn Outline.note_blank_line(edit self) {
  if edit @heading is some(heading) { heading.is_spaced = true }
  for edit item in @last_items { item.is_before_blank = true }
}

fn Outline.start_paragraph(edit self, take paragraph: Paragraph) {
  @sections[@sections.size - 1].paragraphs.push(paragraph)
}

fn Outline.extend_paragraph(edit self, line: Line) {
  edit paragraphs = @sections[@sections.size - 1].paragraphs
  paragraphs[paragraphs.size - 1].add_line(line)
}

// Whether a line's "(2)" numbers an item. A wrapped line can start with that of "two (2) days".
fn Outline.starts_subsection(self, lines: [Line], index: Size, before: Break) -> Bool {
  has_ended = before is :blank | :ended
  above = open_above(lines, index) else return has_ended
  number = lines[index].subsection else return has_ended
  words = Passage(@language, above.written)
  if number_words.read_word(words, words.tokens.size - 1) is none { return has_ended }

  is_first = has_ended and number == 1 and @last_subsection != 1
  is_in_turn = is_first or @last_subsection == number - 1
  if not @continues_figure(lines, index) {
    return has_ended and (is_in_turn or above.label?.style == :marked)
  }

  if not is_in_turn { return false }

  // It's both the list's number and the one that's spelled above, so what follows has to tell.
  next =
    lines[index + 1..].first_where(line => line.subsection is not none or line.label is not none)
  following = if next?.label is none { next?.subsection } else { none }
  following == number + 1
    or (following != number and Passage(@language, lines[index].written).is_capitalized(3))
}

fn Outline.item_text(self, lines: [Line], index: Size, before: Break) -> Str? {
  from lines

  item = try lines[index].item
  if item.is_subsection and not @starts_subsection(lines, index, before) { return none }
  item.text
}

// A Markdown heading or a table's row is never part of a longer paragraph.
fn stands_apart(line: Line) -> Bool { line.text.starts_with("#") or line.is_row }

pub fn split(language: Language, edition: Source) -> List<Section> {
  claim result.all_distinct(section => section.name)

  var lines = read_lines(language, edition)
  var outline = Outline {
    language,
    sections: [Section { name: "" }],
    has_bare_numbers: has_bare_numbers(lines),
    namer: Namer(),
  }

  var before = Break.blank, is_open = false
  for index in 0..lines.size {
    role = outline.role(lines, index, before)
    if role == :prose { lines[index].take_as_prose(language) }
    line = lines[index]
    if role != :prose and line.label is some(label) {
      if role == :heading {
        outline.start_section(label, line.indent, is_spaced: index > 0 and before == :blank)
        outline.start_paragraph(Paragraph(line, label.rest, heading: label.style))
      } else {
        outline.start_item(label, line.indent, index)
        outline.start_paragraph(Paragraph(line, label.rest))
      }

      outline.note_subsection(line)
    } else if outline.item_text(lines, index, before) is some(rest) {
      outline.note_subsection(line)
      outline.start_paragraph(Paragraph(line, rest))
    } else if is_open
        and not stands_apart(line)
        and not outline.has_next_letter(line)
        and not line.text.is_empty() {
      outline.extend_paragraph(line)
    } else if not line.text.is_empty() {
      outline.start_paragraph(Paragraph(line, line.written))
    }

    if role == :prose and line.is_annex_title { outline.is_after_annex_title = true }
    if line.letter is some(letter) { outline.note_letter(letter) }
    if line.text.is_empty() { outline.note_blank_line() }
    before = break_after(language, line)
    is_open = before != :blank and not stands_apart(line)
  }

  outline.sections
}
