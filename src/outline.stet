// Splits an edition into numbered sections, and those into paragraphs.
import unicode
import ./dates
import ./labels { Label }
import ./passage { Language, Passage }

// Its text has a line break wherever the file does, so that a sentence's line can be counted.
pub data Paragraph { text: Text, first_line: Size, may_start_with_title: Bool = false }

// Its name is its number. The text before the first number is a section with an empty name.
pub data Section { name: Text, paragraphs: List<Paragraph> = [] }

data Line { text: Str, indent: Size, label: Label?, is_annex_title: Bool }

fn read_line(language: Language, written: Str) -> Line {
  (margin, _) = unicode.split_prefix_where(written, char => char is ' ' | '\t' | '>')
  content = unicode.trim(written[margin.size..])
  text = if content.trim_chars(ascii_set("-=")).is_empty() { "" } else { content }
  passage = Passage(language, text)
  Line {
    text,
    indent: margin.size,
    label: labels.read(passage),
    is_annex_title: labels.is_annex_title(passage),
  }
}

// How surely the text before a line has ended.
type Break = blank | ended | unsure | mid_sentence

fn break_after(language: Language, line: Line) -> Break {
  if line.text.is_empty() { return :blank }
  passage = Passage(language, line.text)
  last = passage.tokens.size - 1
  if line.text.starts_with("#") or passage.is_any(last, ". : ; ? ! |") { return :ended }

  // A wrapped line can leave the "2." of "March 2." at the start of the next one.
  joining = "of on by to at in is than and or section de du le a au et ou est article"
  is_month = language == :english and dates.read(passage, last) is not none
  is_cut = (passage.is_any(last, joining) and not passage.is_capitalized(last))
    or (is_month and line.label is none)
  if is_cut { :mid_sentence } else if line.label is not none { :ended } else { :unsure }
}

type Role = heading | item | prose

type Outline {
  sections: List<Section>,
  heading: Heading? = none,
  next_item: Size? = none,             // The number that would continue a list inside this section.
  is_after_annex_title: Bool = false,  // One has come since the last heading.
  times_used: Map<Text, Int> = Map(),
}

data Heading { number: List<Size>, is_marked: Bool, indent: Size }

// What the whole edition shows about its numbering.
data Numbering { has_bare_numbers: Bool, last_line_of: Map<List<Size>, Int> }

fn survey(lines: [Line]) -> Numbering {
  var last_line_of = Map<List<Size>, Int>(), bare = Set<Size>()
  for index, line in lines {
    label = line.label else continue
    if label.style == :bare {
      bare.add(label.number[0])
    } else {
      last_line_of[label.number] = index
    }
  }

  // One such line, as in "1 Main Street", isn't a way of numbering.
  Numbering { has_bare_numbers: bare.has(1) and bare.has(2), last_line_of }
}

// Whether a number belongs to a list inside the current section. `comes_again` says that a later
// line has the same number, which could then be the section's.
fn Outline.is_item(self, label: Label, indent: Size, before: Break, comes_again: Bool) -> Bool {
  heading = @heading else return false
  [number] = label.number else return false
  if label.style != :punctuated or (number != 1 and number != @next_item) { return false }
  if heading.is_marked or indent > heading.indent { return true }
  if number == 1 {
    return not @is_after_annex_title or before != :blank or @is_after_colon()
  }

  not labels.is_successor(heading.number, label.number) or comes_again
}

fn Outline.is_after_colon(self) -> Bool {
  @sections.last() is some(section)
    and section.paragraphs.last() is some(paragraph)
    and paragraph.text.ends_with(":")
}

fn Outline.role(self, line: Line, index: Int, before: Break, numbering: Numbering) -> Role {
  label = line.label else return :prose
  if line.text.starts_with("#") { return :heading }
  if before == :mid_sentence { return :prose }
  comes_again = numbering.last_line_of.get(label.number) is some(last) and last > index
  if @is_item(label, line.indent, before, comes_again) { return :item }

  is_next =
    labels.is_successor(if @heading is some(heading) { heading.number } else { [] }, label.number)
  is_heading = if label.style == :bare {
    numbering.has_bare_numbers and is_next and before != :unsure
  } else if label.style == :punctuated and label.number.size > 1 and label.rest.is_empty() {
    is_next  // It may be a decimal in a column.
  } else {
    is_next or before != :unsure
  }

  if is_heading { :heading } else { :prose }
}

// A number that's used again, as in an annex, starts a section of its own.
fn Outline.start_section(edit self, label: Label, indent: Size) {
  number = label.number.map(part => "{part}").join(".")
  @times_used.increment(number)
  count = @times_used[number]
  @sections.push(Section { name: if count == 1 { number } else { "{number} (use {count})" } })
  @heading = Heading { number: label.number, is_marked: label.style == :marked, indent }
  @next_item = none
  @is_after_annex_title = false
}

fn Outline.start_paragraph(edit self, take paragraph: Paragraph) {
  @sections[@sections.size - 1].paragraphs.push(paragraph)
}

fn Outline.extend_paragraph(edit self, line: Str) {
  edit paragraphs = @sections[@sections.size - 1].paragraphs
  paragraphs[paragraphs.size - 1].text.add("\n{line}")
}

// A wrapped line can start with the "(30)" of "thirty (30) days".
fn item_text(line: Line, before: Break) -> Str? {
  if labels.after_bullet(line.text) is some(rest) { return rest }
  if before is :blank | :ended { labels.after_subsection(line.text) } else { none }
}

// A Markdown heading or a table's row is never part of a longer paragraph.
fn stands_apart(line: Line) -> Bool { line.text.starts_with("#") or line.text.starts_with("|") }

pub fn split(language: Language, text: Str) -> List<Section> {
  lines = text.trim_prefix("\u{feff}").lines().map(line => read_line(language, line))
  numbering = survey(lines)
  var outline = Outline { sections: [Section { name: "" }] }
  var before = Break.blank, is_open = false
  for index, line in lines {
    role = outline.role(line, index, before, numbering)
    paragraph = Paragraph { text: "", first_line: index + 1 }
    if role != :prose and line.label is some(label) {
      if role == :heading {
        outline.start_section(label, line.indent)
      } else {
        outline.next_item = label.number[0] + 1
      }

      outline.start_paragraph(Paragraph {
        ..paragraph,
        text: label.rest,
        may_start_with_title: role == :heading,
      })
    } else if item_text(line, before) is some(rest) {
      outline.start_paragraph(Paragraph { ..paragraph, text: rest })
    } else if is_open and not stands_apart(line) and not line.text.is_empty() {
      outline.extend_paragraph(line.text)
    } else if not line.text.is_empty() {
      outline.start_paragraph(Paragraph { ..paragraph, text: line.text })
    }

    if role == :prose and line.is_annex_title { outline.is_after_annex_title = true }
    before = break_after(language, line)
    is_open = before != :blank and not stands_apart(line)
  }

  outline.sections
}
