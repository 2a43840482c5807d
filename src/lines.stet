// Reads an edition's lines, and tells whether one goes on from the line above it.
import unicode
import ./bounds
import ./dates
import ./labels { Label }
import ./markers { Item, Markers }
import ./mentions
import ./numeric_dates
import ./passage { Language, Passage }
import ./rows
import ./source { Source, Span }

// What a line ends in. A wrapped line can leave the "2." of "March 2." at the start of the next.
pub type Ending = stop | joining_word | month | other

pub data Line {
  written: Str,
  end: Size,   // Where `written` ends in the source.
  text: Text,  // What it displays. That's empty for a blank line or a rule.
  indent: Size,
  label: Label?,
  markers: Markers,  // Those after the label, if there is one.
  item: Item?,
  ending: Ending,
  is_annex_title: Bool,
  is_row: Bool,
}

pub fn Line.is_blank(self) -> Bool { @text.is_empty() }

pub fn Line.is_markdown_heading(self) -> Bool { @text.starts_with("#") }

// A Markdown heading or a table's row is never part of a longer paragraph.
pub fn Line.stands_apart(self) -> Bool { @is_markdown_heading() or @is_row }

pub fn Line.has_item_number(self, number: Size) -> Bool {
  @label is some(label)
    and label.style == :punctuated
    and label.number == [number]
    and not label.rest.is_empty()
}

// A number that labels nothing is a cell, if a tab follows it.
fn Line.is_row_as_prose(self, language: Language) -> Bool {
  passage = Passage(language, @written)
  rows.is_row(passage, markers.read(passage, 0).end)
}

// The line as it's read if its number turns out to label nothing.
pub fn Line.as_prose(self, language: Language) -> Line {
  label = @label else return self
  is_row = @is_row_as_prose(language)

  // A decimal in a column is forgotten, or the one under it would pass for a heading.
  Line { ..self, is_row, label: if is_row and label.number.size > 1 { none } else { label } }
}

// How surely the text before a line has ended.
pub type Break = blank | ended | unsure | mid_sentence

fn Line.break_after(self) -> Break {
  if @is_blank() { return :blank }
  if @is_markdown_heading() or @ending == :stop { return :ended }
  is_cut = @ending == :joining_word or (@ending == :month and @label is none)
  if is_cut and not @is_row { return :mid_sentence }
  if @label is none { :unsure } else { :ended }
}

// A date such as "03 04 2027" can take three lines, and nothing looks further up than that.
pub const lines_in_reach = 2

// A line among the others.
pub data Place {
  language: Language,
  index: Size,
  above: [Line],  // At least those in reach, as they were settled.
  line: read Line,
  below: [Line],  // Their labels may yet turn out to be prose.
}

pub fn Place.break_before(self) -> Break { @above.last()?.break_after() else :blank }

// The line above, if this one could go on from it.
pub fn Place.open_above(self) -> read Line? {
  last = try @above.last()
  if last.is_blank() or last.stands_apart() { none } else { last }
}

// Nothing can run across the "|" that takes the place of a line between paragraphs.
fn Line.as_running_text(self) -> Str {
  if @is_blank() or @stands_apart() { "|" } else { @written }
}

// Whether the line starts with a number of a date that's written with spaces.
fn Place.starts_in_date(self) -> Bool {
  before = @above.last_items(lines_in_reach).map(line => line.as_running_text()).join("\n")
  var text = "{before}\n{@line.as_running_text()}"
  for line in @below.first_items(lines_in_reach) { text.add("\n{line.as_running_text()}") }

  at = Passage(@language, before).tokens.size
  passage = Passage(@language, text)
  any start in at - 2..=at { numeric_dates.read_with_spaces(passage, start) is not none }
}

// Whether the line starts with the rest of a figure from the line above, as the 100 of "5 p. 100"
// may. It reads both lines again, so ask it last.
pub fn Place.continues_figure(self) -> Bool {
  before = (@open_above() else return false).written
  if @starts_in_date() { return true }
  first_below = Passage(@language, before).tokens.size
  mentions.find_all(Passage(@language, "{before}\n{@line.written}"))
    .any(mention => mention.start < first_below < mention.end)
}

// Whether the line above ends in a bound's wording. A marked heading's doesn't run on.
pub fn Place.follows_bound(self) -> Bool {
  last = @open_above() else return false
  if last.label?.style == :marked { return false }
  passage = Passage(@language, last.written)
  bounds.awaits_figure(passage, passage.tokens.size)
}

const joining_words = "of on by to at in is than and or section de du le a au et ou est article"

fn ending_of(line: Passage) -> Ending {
  last = line.tokens.size - 1
  if line.is_any(last, ". : ; ? ! |") or line.follows(last + 1, "; and | ; or | ; et | ; ou") {
    return :stop
  }

  if line.is_any(last, joining_words) and not line.is_capitalized(last) { return :joining_word }
  if line.language == :english and dates.read(line, last) is not none { :month } else { :other }
}

// Whether the line is a heading by Markdown's other way of marking one.
fn is_underlined(edition: Source, spans: [Span], index: Size) -> Bool {
  below = spans.get(index + 1) else return false
  rule = unicode.trim(edition.text[below.start..below.end])
  rule.size > 1
    and (rule.trim_chars("-").is_empty() or rule.trim_chars("=").is_empty())
    and (index == 0 or source.is_blank(edition.text[spans[index - 1].start..spans[index - 1].end]))
}

fn read_line(language: Language, edition: Source, spans: [Span], index: Size) -> Line {
  span = spans[index]
  (margin, inside) =
    unicode.split_prefix_where(edition.text[span.start..span.end], source.is_margin)
  written = unicode.trim(inside)
  (_, trailing) = unicode.split_suffix_where(inside, char => char.is_space())
  passage = Passage(language, written)
  content = unicode.trim(passage.display.text)
  is_blank = content.trim_chars(ascii_set("-=")).is_empty()
  label = labels.read(passage, is_underlined(edition, spans, index))
  found = markers.read(passage, label?.end else 0)
  Line {
    written,
    end: span.end - trailing.size,
    text: if is_blank { "" } else { content },
    indent: margin.size,
    label,
    markers: found,
    item: markers.read_item(passage),
    ending: if is_blank { :other } else { ending_of(passage) },
    is_annex_title: labels.is_annex_title(passage),
    is_row: rows.is_row(passage, found.end),
  }
}

// A bare number that's part of a date is no label, wherever it stands.
pub fn read_all(language: Language, edition: Source) -> List<Line> {
  spans = edition.lines()
  var all = List.filled_by(spans.size, index => read_line(language, edition, spans, index))
  for index in 0..all.size {
    if all[index].label?.style != :bare { continue }
    place = Place {
      language,
      index,
      above: all[..index],
      line: all[index],
      below: all[index + 1..],
    }

    if not place.starts_in_date() { continue }
    all[index].is_row = all[index].is_row_as_prose(language)
    all[index].label = none
  }

  all
}
