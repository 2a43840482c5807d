// Turns Markdown's written-out characters into the ones that they display. Figures are read from
// the displayed text, and quoted from the written one.
import html
import text_search
import unicode
import ./ordinals

// A stretch of the displayed text, and the stretch of the written text that it stands for.
data Replacement { start: Size, end: Size, written_start: Size, written_end: Size }

pub type Display {
  pub readonly written: Str,
  pub readonly text: Text,
  replacements: List<Replacement>,
}

// What some markup displays, and how many bytes it's written in.
data Markup { text: Text, size: Size }

const name_bytes = ascii_set_where(byte => byte.is_letter() or byte.is_digit() or byte == '#')

// Whether the "160" or "xA0" of a numeric reference is a character's number.
fn is_character_code(code: Str) -> Bool {
  number = if code.lower_ascii().strip_prefix("x") is some(hex) {
    hex.parse_digits(16)
  } else {
    code.parse_digits(10)
  }

  number is some(n) and n > 0 and u32.of(n) is some(small) and Char.of(small) is not none
}

// A reference such as "&nbsp;" or "&#160;".
fn read_reference(written: Str) -> Markup? {
  rest = try written.strip_prefix("&")
  name = rest[..rest.skip(0, name_bytes)]
  if rest.get(name.size) != ';' { return none }

  size = name.size + 2
  text = if name.strip_prefix("#") is some(code) and is_character_code(code) {
    html.unescape(written[..size])
  } else {
    try html.entity(name)
  }

  // A line break displays as a space. Only the file's own breaks end its lines.
  Markup { text: text.replace("\n", " "), size }
}

// The size of the space that `written` starts with, unless that's a tab or a line break.
pub fn space_size(written: Str) -> Size? {
  reference = read_reference(written)
  (char, size) = try (reference?.text[..] else written).bytes.decode_char(0)
  if char.is_space() and char is not '\t' | '\n' { reference?.size else size } else { none }
}

// A backslash and a punctuation mark.
fn read_escape(written: Str) -> Markup? {
  (mark, size) = try (try written.strip_prefix("\\")).bytes.decode_char(0)
  if unicode.is_punctuation_or_symbol(mark) {
    Markup { text: "{mark}", size: size + 1 }
  } else {
    none
  }
}

const emphasis = ascii_set("*_")

fn after_tag(written: Str, tag: Str) -> Str? {
  from written

  if written.first_bytes(tag.size).equals_no_case_ascii(tag) { written[tag.size..] } else { none }
}

// The "<sup>er</sup>" of 1er, after the displayed text `before`. Anything else that's raised keeps
// its tags, and is read as a footnote. So a footnote 1 can't make $50 into $501, nor a footnote b
// into $50 billion.
fn read_raised_ending(before: Str, written: Str) -> Markup? {
  inside = try after_tag(written, "<sup>")
  raised = inside[..inside.find_or_end('<')]
  rest = try after_tag(inside[raised.size..], "</sup>")
  last = try before.bytes.last_where(byte => not emphasis.has(byte))
  if not last.is_digit() { return none }

  text = Display(raised).text
  key = text_search.fold(unicode.trim(text).trim_chars(emphasis))
  is_ending = ordinals.english_endings.words().has(key) or ordinals.french_endings.words().has(key)
  if is_ending { Markup { text, size: written.size - rest.size } } else { none }
}

fn read_markup(before: Str, written: Str) -> Markup? {
  read_reference(written) else read_escape(written) else read_raised_ending(before, written)
}

const openers = ascii_set("<&\\")

// It makes one pass, so the "&nbsp;" that "&amp;nbsp;" displays isn't read again.
pub fn Display.new(written: Str) -> Display {
  var text = "", replacements = List<Replacement>(), at = 0
  while written[at..].find_in(openers) is some(offset) {
    text.add(written[at..at + offset])
    at += offset
    rest = written[at..]
    markup = read_markup(text, rest) else {
      text.add(rest[..1])
      at += 1
      continue
    }

    start = text.size
    text.add(markup.text)
    replacements.push(Replacement {
      start,
      end: text.size,
      written_start: at,
      written_end: at + markup.size,
    })

    at += markup.size
  }

  text.add(written[at..])
  Display { written, text, replacements }
}

// Where the written text has what starts at this byte of the displayed text.
pub fn Display.written_start(self, start: Size) -> Size {
  count = @replacements.partition_point(replacement => replacement.start <= start)
  last = @replacements[..count].last() else return start
  if start < last.end { last.written_start } else { last.written_end + start - last.end }
}

// The same, for what ends just before this byte.
pub fn Display.written_end(self, end: Size) -> Size {
  count = @replacements.partition_point(replacement => replacement.start < end)
  last = @replacements[..count].last() else return end
  if end < last.end { last.written_end } else { last.written_end + end - last.end }
}

// How `tail` is written. It has to be the end of the displayed text, apart from any spaces there.
pub fn Display.written_tail(self, tail: Str) -> Text {
  if tail.is_empty() { return "" }
  trimmed = unicode.trim(@text)
  margin = @text.find_bytes(trimmed) else panic("a text holds what's left when it's trimmed")
  @written[@written_start(margin + trimmed.size - tail.size)..]
}
