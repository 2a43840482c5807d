// Finds the text that an edition has withdrawn, by striking it out or putting it in a comment.
import unicode
import ./formatting
import ./outline
import ./passage { Language }
import ./source { Source, Span }

type Kind = comment_start | comment_end | start_tag(Text) | end_tag(Text) | tildes

data Mark { kind: Kind, start: Size, end: Size }

fn starts_line(file: Str, at: Size) -> Bool {
  (above, _) = unicode.split_suffix_where(file[..at], source.is_margin)
  above.is_empty() or above.ends_with("\n")
}

// The mark that `text` starts with, and its size.
fn read_mark(text: Str) -> (Kind, Size)? {
  if text.starts_with("<!--") { return (:comment_start, 4) }
  if text.starts_with("-->") { return (:comment_end, 3) }
  if text.starts_with("~~") { return (:tildes, 2) }
  tag = try formatting.read_tag(text)
  match tag.name {
    "del" | "s" => (:start_tag(tag.name), tag.size)
    "/del" | "/s" => (:end_tag(tag.name[1..]), tag.size)
    else => none
  }
}

const first_bytes = ascii_set("<-~\\")

fn marks_of(file: Str) -> List<Mark> {
  var marks = List<Mark>(), at: Size = 0
  while file[at..].find_in(first_bytes) is some(offset) {
    at += offset
    rest = file[at..]
    if rest[0] == '\\' and rest.get(1) is some(next) and first_bytes.has(next) {
      at += 2
    } else if rest.starts_with("~~~") and starts_line(file, at) {
      at = file.skip(at, "~")  // It's the fence of a block of code.
    } else if read_mark(rest) is some((kind, size)) {
      marks.push(Mark { kind, start: at, end: at + size })
      at += if kind == :tildes { size } else { 1 }  // A comment can end in a mark, as "<!-->" does.
    } else {
      at += 1
    }
  }

  marks
}

// A comment ends at the first "-->". But one that starts in the middle of a line was never closed
// if another starts first, in a later paragraph. Markdown displays such a mark.
fn comments(file: Str, marks: [Mark]) -> List<Span> {
  var spans = List<Span>(), open: Size? = none, is_inline = false, latest: Size = 0
  for mark in marks {
    if mark.kind == :comment_start {
      if open is none or (is_inline and file[latest..mark.end].split('\n').any(source.is_blank)) {
        open = mark.start
        is_inline = not starts_line(file, mark.start)
      }

      latest = mark.start
    } else if mark.kind == :comment_end and open.take() is some(start) {
      spans.push(Span { start, end: mark.end })
    }
  }

  spans
}

// An end tag closes the nearest open element of its name.
fn elements(marks: [Mark]) -> List<Span> {
  var spans = List<Span>(), open = Map<Text, List<Size>>()
  for mark in marks {
    if mark.kind is :start_tag(name) {
      open.get_or_insert(name, []).push(mark.start)
    } else if mark.kind is :end_tag(name) and open.get_or_insert(name, []).pop() is some(start) {
      spans.push(Span { start, end: mark.end })
    }
  }

  spans
}

// Whether both marks touch the text between them.
fn is_tight(file: Str, first: Mark, last: Mark) -> Bool {
  (inside, _) =
    unicode.split_suffix_where(file[first.end..last.start], char => char is '*' | '_' | '(' | '[')
  inside.bytes.decode_char(0) is some((front, _))
    and not front.is_space()
    and unicode.split_suffix_where(inside, char => char.is_space()).1.is_empty()
}

// Pairs one paragraph's tildes. Those that touch their text go first, so that a stray mark can't
// take half of such a pair, and hide what's between.
fn struck(file: Str, marks: [Mark]) -> List<Span> {
  var spans = List<Span>(), loose = List<Mark>()
  for mark in marks {
    if loose.last() is some(first) and is_tight(file, first, mark) {
      spans.push(Span { start: first.start, end: mark.end })
      _ = loose.pop()
    } else {
      loose.push(mark)
    }
  }

  for pair in loose.chunks(2) {
    if pair is [first, last] { spans.push(Span { start: first.start, end: last.end }) }
  }

  spans
}

// The same bytes, as spans that are in order and don't overlap.
fn merged(spans: [Span]) -> List<Span> {
  var apart = List<Span>()
  for span in spans.sorted_by(span => span.start) {
    if edit apart.last() is some(last) and span.start <= last.end {
      last.end = max(last.end, span.end)
    } else {
      apart.push(span)
    }
  }

  apart
}

fn outside(marks: [Mark], spans: [Span]) -> List<Mark> {
  marks.filter(mark => {
    next = spans.get(spans.partition_point(span => span.end <= mark.start)) else return true
    mark.start < next.start
  })
}

// Where the file has the start of each paragraph.
fn paragraph_starts(language: Language, edition: Source) -> List<Size> {
  outline.split(language, edition).flat_map(section => {
    section.paragraphs.map(paragraph => edition.before_cuts(paragraph.place(0)))
  })
}

// A mark in a comment counts for nothing, and nor do tildes in a struck-out element.
pub fn remove(language: Language, written: Str) -> Source {
  file = written.trim_prefix("\u{feff}").replace("\r\n", "\n").replace("\r", "\n")
  marks = marks_of(file)
  var spans = comments(file, marks)
  spans = merged(spans + elements(outside(marks, spans)))

  tildes = outside(marks, spans).filter(mark => mark.kind == :tildes)
  if not tildes.is_empty() {
    starts = paragraph_starts(language, Source(file, spans))
    for _, group in tildes.group_by(mark => starts.partition_point(start => start <= mark.start)) {
      spans.extend(struck(file, group))
    }
  }

  Source(file, merged(spans))
}
