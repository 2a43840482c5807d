// An edition's text, and the way back from a place in it to the file's own words and lines.
import unicode

// The bytes from `start` up to `end`.
pub data Span { start: Size, end: Size }

pub type Source { pub readonly text: Text, line_breaks: List<Size> }

// A sentence as the file has it, and the line that it starts on.
pub data Quotation { text: Text, line: Size }

pub fn Source.new(file: Str) -> Source {
  text = file.trim_prefix("\u{feff}").replace("\r\n", "\n").replace("\r", "\n")
  Source { text, line_breaks: lines_of(text).map(line => line.end) }
}

fn lines_of(text: Str) -> List<Span> {
  var lines = List<Span>(), start: Size = 0
  for line in text.split('\n') {
    lines.push(Span { start, end: start + line.size })
    start += line.size + 1
  }

  lines
}

pub fn Source.lines(self) -> List<Span> { lines_of(@text) }

// What indents a line.
pub fn is_margin(char: Char) -> Bool { char is ' ' | '\t' | '>' }

// Puts one space for each line break, with the next line's margin and the spaces around them.
fn unwrapped(text: Str) -> Text {
  (first, some(later)) = text.cut('\n') else return text.trim()
  var joined: Text = first
  for line in later.split('\n') {
    (_, inside) = unicode.split_prefix_where(line, is_margin)
    joined.truncate(unicode.split_suffix_where(joined, char => char.is_space()).0.size)
    joined.add(" {unicode.split_prefix_where(inside, char => char.is_space()).1}")
  }

  joined.trim()
}

pub fn Source.quote_figure(self, figure: Span) -> Text {
  unwrapped(@text[figure.start..figure.end])
}

pub fn Source.quote_sentence(self, sentence: Span) -> Quotation {
  Quotation {
    text: unwrapped(@text[sentence.start..sentence.end]),
    line: @line_breaks.partition_point(at => at < sentence.start) + 1,
  }
}
