// An edition's text without what it has withdrawn, and the way back from a place in that text to
// the file's own words and lines.
import unicode
import ./markdown { Display }

// The bytes from `start` up to `end`.
pub data Span { start: Size, end: Size }

// Something was cut out just before this byte of the text, which is the file's byte `in_file`.
data Cut { at: Size, in_file: Size }

pub type Source { pub readonly text: Text, file: Text, cuts: List<Cut>, line_breaks: List<Size> }

// A sentence as the file has it, and the line that it starts on.
pub data Quotation { text: Text, line: Size }

fn ends_with_space(written: Str) -> Bool {
  not unicode.split_suffix_where(Display(written).text, char => char.is_space()).1.is_empty()
}

// Takes in the emphasis around withdrawn text, as in "**~~400~~**".
fn with_emphasis(file: Str, withdrawn: Span, limits: Span) -> Span {
  var span = withdrawn
  while limits.start < span.start
      and span.end < limits.end
      and file[span.end] is '*' | '_'
      and file[span.end] == file[span.start - 1] {
    span = Span { start: span.start - 1, end: span.end + 1 }
  }

  span
}

// `withdrawn` has to be in order, with no overlaps.
pub fn Source.new(file: Str, withdrawn: [Span]) -> Source {
  var text = "", cuts = List<Cut>(), next: Size = 0, is_after_space = true
  for index, marked in withdrawn {
    limit = withdrawn.get(index + 1)?.start else file.size
    span = with_emphasis(file, marked, Span { start: next, end: limit })
    kept = file[next..span.start]
    text.add(kept)
    if not kept.is_empty() { is_after_space = ends_with_space(kept) }
    next = span.end

    // Both spaces of "1 ~~400~~ 500" would part its digits, and one at a line's start would indent
    // it.
    if is_after_space
        and markdown.space_size(file[next..]) is some(size)
        and markdown.space_size(file[next + size..]) is none {
      next += size
    }

    cuts.push(Cut { at: text.size, in_file: next })
  }

  text.add(file[next..])
  Source { text, file, cuts, line_breaks: lines_of(file).map(line => line.end) }
}

// Where the file has this byte of the text, going by the first `count` cuts.
fn Source.in_file(self, at: Size, count: Size) -> Size {
  last = @cuts[..count].last() else return at
  last.in_file + at - last.at
}

// A place in the text is two in the file, if something was cut out there.
pub fn Source.before_cuts(self, at: Size) -> Size {
  @in_file(at, @cuts.partition_point(cut => cut.at < at))
}

fn Source.after_cuts(self, at: Size) -> Size {
  @in_file(at, @cuts.partition_point(cut => cut.at <= at))
}

fn Source.has_cut(self, start: Size, end: Size) -> Bool {
  @after_cuts(end) - @before_cuts(start) > end - start
}

fn lines_of(text: Str) -> List<Span> {
  var lines = List<Span>(), start: Size = 0
  for line in text.split('\n') {
    lines.push(Span { start, end: start + line.size })
    start += line.size + 1
  }

  lines
}

// A line that held only withdrawn text is left out, since a blank one would end its paragraph.
pub fn Source.lines(self) -> List<Span> {
  lines_of(@text).filter(line => {
    not (@has_cut(line.start, line.end) and is_blank(@text[line.start..line.end]))
  })
}

// What indents a line.
pub fn is_margin(char: Char) -> Bool { char is ' ' | '\t' | '>' }

pub fn is_blank(line: Str) -> Bool {
  unicode.trim(unicode.split_prefix_where(line, is_margin).1).is_empty()
}

// Puts one space for each line break, with the next line's margin and the spaces around them.
fn unwrapped(text: Str) -> Text {
  (first, some(later)) = text.cut('\n') else return text.trim()
  var joined: Text = first
  for line in later.split('\n') {
    (_, inside) = unicode.split_prefix_where(line, is_margin)
    joined.truncate(unicode.split_suffix_where(joined, char => char.is_space()).0.size)
    joined.add(" {unicode.split_prefix_where(inside, char => char.is_space()).1}")
  }

  joined.trim()
}

pub fn Source.quote_figure(self, figure: Span) -> Text {
  unwrapped(@file[@after_cuts(figure.start)..@before_cuts(figure.end)])
}

// It takes in what was withdrawn just before the sentence, or from the rest of its last line.
pub fn Source.quote_sentence(self, sentence: Span) -> Quotation {
  (spaces, rest) =
    unicode.split_prefix_where(@text[sentence.end..], char => char.is_space() and char != '\n')
  line_end = sentence.end + spaces.size
  has_tail = (rest.is_empty() or rest.starts_with("\n")) and @has_cut(sentence.end, line_end)
  start = @before_cuts(sentence.start)
  Quotation {
    text: unwrapped(@file[start..@after_cuts(if has_tail { line_end } else { sentence.end })]),
    line: @line_breaks.partition_point(at => at < start) + 1,
  }
}
