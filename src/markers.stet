// Reads the markers of a list's items: bullets, and names such as "b.", "iv)" and "(2)".
import unicode
import ./labels
import ./numerals
import ./passage { Passage }

type Kind = bullet | letter(u8) | subsection(Size) | other_name

// `end` is the first token after it.
data Marker { kind: Kind, end: Int }

fn kind_of_name(line: Passage, name: Int, is_bracketed: Bool) -> Kind? {
  if not line.is_word(name) {
    number = try numerals.small(line, name, 1, 2)
    return if is_bracketed { :subsection(number) } else { :other_name }
  }

  if line.displayed(name).bytes is [letter] and letter.is_letter() { return :letter(letter) }
  key = line.key(name)
  if key.size == 1 or labels.is_roman(key.upper_ascii()) { :other_name } else { none }
}

fn read_marker(line: Passage, at: Int) -> Marker? {
  if line.is_any(at, "- + — • · ◦ ▪") { return Marker { kind: :bullet, end: at + 1 } }
  name = line.skip(at, "(")
  if not line.is_any(name + 1, ". )") { return none }
  is_bracketed = name > at and line.key(name + 1) == ")"
  Marker { kind: try kind_of_name(line, name, is_bracketed), end: name + 2 }
}

// Whether a space follows the marker, and none comes before a name's full stop or bracket.
fn Marker.is_set_off(self, line: Passage) -> Bool {
  not line.is_glued(@end) and (@kind == :bullet or line.is_glued(@end - 1))
}

// What a run of markers, such as "- (2) b.", says about its line.
pub data Markers {
  end: Int,                  // The first token after them.
  letter: u8? = none,        // The first among them.
  subsection: Size? = none,  // The 2 of a "(2)" that comes first, even in "(2)(a)".
}

pub fn read(line: Passage, at: Int) -> Markers {
  var found = Markers { end: at }
  while read_marker(line, found.end) is some(marker) {
    if marker.kind is :subsection(number) and found.end == at { found.subsection = number }
    if not marker.is_set_off(line) { break }
    if marker.kind is :letter(letter) and found.letter is none { found.letter = letter }
    found.end = marker.end
  }

  found
}

// Any marker may have a tab after it without making a row. But one that starts an item also ends a
// sentence and goes unquoted, so only the usual ones do. A "—" or a "b." could be wrapped prose.
fn Marker.can_start_item(self, written: Str) -> Bool {
  match @kind {
    :bullet => written is "-" | "+" | "•" | "–"
    :letter(_) | :subsection(_) => written.is_ascii() and written.ends_with(")")
    :other_name => false
  }
}

// A line that starts with such a marker. Its text is what's written after that.
pub data Item { text: Text, is_subsection: Bool }

// The marker has to be the line's first word, with no formatting in it.
pub fn read_item(line: Passage) -> Item? {
  displayed = unicode.trim(line.display.text)
  gap = try displayed.find_in(ascii_set(" \t"))
  (word, rest) = (displayed[..gap], displayed[gap + 1..])

  // A star has no token, since it may be emphasis.
  if word == "*" {
    return Item { text: line.display.written_tail(rest), is_subsection: false }
  }

  marker = try read_marker(line, 0)
  is_plain = word == List.filled_by(marker.end, at => "{line.displayed(at)}").join("")
  if not is_plain or not marker.can_start_item(word) { return none }
  Item { text: line.display.written_tail(rest), is_subsection: marker.kind is :subsection(_) }
}
