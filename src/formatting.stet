// Recognizes the marks that format a text without showing in it. They can come in the middle of a
// figure, as in "<b>30</b> days".
import unicode

// An HTML tag, whose name is in lower case and starts with a slash if it closes an element.
pub data Tag { name: Text, size: Size }

const angle_brackets = ascii_set("<>")
const square_brackets = ascii_set("[]")
const name_bytes = ascii_set_where(byte => byte.is_letter() or byte.is_digit() or byte == '/')

pub fn read_tag(text: Str) -> Tag? {
  rest = try text.strip_prefix("<")
  end = try rest.find_in(angle_brackets)
  if rest[end] != '>' { return none }
  Tag { name: rest[..rest.skip(0, name_bytes)].trim_suffix("/").lower_ascii(), size: end + 2 }
}

// Any other tag may stand between two figures, as a table's do, so it stays in the text.
const inline_tags = "a abbr b code em i ins mark nobr small span strong time u"

// The end of a link, as in "](form-12.html)". Its target can only have a space before a title.
fn link_end_size(text: Str) -> Size? {
  rest = try text.strip_prefix("](")
  end = try rest.find_in(ascii_set("[])"))
  is_target = rest[..end].cut(' ').1?.starts_with("\"") else true
  if rest[end] == ')' and is_target { end + 3 } else { none }
}

fn starts_link(text: Str) -> Bool {
  text.strip_prefix("[") is some(rest)
    and rest.find_in(square_brackets) is some(end)
    and link_end_size(rest[end..]) is not none
}

// The size of the mark that `text` starts with. `first` is its first character.
pub fn mark_size(text: Str, first: Char) -> Size? {
  match first {
    '*' | '_' | '`' => 1
    '[' if starts_link(text) => 1
    ']' => link_end_size(text)
    '<' => {
      tag = try read_tag(text)
      if inline_tags.words().has(tag.name.trim_prefix("/")) { tag.size } else { none }
    }
    else => if unicode.is_default_ignorable(first) { first.utf8_size() } else { none }
  }
}

// The size of a forced line break.
pub fn break_size(text: Str) -> Size? {
  if text.starts_with("\\\n") { return 2 }
  tag = try read_tag(text)
  if tag.name == "br" { tag.size } else { none }
}

// A footnote's mark, which takes up `size` bytes and shows those in `start..end`.
pub data Footnote { start: Size, end: Size, size: Size }

fn read_raised(text: Str) -> Footnote? {
  open = try read_tag(text)
  if open.name != "sup" { return none }
  var end = open.size
  loop {
    end += try text[end..].find('<')
    tag = try read_tag(text[end..])
    if tag.name == "/sup" {
      return Footnote { start: open.size, end, size: end + tag.size }
    }

    if tag.name == "sup" { return none }
    end += tag.size
  }
}

// "<sup>1</sup>", "[^1]" or a dagger.
pub fn read_footnote(text: Str, first: Char) -> Footnote? {
  match first {
    '<' => read_raised(text)
    '[' => {
      end = 2 + try (try text.strip_prefix("[^")).find_in(square_brackets)
      if text[end] == ']' { Footnote { start: 2, end, size: end + 1 } } else { none }
    }
    '†' | '‡' => Footnote { start: 0, end: 0, size: first.utf8_size() }
    else => none
  }
}

pub fn raised_digits(text: Str) -> Str? {
  (digits, _) = unicode.split_prefix_where(text, char => char is '⁰' | '¹' | '²' | '³' | '⁴'..='⁹')
  if digits.is_empty() { none } else { digits }
}
