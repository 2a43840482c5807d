// Splits a paragraph into tokens, and gives the readers of figures ways to look at them.
import text_search
import unicode
import ./addresses
import ./formatting
import ./markdown { Display }
import ./names
import ./source { Span }

pub table Language | title: Str {
  english          | "English"
  french           | "French"
}

pub type TokenKind = digits | word | symbol | hidden_date

// What comes before a token. One space can sit inside a number, but a gap between columns can't.
pub type Gap = glued | space | wide

pub data Token {
  kind: TokenKind,
  key: Text,  // In lower case, without accents, and with one form of hyphen and of apostrophe.
  gap: Gap,
  formatted_start: Size,  // Where any formatting that touches its front starts.
  start: Size,            // These three count bytes of the displayed text.
  end: Size,
}

pub data Passage { language: Language, display: Display, tokens: List<Token>, raised: List<Token> }

// What a reader found, and the position of the first token after it.
pub data Found<T> { value: T, end: Int }

fn is_in_word(char: Char) -> Bool {
  unicode.is_letter(char) or char is '\u{300}'..='\u{36f}' | '\u{ad}'
}

fn is_space(char: Char) -> Bool {
  char.is_space() or char is '\u{a0}' | '\u{2000}'..='\u{200a}' | '\u{202f}'
}

fn key_of(token: Str) -> Text {
  if token.is_ascii() { return token.lower_ascii() }
  match token {
    "\u{2010}" | "\u{2011}" | "\u{2012}" | "\u{2013}" | "\u{2212}" => "-"
    "’" => "'"
    // The normal form of ½ has a fraction slash, which becomes a plain one.
    else => text_search.fold(unicode.nfkc(token.replace("\u{ad}", ""))).replace("\u{2044}", "/")
  }
}

fn first_token(text: Str, first: Char) -> (TokenKind, Str) {
  if not first.is_digit() and not unicode.is_letter(first) {
    return (:symbol, text[..first.utf8_size()])
  }

  if addresses.size(text) is some(size) { return (:word, text[..size]) }
  if first.is_digit() {
    (:digits, unicode.split_prefix_where(text, char => char.is_digit()).0)
  } else {
    (:word, unicode.split_prefix_where(text, is_in_word).0)
  }
}

// A footnote's tokens are kept apart, so that they neither join a figure nor split one.
data Tokens { main: List<Token> = [], raised: List<Token> = [] }

// Each footnote starts with a blank token, which parts it from the one before.
fn Tokens.add_footnote(edit self, start: Size, tokens: [Token]) {
  @raised.push(Token {
    kind: :symbol,
    key: "",
    gap: :wide,
    formatted_start: start,
    start,
    end: start,
  })

  @raised.extend(tokens)
}

// The ² of m² is no footnote.
fn is_area_or_volume(text: Str, before: Token?, raised: Str) -> Bool {
  raised is "²" | "³"
    and before is some(unit)
    and "m km cm mm ft pi po".words().has(text[unit.start..unit.end])
}

// The tokens of the text from the byte `first` on.
fn tokens_of(text: Str, first: Size) -> Tokens {
  var tokens = Tokens {}, start = first, formatted_start = first, gap = Gap.wide
  var is_after_footnote = false
  while text.bytes.decode_char(start) is some((char, size)) {
    rest = text[start..]
    if is_space(char) {
      // Spaces at either end of a line don't show.
      (spaces, _) = unicode.split_prefix_where(rest, is_space)
      is_one_space = spaces.has('\n') or (spaces.size == size and char != '\t')
      gap = if gap == :glued and is_one_space { :space } else { :wide }
      start += spaces.size
      formatted_start = start
    } else if formatting.break_size(rest) is some(break_size) {
      gap = :wide
      start += break_size
      formatted_start = start
    } else if formatting.read_footnote(rest, char) is some(note) {
      inside = tokens_of(text[..start + note.end], start + note.start)
      tokens.add_footnote(start, inside.main + inside.raised)
      start += note.size
      is_after_footnote = true
    } else if formatting.raised_digits(rest) is some(digits)
        and not is_area_or_volume(text, tokens.main.last(), digits) {
      end = start + digits.size
      tokens.add_footnote(start, [
        Token { kind: :digits, key: key_of(digits), gap: :wide, formatted_start, start, end },
      ])
      start = end
      is_after_footnote = true
    } else if formatting.mark_size(rest, char) is some(mark_size) {
      start += mark_size
    } else {
      (kind, token) = first_token(rest, char)
      could_join = gap == :glued or tokens.main.last()?.kind == :digits
      if is_after_footnote and kind == :digits and could_join { gap = :wide }
      end = start + token.size
      tokens.main.push(Token { kind, key: key_of(token), gap, formatted_start, start, end })
      start = end
      formatted_start = end
      gap = :glued
      is_after_footnote = false
    }
  }

  tokens
}

// Makes one word of a name such as Sept-Îles, so that no reader can find a number or a month in it.
fn Passage.join_names(edit self) {
  found = names.find_all(self)
  if found.is_empty() { return }

  var tokens = List<Token>(), next = 0
  for (first, last) in found {
    tokens.extend(@tokens[next..first])
    (start, end) = (@tokens[first].start, @tokens[last].end)
    tokens.push(Token { ..@tokens[first], key: key_of(@display.text[start..end]), end })
    next = last + 1
  }

  tokens.extend(@tokens[next..])
  @tokens = tokens
}

pub fn Passage.new(language: Language, written: Str) -> Passage {
  display = Display(written)
  Tokens { main, raised } = tokens_of(display.text, 0)
  var passage = Passage { language, display, tokens: main, raised }
  passage.join_names()
  passage
}

// The same text, with just its footnotes' tokens.
pub fn Passage.footnotes(self) -> Passage {
  Passage { language: @language, display: @display, tokens: @raised, raised: [] }
}

// Makes a date's first token into one that no reader takes for part of a figure.
pub fn Passage.hide_date(edit self, at: Int) {
  @tokens[at].kind = :hidden_date
  @tokens[at].key = ""
}

pub fn Passage.is_hidden_date(self, at: Int) -> Bool { @tokens.get(at)?.kind == :hidden_date }

// Readers look freely before and after a figure. Outside the passage, there's only empty text.
pub fn Passage.key(self, at: Int) -> Str {
  token = @tokens.get(at) else return ""
  token.key
}

pub fn Passage.displayed(self, at: Int) -> Str {
  token = @tokens.get(at) else return ""
  @display.text[token.start..token.end]
}

// Where the written text has the tokens from `start` up to `end`.
pub fn Passage.written_span(self, start: Int, end: Int) -> Span {
  Span {
    start: @display.written_start(@tokens[start].start),
    end: @display.written_end(@tokens[end - 1].end),
  }
}

pub fn Passage.written(self, start: Int, end: Int) -> Str {
  span = @written_span(start, end)
  @display.written[span.start..span.end]
}

pub fn Passage.is_word(self, at: Int) -> Bool { @tokens.get(at)?.kind == :word }

pub fn Passage.is_glued(self, at: Int) -> Bool { @tokens.get(at)?.gap == :glued }

pub fn Passage.is_spaced(self, at: Int) -> Bool { @tokens.get(at)?.gap == :space }

// The spaces and formatting between this token and the one before it.
pub fn Passage.gap_text(self, at: Int) -> Str {
  token = @tokens.get(at) else return ""
  start = @tokens.get(at - 1)?.end else 0

  // A footnote inside another has its tokens after that one's.
  if start > token.start { "" } else { @display.text[start..token.start] }
}

pub fn Passage.follows_tab(self, at: Int) -> Bool { @gap_text(at).has('\t') }

// Whether a line break or a `<br>` comes before the token.
pub fn Passage.starts_line(self, at: Int) -> Bool {
  gap = @gap_text(at)
  any index in 0..gap.size {
    gap[index] == '\n' or (gap[index] == '<' and formatting.break_size(gap[index..]) is not none)
  }
}

pub fn Passage.is_capitalized(self, at: Int) -> Bool {
  @displayed(at).bytes.decode_char(0) is some((first, _)) and unicode.is_upper(first)
}

pub fn Passage.digits(self, at: Int) -> Str? {
  if @tokens.get(at)?.kind == :digits { @key(at) } else { none }
}

// The digits that follow `mark`, if it's at `at` and has no space on either side.
pub fn Passage.digits_after(self, at: Int, mark: Str) -> Str? {
  from self

  if @key(at) == mark and @is_glued(at) and @is_glued(at + 1) { @digits(at + 1) } else { none }
}

// Whether the token is one of `keys`, which are separated by spaces.
pub fn Passage.is_any(self, at: Int, keys: Str) -> Bool {
  key = @key(at)
  keys.words().any(each_key => each_key == key)
}

// Steps over the token if it's one of `keys`.
pub fn Passage.skip(self, at: Int, keys: Str) -> Int {
  if @is_any(at, keys) { at + 1 } else { at }
}

fn Passage.after_phrase(self, at: Int, phrase: Str) -> Int? {
  var end = at
  for key in phrase.words() {
    if @key(end) != key { return none }
    end += 1
  }

  end
}

// The end of the first of `phrases` that starts at `at`. They're separated by `|`, and their tokens
// by spaces, as in "per cent | p . 100".
pub fn Passage.after(self, at: Int, phrases: Str) -> Int? {
  for phrase in phrases.split('|') {
    if @after_phrase(at, phrase) is some(end) { return end }
  }

  none
}

// Whether one of `phrases` ends just before `at`.
pub fn Passage.follows(self, at: Int, phrases: Str) -> Bool {
  phrases.split('|').any(phrase => @after_phrase(at - phrase.words().count(), phrase) == at)
}

// Chooses between two lists of words or phrases, by the passage's language.
pub fn Passage.pick(self, english: Str, french: Str) -> Str {
  from english, french

  match @language {
    :english => english
    :french => french
  }
}
