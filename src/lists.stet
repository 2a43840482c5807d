// Keeps track of the lists that could go on in a section: numbered ones, lettered ones, and
// subsections such as "(2)".
import ./labels { Label }
import ./lines { Line, Place }
import ./number_words
import ./passage { Passage }

// A numbered list's latest item.
pub data LastItem {
  number: Size,
  indent: Size,
  line: Size,                     // Its position among the lines.
  is_before_blank: Bool = false,  // A blank line has come since.
}

pub fn LastItem.new(place: Place, number: Size) -> LastItem {
  LastItem { number, indent: place.line.indent, line: place.index }
}

fn LastItem.is_continued_by(self, label: Label) -> Bool {
  label.style == :punctuated and label.number == [@number + 1]
}

pub type Lists {
  numbered: List<LastItem>,  // From the outermost.
  letters: Set<u8>,          // The last of each lettered list.
  subsection: Size?,         // The last one.
}

pub fn Lists.new() -> Lists { Lists { numbered: [], letters: Set(), subsection: none } }

// The item that this label has the next number after.
pub fn Lists.item_before(self, label: Label) -> LastItem? {
  @numbered.first_where(item => item.is_continued_by(label))
}

// How well a number fits a list, under a line that seems unfinished. A loose one could still be the
// end of a figure from that line, as in "March 2.".
pub type Fit = firm | loose

// An item may end as a wrapped line does, as in "Sign in" or "Pay the fee; and". So the next number
// right under one is an item too, even after "by March".
pub fn Lists.fit_as_next(self, place: Place) -> Fit? {
  above = try place.above.last()
  var fit: Fit? = none
  for item in @numbered {
    if not place.line.has_item_number(item.number + 1) or place.line.indent != item.indent {
      continue
    }

    if item.line == place.index - 1 or above.indent > item.indent { return :firm }
    if not item.is_before_blank { fit = :loose }
  }

  fit
}

// An item takes the place of the one before it, and ends any list that was nested in that one.
pub fn Lists.start_item(edit self, place: Place, label: Label) {
  if @numbered.last() is some(last) and last.is_continued_by(label) { _ = @numbered.pop() }
  @numbered.retain(item => item.indent < place.line.indent)
  @numbered.push(LastItem(place, label.number[0]))
}

// It may skip one, since an item may have been withdrawn.
pub fn Lists.has_next_letter(self, line: Line) -> Bool {
  line.markers.letter is some(letter) and (@letters.has(letter - 1) or @letters.has(letter - 2))
}

// Whether a line's "(2)" numbers an item. A wrapped line can start with that of "two (2) days".
pub fn Lists.starts_subsection(self, place: Place) -> Bool {
  has_ended = place.break_before() is :blank | :ended
  above = place.open_above() else return has_ended
  number = place.line.markers.subsection else return has_ended
  words = Passage(place.language, above.written)
  if number_words.read_word(words, words.tokens.size - 1) is none { return has_ended }

  is_first = has_ended and number == 1 and @subsection != 1
  is_in_turn = is_first or @subsection == number - 1
  if not place.continues_figure() {
    return has_ended and (is_in_turn or above.label?.style == :marked)
  }

  if not is_in_turn { return false }

  // It's both the list's number and the one that's spelled above, so what follows has to tell.
  next =
    place.below.first_where(line => line.markers.subsection is not none or line.label is not none)
  following = if next?.label is none { next?.markers.subsection } else { none }
  following == number + 1
    or (following != number and Passage(place.language, place.line.written).is_capitalized(3))
}

// It takes each line that starts a section or an item.
pub fn Lists.note_subsection(edit self, line: Line) {
  @subsection = line.markers.subsection else @subsection
}

// It takes every line, once that has been placed.
pub fn Lists.note_line(edit self, line: Line) {
  if line.markers.letter is some(letter) {
    _ = @letters.swap_remove(letter - 1)
    @letters.add(letter)
  }

  if line.is_blank() {
    for edit item in @numbered { item.is_before_blank = true }
  }
}
