// Decides whether the number that starts a line heads a section, labels an item of a list, or is
// only a figure.
import ./labels { Label }
import ./lines { Line, Place }
import ./lists { Fit, LastItem, Lists }

pub type Role = heading | item | prose

data Heading {
  number: List<Size>,  // A Roman or lettered heading keeps the last one, for the next to follow.
  is_marked: Bool,
  indent: Size,
  // A blank line is above it or in its section, so the next heading should have one.
  is_spaced: Bool,
}

// Whether one of the `later` lines could be the next section's heading, and has this number. An
// item of another list couldn't, and nor could a section of an annex.
fn comes_again(number: [Size], heading: Heading, later: [Line]) -> Bool {
  var is_after_annex_title = false, number_above: Size? = none
  for line in later {
    if line.is_annex_title { is_after_annex_title = true }
    if line.is_blank() { number_above = none }
    label = line.label else continue
    if label.style == :bare or line.indent > heading.indent { continue }
    if is_after_annex_title and label.number == [1] { return false }

    is_item = heading.is_spaced and label.style == :punctuated and number_above == number[0] - 1
    if label.number == number and not is_item { return true }
    number_above = if label.number is [only] { only } else { none }
  }

  false
}

// Whether an unmarked line with this indent ranks below the heading, and so can't be the next one.
fn Heading.outranks(self, indent: Size) -> Bool { @is_marked or indent > @indent }

// Whether a list's next number is its next item, and not the section after this one.
fn Heading.keeps_in_list(
  self,
  previous: LastItem,
  label: Label,
  indent: Size,
  later: [Line],
) -> Bool {
  if @outranks(indent) or not labels.is_successor(@number, label.number) { return true }

  // It's both the list's next number and the next section's, so the layout has to tell.
  is_joined_to_list = @is_spaced and not previous.is_before_blank and indent == previous.indent
  is_joined_to_list or comes_again(label.number, self, later)
}

pub type Numbering {
  has_bare_numbers: Bool,
  heading: Heading? = none,
  is_after_annex_title: Bool = false,  // One has come since the last heading.
  is_after_colon: Bool = false,        // Blank lines aside.
}

// One such line, as in "1 Main Street", isn't a way of numbering. Nor are "1 Year" and "2 Years".
fn has_bare_numbers(all: [Line]) -> Bool {
  firsts = all
    .filter_map(line => line.label)
    .filter(label => { label.style == :bare and label.number[0] is 1 | 2 })

  [1, 2].all(number => firsts.any(label => label.number[0] == number))
    and firsts.any(label => not label.may_be_amount)
}

pub fn Numbering.new(all: [Line]) -> Numbering {
  Numbering { has_bare_numbers: has_bare_numbers(all) }
}

fn Numbering.last_number(self) -> List<Size> {
  if @heading is some(heading) { heading.number } else { [] }
}

pub fn Numbering.note_heading(edit self, place: Place, label: Label) {
  @heading = Heading {
    number: if label.number.is_empty() { @last_number() } else { label.number },
    is_marked: label.style == :marked,
    indent: place.line.indent,
    is_spaced: place.above.last()?.is_blank() == true,
  }

  @is_after_annex_title = false
}

// It takes every line, once that has been placed.
pub fn Numbering.note_line(edit self, line: Line, role: Role) {
  if role == :prose and line.is_annex_title { @is_after_annex_title = true }
  if not line.is_blank() {
    @is_after_colon = line.text.ends_with(":")
  } else if edit @heading is some(heading) {
    heading.is_spaced = true
  }
}

// The line above a list may seem unfinished, as "How to sign in" does. The 1 under it then needs a
// 2 to show that it's a list's.
fn Numbering.fit_as_first(self, place: Place) -> Fit? {
  heading = try @heading
  if not place.line.has_item_number(1) { return none }

  first = LastItem(place, 1)
  for at, line in place.below {
    if line.is_blank() and not heading.outranks(first.indent) { break }
    label = line.label else continue
    if line.indent > first.indent { continue }
    is_second = line.indent == first.indent
      and line.has_item_number(2)
      and heading.keeps_in_list(first, label, line.indent, place.below[at + 1..])
    if not is_second { break }
    return if place.above.last()?.label is none { :loose } else { :firm }
  }

  none
}

// Whether a number belongs to a list inside the current section.
fn Numbering.is_item(self, place: Place, label: Label, open: Lists) -> Bool {
  heading = @heading else return false
  if label.style == :punctuated and label.number == [1] {
    return heading.outranks(place.line.indent)
      or not @is_after_annex_title
      or place.break_before() != :blank
      or @is_after_colon
  }

  previous = open.item_before(label) else return false
  heading.keeps_in_list(previous, label, place.line.indent, place.below)
}

// `is_next` says that the label has the next section's number.
fn Numbering.is_heading(self, place: Place, label: Label, is_next: Bool) -> Bool {
  has_break = place.break_before() != :unsure
  match label.style {
    :bare => @has_bare_numbers and is_next and has_break
    // It may be a decimal in a column.
    :punctuated if label.number.size > 1 and label.rest.is_empty() => is_next
    :punctuated | :marked => is_next or has_break
  }
}

// Whether a number has a text to label, beside it or right under it.
fn has_text(label: Label, later: [Line]) -> Bool {
  if not label.rest.is_empty() { return not label.may_be_amount }
  later.first() is some(below) and not below.is_blank() and below.label is none
}

// Whether a number that could be a label belongs to the line above instead. The more that it looks
// like a label, the more that takes. `is_in_turn` says that a list or the sections expect it.
fn is_wrapped(place: Place, label: Label, is_in_turn: Bool, fit: Fit) -> Bool {
  looks_like_label =
    label.style == :marked or place.line.is_row or (is_in_turn and has_text(label, place.below))
  if not looks_like_label and place.follows_bound() { return true }

  // The "02." of "17 h 02." would otherwise pass for the next item or section.
  is_firm =
    looks_like_label and is_in_turn and fit == :firm and not place.line.text.starts_with("0")
  not is_firm and place.continues_figure()
}

// It asks the line itself, then the numbers before it, and last the words above it. Those cost the
// most to read, and can only turn a label back into prose.
pub fn Numbering.role(self, place: Place, open: Lists) -> Role {
  label = place.line.label else return :prose
  is_next = labels.is_successor(@last_number(), label.number)

  // "## 30 Days to Pay" is a figure, so an amount is ruled out before a heading's mark counts.
  if label.may_be_amount and not is_next { return :prose }
  if place.line.is_markdown_heading() { return :heading }

  // In the middle of a sentence, only a list's number can be a label.
  var fit = Fit.firm
  if place.break_before() == :mid_sentence {
    fit = (open.fit_as_next(place) else @fit_as_first(place)) else return :prose
  }

  // A list comes first, since `is_item` yields where the layout shows the next section.
  is_item = @is_item(place, label, open)
  if not is_item and not @is_heading(place, label, is_next) { return :prose }

  if is_wrapped(place, label, is_item or is_next, fit) { return :prose }
  if is_item { :item } else { :heading }
}
