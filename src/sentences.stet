// Finds where a paragraph's sentences start and end.
import ./bounds
import ./dates
import ./labels { Style }
import ./mentions { Mention }
import ./passage { Passage }

// How a passage's tokens fall into sentences, which are counted from 0.
pub type Sentences {
  breaks: List<Int>,  // The first token of each one after the first.
  token_count: Size,
}

// The whole passage as one sentence.
pub fn Sentences.single(passage: Passage) -> Sentences {
  Sentences { breaks: [], token_count: passage.tokens.size }
}

pub fn Sentences.count(self) -> Size { @breaks.size + 1 }

// The sentence that this token is in.
pub fn Sentences.index_of(self, token: Int) -> Size {
  @breaks.partition_point(start => start <= token)
}

// A sentence covers the tokens from its start up to its end.
pub fn Sentences.start(self, index: Size) -> Int {
  if index == 0 { 0 } else { @breaks[index - 1] }
}

pub fn Sentences.end(self, index: Size) -> Int {
  if index == @breaks.size { @token_count } else { @breaks[index] }
}

const abbreviations = "mr mrs ms dr st ste no nos art s ss para inc ltd ltee mme vs"
const closers = ") ] \" ” » '"

// Where the full stop would be, if a sentence started at this token.
fn stop_before(passage: Passage, at: Int) -> Int {
  if passage.is_any(at - 1, closers) { at - 2 } else { at - 1 }
}

// Whether a sentence starts at this token, unless it's inside a figure. `is_inside` says that of
// each token.
fn starts_sentence(passage: Passage, at: Int, is_inside: [Bool]) -> Bool {
  if passage.is_glued(at) or passage.is_any(at, ") ] ” » ? ! : ; , (") { return false }
  if passage.is_word(at) and not passage.is_capitalized(at) { return false }

  stop = stop_before(passage, at)
  ends_figure = is_inside.get(stop - 1) == true and not is_inside[stop]  // As the M of "$5M" does.
  is_initial =
    passage.key(stop - 1).size == 1 and passage.is_capitalized(stop - 1) and not ends_figure
  is_abbreviated = is_initial or passage.is_any(stop - 1, abbreviations)
  passage.is_any(stop, "? !") or (passage.key(stop) == "." and not is_abbreviated)
}

// A title often has no full stop, and no blank line under it. But after an unmarked number, the
// line may be a clause that wraps between a bound and its figure.
fn first_after_title(passage: Passage, found: [Mention], heading: Style) -> Int? {
  line_end = try passage.display.text.find('\n')
  at = try passage.tokens.find_where(token => token.start > line_end)
  if heading != :marked
      and found.any(mention => mention.start == at)
      and bounds.awaits_figure(passage, at) {
    return none
  }

  if passage.is_capitalized(at) and not passage.is_any(at - 1, "on by of in to the ,") {
    at
  } else {
    none
  }
}

// Whether the full stop before a figure is an abbreviation's, in the middle of a deadline such as
// "5 p.m. Fri. March 5".
fn continues_deadline(passage: Passage, mention: Mention) -> Bool {
  stop = stop_before(passage, mention.start)
  match mention.value().kind() {
    :date | :weekday if passage.follows(stop + 1, "a . m . | p . m .") => true
    :date | :time => passage.key(stop) == "." and dates.short_weekday(passage, stop - 1) is not none
    else => false
  }
}

// Figures are found first, so that the full stop of "Jan. 5" or "5 p.m. ET" can't split one.
pub fn Sentences.find(passage: Passage, found: [Mention], heading: Style?) -> Sentences {
  var is_inside = List.filled(passage.tokens.size, false)
  for mention in found {
    goes_on = mention.reading is :other(:zone(_)) or continues_deadline(passage, mention)
    first = if goes_on { mention.start } else { mention.start + 1 }
    is_inside[first..mention.end].fill(true)
  }

  after_title = if heading is some(style) { first_after_title(passage, found, style) } else { none }
  var breaks = List<Int>()
  for at in 1..passage.tokens.size {
    if not is_inside[at] and (at == after_title or starts_sentence(passage, at, is_inside)) {
      breaks.push(at)
    }
  }

  Sentences { breaks, token_count: passage.tokens.size }
}
