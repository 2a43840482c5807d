// What the words beside a figure say about it, whatever their language.
import ./bounds
import ./mentions { Mention }
import ./negations
import ./passage { Passage }
import ./subjects { Subject }
import ./wordings

pub table TermKind | title: Str {
  bound            | "Bound"
  direction        | "Direction"
  rate             | "Rate"
}

pub table Term    | meaning: Str {
  at_least        | "at least"
  more_than       | "more than"
  at_most         | "at most"
  less_than       | "less than"
  before          | "before"
  no_later_than   | "no later than"
  after           | "after"
  no_earlier_than | "no earlier than"
}

// A figure has at most one term of each kind.
pub data Terms { bound: Term? = none, direction: Term? = none, rate: Term? = none }

pub fn Terms.get(self, kind: TermKind) -> Term? {
  match kind {
    :bound => @bound
    :direction => @direction
    :rate => @rate
  }
}

// It takes each direction's words out of the next subject's room, so that they aren't its bound.
fn add_directions(passage: Passage, edit about: [Subject], edit terms: [Terms]) {
  for index in 0..about.size {
    subject = about[index]
    if subject.role != :period { continue }
    phrase = wordings.directions.at_start(passage, subject.end, subject.room_end) else continue
    terms[subject.mention].direction = phrase.term
    if edit about.get(index + 1) is some(next) {
      next.room_start = max(next.room_start, phrase.end)
    }
  }
}

fn share_in_ranges(about: [Subject], edit terms: [Terms]) {
  for index, subject in reverse about {
    if not subject.opens_range { continue }
    last = terms[about[index + 1].mention]
    terms[subject.mention].direction = last.direction
    terms[subject.mention].rate = last.rate
  }
}

// Each mention's terms. `starts` has the first token of each sentence after the first.
pub fn read_all(passage: Passage, found: [Mention], starts: [Int]) -> List<Terms> {
  if found.is_empty() { return [] }
  var about = subjects.find_all(passage, found, starts)
  var terms = List.filled(found.size, Terms {})
  add_directions(passage, edit about, edit terms)
  share_in_ranges(about, edit terms)
  for index, bound in bounds.read_all(passage, about, negations.reach(passage, found, starts)) {
    terms[about[index].mention].bound = bound
  }

  terms
}
