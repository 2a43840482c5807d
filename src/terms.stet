// What the words beside a figure say about it, whatever their language.
import ./bounds
import ./mentions { Mention }
import ./negations
import ./passage { Passage }
import ./subjects

pub table TermKind | title: Str {
  bound            | "Bound"
  direction        | "Direction"
  rate             | "Rate"
}

pub table Term    | meaning: Str {
  at_least        | "at least"
  more_than       | "more than"
  at_most         | "at most"
  less_than       | "less than"
  before          | "before"
  no_later_than   | "no later than"
  after           | "after"
  no_earlier_than | "no earlier than"
}

// A figure has at most one term of each kind.
pub data Terms { bound: Term? = none, direction: Term? = none, rate: Term? = none }

pub fn Terms.get(self, kind: TermKind) -> Term? {
  match kind {
    :bound => @bound
    :direction => @direction
    :rate => @rate
  }
}

// Each mention's terms. `starts` has the first token of each sentence after the first.
pub fn read_all(passage: Passage, found: [Mention], starts: [Int]) -> List<Terms> {
  if found.is_empty() { return [] }
  about = subjects.find_all(passage, found, starts)
  var terms = List.filled(found.size, Terms {})
  for index, bound in bounds.read_all(passage, about, negations.reach(passage, found, starts)) {
    terms[about[index].mention].bound = bound
  }

  terms
}
