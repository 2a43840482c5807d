// What the words beside a figure say about it, whatever their language.
import ./bounds
import ./mentions { Mention }
import ./passage { Passage }
import ./rates
import ./sentences { Sentences }
import ./subjects { Subject }
import ./wordings

pub table TermKind | title: Str {
  bound            | "Bound"
  direction        | "Direction"
  rate             | "Rate"
}

pub table Term    | meaning: Str {
  at_least        | "at least"
  more_than       | "more than"
  at_most         | "at most"
  less_than       | "less than"
  before          | "before"
  no_later_than   | "no later than"
  after           | "after"
  no_earlier_than | "no earlier than"
  per_hour        | "per hour"
  per_day         | "per day"
  per_week        | "per week"
  per_month       | "per month"
  per_year        | "per year"
}

// A figure has at most one term of each kind.
pub data Terms { bound: Term? = none, direction: Term? = none, rate: Term? = none }

pub fn Terms.get(self, kind: TermKind) -> Term? {
  match kind {
    :bound => @bound
    :direction => @direction
    :rate => @rate
  }
}

// The last subject that a rate could reach into. It may pass words such as "un", and its own "a
// month" was found as a figure too, but it never reaches a certain one, or a period after a bound.
fn last_within_reach(passage: Passage, about: [Subject], first: Size) -> Size {
  var last = first
  while last - first <= rates.most_words_between
      and about.get(last + 1) is some(next)
      and next.sentence == about[first].sentence
      and not next.is_certain
      and not bounds.is_bounded_period(passage, next) {
    last += 1
  }

  last
}

// It leaves the "a month" of a rate with no terms of its own.
fn add_rates(passage: Passage, edit about: [Subject], edit terms: [Terms]) {
  for index in 0..about.size {
    if about[index].role is not :amount | :period { continue }
    last = last_within_reach(passage, about, index)
    rate = rates.read(passage, about[index].end, about[last].room_end) else continue
    terms[index].rate = rate.value
    for edit later in about[index + 1..last + 1] {
      if later.end == rate.end { later.role = :termless }
    }
  }
}

// It takes each direction's words out of the next subject's room, so that they aren't its bound.
fn add_directions(passage: Passage, edit about: [Subject], edit terms: [Terms]) {
  for index in 0..about.size {
    subject = about[index]
    if subject.role != :period { continue }
    phrase = wordings.directions.at_start(passage, subject.end, subject.room_end) else continue
    terms[index].direction = phrase.meaning.term
    if edit about.get(index + 1) is some(next) {
      next.room_start = max(next.room_start, phrase.end)
    }
  }
}

fn share_in_ranges(about: [Subject], edit terms: [Terms]) {
  for index, subject in reverse about {
    if not subject.opens_range { continue }
    terms[index].direction = terms[index + 1].direction
    terms[index].rate = terms[index + 1].rate
  }
}

// Each subject among the mentions, with its terms.
pub fn read_all(
  passage: Passage,
  found: [Mention],
  sentences: Sentences,
) -> List<(Subject, Terms)> {
  if found.is_empty() { return [] }
  var about = subjects.find_all(passage, found, sentences)
  var terms = List.filled(about.size, Terms {})
  add_rates(passage, edit about, edit terms)
  add_directions(passage, edit about, edit terms)
  share_in_ranges(about, edit terms)
  for index, bound in bounds.read_all(passage, about, found, sentences) {
    terms[index].bound = bound
  }

  var paired = List<(Subject, Terms)>()
  for index, subject in take about { paired.push((subject, terms[index])) }
  paired
}
