// Compares the terms of the values that a section's two editions agree on.
import ./alignment { Alignment }
import ./edition { Figure }
import ./findings { Finding }
import ./lone_terms { Counts }
import ./matching
import ./terms { Term, TermKind }
import ./values { Value }

// How many of the figures give this value with this term.
pub spec fn uses_of(figures: [Figure], kind: TermKind, value: Value, term: Term) -> Int {
  figures.count(figure => figure.value == value and figure.terms.get(kind) == term)
}

// How many of those are left when equal ones have cancelled.
pub spec fn surplus(
  own: [Figure],
  other: [Figure],
  kind: TermKind,
  value: Value,
  term: Term,
) -> Int {
  max(uses_of(own, kind, value, term) - uses_of(other, kind, value, term), 0)
}

pub spec fn has_surplus(own: [Figure], other: [Figure], kind: TermKind, figure: Figure) -> Bool {
  figure.terms.get(kind) is some(term) and surplus(own, other, kind, figure.value, term) > 0
}

// The finding is about terms that the other edition really has fewer of.
pub spec fn is_founded(finding: Finding, english: [Figure], french: [Figure]) -> Bool {
  finding.about is some(kind)
    and (finding.english is not none or finding.french is not none)
    and (if finding.english is some(figure) { has_surplus(english, french, kind, figure) })
    and if finding.french is some(figure) { has_surplus(french, english, kind, figure) }
}

spec fn is_pair(finding: Finding, kind: TermKind, value: Value) -> Bool {
  finding.about == kind
    and finding.english is some(english)
    and finding.french is some(french)
    and english.value == value
    and french.value == value
}

// Each edition has a term of this kind on the value that the other doesn't cancel.
pub spec fn terms_differ(
  english: [Figure],
  french: [Figure],
  kind: TermKind,
  value: Value,
) -> Bool {
  (any term: Term { surplus(english, french, kind, value, term) > 0 })
    and any term: Term { surplus(french, english, kind, value, term) > 0 }
}

spec fn is_reported(reported: [Finding], value: Value) -> Bool {
  any finding in reported {
    finding.english?.value == value or finding.french?.value == value
  }
}

// Each finding is founded, and each value whose terms differ has one, unless it's reported already.
pub spec fn reports_what_differs(
  found: [Finding],
  english: [Figure],
  french: [Figure],
  reported: [Finding],
) -> Bool {
  opaque

  (every finding in found { is_founded(finding, english, french) }) and every kind: TermKind {
    every value: Value {
      if terms_differ(english, french, kind, value) and not is_reported(reported, value) {
        any finding in found { is_pair(finding, kind, value) }
      }
    }
  }
}

fn tally(figures: [Figure], kind: TermKind) -> Map<(Value, Term), Int> {
  claim every value: Value {
    every term: Term {
      (result.get((value, term)) else 0) == uses_of(figures, kind, value, term)
    }
  }

  var counts = Map<(Value, Term), Int>()
  for figure in figures {
    if figure.terms.get(kind) is some(term) { counts.increment((figure.value, term)) }
  }

  counts
}

// Each term in `other` cancels an equal one on the same value in `own`, starting with the first.
fn uncancelled(own: [Figure], other: [Figure], kind: TermKind) -> List<Figure> {
  claim every value: Value {
    every term: Term {
      uses_of(result, kind, value, term) == surplus(own, other, kind, value, term)
    }
  }

  claim every figure in result { figure.terms.get(kind) is not none }

  var available = tally(other, kind), left = List<Figure>()
  for at, figure in own {
    invariant every value: Value {
      every term: Term {
        (available.get((value, term)) else 0) == surplus(other, own[..at], kind, value, term)
          and uses_of(left, kind, value, term) == surplus(own[..at], other, kind, value, term)
      }
    }

    term = figure.terms.get(kind) else continue
    count = available.get((figure.value, term)) else 0
    if count > 0 { available[(figure.value, term)] = count - 1 } else { left.push(figure) }
  }

  left
}

// The terms that the matching sentence repeats cancel first. If "$5 a day" is given twice and was
// corrected once, that leaves the corrected one.
fn left_over(
  own: [Figure],
  other: [Figure],
  kind: TermKind,
  counterparts: [Size?],
) -> List<Figure> {
  claim every value: Value {
    every term: Term {
      uses_of(result, kind, value, term) == surplus(own, other, kind, value, term)
    }
  }

  claim every figure in result { has_surplus(own, other, kind, figure) }

  places =
    Set.of(other.filter_map(figure => (figure.sentence, figure.value, try figure.terms.get(kind))))
  suspects_last = own.filter(figure => figure.terms.get(kind) is not none).sorted_by(figure => {
    not (counterparts[figure.sentence] is some(sentence)
      and figure.terms.get(kind) is some(term)
      and places.has((sentence, figure.value, term)))
  })

  uncancelled(suspects_last, other, kind).sorted_by(figure => figure.position)
}

// `taken` says how many of each value's first figures have a partner.
fn french_alone(french: [Figure], take taken: Map<Value, Int>, kind: TermKind) -> List<Finding> {
  claim every finding in result {
    finding.about == kind
      and finding.english is none
      and finding.french is some(figure)
      and french.has(figure)
  }

  var found = List<Finding>()
  for figure in french {
    count = taken.get(figure.value) else 0
    if count > 0 {
      taken[figure.value] = count - 1
    } else {
      found.push(Finding { english: none, french: figure, about: kind })
    }
  }

  found
}

// Pairs off the figures of each value in order. Any that remain stand alone.
fn paired_off(english: [Figure], french: [Figure], kind: TermKind) -> List<Finding> {
  claim every finding in result {
    finding.about == kind
      and (finding.english is not none or finding.french is not none)
      and (if finding.english is some(figure) { english.has(figure) })
      and if finding.french is some(figure) { french.has(figure) }
  }

  claim every own in english {
    every other in french {
      if own.value == other.value {
        any finding in result { is_pair(finding, kind, own.value) }
      }
    }
  }

  waiting = french.group_by(figure => figure.value)
  var found = List<Finding>(), taken = Map<Value, Int>()
  for figure in english {
    invariant every value: Value {
      if taken.has(value) and waiting.has(value) {
        any finding in found { is_pair(finding, kind, value) }
      }
    }

    partner = waiting.get(figure.value)?.get(taken.get(figure.value) else 0)
    found.push(Finding { english: figure, french: partner, about: kind })
    taken.increment(figure.value)
  }

  found + french_alone(french, taken, kind)
}

fn of_kind(
  english: [Figure],
  french: [Figure],
  kind: TermKind,
  alignment: Alignment,
) -> List<Finding> {
  claim every finding in result { is_founded(finding, english, french) }
  claim every value: Value {
    if terms_differ(english, french, kind, value) {
      any finding in result { is_pair(finding, kind, value) }
    }
  }

  only_english = left_over(english, french, kind, alignment.in_french)
  only_french = left_over(french, english, kind, alignment.in_english)
  paired_off(only_english, only_french, kind)
}

fn value_of(finding: Finding) -> Value {
  (finding.english else finding.french else panic("a finding has a figure")).value
}

fn has_both(finding: Finding) -> Bool { finding.english is not none and finding.french is not none }

// A pair of terms is always reported. One that stands alone may only be worded differently, so it
// takes a strict check. Neither is reported on a value that's at fault itself.
fn worth_reporting(
  found: [Finding],
  at_fault: Set<Value>,
  english: [Figure],
  french: [Figure],
  is_strict: Bool,
) -> List<Finding> {
  claim every finding in result { found.has(finding) }
  claim every finding in found {
    if finding.english is some(figure)
        and finding.french is not none
        and not at_fault.has(figure.value) {
      result.has(finding)
    }
  }

  sound = found.filter(finding => not at_fault.has(value_of(finding)))
  if not is_strict or sound.is_empty() { return sound.filter(has_both) }

  (in_english, in_french) = (Counts(english), Counts(french))
  sound.filter(finding => match (finding.english, finding.french, finding.about) {
    (some(figure), none, some(kind)) => lone_terms.matters(figure, kind, in_english, in_french)
    (none, some(figure), some(kind)) => lone_terms.matters(figure, kind, in_french, in_english)
    else => true
  })
}

// Sorts findings by their English figures, and keeps the order of each one's. A French figure that
// stands alone goes with its partner in another finding, or else its value in the closest sentence.
fn in_reading_order(found: [Finding], english: [Figure], alignment: Alignment) -> List<Finding> {
  claim is_permutation(result, found)

  if found.is_empty() { return [] }
  var partners = Map<Size, Size>(), twins = Map<(Size?, Value), Size>()
  for finding in found {
    if finding.english is some(own) and finding.french is some(other) {
      partners[other.position] = own.position
    }
  }

  for figure in reverse english { twins[(figure.sentence, figure.value)] = figure.position }

  found.sorted_by(finding => {
    if finding.english is some(figure) { return figure.position }
    alone = finding.french else panic("a finding has a figure")
    partners.get(alone.position)
      else twins.get((alignment.in_english[alone.sentence], alone.value))
      else english.size + alone.position
  })
}

fn values_at_fault(reported: [Finding]) -> Set<Value> {
  claim every value: Value {
    if result.has(value) { is_reported(reported, value) }
  }

  var at_fault = Set<Value>()
  for finding in reported {
    if finding.english is some(figure) { at_fault.add(figure.value) }
    if finding.french is some(figure) { at_fault.add(figure.value) }
  }

  at_fault
}

// `reported` has the section's findings about values, whose terms aren't compared.
pub fn in_section(
  english: [Figure],
  french: [Figure],
  alignment: Alignment,
  reported: [Finding],
  is_strict: Bool,
) -> List<Finding> {
  claim reports_what_differs(result, english, french, reported)

  found = of_kind(english, french, :bound, alignment)
    + of_kind(english, french, :direction, alignment)
    + of_kind(english, french, :rate, alignment)
  kept = worth_reporting(found, values_at_fault(reported), english, french, is_strict)
  in_reading_order(kept, english, alignment)
}

// Nothing cancels a term if the other edition gives its value once, without that term.
pub proof fn only_term_is_left(
  own: [Figure],
  other: [Figure],
  figure: Figure,
  twin: Figure,
  kind: TermKind,
) {
  require own.has(figure), other.has(twin), figure.value == twin.value
  require matching.mentions_of(other, twin.value) == 1
  require figure.terms.get(kind) is some(term) and twin.terms.get(kind) != term

  claim has_surplus(own, other, kind, figure)
}
