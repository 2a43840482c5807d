// Compares the terms of the values that a section's two editions agree on.
import ./alignment { Alignment }
import ./edition { Figure }
import ./findings { Finding }
import ./terms { Term, TermKind }
import ./values { Value }

fn tally(figures: [Figure], kind: TermKind) -> Map<(Value, Term), Int> {
  var counts = Map<(Value, Term), Int>()
  for figure in figures {
    if figure.terms.get(kind) is some(term) { counts.increment((figure.value, term)) }
  }

  counts
}

// Each term in `other` cancels an equal one on the same value in `own`, starting with the first.
fn uncancelled(own: [Figure], other: [Figure], kind: TermKind) -> List<Figure> {
  var available = tally(other, kind), left = List<Figure>()
  for figure in own {
    term = figure.terms.get(kind) else continue
    count = available.get((figure.value, term)) else 0
    if count > 0 { available[(figure.value, term)] = count - 1 } else { left.push(figure) }
  }

  left
}

// The terms that the matching sentence repeats cancel first. If "$5 a day" is given twice and was
// corrected once, that leaves the corrected one.
fn left_over(
  own: [Figure],
  other: [Figure],
  kind: TermKind,
  counterparts: [Size?],
) -> List<Figure> {
  places =
    Set.of(other.filter_map(figure => (figure.sentence, figure.value, try figure.terms.get(kind))))
  suspects_last = own.filter(figure => figure.terms.get(kind) is not none).sorted_by(figure => {
    not (counterparts[figure.sentence] is some(sentence)
      and figure.terms.get(kind) is some(term)
      and places.has((sentence, figure.value, term)))
  })

  uncancelled(suspects_last, other, kind).sorted_by(figure => figure.position)
}

// Pairs off the figures of each value in order. Any that remain stand alone.
fn paired_off(english: [Figure], french: [Figure], kind: TermKind) -> List<Finding> {
  (english_groups, french_groups) =
    (english.group_by(figure => figure.value), french.group_by(figure => figure.value))
  var found = List<Finding>()
  for value, group in english_groups {
    for index, figure in group {
      found.push(Finding {
        english: figure,
        french: french_groups.get(value)?.get(index),
        about: kind,
      })
    }
  }

  for value, group in french_groups {
    for index, figure in group {
      if english_groups.get(value)?.get(index) is none {
        found.push(Finding { english: none, french: figure, about: kind })
      }
    }
  }

  found
}

fn value_of(finding: Finding) -> Value {
  (finding.english else finding.french else panic("a finding has a figure")).value
}

// How many more sure mentions of each value the English has than the French.
fn sure_balance(english: [Figure], french: [Figure]) -> Map<Value, Int> {
  var balance = Map<Value, Int>()
  for figure in english {
    balance.get_or_insert(figure.value, 0) += Int(figure.is_certain)
  }

  for figure in french {
    balance.get_or_insert(figure.value, 0) -= Int(figure.is_certain)
  }

  balance
}

// A term that stands alone may only be worded differently. On a word such as "un", it may not be a
// figure's at all, unless that word is needed to confirm one.
fn is_worth_reporting(finding: Finding, balance: Map<Value, Int>, is_strict: Bool) -> Bool {
  match (finding.english, finding.french) {
    (some(figure), none) => is_strict and (figure.is_certain or balance[figure.value] < 0)
    (none, some(figure)) => is_strict and (figure.is_certain or balance[figure.value] > 0)
    else => true
  }
}

// Sorts findings by their English figures, and keeps the order of each one's. A French figure that
// stands alone goes with its partner in another finding, or else its value in the closest sentence.
fn in_reading_order(found: [Finding], english: [Figure], alignment: Alignment) -> List<Finding> {
  if found.is_empty() { return [] }
  var partners = Map<Size, Size>(), twins = Map<(Size?, Value), Size>()
  for finding in found {
    if finding.english is some(own) and finding.french is some(other) {
      partners[other.position] = own.position
    }
  }

  for figure in reverse english { twins[(figure.sentence, figure.value)] = figure.position }

  found.sorted_by(finding => {
    if finding.english is some(figure) { return figure.position }
    alone = finding.french else panic("a finding has a figure")
    partners.get(alone.position)
      else twins.get((alignment.in_english[alone.sentence], alone.value))
      else english.size + alone.position
  })
}

// `reported` has the section's findings about values, whose terms aren't compared.
pub fn in_section(
  english: [Figure],
  french: [Figure],
  alignment: Alignment,
  reported: [Finding],
  is_strict: Bool,
) -> List<Finding> {
  at_fault = Set.of(
    reported.filter_map(finding => finding.english?.value)
      + reported.filter_map(finding => finding.french?.value)
  )

  var found = List<Finding>()
  for kind in TermKind.all {
    only_english = left_over(english, french, kind, alignment.in_french)
    only_french = left_over(french, english, kind, alignment.in_english)
    found.append(paired_off(only_english, only_french, kind))
  }

  balance = sure_balance(english, french)
  in_reading_order(
    found.filter(
      finding => not at_fault.has(value_of(finding))
        and is_worth_reporting(finding, balance, is_strict)
    ),
    english,
    alignment,
  )
}
