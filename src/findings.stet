// Compares two editions, section by section.
import ./alignment { Alignment }
import ./edition { Figure, Section, has_distinct_names }
import ./lending
import ./lending_rules { lent, only_adds_years }
import ./matching { certain_mentions_of, mentions_of, owed }
import ./pairing
import ./reordering { is_reordering }
import ./term_findings
import ./terms { TermKind }
import ./values { Value }

// A figure that needs an editor, or two that seem to be versions of one fact.
pub data Finding {
  english: Figure?,
  french: Figure?,
  about: TermKind? = none,  // It's none if the values themselves are at fault.
}

spec fn is_of(figure: Figure?, value: Value) -> Bool {
  figure is some(found) and found.value == value
}

spec fn english_reports(findings: [Finding], value: Value) -> Int {
  findings.count(finding => is_of(finding.english, value))
}

spec fn french_reports(findings: [Finding], value: Value) -> Int {
  findings.count(finding => is_of(finding.french, value))
}

// Puts last the figures that the matching sentence doesn't repeat. If $5 is given twice and was
// corrected once, that makes the corrected sentence the one that's reported.
fn suspects_last(own: [Figure], other: [Figure], counterparts: [Size?]) -> List<Figure> {
  claim is_permutation(result, own)

  places = Set.of(other.map(figure => (figure.sentence, figure.value)))
  own.sorted_by(figure => {
    not (counterparts[figure.sentence] is some(sentence) and places.has((sentence, figure.value)))
  })
}

fn unconfirmed(own: [Figure], other: [Figure], counterparts: [Size?]) -> List<Figure> {
  claim every value: Value { mentions_of(result, value) == owed(own, other, value) }

  matching.unconfirmed(suspects_last(own, other, counterparts), other)
    .sorted_by(figure => figure.sentence)
}

// Each figure goes into exactly one finding, whatever `partners` proposes.
fn joined(english: [Figure], french: [Figure], partners: [Size?]) -> List<Finding> {
  claim every value: Value {
    english_reports(result, value) == mentions_of(english, value)
  }

  claim every value: Value { french_reports(result, value) == mentions_of(french, value) }
  claim every finding in result { finding.english is not none or finding.french is not none }

  var findings = List<Finding>(), waiting: List<Figure?> = french.map(figure => some(figure))
  for index, figure in english {
    invariant every value: Value {
      english_reports(findings, value) == mentions_of(english[..index], value)
    }

    // A French figure is either in a finding or still waiting, and never both.
    invariant every value: Value {
      french_reports(findings, value) + waiting.count(left => is_of(left, value))
        == mentions_of(french, value)
    }

    partner = if partners[index] is some(position) { waiting[position].take() } else { none }
    findings.push(Finding { english: figure, french: partner })
  }

  for index, figure in waiting {
    invariant every value: Value {
      french_reports(findings, value) + waiting[index..].count(left => is_of(left, value))
        == mentions_of(french, value)
    }

    if figure is not none { findings.push(Finding { english: none, french: figure }) }
  }

  findings
}

// The findings report each value as often as it's owed, and each of them has a figure.
spec fn reports_what_is_owed(findings: [Finding], english: [Figure], french: [Figure]) -> Bool {
  opaque

  (every value: Value {
    english_reports(findings, value) == owed(english, french, value)
  })
    and (every value: Value {
      french_reports(findings, value) == owed(french, english, value)
    })
    and every finding in findings { finding.english is not none or finding.french is not none }
}

pub fn in_section(english: Section, french: Section, alignment: Alignment) -> List<Finding> {
  claim reports_what_is_owed(result, english.figures, french.figures)

  only_english = unconfirmed(english.figures, french.figures, alignment.in_french)
  only_french = unconfirmed(french.figures, english.figures, alignment.in_english)
  joined(only_english, only_french, pairing.partners(only_english, only_french, alignment))
}

pub type Presence = both | english_only | french_only

// If an edition lacks the section, it has an empty one here.
pub type Comparison {
  pub readonly presence: Presence,
  pub readonly english: Section,
  pub readonly french: Section,
  pub readonly alignment: Alignment,
  pub readonly findings: List<Finding>,  // These are about values.
  pub readonly term_findings: List<Finding>,
}
  claim reports_what_is_owed(@findings, @english.figures, @french.figures)
  claim term_findings.reports_what_differs(
    @term_findings, @english.figures, @french.figures, @findings,
  )

// What an editor takes for granted about one edition's figures when a section passes.
spec fn is_safe_to_publish(own: [Figure], other: [Figure]) -> Bool {
  every figure in own {
    figure.value is not :ambiguous_date(_)
      and (not figure.is_certain or any twin in other { twin.value == figure.value })
  }
}

// A section that one edition lacks is a fault even if it has no figures.
pub fn Comparison.fault_count(self) -> Int {
  claim if result == 0 {
    @presence == :both
      and is_safe_to_publish(@english.figures, @french.figures)
      and is_safe_to_publish(@french.figures, @english.figures)
  }

  @findings.size + @term_findings.size + Int(@presence != :both)
}

pub spec fn all_agree(comparisons: [Comparison]) -> Bool {
  every comparison in comparisons {
    comparison.presence == :both
      and comparison.findings.is_empty()
      and comparison.term_findings.is_empty()
  }
}

// The same values in any order give no finding, unless one of them is doubtful in itself.
pub proof fn reordering_is_no_fault(comparison: Comparison) {
  require is_reordering(comparison.english.figures, comparison.french.figures, :nothing)
  require every figure in comparison.english.figures { not figure.value.is_doubtful() }

  claim comparison.findings.is_empty()

  first = comparison.findings.first() else return
  figure = (first.english else first.french) else return
  reordering.keeps_mentions(
    comparison.english.figures, comparison.french.figures, :nothing, figure.value,
  )
}

// Nor do their terms, if each value keeps its own, even in a strict comparison.
pub proof fn reordering_with_terms_is_no_fault(comparison: Comparison) {
  require is_reordering(comparison.english.figures, comparison.french.figures, :its_terms)

  claim comparison.term_findings.is_empty()

  first = comparison.term_findings.first() else return
  kind = first.about else return
  figure = (first.english else first.french) else return
  term = figure.terms.get(kind) else return
  reordering.keeps_uses(
    comparison.english.figures, comparison.french.figures, kind, figure.value, term,
  )
}

// A section never passes if it says "at least $5" in one edition, and "at most $5" in the other.
pub proof fn a_changed_term_is_a_fault(
  comparison: Comparison,
  english: Figure,
  french: Figure,
  kind: TermKind,
) {
  require comparison.english.figures.has(english), comparison.french.figures.has(french)
  require english.value == french.value
  require mentions_of(comparison.english.figures, english.value) == 1
  require mentions_of(comparison.french.figures, french.value) == 1
  require english.terms.get(kind) is some(one)
    and french.terms.get(kind) is some(other)
    and one != other

  claim comparison.fault_count() > 0

  term_findings.only_term_is_left(
    comparison.english.figures, comparison.french.figures, english, french, kind,
  )
  term_findings.only_term_is_left(
    comparison.french.figures, comparison.english.figures, french, english, kind,
  )
}

// The section is compared as it was read, but for the years that its own dates lend.
spec fn stands_for(compared: Section, written: Section) -> Bool {
  compared.name == written.name
    and compared.sentences == written.sentences
    and only_adds_years(compared.figures, written.figures)
}

fn compare_section(
  presence: Presence,
  take english: Section,
  take french: Section,
  is_strict: Bool,
) -> Comparison {
  claim result.presence == presence
  claim stands_for(result.english, old english) and stands_for(result.french, old french)
  claim if (old english).figures.is_empty() or (old french).figures.is_empty() {
    result.english == old english and result.french == old french
  }

  claim result.english.figures == lent(
    (old english).figures,
    lending.year_to_take((old english).figures, (old french).figures),
  )
  claim result.french.figures
    == lent((old french).figures, lending.year_to_take((old french).figures, (old english).figures))

  // Reordering what was read is no fault.
  claim if is_reordering((old english).figures, (old french).figures, :nothing)
      and every figure in (old english).figures { not figure.value.is_doubtful() } {
    result.findings.is_empty()
  } by {
    reordering.survives_lending(
      (old english).figures,
      (old french).figures,
      (old french).figures,
      (old english).figures,
      :nothing,
    )
    reordering_is_no_fault(result)
  }

  claim if is_reordering((old english).figures, (old french).figures, :its_terms) {
    result.term_findings.is_empty()
  } by {
    reordering.survives_lending(
      (old english).figures,
      (old french).figures,
      (old french).figures,
      (old english).figures,
      :its_terms,
    )
    reordering_with_terms_is_no_fault(result)
  }

  // Each edition's figures stand for the ones that were read, whichever year they take.
  proof lending_rules.changes_nothing_else(english.figures, french.figures)

  // The same goes for the French.
  proof lending_rules.changes_nothing_else(french.figures, english.figures)

  lending.lend_years(edit english.figures, edit french.figures)
  aligned = alignment.align(english, french)
  findings = in_section(english, french, aligned)
  of_terms = term_findings.in_section(english.figures, french.figures, aligned, findings, is_strict)
  Comparison { presence, english, french, alignment: aligned, findings, term_findings: of_terms }
}

// Whether or not two editions agree, shuffling each one's figures changes no finding about values.
pub proof fn order_changes_no_finding(
  english: Section,
  french: Section,
  shuffled_english: Section,
  shuffled_french: Section,
  is_strict: Bool,
  value: Value,
) {
  require is_reordering(english.figures, shuffled_english.figures, :its_certainty)
  require is_reordering(french.figures, shuffled_french.figures, :its_certainty)

  claim if compare_section(:both, english, french, is_strict) returns one {
    if compare_section(:both, shuffled_english, shuffled_french, is_strict) returns other {
      english_reports(one.findings, value) == english_reports(other.findings, value)
        and french_reports(one.findings, value) == french_reports(other.findings, value)
    }
  }

  reordering.keeps_lent_mentions(
    english.figures, french.figures, shuffled_english.figures, shuffled_french.figures, value,
  )
  reordering.keeps_lent_mentions(
    french.figures, english.figures, shuffled_french.figures, shuffled_english.figures, value,
  )
}

// The sections come in the English order, and then those that only the French has. A strict
// comparison also reports the terms that only one edition has.
pub fn compare(english: [Section], french: [Section], is_strict: Bool = false) -> List<Comparison> {
  proved require has_distinct_names(english), has_distinct_names(french)

  // Each English section is compared with a French one of its name, if there is one.
  claim result.size >= english.size and every index in 0..english.size {
    stands_for(result[index].english, english[index])
      and result[index].french.name == english[index].name
      and if result[index].presence == :both {
        any section in french { stands_for(result[index].french, section) }
      } else {
        result[index].presence == :english_only
          and result[index].english == english[index]
          and result[index].french.figures.is_empty()
          and every section in french { section.name != english[index].name }
      }
  }

  // No French section is passed over, whether it has an English one or not.
  claim every index in 0..english.size {
    every section in french {
      if section.name == english[index].name {
        stands_for(result[index].french, section) and result[index].presence == :both
      }
    }
  }

  claim every section in french {
    (any twin in english { twin.name == section.name }) or any comparison in result {
      comparison.french == section and comparison.presence == :french_only
    }
  }

  // Any other comparison is of a French section that the English really lacks.
  claim every index in english.size..result.size {
    result[index].presence == :french_only
      and french.has(result[index].french)
      and result[index].english == Section { name: result[index].french.name }
      and every section in english { section.name != result[index].french.name }
  }

  // No section is compared twice.
  claim result.all_distinct(comparison => comparison.english.name)

  french_positions = Map.of_pairs(List.filled_by(french.size, index => (french[index].name, index)))
  var comparisons = english.map(section => {
    position = french_positions.get(section.name)
      else return compare_section(:english_only, section, Section { name: section.name }, is_strict)
    compare_section(:both, section, french[position], is_strict)
  })

  english_names = Set.of(english.map(section => section.name))
  for at, section in french {
    invariant comparisons.all_distinct(comparison => comparison.english.name)
    invariant every comparison in comparisons {
      english_names.has(comparison.english.name)
        or any done in french[..at] { done.name == comparison.english.name }
    }

    if not english_names.has(section.name) {
      comparisons.push(
        compare_section(:french_only, Section { name: section.name }, section, is_strict)
      )
    }
  }

  comparisons
}

// What a department takes for granted when a notice passes, whichever edition a section is in.
pub proof fn a_pass_is_safe_to_publish(english: [Section], french: [Section], is_strict: Bool) {
  require has_distinct_names(english), has_distinct_names(french)

  claim if compare(english, french, is_strict) returns comparisons {
    if all_agree(comparisons) {
      is_confirmed_by(english, french) and is_confirmed_by(french, english)
    }
  }

  if compare(english, french, is_strict) returns comparisons {
    if not all_agree(comparisons) { return }
    prove every comparison in comparisons {
      comparison.fault_count() == 0
        and is_safe_to_publish(comparison.english.figures, comparison.french.figures)
        and is_safe_to_publish(comparison.french.figures, comparison.english.figures)
    }
  }
}

// Two values that are written differently can only agree if one is a day that leaves out its year.
spec fn agree_as_written(first: Value, second: Value) -> Bool {
  first == second
    or (first is :date(one)
      and second is :date(other)
      and one.day is not none
      and (one.month, one.day) == (other.month, other.day)
      and (one.year is none or other.year is none))
}

spec fn is_safe_as_written(own: [Figure], other: [Figure]) -> Bool {
  every figure in own {
    figure.value is not :ambiguous_date(_)
      and (not figure.is_certain
        or any twin in other { agree_as_written(twin.value, figure.value) })
  }
}

spec fn is_confirmed_by(own: [Section], other: [Section]) -> Bool {
  every section in own {
    any twin in other {
      twin.name == section.name and is_safe_as_written(section.figures, twin.figures)
    }
  }
}
