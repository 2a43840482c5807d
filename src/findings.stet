// Compares two editions, section by section.
import ./alignment { Alignment }
import ./edition { Figure, Section }
import ./matching { certain_mentions_of, mentions_of, owed }
import ./pairing
import ./values { Value }

// A figure that needs an editor, or two that seem to be versions of one fact.
pub data Finding { english: Figure?, french: Figure? }

spec fn is_of(figure: Figure?, value: Value) -> Bool {
  figure is some(found) and found.value == value
}

spec fn english_reports(findings: [Finding], value: Value) -> Int {
  findings.count(finding => is_of(finding.english, value))
}

spec fn french_reports(findings: [Finding], value: Value) -> Int {
  findings.count(finding => is_of(finding.french, value))
}

// Puts last the figures that the matching sentence doesn't repeat. If $5 is given twice and was
// corrected once, that makes the corrected sentence the one that's reported.
fn suspects_last(own: [Figure], other: [Figure], counterparts: [Size?]) -> List<Figure> {
  claim is_permutation(result, own)

  places = Set.of(other.map(figure => (figure.sentence, figure.value)))
  own.sorted_by(figure => {
    not (counterparts[figure.sentence] is some(sentence) and places.has((sentence, figure.value)))
  })
}

fn unconfirmed(own: [Figure], other: [Figure], counterparts: [Size?]) -> List<Figure> {
  claim every value: Value { mentions_of(result, value) == owed(own, other, value) }

  matching.unconfirmed(suspects_last(own, other, counterparts), other)
    .sorted_by(figure => figure.sentence)
}

// Each figure goes into exactly one finding, whatever `partners` proposes.
fn joined(english: [Figure], french: [Figure], partners: [Size?]) -> List<Finding> {
  claim every value: Value {
    english_reports(result, value) == mentions_of(english, value)
  }

  claim every value: Value { french_reports(result, value) == mentions_of(french, value) }
  claim every finding in result { finding.english is not none or finding.french is not none }

  var findings = List<Finding>(), waiting: List<Figure?> = french.map(figure => some(figure))
  for index, figure in english {
    invariant every value: Value {
      english_reports(findings, value) == mentions_of(english[..index], value)
    }

    invariant every value: Value {
      french_reports(findings, value) + waiting.count(left => is_of(left, value))
        == mentions_of(french, value)
    }

    invariant every finding in findings { finding.english is not none }

    partner = if partners[index] is some(position) { waiting[position].take() } else { none }
    findings.push(Finding { english: figure, french: partner })
  }

  for index, figure in waiting {
    invariant every value: Value {
      english_reports(findings, value) == mentions_of(english, value)
    }

    invariant every value: Value {
      french_reports(findings, value) + waiting[index..].count(left => is_of(left, value))
        == mentions_of(french, value)
    }

    invariant every finding in findings {
      finding.english is not none or finding.french is not none
    }

    if figure is not none { findings.push(Finding { english: none, french: figure }) }
  }

  findings
}

pub fn in_section(english: Section, french: Section, alignment: Alignment) -> List<Finding> {
  claim every value: Value {
    english_reports(result, value) == owed(english.figures, french.figures, value)
  }

  claim every value: Value {
    french_reports(result, value) == owed(french.figures, english.figures, value)
  }

  claim every finding in result { finding.english is not none or finding.french is not none }

  only_english = unconfirmed(english.figures, french.figures, alignment.in_french)
  only_french = unconfirmed(french.figures, english.figures, alignment.in_english)
  joined(only_english, only_french, pairing.partners(only_english, only_french, alignment))
}

pub type Presence = both | english_only | french_only

// If an edition lacks the section, it has an empty one here.
pub data Comparison {
  presence: Presence,
  english: Section,
  french: Section,
  alignment: Alignment,
  findings: List<Finding>,
}

// A section that one edition lacks is a fault even if it has no figures.
pub fn Comparison.fault_count(self) -> Int { @findings.size + Int(@presence != :both) }

fn compare_section(presence: Presence, take english: Section, take french: Section) -> Comparison {
  aligned = alignment.align(english, french)
  findings = in_section(english, french, aligned)
  Comparison { presence, english, french, alignment: aligned, findings }
}

// The sections come in the English order, and then those that only the French has.
pub fn compare(english: [Section], french: [Section]) -> List<Comparison> {
  french_positions = Map.of_pairs(List.filled_by(french.size, index => (french[index].name, index)))
  var comparisons = english.map(section => {
    position = french_positions.get(section.name)
      else return compare_section(:english_only, section, Section { name: section.name })
    compare_section(:both, section, french[position])
  })

  english_names = Set.of(english.map(section => section.name))
  for section in french {
    if not english_names.has(section.name) {
      comparisons.push(compare_section(:french_only, Section { name: section.name }, section))
    }
  }

  comparisons
}
