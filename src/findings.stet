// Compares two editions, section by section.
import ./alignment { Alignment }
import ./edition { Figure, Section }
import ./matching
import ./pairing

// A figure that needs an editor, or two that seem to be versions of one fact.
pub data Finding { english: Figure?, french: Figure? }

// Puts last the figures that the matching sentence doesn't repeat. If $5 is given twice and was
// corrected once, that makes the corrected sentence the one that's reported.
fn suspects_last(own: [Figure], other: [Figure], counterparts: [Size?]) -> List<Figure> {
  places = Set.of(other.map(figure => (figure.sentence, figure.value)))
  own.sorted_by(figure => {
    not (counterparts[figure.sentence] is some(sentence) and places.has((sentence, figure.value)))
  })
}

fn unconfirmed(own: [Figure], other: [Figure], counterparts: [Size?]) -> List<Figure> {
  matching.unconfirmed(suspects_last(own, other, counterparts), other)
    .sorted_by(figure => figure.sentence)
}

// Each figure goes into exactly one finding, whatever `partners` proposes.
fn joined(english: [Figure], french: [Figure], partners: [Size?]) -> List<Finding> {
  var findings = List<Finding>(), waiting: List<Figure?> = french.map(figure => some(figure))
  for index, figure in english {
    partner = if partners[index] is some(position) { waiting[position].take() } else { none }
    findings.push(Finding { english: figure, french: partner })
  }

  for figure in waiting {
    if figure is not none { findings.push(Finding { english: none, french: figure }) }
  }

  findings
}

pub fn in_section(english: Section, french: Section, alignment: Alignment) -> List<Finding> {
  only_english = unconfirmed(english.figures, french.figures, alignment.in_french)
  only_french = unconfirmed(french.figures, english.figures, alignment.in_english)
  joined(only_english, only_french, pairing.partners(only_english, only_french, alignment))
}

pub type Presence = both | english_only | french_only

// If an edition lacks the section, it has an empty one here.
pub data Comparison {
  presence: Presence,
  english: Section,
  french: Section,
  alignment: Alignment,
  findings: List<Finding>,
}

// A section that one edition lacks is a fault even if it has no figures.
pub fn Comparison.fault_count(self) -> Int { @findings.size + Int(@presence != :both) }

fn compare_section(presence: Presence, take english: Section, take french: Section) -> Comparison {
  aligned = alignment.align(english, french)
  findings = in_section(english, french, aligned)
  Comparison { presence, english, french, alignment: aligned, findings }
}

// The sections come in the English order, and then those that only the French has.
pub fn compare(english: [Section], french: [Section]) -> List<Comparison> {
  french_positions = Map.of_pairs(List.filled_by(french.size, index => (french[index].name, index)))
  var comparisons = english.map(section => {
    position = french_positions.get(section.name)
      else return compare_section(:english_only, section, Section { name: section.name })
    compare_section(:both, section, french[position])
  })

  english_names = Set.of(english.map(section => section.name))
  for section in french {
    if not english_names.has(section.name) {
      comparisons.push(compare_section(:french_only, Section { name: section.name }, section))
    }
  }

  comparisons
}
