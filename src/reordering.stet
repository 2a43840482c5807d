// Says what it is to reorder a section's figures, and proves what that leaves the same. Nothing
// here runs.
import ./edition { Figure }
import ./lending { with_year, year_to_take }
import ./lending_rules { gives_year, is_only_year, lent }
import ./matching { certain_mentions_of, mentions_of }
import ./term_findings { uses_of }
import ./terms { Term, TermKind, Terms }
import ./values { Value }

// What has to move with each value. Each rule asks for no more than it needs.
pub type Along = nothing | its_terms | its_certainty

data Fact { value: Value, terms: Terms?, is_certain: Bool? }

spec fn fact_of(figure: Figure, along: Along) -> Fact {
  Fact {
    value: figure.value,
    terms: if along == :its_terms { figure.terms } else { none },
    is_certain: if along == :its_certainty { figure.is_certain } else { none },
  }
}

spec fn facts_of(figures: [Figure], along: Along) -> [Fact] {
  figures.map(figure => fact_of(figure, along))
}

pub spec fn is_reordering(one: [Figure], other: [Figure], along: Along) -> Bool {
  is_permutation(facts_of(one, along), facts_of(other, along))
}

proof fn mentions_are_of_facts(figures: [Figure], along: Along, value: Value) {
  claim mentions_of(figures, value) == facts_of(figures, along).count(fact => fact.value == value)
  claim if along == :its_certainty {
    certain_mentions_of(figures, value)
      == facts_of(figures, along).count(fact => fact.is_certain == true and fact.value == value)
  }

  if figures.size > 0 {
    mentions_are_of_facts(figures[..figures.size - 1], along, value)
  }
}

pub proof fn keeps_mentions(one: [Figure], other: [Figure], along: Along, value: Value) {
  require is_reordering(one, other, along)

  claim mentions_of(one, value) == mentions_of(other, value)
  claim if along == :its_certainty {
    certain_mentions_of(one, value) == certain_mentions_of(other, value)
  }

  mentions_are_of_facts(one, along, value)
  mentions_are_of_facts(other, along, value)
}

proof fn uses_are_of_facts(figures: [Figure], kind: TermKind, value: Value, term: Term) {
  claim uses_of(figures, kind, value, term) == facts_of(figures, :its_terms).count(fact => {
    fact.value == value and fact.terms is some(terms) and terms.get(kind) == term
  })

  if figures.size > 0 {
    uses_are_of_facts(figures[..figures.size - 1], kind, value, term)
  }
}

pub proof fn keeps_uses(one: [Figure], other: [Figure], kind: TermKind, value: Value, term: Term) {
  require is_reordering(one, other, :its_terms)

  claim uses_of(one, kind, value, term) == uses_of(other, kind, value, term)

  // Each count only depends on the values and their terms.
  uses_are_of_facts(one, kind, value, term)

  // A reordering has as many of each.
  uses_are_of_facts(other, kind, value, term)
}

proof fn keeps_only_year(one: [Figure], other: [Figure], along: Along) {
  require is_reordering(one, other, along)

  claim every year: Int { is_only_year(one, year) == is_only_year(other, year) }
}

proof fn lending_maps_facts(figures: [Figure], along: Along, year: Int?) {
  claim facts_of(lent(figures, year), along)
    == facts_of(figures, along).map(fact => Fact { ..fact, value: with_year(fact.value, year) })
}

// An edition takes the same year however it and the other are ordered, so what was a reordering
// before years were lent still is.
pub proof fn survives_lending(
  own: [Figure],
  other: [Figure],
  moved_own: [Figure],
  moved_other: [Figure],
  along: Along,
) {
  require is_reordering(own, moved_own, along), is_reordering(other, moved_other, along)

  claim if year_to_take(own, other) returns year {
    year_to_take(moved_own, moved_other) == year
      and is_reordering(lent(own, year), lent(moved_own, year), along)
  }

  keeps_only_year(own, moved_own, along)
  keeps_only_year(other, moved_other, along)
  if year_to_take(own, other) returns year {
    lending_maps_facts(own, along, year)
    lending_maps_facts(moved_own, along, year)
    permutation_map(facts_of(own, along), facts_of(moved_own, along), fact => Fact {
      ..fact,
      value: with_year(fact.value, year),
    })
  }
}

// Once years are lent, an edition gives a value as often, however it and the other are ordered.
pub proof fn keeps_lent_mentions(
  own: [Figure],
  other: [Figure],
  moved_own: [Figure],
  moved_other: [Figure],
  value: Value,
) {
  require is_reordering(own, moved_own, :its_certainty)
  require is_reordering(other, moved_other, :its_certainty)

  claim if year_to_take(own, other) returns year {
    year_to_take(moved_own, moved_other) == year
      and mentions_of(lent(own, year), value) == mentions_of(lent(moved_own, year), value)
      and certain_mentions_of(lent(own, year), value)
        == certain_mentions_of(lent(moved_own, year), value)
  }

  survives_lending(own, other, moved_own, moved_other, :its_certainty)
  if year_to_take(own, other) returns year {
    keeps_mentions(lent(own, year), lent(moved_own, year), :its_certainty, value)
  }
}
