// Decides whether a term that only one edition has left is worth reporting. On an uncertain figure,
// such as "un", it may be no figure's term at all.
import ./edition { Figure }
import ./terms { Term, TermKind }
import ./values { Value }

data Use { value: Value, kind: TermKind, term: Term }

// What one edition's section gives, and how often.
pub type Counts {
  uses: Map<Use, Int>,
  certain_uses: Map<Use, Int>,
  certain_mentions: Map<Value, Int>,
}

pub fn Counts.new(figures: [Figure]) -> Counts {
  var counts = Counts { uses: Map(), certain_uses: Map(), certain_mentions: Map() }
  for figure in figures {
    if figure.is_certain { counts.certain_mentions.increment(figure.value) }
    for kind in TermKind.all {
      term = figure.terms.get(kind) else continue
      use = Use { value: copy figure.value, kind, term }
      counts.uses.increment(use)
      if figure.is_certain { counts.certain_uses.increment(use) }
    }
  }

  counts
}

// The term counts if it has to be a certain figure's, or if the edition needs its uncertain figures
// to confirm the other's.
pub fn matters(figure: Figure, kind: TermKind, own: Counts, other: Counts) -> Bool {
  term = figure.terms.get(kind) else panic("a term's finding only has figures with such a term")
  use = Use { value: figure.value, kind, term }

  // Order can sway which of several equal terms is left, so certain ones are taken to cancel first.
  is_on_certain_figure = figure.is_certain and own.certain_uses[use] > (other.uses.get(use) else 0)
  needs_uncertain_figure = (other.certain_mentions.get(figure.value) else 0)
    > (own.certain_mentions.get(figure.value) else 0)
  is_on_certain_figure or needs_uncertain_figure
}
