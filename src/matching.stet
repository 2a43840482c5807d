// Decides which of a section's figures the other edition doesn't confirm.
import ./edition { Figure }
import ./values { Value }

fn tally(figures: [Figure]) -> Map<Value, Int> {
  var counts = Map<Value, Int>()
  for figure in figures { counts.increment(figure.value) }
  counts
}

// Each figure in `other` confirms one in `own` that has its value. If there aren't enough of them,
// the last ones in `own` go without.
pub fn unconfirmed(own: [Figure], other: [Figure]) -> List<Figure> {
  var available = tally(other), left = List<Figure>()
  for figure in own {
    if figure.value.is_doubtful() {
      left.push(figure)
    } else if figure.is_certain {
      count = available.get(figure.value) else 0
      if count > 0 { available[figure.value] = count - 1 } else { left.push(figure) }
    }
  }

  left
}
