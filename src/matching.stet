// Decides which of a section's figures the other edition doesn't confirm.
import ./edition { Figure }
import ./values { Value }

pub spec fn mentions_of(figures: [Figure], value: Value) -> Int {
  figures.count(figure => figure.value == value)
}

pub spec fn certain_mentions_of(figures: [Figure], value: Value) -> Int {
  figures.count(figure => figure.is_certain and figure.value == value)
}

// How many of one edition's mentions of a value have to be reported.
pub spec fn owed(own: [Figure], other: [Figure], value: Value) -> Int {
  if value is :ambiguous_date(_) | :impossible_date | :impossible_time {
    mentions_of(own, value)
  } else {
    max(certain_mentions_of(own, value) - mentions_of(other, value), 0)
  }
}

fn tally(figures: [Figure]) -> Map<Value, Int> {
  claim every value: Value { (result.get(value) else 0) == mentions_of(figures, value) }

  var counts = Map<Value, Int>()
  for figure in figures { counts.increment(figure.value) }

  counts
}

// Each figure in `other` confirms one in `own` that has its value. If there aren't enough of them,
// the last ones in `own` go without.
pub fn unconfirmed(own: [Figure], other: [Figure]) -> List<Figure> {
  claim every value: Value { mentions_of(result, value) == owed(own, other, value) }

  var available = tally(other), left = List<Figure>()
  for at, figure in own {
    invariant every value: Value {
      value.is_doubtful()
        or (available.get(value) else 0)
          == max(mentions_of(other, value) - certain_mentions_of(own[..at], value), 0)
    }

    if figure.value.is_doubtful() {
      left.push(figure)
    } else if figure.is_certain {
      count = available.get(figure.value) else 0
      if count > 0 { available[figure.value] = count - 1 } else { left.push(figure) }
    }
  }

  left
}
