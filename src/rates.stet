// Reads rates, such as "a month" and "par enfant par année".
import ./measures
import ./passage { Found, Passage }
import ./terms { Term }

fn read_unit(passage: Passage, at: Int) -> Found<Term>? {
  unit = try measures.read_suffix(passage, at, has_scale: false)
  rate: Term = match unit.value {
    :hours | :business_hours => :per_hour
    :days | :business_days | :clear_days => :per_day
    :weeks => :per_week
    :months => :per_month
    :years => :per_year
    else => return none
  }

  Found { value: rate, end: unit.end }
}

pub fn read_wording(passage: Passage, at: Int) -> Found<Term>? {
  if passage.is_any(at, passage.pick("per a an each /", "par chaque /")) {
    return read_unit(passage, at + 1)
  }

  Found { value: :per_hour, end: try passage.after(at, "l ' heure") }
}

// The hyphen of "full-time", or the apostrophe of "d'aide".
fn is_inside_word(passage: Passage, at: Int) -> Bool {
  passage.key(at) is "-" | "'" and passage.is_glued(at)
}

pub const most_words_between = 3

// The rate of a figure that ends at `start`. It has to be over by `limit`.
pub fn read(passage: Passage, start: Int, limit: Int) -> Found<Term>? {
  var words = 0
  for at in start..limit {
    if read_wording(passage, at) is some(rate) and rate.end <= limit { return rate }
    if passage.is_word(at) {
      if not (passage.is_glued(at) and is_inside_word(passage, at - 1)) { words += 1 }
      if words > most_words_between { break }
    } else if not is_inside_word(passage, at) and passage.key(at) is not "(" | ")" | "/" {
      break
    }
  }

  none
}
