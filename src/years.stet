// Tells a year from a count with the same digits, since they take different terms.
import ./amounts
import ./mentions { Mention }
import ./passage { Passage }
import ./rates
import ./wordings

fn is_plural(passage: Passage, at: Int) -> Bool {
  if passage.is_any(at, "people children staff g ha kg km l m t") { return true }
  match passage.language {
    :english =>
      passage.key(at).ends_with("s") and not passage.is_any(at, "as has is onwards unless was")
    :french => amounts.is_french_plural(passage, at) and passage.key(at) != "inclus"
  }
}

// Whether the words at `at` could only follow a count, as "homes", "or more" and "a day" could.
fn follows_count(passage: Passage, at: Int) -> Bool {
  is_plural(passage, at)
    or (passage.is_any(at, "per a an par /") and rates.read_wording(passage, at) is not none)
    or (wordings.after_amount.at_start(passage, at, passage.tokens.size) is some(bound)
      and not passage.is_any(bound.end, "tard tot"))
}

fn follows_date_bound(passage: Passage, at: Int) -> Bool {
  wordings.before_moment.whole.at_end(passage, 0, at) is not none
}

// `number` has to be a plain number.
pub fn is_year(passage: Passage, number: Mention) -> Bool {
  if amounts.year(passage, number.start) is none { return false }
  if number.end > number.start + 1 { return number.reading is :other(_) }  // As in "2026-27".
  if passage.is_any(number.start - 1, passage.pick("in the for since", "en pour depuis")) {
    return true
  }

  is_dated = follows_date_bound(passage, number.start)
  bound = wordings.before_amount.whole.at_end(passage, 0, number.start)
    else return is_dated or not follows_count(passage, number.end)

  // "Up to" and "jusqu'à" suit both. Any other bound is a count's, but for "until at least 2027".
  if is_dated or passage.key(bound.start) == "up" {
    not follows_count(passage, number.end)
  } else {
    follows_date_bound(passage, bound.start)
  }
}
