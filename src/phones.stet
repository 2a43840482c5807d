// Reads North American phone numbers. French spaces them as it does thousands: 1 800 555-0199.
import ./passage { Found, Passage }

fn group(passage: Passage, at: Int, size: Int) -> Str? {
  digits = try passage.digits(at)
  if digits.size == size { digits } else { none }
}

// A full stop with a space after it ends a sentence, and not a group.
fn skip_separator(passage: Passage, at: Int) -> Int {
  passage.skip(at, if passage.is_glued(at + 1) { "- ." } else { "-" })
}

// The number as 800-555-0199, without the 1 that may come first.
pub fn read(passage: Passage, at: Int) -> Found<Text>? {
  area_at =
    passage.skip(if passage.key(at) == "1" { skip_separator(passage, at + 1) } else { at }, "(")
  area = try group(passage, area_at, 3)
  exchange_at = skip_separator(passage, passage.skip(area_at + 1, ")"))
  exchange = try group(passage, exchange_at, 3)
  line_at = skip_separator(passage, exchange_at + 1)
  line = try group(passage, line_at, 4)
  Found { value: "{area}-{exchange}-{line}", end: line_at + 1 }
}
