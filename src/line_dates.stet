// Recognizes a date that starts a line. Its first number is no part of a figure on the line above.
import ./dates
import ./number_words
import ./numeric_dates
import ./passage { Passage }

// "16/03" or "2027-03-16", but not "1/2" or the middle of "9 h 30/10 h".
fn is_numeric_date(passage: Passage, at: Int) -> Bool {
  found = numeric_dates.read(passage, at) else return false
  found.end == at + 5
    or (passage.key(at).size == 2 and passage.key(at + 1) == "/" and passage.key(found.end) != "h")
}

// "16 mars" or "16 et 17 mars".
fn is_day_and_month(passage: Passage, at: Int) -> Bool {
  days = dates.read_days(passage, at) else return false

  // A wrapped time may lead on to a date, as in "9 h 15 au 20 mars".
  days.value.is_sorted()
    and days.value[0] > 0
    and (every token in at..days.end { not passage.is_any(token, "au le") })
    and dates.read_day_first(passage, at) is not none
}

// The date itself may have started above, as in "du 3 au 5 mars" and "vingt deux mars".
fn may_start_above(passage: Passage, at: Int) -> Bool {
  passage.is_any(at - 1, passage.pick("/ - , and or to the through until", "/ - , et ou au le"))
    or (number_words.read(passage, at - 1) is some(day) and day.end > at and day.value.number <= 31)
}

pub fn starts_at(passage: Passage, at: Int) -> Bool {
  passage.starts_line(at)
    and (is_numeric_date(passage, at) or is_day_and_month(passage, at))
    and not may_start_above(passage, at)
}
