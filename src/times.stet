// Reads times of day, such as "5:30 p.m." and "17 h 30".
import ./number_words
import ./numerals { small }
import ./passage { Found, Passage }
import ./values { Value }

type Half = morning | afternoon

// An hour that may have more after it. A bare 9 is only a time in a range such as "9 to 11 a.m.".
data Clock { hour: Size, minute: Size = 0, second: Size = 0, half: Half? = none, is_bare: Bool }

// Midnight is 00:00 whether it's written as 0 h or as 24 h, since "midnight" can mean either.
fn Clock.value(self) -> Value {
  if @minute > 59 or @second > 59 or @hour > 24 { return :impossible_time }
  if @hour == 24 and @minute + @second > 0 { return :impossible_time }
  if @half == :morning and @hour > 12 { return :impossible_time }
  hour = match @half {
    some(:morning) => @hour % 12
    some(:afternoon) => @hour % 12 + 12
    none => @hour % 24
  }

  :time(hour * 3600 + @minute * 60 + @second)
}

fn read_count(passage: Passage, at: Int) -> Found<Size>? {
  if small(passage, at, 1, 2) is some(number) { return Found { value: number, end: at + 1 } }
  count = try number_words.read(passage, at)
  if count.value.is_ordinal { none } else { Found { value: count.value.number, end: count.end } }
}

fn read_half(passage: Passage, at: Int) -> Found<Half>? {
  mornings = passage.pick("a . m . | a . m | am | in the morning | midnight", "du matin")
  afternoons = passage.pick(
    "p . m . | p . m | pm | in the afternoon | in the evening | noon",
    "de l ' apres - midi | du soir",
  )

  if passage.after(at, mornings) is some(end) { return Found { value: :morning, end } }
  Found { value: :afternoon, end: try passage.after(at, afternoons) }
}

fn two_digits_after(passage: Passage, at: Int, mark: Str) -> Size? {
  _ = try passage.digits_after(at, mark)
  small(passage, at + 1, 2, 2)
}

// The minutes after "17 h" or "midi".
fn read_french_minutes(passage: Passage, at: Int) -> Found<Size>? {
  if passage.after(at, "et demie | et demi") is some(end) { return Found { value: 30, end } }
  if passage.after(at, "et quart") is some(end) { return Found { value: 15, end } }
  if passage.is_word(at) {
    if passage.is_any(at, "un une") { return none }
  } else if passage.key(at).size != 2 or not (passage.is_glued(at) or passage.is_spaced(at)) {
    return none
  }

  minutes = try read_count(passage, at)
  Found { ..minutes, end: passage.skip(minutes.end, "min minutes") }
}

fn read_named(passage: Passage, at: Int) -> Found<Clock>? {
  if passage.follows(at, "apres - | avant -") { return none }
  hour = if passage.is_any(at, passage.pick("noon midday", "midi")) {
    12
  } else if passage.is_any(at, passage.pick("midnight", "minuit")) {
    0
  } else {
    return none
  }

  minutes = passage.after(at + 1, "et demi").map(end => Found { value: 30, end })
  Found {
    value: Clock { hour, minute: minutes?.value else 0, is_bare: false },
    end: minutes?.end else (at + 1),
  }
}

// What follows the hour: ":30", ".30" before "p.m.", "o'clock" or "h 30".
fn read_marks(passage: Passage, hour: Found<Size>) -> Found<Clock>? {
  at = hour.end
  clock = Clock { hour: hour.value, is_bare: false }
  if two_digits_after(passage, at, ":") is some(minute) {
    second = two_digits_after(passage, at + 2, ":")
      else return Found { value: Clock { ..clock, minute }, end: passage.skip(at + 2, "h") }
    return Found { value: Clock { ..clock, minute, second }, end: at + 4 }
  }

  if two_digits_after(passage, at, ".") is some(minute) and read_half(passage, at + 2) is not none {
    return Found { value: Clock { ..clock, minute }, end: at + 2 }
  }

  if passage.after(at, "o ' clock") is some(end) { return Found { value: clock, end } }
  if passage.language != :french or not passage.is_any(at, "h heure heures") { return none }
  minutes = read_french_minutes(passage, at + 1) else return Found { value: clock, end: at + 1 }
  Found { value: Clock { ..clock, minute: minutes.value }, end: minutes.end }
}

// "Half past five" or "quarter past five".
fn read_past(passage: Passage, at: Int) -> Found<Clock>? {
  hour_at = try passage.after(at, "half past | half - past | quarter past | a quarter past")
  hour = try read_count(passage, hour_at)
  minute = if passage.key(at) == "half" { 30 } else { 15 }
  Found { value: Clock { hour: hour.value, minute, is_bare: false }, end: hour.end }
}

fn read_numbered(passage: Passage, at: Int) -> Found<Clock>? {
  hour = try read_count(passage, at)
  read_marks(passage, hour)
    else Found { value: Clock { hour: hour.value, is_bare: true }, end: hour.end }
}

fn read_clock(passage: Passage, at: Int) -> Found<Clock>? {
  if read_named(passage, at) is some(named) { return named }
  clock = try (read_past(passage, at) else read_numbered(passage, at))
  half = read_half(passage, clock.end) else return clock
  Found { value: Clock { ..clock.value, half: half.value, is_bare: false }, end: half.end }
}

// French writes periods as it writes times: "à 17 heures", but "dans les 24 heures". `first` and
// `last` are the same clock, unless they're the two ends of a range.
fn is_period(passage: Passage, at: Int, first: Found<Clock>, last: Found<Clock>) -> Bool {
  has_unit = any token in at..last.end { passage.is_any(token, "h heure heures") }
  if passage.language != :french or not has_unit or last.value.half is not none { return false }

  cues = "dans les | sous | pendant | durant | en | les | moins | moins de | plus de | delai de "
    + "| duree de | preavis de | periode de | maximum de | minimum de | bout de | dure | durera"
  if last.value.hour > 24 or passage.follows(at, cues) { return true }

  // The end of "de 2 à 3 heures" only comes here if the range as a whole wasn't one of times.
  if passage.key(at - 1) == "a"
      and passage.is_any(at - 3, "de '")
      and read_count(passage, at - 2) is not none {
    return true
  }

  rates =
    "par jour | par semaine | par mois | par annee | par an | sur 24 | de travail | de formation"
  if passage.after(last.end, rates) is not none { return true }
  followers =
    "ouvrables | consecutives | supplementaires | a l ' avance | d ' avance | avant | apres"
  if passage.after(last.end, followers) is not none and passage.key(at - 1) != "a" { return true }
  if first.end == last.end and passage.follows(at, "est de") { return true }
  if any token in at..last.end { passage.key(token) == "h" } { return false }

  // In full, "heures" needs a sign that it's a time.
  if first.end < last.end { return last.value.hour <= 12 }
  if 12 < last.value.hour < 24 and passage.is_any(at - 1, "apres est") { return false }
  not passage.follows(at, "a | avant | des | vers | partir de | compter de")
}

// In "9 to 11 a.m." both times are in the morning, but in "9 to 5 p.m." the first isn't after noon.
fn with_shared_half(first: Clock, last: Clock) -> Clock {
  half = last.half else return first
  if first.half is not none or not 1 <= first.hour <= 12 { return first }
  is_earlier = (first.hour % 12, first.minute) <= (last.hour % 12, last.minute)
  Clock { ..first, half: if is_earlier == (half == :morning) { :morning } else { :afternoon } }
}

fn read_range_end(passage: Passage, at: Int, first: Found<Clock>) -> Found<Clock>? {
  is_between = passage.is_any(at - 1, "between entre")
  if not passage.is_any(first.end, if is_between { "and et" } else { "to until a - or ou" }) {
    return none
  }

  // In "salle 4 à 17 h", the 4 isn't a time.
  is_opened =
    is_between or not passage.is_word(at - 1) or passage.is_any(at - 1, "from at open de a")
  if first.value.is_bare and (first.value.hour > 24 or not is_opened) { return none }
  last = try read_clock(passage, first.end + 1)
  if last.value.is_bare { none } else { last }
}

// One time, or the two ends of a range.
pub fn read(passage: Passage, at: Int) -> Found<List<Value>>? {
  first = try read_clock(passage, at)
  if read_range_end(passage, at, first) is some(last) {
    if is_period(passage, at, first, last) { return none }
    start = with_shared_half(first.value, last.value)
    return Found { value: [start.value(), last.value.value()], end: last.end }
  }

  if first.value.is_bare or is_period(passage, at, first, first) { return none }
  Found { value: [first.value.value()], end: first.end }
}
