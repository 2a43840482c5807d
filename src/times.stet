// Reads times of day, such as "5:30 p.m." and "17 h 30".
import ./amounts
import ./number_words
import ./numerals { small }
import ./passage { Found, Passage }
import ./values { Value }
import ./zones

type Half = morning | afternoon | night

// An hour that may have more after it. A bare 9 is only a time in a range such as "9 to 11 a.m.".
data Clock {
  hour: Size,
  minute: Int = 0,  // It's -15 for a quarter to the hour.
  second: Size = 0,
  half: Half? = none,
  is_bare: Bool,
}

fn Clock.hour_of_day(self) -> Size {
  match @half {
    some(:morning) => @hour % 12
    some(:afternoon) => @hour % 12 + 12
    some(:night) => if 4 <= @hour <= 11 { @hour + 12 } else if @hour == 12 { 0 } else { @hour }
    none => @hour
  }
}

// Midnight is 00:00 whether it's written as 0 h or as 24 h, since "midnight" can mean either.
fn Clock.value(self) -> Value {
  if @minute > 59 or @second > 59 or @hour > 24 { return :impossible_time }
  if @hour == 24 and @minute + @second > 0 { return :impossible_time }
  if @half == :morning and @hour > 12 { return :impossible_time }
  :time((@hour_of_day() * 3600 + @minute * 60 + @second).floor_mod(24 * 3600))
}

fn read_count(passage: Passage, at: Int) -> Found<Size>? {
  if small(passage, at, 1, 2) is some(number) { return Found { value: number, end: at + 1 } }
  count = try number_words.read(passage, at)
  if count.value.is_ordinal { none } else { Found { value: count.value.number, end: count.end } }
}

fn half_names(passage: Passage, half: Half) -> Str {
  match half {
    :morning => passage.pick("a . m . | a . m | am | in the morning", "du matin")
    :afternoon => passage.pick("p . m . | p . m | pm | in the afternoon", "de l ' apres - midi")
    :night => passage.pick("in the evening | at night", "du soir | de la nuit")
  }
}

// "Noon" and "midnight" only say which twelve it is.
fn read_half(passage: Passage, hour: Size, at: Int) -> Found<Half>? {
  if hour == 12 and passage.is_any(at, passage.pick("noon midnight", "")) {
    return Found { value: if passage.key(at) == "noon" { :afternoon } else { :night }, end: at + 1 }
  }

  for half in Half.all {
    end = passage.after(at, half_names(passage, half)) else continue
    return Found { value: half, end }
  }

  none
}

fn two_digits_after(passage: Passage, at: Int, mark: Str) -> Size? {
  _ = try passage.digits_after(at, mark)
  small(passage, at + 1, 2, 2)
}

// Whether the number at `at` counts nothing that follows it, as the 5 of "17 h 5 jours après" does.
fn counts_nothing(passage: Passage, at: Int, end: Int) -> Bool {
  amounts.read(passage, at)?.end == end
    and (not passage.is_word(end)
      or passage.is_any(end, "a au de du en et le ou pour")
      or zones.read(passage, end) is not none)
}

// The minutes after "17 h" or "midi".
fn read_french_minutes(passage: Passage, at: Int) -> Found<Int>? {
  for (phrases, value) in [
    ("et demie | et demi", 30),
    ("et quart | et un quart | un quart", 15),
    ("et trois quarts | trois quarts", 45),
    ("moins le quart | moins un quart | moins quart", -15),
  ] {
    if passage.after(at, phrases) is some(end) { return Found { value, end } }
  }

  is_before = passage.key(at) == "moins"
  start = passage.skip(at, "moins")
  if passage.is_any(start, "un une") { return none }
  if not (passage.is_word(start) or passage.is_glued(start) or passage.is_spaced(start)) {
    return none
  }

  minutes = try read_count(passage, start)
  end = passage.skip(minutes.end, "min minutes")
  is_usual = not is_before and (passage.is_word(start) or passage.key(start).size == 2)
  if not is_usual and not counts_nothing(passage, start, end) { return none }
  if is_before and minutes.value > 30 { return none }
  if passage.key(start).size == 1 and passage.written(start - 1, end).has('\n') { return none }
  Found { value: if is_before { -minutes.value } else { minutes.value }, end }
}

fn read_named(passage: Passage, at: Int) -> Found<Clock>? {
  if passage.follows(at, "apres - | avant -") { return none }
  hour = if passage.is_any(at, passage.pick("noon midday", "midi")) {
    12
  } else if passage.is_any(at, passage.pick("midnight", "minuit")) {
    0
  } else {
    return none
  }

  clock = Clock { hour, is_bare: false }
  if passage.language == :french
      and read_french_minutes(passage, at + 1) is some(minutes)
      and (read_count(passage, at + 1) is none
        or passage.key(at + 2) == "quarts"
        or counts_nothing(passage, at + 1, minutes.end)) {
    return Found { value: Clock { ..clock, minute: minutes.value }, end: minutes.end }
  }

  Found { value: clock, end: at + 1 }
}

// ".30" or "thirty", which are only minutes before words such as "p.m.".
fn read_unmarked_minutes(passage: Passage, at: Int) -> Found<Size>? {
  if two_digits_after(passage, at, ".") is some(value) { return Found { value, end: at + 2 } }
  start = number_words.skip_hyphen(passage, at)
  if not (passage.is_word(at - 1) and passage.is_word(start)) { return none }
  minutes = try read_count(passage, start)
  if minutes.value >= 10 { minutes } else { none }
}

// What follows the hour: ":30", ".30", "thirty", "o'clock" or "h 30".
fn read_marks(passage: Passage, hour: Found<Size>) -> Found<Clock>? {
  at = hour.end
  clock = Clock { hour: hour.value, is_bare: false }
  if two_digits_after(passage, at, ":") is some(minute) {
    second = two_digits_after(passage, at + 2, ":")
      else return Found { value: Clock { ..clock, minute }, end: passage.skip(at + 2, "h") }
    return Found { value: Clock { ..clock, minute, second }, end: at + 4 }
  }

  if read_unmarked_minutes(passage, at) is some(minutes)
      and read_half(passage, hour.value, minutes.end) is not none {
    return Found { value: Clock { ..clock, minute: minutes.value }, end: minutes.end }
  }

  if passage.after(at, "o ' clock") is some(end) { return Found { value: clock, end } }
  if passage.language != :french or not passage.is_any(at, "h heure heures") { return none }
  minutes = read_french_minutes(passage, at + 1) else return Found { value: clock, end: at + 1 }
  Found { value: Clock { ..clock, minute: minutes.value }, end: minutes.end }
}

fn read_numbered(passage: Passage, at: Int) -> Found<Clock>? {
  hour = try read_count(passage, at)
  clock = read_marks(passage, hour)
    else Found { value: Clock { hour: hour.value, is_bare: true }, end: hour.end }
  half = read_half(passage, hour.value, clock.end) else return clock

  // "A staff of 5 at night" is a count.
  is_count = clock.value.is_bare
    and passage.key(clock.end) == "at"
    and not passage.is_any(at - 1, "at by before after until to past")
  if is_count { return clock }
  Found { value: Clock { ..clock.value, half: half.value, is_bare: false }, end: half.end }
}

// The "half past" or "quarter to" before an English hour.
fn read_offset(passage: Passage, at: Int) -> Found<Int>? {
  for (phrases, value) in [
    ("half past | half - past", 30),
    ("quarter past | a quarter past", 15),
    ("quarter to | a quarter to", -15),
  ] {
    if passage.after(at, phrases) is some(end) { return Found { value, end } }
  }

  minutes = try read_count(passage, at)
  Found { value: minutes.value, end: try passage.after(minutes.end, "past | minutes past") }
}

fn read_clock(passage: Passage, at: Int) -> Found<Clock>? {
  offset = read_offset(passage, at)
  hour_at = offset?.end else at
  clock = try (read_named(passage, hour_at) else read_numbered(passage, hour_at))
  minute = offset?.value else return clock

  // "A quarter to five people" is no time.
  if clock.value.is_bare and minute is not 15 | 30 { return none }
  Found {
    ..clock,
    value: Clock { ..clock.value, minute: clock.value.minute + minute, is_bare: false },
  }
}

// French writes periods as it writes times: "à 17 heures", but "dans les 24 heures". `first` and
// `last` are the same clock, unless they're the two ends of a range.
fn is_period(passage: Passage, at: Int, first: Found<Clock>, last: Found<Clock>) -> Bool {
  has_unit = any token in at..last.end { passage.is_any(token, "h heure heures") }
  if passage.language != :french or not has_unit or last.value.half is not none { return false }

  cues = "dans les | sous | pendant | durant | en | les | moins | moins de | plus de | delai de "
    + "| duree de | preavis de | periode de | maximum de | minimum de | bout de | dure | durera"
  if last.value.hour > 24 or passage.follows(at, cues) { return true }

  // The end of "de 2 à 3 heures" only comes here if the range as a whole wasn't one of times.
  if passage.key(at - 1) == "a"
      and passage.is_any(at - 3, "de '")
      and read_count(passage, at - 2) is not none {
    return true
  }

  rates =
    "par jour | par semaine | par mois | par annee | par an | sur 24 | de travail | de formation"
  if passage.after(last.end, rates) is not none { return true }
  followers =
    "ouvrables | consecutives | supplementaires | a l ' avance | d ' avance | avant | apres"
  if passage.after(last.end, followers) is not none and passage.key(at - 1) != "a" { return true }
  if first.end == last.end and passage.follows(at, "est de") { return true }
  if any token in at..last.end { passage.key(token) == "h" } { return false }

  // In full, "heures" needs a sign that it's a time.
  if first.end < last.end { return last.value.hour <= 12 }
  if 12 < last.value.hour < 24 and passage.is_any(at - 1, "apres est") { return false }
  not passage.follows(at, "a | avant | des | vers | partir de | compter de")
}

// In "9 to 11 a.m." both times are in the morning, but in "9 to 5 p.m." the first isn't after noon.
fn with_shared_half(first: Clock, last: Clock) -> Clock {
  if last.half is none or first.half is not none or not 1 <= first.hour <= 12 { return first }
  is_earlier = (first.hour % 12, first.minute) <= (last.hour % 12, last.minute)
  Clock {
    ..first,
    half: if is_earlier == (last.hour_of_day() < 12) { :morning } else { :afternoon },
  }
}

fn read_range_end(passage: Passage, at: Int, first: Found<Clock>) -> Found<Clock>? {
  is_between = passage.is_any(at - 1, "between entre")
  if not passage.is_any(first.end, if is_between { "and et" } else { "to until a - or ou" }) {
    return none
  }

  // In "salle 4 à 17 h", the 4 isn't a time.
  is_opened =
    is_between or not passage.is_word(at - 1) or passage.is_any(at - 1, "from at open de a")
  if first.value.is_bare and (first.value.hour > 24 or not is_opened) { return none }
  last = try read_clock(passage, first.end + 1)
  if last.value.is_bare { none } else { last }
}

// One time, or the two ends of a range.
pub fn read(passage: Passage, at: Int) -> Found<List<Value>>? {
  first = try read_clock(passage, at)
  if read_range_end(passage, at, first) is some(last) {
    if is_period(passage, at, first, last) { return none }
    start = with_shared_half(first.value, last.value)
    return Found { value: [start.value(), last.value.value()], end: last.end }
  }

  if first.value.is_bare or is_period(passage, at, first, first) { return none }
  Found { value: [first.value.value()], end: first.end }
}
