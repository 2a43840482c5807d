// What a figure means, whatever its language and form. Two figures agree when their values are
// `==`.
import ./calendar { Date }
import ./rational { Rational }
import ./zones { Zone }

// Figures of one kind are the likeliest to be two versions of one fact.
pub type Kind = number | money | percentage | period | date | weekday | time | zone | phone

// No unit converts exactly to another: a month isn't 30 days, and a day isn't always 24 hours.
pub table Unit   | kind: Kind  | singular: Str      | plural: Str {
  plain          | :number     | ""                 | ""
  scale          | :number     | "as a scale"       | "as a scale"
  dollars        | :money      | "dollar"           | "dollars"
  us_dollars     | :money      | "US dollar"        | "US dollars"
  euros          | :money      | "euro"             | "euros"
  pounds         | :money      | "pound"            | "pounds"
  percent        | :percentage | "percent"          | "percent"
  points         | :percentage | "percentage point" | "percentage points"
  minutes        | :period     | "minute"           | "minutes"
  days           | :period     | "day"              | "days"
  business_hours | :period     | "business hour"    | "business hours"
  business_days  | :period     | "business day"     | "business days"
  clear_days     | :period     | "clear day"        | "clear days"
  months         | :period     | "month"            | "months"
}

pub type Weekday = monday | tuesday | wednesday | thursday | friday | saturday | sunday

pub type Value =
  | amount(Rational, Unit)
  | date(Date)
  | ambiguous_date(List<Date>)  // It holds every reading.
  | impossible_date
  | weekday(Weekday)
  | time(Size)  // In seconds after midnight.
  | impossible_time
  | zone(Zone)
  | phone(Text)

pub fn of_number(number: Size) -> Value { :amount(rational.whole(number), :plain) }

pub fn of_date(date: Date) -> Value {
  if date.exists() { :date(date) } else { :impossible_date }
}

// An editor has to look at such a value, whatever the other edition says.
pub fn Value.is_doubtful(self) -> Bool {
  self is :ambiguous_date(_) | :impossible_date | :impossible_time
}

pub fn Value.kind(self) -> Kind {
  match self {
    :amount(_, unit) => unit.kind
    :date(_) | :ambiguous_date(_) | :impossible_date => :date
    :weekday(_) => :weekday
    :time(_) | :impossible_time => :time
    :zone(_) => :zone
    :phone(_) => :phone
  }
}

// Gives a period in a larger unit, if it's a whole number of those.
fn in_larger_unit(size: Rational, unit: Unit) -> Text? {
  (ratio, singular, plural) = match unit {
    :minutes => (60, "hour", "hours")
    :months => (12, "year", "years")
    else => return none
  }

  count = try size.times(rational.fraction(1, ratio)).whole_in(1, Size.max_items())
  count.with_noun(singular, plural)
}

fn describe_amount(size: Rational, unit: Unit) -> Text {
  if unit == :plain { return size.text() }
  noun = if size == rational.whole(1) { unit.singular } else { unit.plural }
  in_larger_unit(size, unit) else "{size.text()} {noun}"
}

fn describe_time(seconds: Size) -> Text {
  minutes = "{(seconds / 3600).zero_pad(2)}:{(seconds / 60 % 60).zero_pad(2)}"
  if seconds % 60 == 0 { minutes } else { "{minutes}:{(seconds % 60).zero_pad(2)}" }
}

// The value in one form, to show an editor how a figure was read.
pub fn Value.describe(self) -> Text {
  match self {
    :amount(size, unit) => describe_amount(size, unit)
    :date(date) => date.describe()
    :ambiguous_date(readings) => readings.map(date => date.describe()).join(" or ")
    :impossible_date => "no such date"
    :weekday(weekday) => "{weekday.name[..1].upper_ascii()}{weekday.name[1..]}"
    :time(seconds) => describe_time(seconds)
    :impossible_time => "no such time"
    :zone(zone) => zone.describe()
    :phone(number) => number
  }
}
