// Facts of every kind, and the ways that each language writes them. Two facts are `==` exactly when
// they mean the same, so they're a model of values that shares nothing with the readers.
import time
import ./passage { Language }
import ./reading
import ./spelling

// A size counts the kind's smallest steps, such as cents, minutes or days since 1970.
pub table Kind   | least: Int | most: Int {
  count          | 2          | 999_999_999_999
  dollars        | 0          | 99_999_999_999_999
  us_dollars     | 0          | 99_999_999_999_999
  euros          | 0          | 99_999_999_999_999
  pounds         | 0          | 99_999_999_999_999
  percent        | 0          | 99_999
  points         | 0          | 99_999
  days           | 2          | 999
  business_days  | 2          | 999
  clear_days     | 2          | 999
  months         | 2          | 999
  date           | 0          | 36_524
  time           | 0          | 1439
  weekday        | 0          | 6
  phone          | 0          | 9999
  ambiguous_date | 0          | 131  // Each pair of different numbers from 1 to 12.
}

pub data Fact { kind: Kind, size: Int }

// Generated numbers lean toward small ones, so two facts are often the same, or nearly.
pub data Seed { kind: Kind, size: u64 }

fn wrapped(kind: Kind, size: Int) -> Fact {
  Fact { kind, size: kind.least + (size - kind.least).floor_mod(kind.most - kind.least + 1) }
}

pub fn Seed.fact(self) -> Fact { wrapped(@kind, Int(@size % 1_000_000_000_000_000)) }

// The slips that are the hardest to see.
pub type Slip = one_more | one_less | extra_zero | thousandfold | other_kind(Kind)

pub fn Fact.after(self, slip: Slip) -> Fact {
  match slip {
    :one_more => wrapped(@kind, @size + 1)
    :one_less => wrapped(@kind, @size - 1)
    :extra_zero => wrapped(@kind, @size * 10)
    :thousandfold => wrapped(@kind, @size * 1000)
    :other_kind(kind) => wrapped(kind, @size)
  }
}

pub type Form = Int where 0 <= it <= 2

fn grouped(number: Int, mark: Str) -> Text {
  if number < 1000 { return "{number}" }
  "{grouped(number / 1000, mark)}{mark}{(number % 1000).zero_pad(3)}"
}

// The number whose last `places` digits are decimals.
fn decimal(language: Language, digits: Int, places: Int) -> Text {
  (units, decimals) = (digits / 10.pow(places), (digits % 10.pow(places)).zero_pad(places))
  match language {
    :english => "{grouped(units, ",")}.{decimals}"
    :french => "{grouped(units, "\u{a0}")},{decimals}"
  }
}

fn nth(words: Str, index: Int) -> Text { words.words().get(index) else panic("no such word") }

fn date_of(size: Int) -> time.Date { time.Date.from_day_number(size) }

fn ambiguous_forms(size: Int) -> [Text; 3] {
  (first, second) = (size % 12 + 1, (size % 12 + size / 12 + 1) % 12 + 1)
  padded = ["{first.zero_pad(2)}", "{second.zero_pad(2)}", "2027"]
  [padded.join("/"), "{first}-{second}-2027", padded.join(".")]
}

fn english_forms(fact: Fact) -> [Text; 3] {
  n = fact.size
  (hundredths, millions) = (decimal(:english, n, 2), decimal(:english, n, 8))
  spelled = if n <= Kind.count.most { spelling.english(n) } else { "{n}" }
  match fact.kind {
    :count => [grouped(n, ","), "{decimal(:english, n, 6)} million", spelled]
    :dollars => ["${hundredths}", "${millions} million", "{grouped(n, ",")} cents"]
    :us_dollars => ["US${hundredths}", "${millions}M (USD)", "{hundredths} US dollars"]
    :euros => ["€{hundredths}", "EUR {millions} million", "{hundredths} euros"]
    :pounds => ["£{hundredths}", "£{decimal(:english, n, 5)}K", "{hundredths} pounds sterling"]
    :percent => ["{hundredths}%", "{hundredths}0 per cent", "{hundredths} percent"]
    :points => [
      "{hundredths} percentage points",
      "{grouped(n, ",")} basis points",
      "{spelled} basis points",
    ]
    :days => [
      "{n} days",
      "{spelled} calendar days",
      if n % 7 == 0 { "{n / 7}-week" } else { "{n}-day" },
    ]
    :business_days => [
      "{n} business days",
      "{spelled} working days",
      "{spelled} ({n}) business days",
    ]
    :clear_days => ["{n} clear days", "{spelled} clear days", "{spelled} ({n}) clear days"]
    :months => [
      "{n} months",
      "{spelled} months",
      if n % 12 == 0 { "{n / 12}-year" } else { "{n}-month" },
    ]
    :date => {
      date = date_of(n)
      month = time.month_names[date.month - 1]
      ["{month} {date.day}, {date.year}", "{date.day} {month[..3]} {date.year}", "{date}"]
    }
    :time => {
      (hour, minute) = (n / 60, (n % 60).zero_pad(2))
      (twelve, half) = ((hour + 11) % 12 + 1, if hour < 12 { "a" } else { "p" })
      ["{hour}:{minute}", "{twelve}:{minute} {half}.m.", "{twelve}.{minute} {half.upper_ascii()}M"]
    }
    :weekday => {
      day = nth("Monday Tuesday Wednesday Thursday Friday Saturday Sunday", n)
      [day, "{day}s", day.upper_ascii()]
    }
    :phone => ["1-800-555-{n.zero_pad(4)}", "(800) 555-{n.zero_pad(4)}", "800.555.{n.zero_pad(4)}"]
    :ambiguous_date => ambiguous_forms(n)
  }
}

fn french_forms(fact: Fact) -> [Text; 3] {
  n = fact.size
  (hundredths, millions) = (decimal(:french, n, 2), decimal(:french, n, 8))
  spelled = if n <= Kind.count.most { spelling.french(n) } else { "{n}" }
  match fact.kind {
    :count => [grouped(n, " "), "{decimal(:french, n, 9)} milliard", spelled]
    :dollars => ["{hundredths}\u{a0}$", "{millions} M$", "{millions} millions de dollars"]
    :us_dollars => ["{hundredths} $ US", "{millions} M$ US", "{hundredths} dollars américains"]
    :euros => ["{hundredths} €", "{millions} millions d’euros", "{hundredths} euros"]
    :pounds => ["{hundredths} £", "{hundredths} GBP", "{hundredths} livres sterling"]
    :percent => ["{hundredths} %", "{hundredths}0 p. 100", "{hundredths} pour cent"]
    :points => [
      "{hundredths} points de pourcentage",
      "{grouped(n, " ")} points de base",
      "{spelled} points de base",
    ]
    :days => [
      "{n} jours",
      "{spelled} jours civils",
      if n % 7 == 0 { "{n / 7} semaines" } else { "{spelled} jours" },
    ]
    :business_days => [
      "{n} jours ouvrables",
      "{spelled} jours ouvrés",
      "{spelled} ({n}) jours ouvrables",
    ]
    :clear_days => ["{n} jours francs", "{spelled} jours francs", "{spelled} ({n}) jours francs"]
    :months => [
      "{n} mois",
      "{spelled} mois",
      if n % 12 == 0 { "{n / 12} ans" } else { "{spelled} ({n}) mois" },
    ]
    :date => {
      date = date_of(n)
      months =
        "janvier février mars avril mai juin juillet août septembre octobre novembre décembre"
      rest = "{nth(months, date.month - 1)} {date.year}"
      (digits, word) = if date.day == 1 {
        ("1er", "premier")
      } else {
        ("{date.day}", spelling.french(date.day))
      }

      ["{digits} {rest}", "{word} {rest}", "{date}"]
    }
    :time => {
      (hour, minute) = (n / 60, (n % 60).zero_pad(2))
      ["{hour} h {minute}", "{hour}h{minute}", "{hour.zero_pad(2)}:{minute}"]
    }
    :weekday => {
      day = nth("lundi mardi mercredi jeudi vendredi samedi dimanche", n)
      [day, "{day}s", day.upper_ascii()]
    }
    :phone => ["1 800 555-{n.zero_pad(4)}", "800 555-{n.zero_pad(4)}", "1-800-555-{n.zero_pad(4)}"]
    :ambiguous_date => ambiguous_forms(n)
  }
}

pub fn Fact.written(self, language: Language, form: Form) -> Text {
  forms = if language == :english { english_forms(self) } else { french_forms(self) }
  forms[form]
}

fn agree(english: Fact, english_form: Form, french: Fact, french_form: Form) -> Bool {
  reading.agree(
    "Note: {english.written(:english, english_form)}",
    "Avis : {french.written(:french, french_form)}",
  )
}

test "any fact agrees with itself, in every pair of forms" (size: u64) {
  for kind in Kind.all {
    fact = Seed { kind, size }.fact()
    for english in 0..3 {
      for french in 0..3 {
        expect agree(fact, english, fact, french) == (kind != :ambiguous_date)
      }
    }
  }
}

test "no fact agrees with a near miss" (seed: Seed, english: Form, french: Form) {
  fact = seed.fact()
  slips = [Slip.one_more, :one_less, :extra_zero, :thousandfold]
    + Kind.all.map(kind => Slip.other_kind(kind))
  for slip in slips {
    other = fact.after(slip)
    is_same = other == fact and fact.kind != :ambiguous_date
    expect agree(fact, english, other, french) == is_same
    expect agree(other, english, fact, french) == is_same
  }
}

test "a cent is seen in the largest amount" {
  fact = Fact { kind: :dollars, size: Kind.dollars.most }
  expect not agree(fact, each(0..3), fact.after(:one_less), each(0..3))
}
