// Writes whole notices from lists of facts, and checks the verdict against a model that only sees
// the facts.
import ./reading
import ./spelling

type Form = Int where 0 <= it <= 2

// There are few of each, so that the two editions often have the same fact.
type Few = Int where 1 <= it <= 3

type Fact =
  | count(Few)
  | dollars(Few)
  | percent(Few)
  | weeks(Few)
  | date(Few)
  | time(Few)
  | ambiguous_date

fn in_english(fact: Fact, form: Form) -> Text {
  forms: [Text; 3] = match fact {
    :count(n) => ["{n}.5 million", "{n},500,000", spelling.english(n * 1_000_000 + 500_000)]
    :dollars(n) => ["${n} billion", "${n},000,000,000.00", "{spelling.english(n)} billion dollars"]
    :percent(n) => ["{n}.5%", "{n}.50 per cent", "{spelling.english(n)} and a half percent"]
    :weeks(n) => ["{n + 1} weeks", "{7 * (n + 1)} days", "{spelling.english(n + 1)} weeks"]
    :date(n) => ["April {n}, 2027", "{n} Apr. 2027", "2027-04-0{n}"]
    :time(n) => ["{n}:30 p.m.", "{n + 12}:30", "{n}.30 PM"]
    :ambiguous_date => ["03/04/2027", "3-4-2027", "03.04.2027"]
  }

  forms[form]
}

fn in_french(fact: Fact, form: Form) -> Text {
  forms: [Text; 3] = match fact {
    :count(n) => [
      "{n},5 millions",
      "{n}\u{a0}500\u{a0}000",
      spelling.french(n * 1_000_000 + 500_000),
    ]
    :dollars(n) => ["{n} G$", "{n} 000 000 000 $", "{spelling.french(n)} milliards de dollars"]
    :percent(n) => ["{n},5 %", "{n},50 p. 100", "{spelling.french(n)} virgule cinq pour cent"]
    :weeks(n) => ["{n + 1} semaines", "{7 * (n + 1)} jours", "{spelling.french(7 * (n + 1))} jours"]
    :date(n) => ["le {n} avril 2027", "{n} avr. 2027", "2027-04-0{n}"]
    :time(n) => ["{n + 12} h 30", "{n + 12}h30", "à {n + 12} heures 30"]
    :ambiguous_date => ["03/04/2027", "3-4-2027", "03.04.2027"]
  }

  forms[form]
}

type Join = sentence | comma | conjunction | paragraph

data Wording { form: Form, join: Join }

fn section(facts: [(Fact, Wording)], write: fn(Fact, Form) -> Text, conjunction: Str) -> Text {
  var text = "Note: "
  for (fact, wording) in facts {
    text.add(write(fact, wording.form))
    text.add(match wording.join {
      :sentence => ". Note: "
      :comma => ", "
      // With no comma, "five hundred thousand and two weeks" is how English spells 500,002 weeks.
      :conjunction if fact is :count(_) and wording.form == 2 => ", {conjunction} "
      :conjunction => " {conjunction} "
      :paragraph => ".\n\n"
    })
  }

  text
}

fn fault_count(english: [(Fact, Wording)], french: [(Fact, Wording)]) -> Int {
  comparisons = reading.compare(
    "1. {section(english, in_english, "and")}",
    "1. {section(french, in_french, "et")}",
  )

  comparisons.sum(comparison => comparison.fault_count())
}

fn model_agrees(english: [Fact], french: [Fact]) -> Bool {
  (english + french).all(fact => {
    fact != :ambiguous_date and english.count(f => f == fact) == french.count(f => f == fact)
  })
}

test "the verdict is the model's" (english: List<(Fact, Wording)>, french: List<(Fact, Wording)>) {
  expected = model_agrees(english.map(pair => pair.0), french.map(pair => pair.0))
  expect (fault_count(english, french) == 0) == expected
}

data Line { fact: Fact, english: Wording, french: Wording, french_rank: u8 }

fn editions(lines: [Line]) -> (List<(Fact, Wording)>, List<(Fact, Wording)>) {
  reordered = lines.sorted_by(line => line.french_rank)
  (lines.map(line => (line.fact, line.english)), reordered.map(line => (line.fact, line.french)))
}

test "in any order and wording, only the ambiguous dates are flagged" (lines: List<Line>) {
  (english, french) = editions(lines)
  expect fault_count(english, french) == lines.count(line => line.fact == :ambiguous_date)
}

test "a correction that reaches one edition is caught" (
  lines: List<Line>,
  changed: Line,
  correction: Fact,
) {
  sound = lines.filter(line => line.fact != :ambiguous_date)
  (english, _) = editions(sound + [changed])
  (_, french) = editions(sound + [Line { ..changed, fact: correction }])
  is_same = correction == changed.fact and correction != :ambiguous_date
  expect (fault_count(english, french) == 0) == is_same
}
