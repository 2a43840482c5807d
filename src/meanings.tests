// Writes sentences that set bounds, in the wordings whose meaning depends on the words around them.
// Each bound has to be read as it was meant. The wordings come from README.md.
import ./passage { Language }
import ./reading { terms_in }

type Topic = money | period | period_after | period_before | period_in_advance | date

// How a bound is put: "at least", "no less than", "not less than", or a "nor" or "or" that goes on
// from one of those.
type Style = plain | with_no | with_not | with_nor | with_or

data Limit { topic: Topic, is_ceiling: Bool, style: Style, wording: u8, ends_sentence: Bool }

// The figure as it's written and as it's read.
table figure(topic: Topic, language: Language) -> (Str, Str) {
  :money             | :english => ("$1,500", "1,500 dollars")
  :money             | :french  => ("1 500 $", "1,500 dollars")
  :period            | :english => ("30 days", "30 days")
  :period            | :french  => ("30 jours", "30 days")
  :period_after      | :english => ("2 hours following it", "2 hours")
  :period_after      | :french  => ("120 minutes après cela", "2 hours")
  :period_before     | :english => ("5 months prior to it", "5 months")
  :period_before     | :french  => ("5 mois avant cela", "5 months")
  :period_in_advance | :english => ("two weeks in advance", "14 days")
  :period_in_advance | :french  => ("deux semaines à l’avance", "14 days")
  :date              | :english => ("May 3", "3 May")
  :date              | :french  => ("le 3 mai", "3 May")
}

// To act by a deadline is to take at most a period after something, or to leave at least one
// before.
fn Limit.is_deadline(self) -> Bool {
  @topic != :money and @is_ceiling == (@topic is not :period_before | :period_in_advance)
}

fn Limit.plain_wordings(self, language: Language) -> Text {
  match (language, @topic == :date, @is_ceiling) {
    (:english, true, true) => "by"
    (:english, true, false) => "as of"
    (:english, false, true) => "at most"
    (:english, false, false) => "at least"
    (:french, true, true) => "au plus tard"
    (:french, true, false) => "au plus tôt"
    (:french, false, _) => {
      usual = if @is_ceiling { "au plus|au plus de" } else { "au moins|au moins de" }
      if @is_deadline() { "{usual}|au plus tard" } else { usual }
    }
  }
}

// What can follow "no", "not" or "pas".
fn Limit.denied_wordings(self, word: Str) -> Text? {
  if @topic == :date {
    return if word != "no" { none } else if @is_ceiling { "later than" } else { "earlier than" }
  }

  if word == "pas" {
    return if @is_ceiling { "plus de" } else { "moins de" }
  }

  usual = if @is_ceiling { "more than" } else { "less than" }
  if word == "no" and @is_deadline() { "{usual}|later than" } else { "{usual}" }
}

fn Limit.pick(self, wordings: Str) -> Text {
  choices = wordings.split('|').list()
  choices[Int(@wording) % choices.size]
}

test "every bound is read as it was meant" (limits: List<Limit>, language: Language) {
  (no, negative, nor, also) = if language == :english {
    ("no", "not", "nor", "and also")
  } else {
    ("pas", "pas", "ni", "et aussi")
  }

  var text = "Note", meant = List<Text>(), denial: Text? = none, may_take_or = false
  for limit in limits {
    word = if limit.style == :with_not { negative } else { no }
    goes_on = limit.style == :with_nor or (limit.style == :with_or and may_take_or)
    may_take_or = language == :english and limit.topic is :money | :period | :date
    if goes_on and denial is some(earlier) and limit.denied_wordings(earlier) is some(wordings) {
      text.add(" {if limit.style == :with_or { "or" } else { nor }} {limit.pick(wordings)}")
    } else if limit.style != :plain and limit.denied_wordings(word) is some(wordings) {
      text.add(" {also} {word} {limit.pick(wordings)}")
      denial = "{word}"
    } else {
      text.add(" {also} {limit.pick(limit.plain_wordings(language))}")
      may_take_or = false
    }

    (written, value) = figure(limit.topic, language)
    text.add(" {written}")
    bounds = if limit.topic == :date {
      ["no earlier than", "no later than"]
    } else {
      ["at least", "at most"]
    }

    direction = match limit.topic {
      :period_before => ", before"
      :period_after => ", after"
      else => ""
    }

    meant.push("{value}: {bounds[Int(limit.is_ceiling)]}{direction}")
    if limit.ends_sentence {
      text.add(". Note")
      denial = none
      may_take_or = false
    }
  }

  expect terms_in(language, text) == meant.join("; ")
}
