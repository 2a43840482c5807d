// Reads bounds, such as "at least" and "ou moins".
import ./mentions { Mention }
import ./negations
import ./passage { Passage }
import ./subjects { Role, Subject }
import ./terms { Term }
import ./wordings { Phrase, Wordings }

const french_articles = "le la les l un une des"

fn may_come_between(passage: Passage, at: Int) -> Bool {
  match passage.language {
    :english => passage.is_any(at, "the a an on")
    :french => passage.is_any(at, french_articles) or passage.is_any(at, "' a au aux")
  }
}

fn read_before(passage: Passage, subject: Subject, known: Wordings) -> Phrase? {
  var end = subject.start
  while end > subject.room_start {
    if known.at_end(passage, subject.room_start, end) is some(phrase) { return phrase }
    if not may_come_between(passage, end - 1) { break }
    end -= 1
  }

  none
}

fn read_leading(passage: Passage, subject: Subject) -> Phrase? {
  match subject.role {
    :amount => read_before(passage, subject, wordings.before_amount)
    :period => read_before(passage, subject, wordings.before_period)
    :year | :date | :time => read_before(passage, subject, wordings.before_moment)
    :termless => none
  }
}

// It isn't one that leads on to something else, as in "or more than" and "ou après la vente".
fn read_trailing(passage: Passage, subject: Subject) -> Phrase? {
  match subject.role {
    :amount | :period => {
      phrase = try wordings.after_amount.at_start(passage, subject.end, subject.room_end)
      if passage.key(phrase.end) == "than" { none } else { phrase }
    }
    :year | :date | :time => {
      phrase = try wordings.after_moment.at_start(
        passage,
        passage.skip(subject.end, ") ."),
        subject.room_end,
      )
      has_object = phrase.end < subject.room_end and passage.is_any(phrase.end, french_articles)
      if has_object { none } else { phrase }
    }
    :termless => none
  }
}

// A time is an instant, so it makes no difference whether it's included.
table meant(role: Role, worded: Term) -> Term {
  :time | :before => :no_later_than
  :time | :after  => :no_earlier_than
  _     | _       => worded
}

fn longer(first: Phrase?, second: Phrase?) -> Phrase? {
  (some(one), some(other)) = (first, second) else return first else second
  if other.letters > one.letters { other } else { one }
}

// The wording of each subject's bound, whether or not it's negated.
fn find_phrases(passage: Passage, found: [Subject]) -> List<Phrase?> {
  var leading = found.map(subject => read_leading(passage, subject)), phrases = List<Phrase?>()
  for index, subject in found {
    var trailing = read_trailing(passage, subject)

    // A word serves one figure: the second in "5 $ ou plus de 10 $", but the first in "5 % ou plus
    // d'une catégorie".
    if trailing is some(own)
        and index + 1 < found.size
        and leading[index + 1] is some(next)
        and next.start < own.end {
      if found[index + 1].is_certain { trailing = none } else { leading[index + 1] = none }
    }

    is_in_range = subject.opens_range or subject.closes_range
    phrases.push(if is_in_range { none } else { longer(leading[index], trailing) })
  }

  phrases
}

// Each subject's bound. `starts` has the first token of each sentence after the first.
pub fn read_all(
  passage: Passage,
  about: [Subject],
  found: [Mention],
  starts: [Int],
) -> List<Term?> {
  phrases = find_phrases(passage, about)
  is_negated = negations.reach(passage, found, starts, phrases.filter_map(phrase => phrase))
  List.filled_by(about.size, index => {
    phrase = try phrases[index]
    if is_negated[phrase.start] { none } else { meant(about[index].role, phrase.term) }
  })
}
