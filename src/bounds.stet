// Reads bounds, such as "at least" and "ou moins".
import ./dates
import ./measures
import ./mentions { Mention }
import ./negations
import ./passage { Passage }
import ./sentences { Sentences }
import ./subjects { Role, Subject }
import ./terms { Term }
import ./wordings { Denial, Leading, Meaning, Phrase, Wordings }

const french_articles = "le la les l un une des"

fn may_come_between(passage: Passage, at: Int) -> Bool {
  match passage.language {
    :english => passage.is_any(at, "the a an on")
    :french => passage.is_any(at, french_articles) or passage.is_any(at, "' a au aux")
  }
}

// The wording that leads up to the token at `figure`, in the room that begins at `start`.
fn read_before(passage: Passage, known: Wordings, start: Int, figure: Int) -> Phrase? {
  var end = figure
  while end > start {
    if known.at_end(passage, start, end) is some(phrase) { return phrase }
    if not may_come_between(passage, end - 1) { break }
    end -= 1
  }

  none
}

// The same, for a wording that starts with `denial` but has any other word in its place.
fn read_as_denied(
  passage: Passage,
  known: Leading,
  denial: Denial,
  start: Int,
  figure: Int,
) -> Phrase? {
  rest = try read_before(passage, known.after(denial), start + 1, figure)
  Phrase { ..rest, denial, start: rest.start - 1, letters: rest.letters + denial.word.size }
}

// Whether a wording leads up to the figure, even one like "nor later than" that needs an earlier
// one.
fn has_wording(passage: Passage, known: Leading, start: Int, figure: Int) -> Bool {
  read_before(passage, known.whole, start, figure) is not none
    or Denial.all.any(denial => read_as_denied(passage, known, denial, start, figure) is not none)
}

// Whether the words before this token would bound a figure of some kind that started there.
pub fn awaits_figure(passage: Passage, at: Int) -> Bool {
  figure = if dates.weekday(passage, at - 1) is none { at } else { at - 1 }
  has_wording(passage, wordings.before_period, 0, figure)
    or has_wording(passage, wordings.before_moment, 0, figure)
}

pub fn is_bounded_period(passage: Passage, subject: Subject) -> Bool {
  subject.role == :period
    and has_wording(passage, wordings.before_period, subject.room_start, subject.start)
}

// A bound that starts with a denial, and where its figure ends.
data Denied { denial: Denial, end: Int }

// The "nor more than" of "not less than $5 nor more than $10", where "nor" stands for "not".
fn read_continued(passage: Passage, known: Leading, subject: Subject, earlier: Denied) -> Phrase? {
  phrase = try read_as_denied(passage, known, earlier.denial, subject.room_start, subject.start)
  is_right_after = phrase.start == passage.skip(earlier.end, ")")
  links = passage.pick(if is_right_after { "nor or" } else { "nor" }, "ni")
  if passage.is_any(phrase.start, links) { phrase } else { none }
}

// A wording that goes on from one of `earlier`, the latest first, or else a whole one.
fn read_leading(passage: Passage, subject: Subject, earlier: [Denied]) -> Phrase? {
  known = match subject.role {
    :amount => wordings.before_amount
    :period => wordings.before_period
    :year | :date | :time => wordings.before_moment
    :termless => return none
  }

  for denied in reverse earlier {
    if read_continued(passage, known, subject, denied) is some(phrase) { return phrase }
  }

  read_before(passage, known.whole, subject.room_start, subject.start)
}

// The wording before each subject.
fn find_leading(passage: Passage, found: [Subject]) -> List<Phrase?> {
  var phrases = List<Phrase?>(), earlier = List<Denied>()  // The sentence's latest of each denial.
  for index, subject in found {
    if found.get(index - 1)?.sentence != subject.sentence { earlier.clear() }
    phrase = read_leading(passage, subject, earlier)
    phrases.push(phrase)
    if phrase?.denial is some(denial) and not subject.opens_range {
      earlier.retain(denied => denied.denial != denial)
      earlier.push(Denied { denial, end: subject.end })
    }
  }

  phrases
}

// It isn't one that leads on to something else, as in "or more than" and "ou après la vente".
fn read_trailing(passage: Passage, subject: Subject) -> Phrase? {
  match subject.role {
    :amount | :period => {
      phrase = try wordings.after_amount.at_start(passage, subject.end, subject.room_end)
      if passage.key(phrase.end) == "than" { none } else { phrase }
    }
    :year | :date | :time => {
      phrase = try wordings.after_moment.at_start(
        passage,
        passage.skip(subject.end, ") ."),
        subject.room_end,
      )
      has_object = phrase.end < subject.room_end and passage.is_any(phrase.end, french_articles)
      if has_object { none } else { phrase }
    }
    :termless => none
  }
}

// Whether a period is counted back from something, as in "30 days before" and "5 jours à l'avance".
fn counts_back(passage: Passage, period: Subject) -> Bool {
  at = measures.skip_adjectives(passage, period.end)
  at < period.room_end
    and (wordings.directions.at_start(passage, at, period.room_end)?.meaning.term == :before
      or passage.after(at, passage.pick("in advance", "a l ' avance")) is not none)
}

fn meant(passage: Passage, subject: Subject, worded: Meaning) -> Term {
  if worded.counted_back is some(term) and counts_back(passage, subject) { return term }
  match (subject.role, worded.term) {
    // A time is an instant, so it makes no difference whether it's included.
    (:time, :before) => :no_later_than
    (:time, :after) => :no_earlier_than
    else => worded.term
  }
}

fn longer(first: Phrase?, second: Phrase?) -> Phrase? {
  (some(one), some(other)) = (first, second) else return first else second
  if other.letters > one.letters { other } else { one }
}

// The wording of each subject's bound, whether or not it's negated.
fn find_phrases(passage: Passage, found: [Subject]) -> List<Phrase?> {
  var leading = find_leading(passage, found), phrases = List<Phrase?>()
  for index, subject in found {
    var trailing = read_trailing(passage, subject)

    // A word serves one figure: the second in "5 $ ou plus de 10 $", but the first in "5 % ou plus
    // d'une catégorie".
    if trailing is some(own)
        and index + 1 < found.size
        and leading[index + 1] is some(next)
        and next.start < own.end {
      if found[index + 1].is_certain { trailing = none } else { leading[index + 1] = none }
    }

    is_in_range = subject.opens_range or subject.closes_range
    phrases.push(if is_in_range { none } else { longer(leading[index], trailing) })
  }

  phrases
}

// Each subject's bound.
pub fn read_all(
  passage: Passage,
  about: [Subject],
  found: [Mention],
  sentences: Sentences,
) -> List<Term?> {
  phrases = find_phrases(passage, about)
  is_negated = negations.reach(passage, found, sentences, phrases.filter_map(phrase => phrase))
  List.filled_by(about.size, index => {
    phrase = try phrases[index]
    if is_negated[phrase.start] { none } else { meant(passage, about[index], phrase.meaning) }
  })
}
