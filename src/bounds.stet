// Reads bounds, such as "at least" and "ou moins".
import ./dates
import ./measures
import ./mentions { Mention }
import ./negations
import ./passage { Passage }
import ./sentences { Sentences }
import ./subjects { Role, Subject }
import ./terms { Term }
import ./wordings { Meaning, Phrase, Wordings }

const french_articles = "le la les l un une des"

fn may_come_between(passage: Passage, at: Int) -> Bool {
  match passage.language {
    :english => passage.is_any(at, "the a an on")
    :french => passage.is_any(at, french_articles) or passage.is_any(at, "' a au aux")
  }
}

// The wording that leads up to the token at `figure`, in the room that begins at `start`.
fn read_before(passage: Passage, known: Wordings, start: Int, figure: Int, first: Str?) -> Phrase? {
  var end = figure
  while end > start {
    if known.at_end(passage, start, end, first) is some(phrase) { return phrase }
    if not may_come_between(passage, end - 1) { break }
    end -= 1
  }

  none
}

// Whether the words before this token would bound a figure of some kind that started there.
pub fn awaits_figure(passage: Passage, at: Int) -> Bool {
  figure = if dates.weekday(passage, at - 1) is none { at } else { at - 1 }
  (read_before(passage, wordings.before_period, 0, figure, none)
      else read_before(passage, wordings.before_moment, 0, figure, none)
      // "Nor later than"
      else read_before(passage, wordings.before_moment, 0, figure, "no"))
    is not none
}

fn read_leading(passage: Passage, subject: Subject, first: Str? = none) -> Phrase? {
  known = match subject.role {
    :amount => wordings.before_amount
    :period => wordings.before_period
    :year | :date | :time => wordings.before_moment
    :termless => return none
  }

  read_before(passage, known, subject.room_start, subject.start, first)
}

// A bound that starts with "no", "not" or "pas", and where its figure ends.
data Denial { word: Text, end: Int }

// The "nor more than" of "not less than $5 nor more than $10", where "nor" stands for "not".
fn read_continued(passage: Passage, subject: Subject, earlier: Denial) -> Phrase? {
  phrase = try read_leading(passage, subject, earlier.word)
  is_right_after = phrase.start == passage.skip(earlier.end, ")")
  links = passage.pick(if is_right_after { "nor or" } else { "nor" }, "ni")
  if passage.is_any(phrase.start, links) { phrase } else { none }
}

// Whether a bound's wording comes before the subject, even one that "nor" starts.
pub fn follows_wording(passage: Passage, subject: Subject) -> Bool {
  (read_leading(passage, subject) else read_leading(passage, subject, "no")) is not none
}

// The wording before each subject.
fn find_leading(passage: Passage, found: [Subject]) -> List<Phrase?> {
  var phrases = List<Phrase?>(), denials = List<Denial>()  // The sentence's latest of each word.
  for index, subject in found {
    if found.get(index - 1)?.sentence != subject.sentence { denials.clear() }
    continued =
      denials.filter_map(denial => (try read_continued(passage, subject, denial), denial.word))
    phrase = continued.last()?.0 else read_leading(passage, subject)
    phrases.push(phrase)

    word: Text = continued.last()?.1 else "{passage.key((phrase else continue).start)}"
    if word is "no" | "not" | "pas" and not subject.opens_range {
      denials.retain(denial => denial.word != word)
      denials.push(Denial { word, end: subject.end })
    }
  }

  phrases
}

// It isn't one that leads on to something else, as in "or more than" and "ou après la vente".
fn read_trailing(passage: Passage, subject: Subject) -> Phrase? {
  match subject.role {
    :amount | :period => {
      phrase = try wordings.after_amount.at_start(passage, subject.end, subject.room_end)
      if passage.key(phrase.end) == "than" { none } else { phrase }
    }
    :year | :date | :time => {
      phrase = try wordings.after_moment.at_start(
        passage,
        passage.skip(subject.end, ") ."),
        subject.room_end,
      )
      has_object = phrase.end < subject.room_end and passage.is_any(phrase.end, french_articles)
      if has_object { none } else { phrase }
    }
    :termless => none
  }
}

// Whether a period is counted back from something, as in "30 days before" and "5 jours à l'avance".
fn counts_back(passage: Passage, period: Subject) -> Bool {
  at = measures.skip_adjectives(passage, period.end)
  at < period.room_end
    and (wordings.directions.at_start(passage, at, period.room_end)?.meaning.term == :before
      or passage.after(at, passage.pick("in advance", "a l ' avance")) is not none)
}

fn meant(passage: Passage, subject: Subject, worded: Meaning) -> Term {
  if worded.counted_back is some(term) and counts_back(passage, subject) { return term }
  match (subject.role, worded.term) {
    // A time is an instant, so it makes no difference whether it's included.
    (:time, :before) => :no_later_than
    (:time, :after) => :no_earlier_than
    else => worded.term
  }
}

fn longer(first: Phrase?, second: Phrase?) -> Phrase? {
  (some(one), some(other)) = (first, second) else return first else second
  if other.letters > one.letters { other } else { one }
}

// The wording of each subject's bound, whether or not it's negated.
fn find_phrases(passage: Passage, found: [Subject]) -> List<Phrase?> {
  var leading = find_leading(passage, found), phrases = List<Phrase?>()
  for index, subject in found {
    var trailing = read_trailing(passage, subject)

    // A word serves one figure: the second in "5 $ ou plus de 10 $", but the first in "5 % ou plus
    // d'une catégorie".
    if trailing is some(own)
        and index + 1 < found.size
        and leading[index + 1] is some(next)
        and next.start < own.end {
      if found[index + 1].is_certain { trailing = none } else { leading[index + 1] = none }
    }

    is_in_range = subject.opens_range or subject.closes_range
    phrases.push(if is_in_range { none } else { longer(leading[index], trailing) })
  }

  phrases
}

// Each subject's bound.
pub fn read_all(
  passage: Passage,
  about: [Subject],
  found: [Mention],
  sentences: Sentences,
) -> List<Term?> {
  phrases = find_phrases(passage, about)
  is_negated = negations.reach(passage, found, sentences, phrases.filter_map(phrase => phrase))
  List.filled_by(about.size, index => {
    phrase = try phrases[index]
    if is_negated[phrase.start] { none } else { meant(passage, about[index], phrase.meaning) }
  })
}
