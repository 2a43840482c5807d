// Decides whether a period that's written with an article, such as "a week", is a certain figure.
// By its own words, it may be none.
import ./amounts
import ./measures
import ./passage { Passage }
import ./sentences { Sentences }
import ./subjects { Subject }
import ./terms { Terms }

// The "a year" of "several times a year" or "a few days a year" is a rate with no number.
fn is_frequency(passage: Passage, at: Int) -> Bool {
  passage.is_any(at - 2, "several many few multiple numerous couple more fewer of")
    and (passage.key(at - 1) == "times"
      or measures.read_suffix(passage, at - 1, has_scale: false)?.end == at)
}

fn ends_sentence(passage: Passage, end: Int, sentence_end: Int) -> Bool {
  for at in end..sentence_end {
    if passage.is_word(at) or passage.digits(at) is not none { return false }

    // It mustn't matter how the next sentence starts.
    if passage.is_any(at, ". ! ?") and passage.key(at - 1) != "min" { break }
  }

  true
}

pub fn is_certain_period(
  passage: Passage,
  subject: Subject,
  terms: Terms,
  sentences: Sentences,
) -> Bool {
  if subject.role != :period or not amounts.is_article(passage, subject.start) { return false }
  if is_frequency(passage, subject.start) or passage.is_any(subject.end, "ferie feriee") {
    return false
  }

  terms.bound is not none
    or terms.direction is not none
    or ends_sentence(passage, subject.end, sentences.end(subject.sentence))
}
