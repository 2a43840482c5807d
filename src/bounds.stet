// Reads bounds, such as "at least" and "ou moins".
import ./passage { Passage }
import ./subjects { Subject }
import ./terms { Term }
import ./wordings { Phrase, Wordings }

fn read_before(passage: Passage, subject: Subject, known: Wordings) -> Phrase? {
  fillers = passage.pick("the a an on", "le la les l ' un une des a au aux")
  var end = subject.start
  while end > subject.room_start {
    if known.at_end(passage, subject.room_start, end) is some(phrase) { return phrase }
    if not passage.is_any(end - 1, fillers) { break }
    end -= 1
  }

  none
}

fn read_leading(passage: Passage, subject: Subject) -> Phrase? {
  match subject.kind {
    :number | :money | :percentage => read_before(passage, subject, wordings.before_amount)
    :period => read_before(passage, subject, wordings.before_period)
    :date | :time | :weekday | :zone | :phone => none
  }
}

fn read_trailing(passage: Passage, subject: Subject) -> Phrase? {
  match subject.kind {
    :number | :money | :percentage | :period => {
      phrase = try wordings.after_amount.at_start(passage, subject.end, subject.room_end)
      if passage.key(phrase.end) == "than" { none } else { phrase }
    }
    :date | :time | :weekday | :zone | :phone => none
  }
}

fn longer(first: Phrase?, second: Phrase?) -> Phrase? {
  (some(one), some(other)) = (first, second) else return first else second
  if other.letters > one.letters { other } else { one }
}

// Each subject's bound. `is_negated` says of each token whether a negation reaches it.
pub fn read_all(passage: Passage, found: [Subject], is_negated: [Bool]) -> List<Term?> {
  var leading = found.map(subject => read_leading(passage, subject)), bounds = List<Term?>()
  for index, subject in found {
    var trailing = read_trailing(passage, subject)

    // A word serves one figure: the second in "5 $ ou plus de 10 $", but the first in "5 % ou plus
    // d'une catégorie".
    if trailing is some(own)
        and index + 1 < found.size
        and leading[index + 1] is some(next)
        and next.start < own.end {
      if found[index + 1].is_certain { trailing = none } else { leading[index + 1] = none }
    }

    bounds.push(match longer(leading[index], trailing) {
      some(phrase) if not is_negated[phrase.start] => phrase.term
      else => none
    })
  }

  bounds
}
