// Finds what a term can be about, and the words around it in which to look for one.
import ./mentions { Mention }
import ./passage { Passage }
import ./values { Kind }

// A figure that covers the tokens from `start` up to `end`.
pub data Subject {
  mention: Size,  // The position of the mention that gets its terms.
  kind: Kind,
  is_certain: Bool,
  sentence: Size,
  start: Int,
  end: Int,
  room_start: Int,  // Its room reaches to the subject on either side, or to its sentence's ends.
  room_end: Int,
}

// The "un" of "dans un délai de" or "au moins un 5 %" is among the words of the next figure's
// bound.
fn is_only_article(passage: Passage, found: [Mention], index: Size) -> Bool {
  mention = found[index]
  not mention.is_certain()
    and passage.is_any(mention.end - 1, "un une")
    and (passage.is_any(mention.end, "delai maximum minimum")
      or found.get(index + 1)?.start == mention.end)
}

// `starts` has the first token of each sentence after the first.
pub fn find_all(passage: Passage, found: [Mention], starts: [Int]) -> List<Subject> {
  var subjects = List<Subject>()
  for index, mention in found {
    if is_only_article(passage, found, index) { continue }
    sentence = starts.partition_point(start => start <= mention.start)
    var subject = Subject {
      mention: index,
      kind: mention.value().kind(),
      is_certain: mention.is_certain(),
      sentence,
      start: mention.start,
      end: mention.end,
      room_start: starts.get(sentence - 1) else 0,
      room_end: starts.get(sentence) else passage.tokens.size,
    }

    if edit subjects.last() is some(previous) and previous.sentence == sentence {
      previous.room_end = subject.start
      subject.room_start = previous.end
    }

    subjects.push(subject)
  }

  subjects
}
