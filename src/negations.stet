// Finds the words that a negation reaches. "Do not send more than $200" sets no lower bound.
import ./mentions { Mention }
import ./number_words
import ./passage { Passage }
import ./sentences { Sentences }
import ./wordings { Phrase }

fn is_negation(passage: Passage, at: Int) -> Bool {
  match (passage.language, wordings.word_at(passage, at)) {
    (:english, "never" | "cannot") | (:french, "ne") => true
    // "No. 5" and "not-for-profit" deny nothing that follows.
    (:english, "no" | "not") => passage.key(at + 1) != "."
      and (number_words.skip_hyphen(passage, at + 1) == at + 1 or passage.key(at + 2) == "one")
    (:english, "t") => passage.key(at - 1) == "'" and passage.key(at - 2).ends_with("n")
    (:french, "n") => passage.key(at + 1) == "'"
    else => false
  }
}

// For each token, whether a negation precedes it in its sentence, with no comma or semicolon
// between. The comma of "$1,500" doesn't count. The "no" or "not" that starts one of `bounds` is no
// negation.
pub fn reach(
  passage: Passage,
  found: [Mention],
  sentences: Sentences,
  bounds: [Phrase],
) -> List<Bool> {
  // A blank token parts two footnotes.
  var is_break = passage.tokens.map(token => token.key is "," | ";" | "")
  for mention in found { is_break[mention.start..mention.end].fill(false) }
  for index in 1..sentences.count() { is_break[sentences.start(index)] = true }

  var negates = List.filled_by(passage.tokens.size, at => is_negation(passage, at))
  for bound in bounds { negates[bound.start] = false }

  var is_negated = List.filled(passage.tokens.size, false)
  for at in 1..passage.tokens.size {
    is_negated[at] = not is_break[at] and (is_negated[at - 1] or negates[at - 1])
  }

  is_negated
}
