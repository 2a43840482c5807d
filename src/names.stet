// Recognizes French names that have a number word in them, such as Trois-Rivières and Pont-Neuf.
import ./dates
import ./number_words
import ./numbers
import ./passage { Passage }

fn is_number_word(passage: Passage, at: Int) -> Bool {
  number_words.read_word(passage, at) is not none
    or numbers.read_scale_word(passage, at) is not none
}

// Whether the word at `other` makes a name of the one at `number`, to which it's hyphenated.
fn makes_name(passage: Passage, number: Int, other: Int) -> Bool {
  passage.is_capitalized(number)
    and passage.is_capitalized(other)
    and is_number_word(passage, number)
    and not is_number_word(passage, other)
    and not passage.is_any(other, "et virgule demi demie demis demies tiers quart quarts")
    // The Sept of "Sept-Oct" is a month, and no number word.
    and (dates.read_month(passage, number) is none or dates.read_month(passage, other) is none)
}

// Whether a name could go on from the word at `at` to the next, even across the end of a line.
fn goes_on(passage: Passage, at: Int) -> Bool {
  next = at + 2
  number_words.skip_hyphen(passage, at + 1) == next
    and (passage.is_capitalized(next) or passage.key(next) == "et")
    and (passage.is_glued(next) or passage.written(at + 1, next + 1).has('\n'))
}

// The first and the last token of each name.
pub fn find_all(passage: Passage) -> List<(Int, Int)> {
  if passage.language != :french { return [] }
  var found = List<(Int, Int)>(), first = 0
  while first < passage.tokens.size {
    var last = first, is_name = false
    while goes_on(passage, last) and passage.is_capitalized(first) {
      if makes_name(passage, last, last + 2) or makes_name(passage, last + 2, last) {
        is_name = true
      }

      last += 2
    }

    if is_name { found.push((first, last)) }
    first = last + 1
  }

  found
}
