// Guesses which sentences translate each other. The guess chooses what an editor is shown beside a
// finding, and never whether there is one.
import text_search
import ./edition { Section }
import ./markdown { Display }
import ./values { Kind, Value }

// Something that a sentence and its translation are likely to share.
type Clue = value(Value) | kind(Kind) | stem(Text) | nothing

fn Clue.weight(self) -> Int {
  match self {
    :value(_) => 6
    :kind(_) => 2
    :stem(_) | :nothing => 1
  }
}

const stem_size = 4  // It's enough to link "penalty" to "pénalité".
const not_letters = ascii_set_where(byte => byte is not 'a'..='z')

fn clues_of(section: Section) -> List<Set<Clue>> {
  var clues = section.sentences.map(sentence => {
    var stems = Set<Clue>()
    for word in text_search.fold(Display(sentence.in_force).text).split_in(not_letters) {
      if word.size > stem_size { stems.add(:stem(word.first_bytes(stem_size))) }
    }

    stems
  })

  for figure in section.figures {
    if not figure.is_certain { continue }
    clues[figure.sentence].add(:value(figure.value))
    clues[figure.sentence].add(:kind(figure.value.kind()))
  }

  clues
}

// The sentence that's as far through the other edition's section.
fn same_position(index: Size, own_count: Size, other_count: Size) -> Size {
  (2 * index + 1) * other_count / (2 * own_count)
}

// The sentences of one edition, with what's known so far of their counterparts.
data Side { closest: List<Size?>, is_paired: List<Bool> }

fn Side.new(count: Size) -> Side {
  Side { closest: List.filled(count, none), is_paired: List.filled(count, false) }
}

// Scores the pairs of sentences that are both still free. Each clue only votes for the nearest
// sentence on either side that has it, which keeps a long section from taking quadratic time.
fn votes(
  english: Side,
  french: Side,
  english_clues: [Set<Clue>],
  french_clues: [Set<Clue>],
) -> Map<(Size, Size), Int> {
  var holders = Map<Clue, List<Size>>()
  for index, clues in french_clues {
    if french.is_paired[index] { continue }
    for clue in clues { holders.get_or_insert(clue, []).push(index) }
  }

  var scores = Map<(Size, Size), Int>()
  for index, clues in english_clues {
    if english.is_paired[index] { continue }
    expected = same_position(index, english_clues.size, french_clues.size)
    for clue in clues {
      candidates = holders.get(clue) else continue
      after = candidates.partition_point(candidate => candidate <= expected)
      for candidate in candidates[max(after - 1, 0)..min(after + 1, candidates.size)] {
        scores.get_or_insert((index, candidate), 0) += clue.weight()
      }
    }
  }

  scores
}

fn pair_best(
  edit english: Side,
  edit french: Side,
  english_clues: [Set<Clue>],
  french_clues: [Set<Clue>],
) {
  ranked = votes(english, french, english_clues, french_clues).entry_list().sorted_by(entry => {
    expected = same_position(entry.key.0, english_clues.size, french_clues.size)
    (-entry.value, (entry.key.1 - expected).abs())
  })

  for entry in ranked {
    (left, right) = entry.key
    is_free = not english.is_paired[left] and not french.is_paired[right]

    // A sentence that loses its best match still keeps it as a fallback, since a translator may
    // have merged two sentences into one.
    if is_free or english.closest[left] is none { english.closest[left] = right }
    if is_free or french.closest[right] is none { french.closest[right] = left }
    if is_free {
      english.is_paired[left] = true
      french.is_paired[right] = true
    }
  }
}

fn Side.counterparts(self, other_count: Size) -> List<Size?> {
  List.filled_by(@closest.size, index => {
    if other_count == 0 { return none }
    @closest[index] else same_position(index, @closest.size, other_count)
  })
}

// Each sentence's likeliest counterpart, which is none only if the other section has no text.
pub data Alignment { in_french: List<Size?>, in_english: List<Size?> }

pub fn align(english: Section, french: Section) -> Alignment {
  (english_count, french_count) = (english.sentences.size, french.sentences.size)
  var english_side = Side(english_count), french_side = Side(french_count)

  // The second round sees past the sentences that the first one paired.
  (english_clues, french_clues) = (clues_of(english), clues_of(french))
  for _ in 0..2 {
    pair_best(edit english_side, edit french_side, english_clues, french_clues)
  }

  // What's left is paired by position alone.
  blank = Set.of([Clue.nothing])
  pair_best(
    edit english_side,
    edit french_side,
    List.filled(english_count, blank),
    List.filled(french_count, blank),
  )

  Alignment {
    in_french: english_side.counterparts(french_count),
    in_english: french_side.counterparts(english_count),
  }
}
