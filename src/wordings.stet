// The ways that each language words a bound or a direction, and how to find them in a passage.
import ./passage { Passage }
import ./terms { Term }

// `counted_back` takes the place of `term` on a period that's counted back from something.
pub data Meaning { term: Term, counted_back: Term? = none }

// Its phrases are written as they are for `Passage.after`.
data Row { meaning: Meaning, english: Text, french: Text }

fn Row.new(term: Term, english: Str, french: Str, counted_back: Term? = none) -> Row {
  Row { meaning: Meaning { term, counted_back }, english, french }
}

const amount_rows: List<Row> = [
  Row(
    :at_least,
    "at least | no less than | not less than | minimum of",
    "au moins | au moins de | pas moins de | minimum de",
  ),
  Row(:more_than, "more than", "plus de"),
  Row(
    :at_most,
    "at most | up to | no more than | not more than | maximum of",
    "au plus | au plus de | jusqu ' a | jusqu ' a concurrence de | pas plus de | maximum de",
  ),
  Row(:less_than, "less than | fewer than", "moins de"),
]

pub const before_amount = Leading(amount_rows)

pub const before_period = Leading(
  amount_rows + [
    Row(:at_most, "within", "dans les | dans un delai de"),
    Row(:at_most, "no later than", "au plus tard", counted_back: :at_least),
    Row(:more_than, "after", "apres"),
  ]
)

pub const after_amount = Wordings([
  Row(:at_least, "or more | or older", "ou plus | et plus"),
  Row(:at_most, "or less", "ou moins"),
])

// A moment is a date, a time or a year.
pub const before_moment = Leading([
  Row(:before, "before | prior to", "avant"),
  Row(
    :no_later_than,
    "no later than | by | until | on or before",
    "au plus tard | d ' ici | jusqu ' a | jusqu ' au | jusqu ' en",
  ),
  Row(:after, "after", "apres"),
  Row(
    :no_earlier_than,
    "no earlier than | from | as of | on or after",
    "au plus tot | dès | des le | a compter de | a partir de",
  ),
])

pub const after_moment =
  Wordings([Row(:no_later_than, "", "ou avant"), Row(:no_earlier_than, "", "ou apres")])

pub const directions = Wordings([
  Row(:before, "before | prior to", "avant | precedant"),
  Row(:after, "after | following", "apres | suivant"),
])

// The first word of a wording such as "not less than". A later "nor" can stand for it.
pub table Denial | word: Str {
  with_no        | "no"
  with_not       | "not"
  with_pas       | "pas"
}

data Wording { meaning: Meaning, words: List<Text> }

fn Wording.denial(self) -> Denial? { Denial.all.first_where(denial => denial.word == @words[0]) }

fn Wording.letters(self) -> Int { @words.sum(word => word.char_count()) }

// Each language's come longest first.
pub type Wordings { english: List<Wording>, french: List<Wording> }

fn spell_out(meaning: Meaning, phrases: Str) -> List<Wording> {
  var forms = List<Text>()
  for phrase in phrases.split('|') {
    forms.push(phrase)
    if phrase.trim().strip_suffix(" de") is some(stem) { forms.append(["{stem} du", "{stem} d '"]) }
  }

  forms
    .filter(form => not form.is_blank())
    .map(form => Wording { meaning, words: form.words().map(key => "{key}") })
}

fn Wordings.new(rows: [Row]) -> Wordings {
  english = rows.flat_map(row => spell_out(row.meaning, row.english))
  french = rows.flat_map(row => spell_out(row.meaning, row.french))
  Wordings {
    english: english.sorted_by(wording => -wording.letters()),
    french: french.sorted_by(wording => -wording.letters()),
  }
}

// What's left of the wordings that start with `denial`, as "less than" is of "not less than".
fn rests_of(whole: [Wording], denial: Denial) -> List<Wording> {
  whole
    .filter(wording => wording.denial() == denial)
    .map(wording => Wording { meaning: wording.meaning, words: copy wording.words[1..] })
}

// The wordings that come before a figure, both whole and as they go on from each denial.
pub type Leading { pub readonly whole: Wordings, rests: List<Wordings> }

fn Leading.new(rows: [Row]) -> Leading {
  whole = Wordings(rows)
  rests = Denial.all.map(denial => Wordings {
    english: rests_of(whole.english, denial),
    french: rests_of(whole.french, denial),
  })

  Leading { whole, rests }
}

pub fn Leading.after(self, denial: Denial) -> read Wordings { @rests[Int(denial)] }

// The token's key, with its accent if that makes another word of it.
pub fn word_at(passage: Passage, at: Int) -> Str {
  key = passage.key(at)
  accented = match key {
    "des" => "dès"
    "ou" => "où"
    "ne" => "né"
    else => return key
  }

  if passage.displayed(at).is_ascii() { key } else { accented }
}

// A wording that covers the tokens from `start` up to `end`.
pub data Phrase { meaning: Meaning, denial: Denial?, start: Int, end: Int, letters: Int }

// `start_of` says where a wording of so many tokens would start, if there's room for it.
fn Wordings.longest(self, passage: Passage, start_of: fn(Int) -> Int?) -> Phrase? {
  for wording in if passage.language == :english { @english[..] } else { @french[..] } {
    size = wording.words.size
    start = start_of(size) else continue
    if every index in 0..size { word_at(passage, start + index) == wording.words[index] } {
      return Phrase {
        meaning: wording.meaning,
        denial: wording.denial(),
        start,
        end: start + size,
        letters: wording.letters(),
      }
    }
  }

  none
}

// The longest wording that the tokens from `start` up to `end` start with.
pub fn Wordings.at_start(self, passage: Passage, start: Int, end: Int) -> Phrase? {
  @longest(passage, size => if size <= end - start { start } else { none })
}

// The longest that they end with.
pub fn Wordings.at_end(self, passage: Passage, start: Int, end: Int) -> Phrase? {
  @longest(passage, size => if size <= end - start { end - size } else { none })
}
