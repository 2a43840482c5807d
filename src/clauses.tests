// Writes facts with bounds, directions and rates, and checks the report against a model that only
// sees what was meant. Its wordings come from README.md's tables, and not from the readers.
import ./facts { Fact, Form, Seed }
import ./passage { Language }
import ./reading

// What a term means, and its wordings. The @ stands for what it's added to.
data Meaning { name: Text, english: Text, french: Text }

fn Meaning.new(name: Str, english: Str, french: Str) -> Meaning {
  Meaning { name, english, french }
}

const amount_bounds: List<Meaning> = [
  Meaning("at least", "at least @|no less than @|a minimum of @", "au moins @|pas moins de @"),
  Meaning("more than", "more than @", "plus de @"),
  Meaning("at most", "at most @|up to @|not more than @", "au plus @|jusqu’à @|un maximum de @"),
  Meaning("less than", "less than @|fewer than @", "moins de @"),
]

const period_bounds: List<Meaning> = [
  Meaning("at most", "within @", "dans les @|dans un délai de @"),
  Meaning("a deadline", "no later than @", "au plus tard @"),
  Meaning("more than", "after @", "après @"),
]

const trailing_bounds: List<Meaning> = [
  Meaning("at least", "@ or more", "@ ou plus|@ et plus"),
  Meaning("at most", "@ or less", "@ ou moins"),
]

const date_bounds: List<Meaning> = [
  Meaning("before", "before @|prior to @", "avant le @"),
  Meaning("no later than", "by @|until @|on or before @", "d’ici le @|jusqu’au @|le @ ou avant"),
  Meaning("after", "after @", "après le @"),
  Meaning(
    "no earlier than",
    "from @|as of @|on or after @",
    "dès le @|à compter du @|le @ ou après",
  ),
]

const time_bounds: List<Meaning> = [
  Meaning("no later than", "before @|by @|no later than @", "avant @|au plus tard à @|jusqu’à @"),
  Meaning("no earlier than", "after @|no earlier than @", "après @|au plus tôt à @|à partir de @"),
]

const directions: List<Meaning> = [
  Meaning("before", "@ before|@ prior to it", "@ avant|@ précédant cela"),
  Meaning("after", "@ after it|@ following it", "@ après|@ suivant cela"),
]

const rates: List<Meaning> = [
  Meaning("per hour", "@ an hour|@/hour", "@ l’heure|@ par heure"),
  Meaning("per day", "@ a day|@ per day", "@ par jour|@/jour"),
  Meaning("per week", "@ each week", "@ chaque semaine"),
  Meaning("per month", "@ a month", "@ par mois"),
  Meaning("per year", "@ a year|@ per year", "@ par an|@ par année"),
]

const kind_titles = ["Bound", "Direction", "Rate"]

// The terms of each kind that a fact can have.
fn possible(fact: Fact) -> [List<Meaning>; 3] {
  match fact.kind {
    :date | :ambiguous_date => [date_bounds, [], []]
    :time => [time_bounds, [], []]
    :days | :business_days | :clear_days | :months => [
      amount_bounds + period_bounds,
      directions,
      rates,
    ]
    :weekday | :phone => [[], [], []]
    else => [amount_bounds + trailing_bounds, [], rates]
  }
}

table Ending  | english: Str | french: Str {
  clause      | "; "         | "; "
  sentence    | ". Note: "   | ". Note: "
  conjunction | " and also " | " et aussi "
}

// How one edition gives a fact. Each of `picks` chooses a term of one kind, or none.
data Version { picks: [u8; 3], wording: u8, form: Form, rank: u8, ending: Ending }

// There are few facts in a notice, so that a value often comes twice.
type Choice = Int where 0 <= it <= 2

data Clause { fact: Choice, english: Version, french: Version }
data Notice { seeds: [Seed; 3], clauses: List<Clause>, english_only: Clause? }

fn Version.term(self, fact: Fact, kind: Int) -> Meaning? {
  choices = possible(fact)[kind]
  choices.get(Int(@picks[kind]) % (choices.size + 1) - 1)
}

fn Version.meaning(self, fact: Fact, kind: Int) -> Text? {
  name = (try @term(fact, kind)).name
  if name != "a deadline" { return name }
  if @term(fact, 1)?.name == "before" { "at least" } else { "at most" }
}

fn Notice.versions(self, language: Language) -> List<(Fact, Version)> {
  var given = copy @clauses
  if language == :english and @english_only is some(clause) { given.push(clause) }
  given
    .map(
      clause => (
        @seeds[clause.fact].fact(),
        if language == :english { clause.english } else { clause.french },
      )
    )
    .sorted_by(((_, version)) => version.rank)
}

fn Notice.text(self, language: Language) -> Text {
  var text = "1. Note: "
  for (fact, version) in @versions(language) {
    var words = fact.written(language, version.form)
    for kind in 0..3 {
      term = version.term(fact, kind) else continue
      wordings = if language == :english { term.english } else { term.french }
      forms = wordings.split('|').list()
      words = forms[Int(version.wording) % forms.size].replace("@", words)
    }

    // "3 weeks a day" is no rate, but one period of 22 days.
    words = words.replace("week a day", "week per day").replace("year a month", "year per month")
    text.add(
      words + if language == :english { version.ending.english } else { version.ending.french }
    )
  }

  text
}

// The report's headlines, in no particular order.
fn Notice.headlines(self, is_strict: Bool) -> List<Text> {
  reading.headlines(@text(:english), @text(:french), is_strict).sorted()
}

fn Notice.stated(self, language: Language, wanted: Fact, kind: Int) -> List<Text> {
  @versions(language).filter_map(((fact, version)) => {
    if fact != wanted { return none }
    version.meaning(fact, kind)
  })
}

// The model: each edition's terms that are left when the equal ones have cancelled.
fn Notice.owed(self, fact: Fact, kind: Int) -> (List<Text>, List<Text>) {
  var english = List<Text>(), french = @stated(:french, fact, kind)
  for term in @stated(:english, fact, kind) {
    if french.find(term) is some(at) { _ = french.remove(at) } else { english.push(term) }
  }

  (english, french)
}

// The meaning that a headline gives after an edition's figure.
fn meaning_in(headline: Str, language: Language) -> Text? {
  rest = try headline.cut_text("{language.title} \"").1
  (try rest.cut_text("\" (").1).cut(')').0
}

fn is_about(headline: Str, title: Str) -> Bool {
  headline.starts_with("Different {title.lower_ascii()}") or headline.starts_with(title)
}

test "the terms that are reported are the model's" (notice: Notice) {
  strict = notice.headlines(is_strict: true)
  unconfirmed = notice.english_only.map(clause => notice.seeds[clause.fact].fact())
  for kind, title in kind_titles {
    var english = List<Text>(), french = List<Text>(), pairs = 0
    for fact in Set.of(notice.seeds.map(seed => seed.fact())) {
      if fact.kind == :ambiguous_date or fact == unconfirmed { continue }
      (only_english, only_french) = notice.owed(fact, kind)
      pairs += min(only_english.size, only_french.size)
      english += only_english
      french += only_french
    }

    lines = strict.filter(line => is_about(line, title))
    expect lines.count(line => line.starts_with("Different")) == pairs
    expect lines.filter_map(line => meaning_in(line, :english)).sorted() == english.sorted()
    expect lines.filter_map(line => meaning_in(line, :french)).sorted() == french.sorted()
  }
}

test "a strict check only adds the missing terms" (notice: Notice) {
  expect notice.headlines(is_strict: true).filter(line => not line.contains(" missing from "))
    == notice.headlines(is_strict: false)
}

test "terms change no finding about values" (notice: Notice) {
  var bare = copy notice
  for edit clause in bare.clauses {
    clause.english.picks = [0; 3]
    clause.french.picks = [0; 3]
  }

  // Which mention of a value is quoted is a guess, and any word in its sentence can sway that.
  [with_terms, without] = [notice, bare].map(one => {
    one.headlines(is_strict: true)
      .filter(line => not kind_titles.any(title => is_about(line, title)))
      .map(line => "{line.cut(':').0}")
  }) else panic("two notices")

  expect with_terms == without
}

test "facts with the same terms agree, in any order and wording" (notice: Notice) {
  var sound = Notice { ..notice, english_only: none }
  sound.clauses.retain(clause => notice.seeds[clause.fact].kind != :ambiguous_date)
  for edit clause in sound.clauses { clause.french.picks = clause.english.picks }
  expect sound.headlines(is_strict: true).is_empty()
}

test "a value that each edition gives once never passes with different terms" (
  seed: Seed,
  clause: Clause,
) {
  fact = seed.fact()
  differs = any kind in 0..3 {
    clause.english.meaning(fact, kind) is some(english)
      and clause.french.meaning(fact, kind) is some(french)
      and english != french
  }

  notice = Notice { seeds: [seed; 3], clauses: [clause], english_only: none }
  expect notice.headlines(is_strict: false).is_empty()
    == not (differs or fact.kind == :ambiguous_date)
}
