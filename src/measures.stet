// Reads the signs and words that say what a number measures.
import ./number_words
import ./passage { Found, Passage }
import ./rational { Rational }
import ./values { Unit }

// A measure is worth `times / over` of its unit.
pub table Measure | unit: Unit      | times: Size | over: Size {
  dollars         | :dollars        | 1           | 1
  cents           | :dollars        | 1           | 100
  us_dollars      | :us_dollars     | 1           | 1
  euros           | :euros          | 1           | 1
  pounds          | :pounds         | 1           | 1
  points          | :points         | 1           | 1
  basis_points    | :points         | 1           | 100
  percent         | :percent        | 1           | 1
  seconds         | :minutes        | 1           | 60
  minutes         | :minutes        | 1           | 1
  hours           | :minutes        | 60          | 1
  business_hours  | :business_hours | 1           | 1
  business_days   | :business_days  | 1           | 1
  clear_days      | :clear_days     | 1           | 1
  days            | :days           | 1           | 1
  weeks           | :days           | 7           | 1
  months          | :months         | 1           | 1
  years           | :months         | 12          | 1
}

pub fn Measure.size(self) -> Rational { rational.fraction(@times, @over) }

// The measures with no names here are days or hours with an adjective.
fn english_names(measure: Measure) -> Str? {
  match measure {
    :dollars => "dollars | dollar | canadian dollars | canadian dollar"
    :cents => "¢ | cents | cent"
    :us_dollars =>
      "us dollars | us dollar | u . s . dollars | american dollars | united states dollars"
    :euros => "euros | euro"
    :pounds => "pounds sterling"
    :points => "percentage points | percentage point | percentage - point"
    :basis_points => "basis points | basis point | basis - point"
    :percent => "% | percent | per cent | per - cent"
    :seconds => "seconds | second"
    :minutes => "minutes | minute | min"
    :hours => "hours | hour | hrs | h"
    :business_hours | :business_days | :clear_days => none
    :days => "days | day"
    :weeks => "weeks | week"
    :months => "months | month"
    :years => "years | year"
  }
}

fn french_names(measure: Measure) -> Str? {
  match measure {
    :dollars => "dollars | dollar"
    :cents => "¢ | cents | cent"
    :us_dollars => "dollars des etats - unis"
    :euros => "euros | euro"
    :pounds => "livres sterling | livre sterling"
    :points => "points de pourcentage | point de pourcentage"
    :basis_points => "points de base | point de base"
    :percent => "% | pour cent | pour - cent | pourcent | p . 100 | p . cent"
    :seconds => "secondes | seconde"
    :minutes => "minutes | minute | min"
    :hours => "heures | heure | h"
    :business_hours | :business_days | :clear_days => none
    :days => "jours civils | jour civil | jours | jour | journees | journee"
    :weeks => "semaines | semaine"
    :months => "mois"
    :years => "ans | an | annees | annee | exercices | exercice"
  }
}

// Words that come between a number and its unit in one language, and elsewhere in the other.
const english_fillers =
  "additional calendar complete consecutive extra fiscal full further more " + "school tax taxation"

const french_fillers = "autres premiers premieres derniers dernieres prochains prochaines"

// The longest name at `at`, so that "dollars des États-Unis" isn't taken for "dollars".
fn read_name(passage: Passage, at: Int) -> Found<Measure>? {
  var longest: Found<Measure>? = none
  for measure in Measure.all {
    names = if passage.language == :english {
      english_names(measure)
    } else {
      french_names(measure)
    }

    end = passage.after(at, names else continue) else continue
    if end > (longest?.end else at) { longest = Found { value: measure, end } }
  }

  longest
}

// The kind of day or hour that the adjective at `at` makes of `noun`.
fn qualified(passage: Passage, noun: Measure, at: Int) -> Measure? {
  business = passage.pick("business working", "ouvrable ouvrables ouvre ouvres ouvree ouvrees")
  clear = passage.pick("clear", "franc francs franche franches")
  match noun {
    :hours if passage.is_any(at, business) => :business_hours
    :days if passage.is_any(at, business) => :business_days
    :days if passage.is_any(at, clear) => :clear_days
    else => none
  }
}

const french_adjectives = "consecutif consecutifs consecutive consecutives complet complets "
  + "complete completes entier entiers entiere entieres supplementaire supplementaires"

// Steps over the adjectives that French puts after a unit, and English before it.
pub fn skip_adjectives(passage: Passage, at: Int) -> Int {
  var end = at
  while passage.language == :french and passage.is_any(end, french_adjectives) { end += 1 }
  end
}

// A name with its adjective, which comes first in English. In French, others may come between them.
fn read_qualified_name(passage: Passage, at: Int) -> Found<Measure>? {
  if passage.language == :english {
    noun = try read_name(passage, number_words.skip_hyphen(passage, at + 1))
    return Found { ..noun, value: try qualified(passage, noun.value, at) }
  }

  noun = try read_name(passage, at)
  adjective = skip_adjectives(passage, noun.end)
  Found { value: try qualified(passage, noun.value, adjective), end: adjective + 1 }
}

// The country of a dollar. Its code has to be in capitals, since "pay us $5" is in Canadian ones.
fn read_country(passage: Passage, at: Int) -> Found<Measure>? {
  is_code = passage.displayed(at) == passage.displayed(at).upper_ascii()
  if is_code and passage.after(at, "us | usd | u . s . | e . - u .") is some(end) {
    return Found { value: :us_dollars, end }
  }

  if is_code and passage.is_any(at, "c ca can cad cdn") {
    return Found { value: :dollars, end: at + 1 }
  }

  match passage.key(at).trim_suffix("s") {
    "americain" => Found { value: :us_dollars, end: at + 1 }
    "canadien" => Found { value: :dollars, end: at + 1 }
    else => none
  }
}

// Takes in a country that follows dollars, as in "5 $ US" or "$5 (USD)".
pub fn with_country(passage: Passage, found: Found<Measure>) -> Found<Measure> {
  if found.value is not :dollars | :us_dollars { return found }
  at = passage.skip(found.end, "(")
  country = read_country(passage, at) else return found
  if passage.key(country.end) == "$" { return found }  // It begins the next amount.
  if at == found.end { return country }
  if passage.key(country.end) == ")" { Found { ..country, end: country.end + 1 } } else { found }
}

// A currency's sign or code, which may stand on either side of its number.
pub fn read_sign(passage: Passage, at: Int) -> Found<Measure>? {
  if read_country(passage, at) is some(country) and passage.key(country.end) == "$" {
    return Found { ..country, end: country.end + 1 }
  }

  measure: Measure = match passage.displayed(at) {
    "$" | "CAD" => :dollars
    "USD" => :us_dollars
    "€" | "EUR" => :euros
    "£" | "GBP" => :pounds
    else => return none
  }

  with_country(passage, Found { value: measure, end: at + 1 })
}

// The measure that follows a number. After a scale word, French puts "de" first.
pub fn read_suffix(passage: Passage, after_number: Int, has_scale: Bool) -> Found<Measure>? {
  after_link = if has_scale { passage.after(after_number, "de | d '") } else { none }
  var at = number_words.skip_hyphen(passage, after_link else after_number)
  if read_sign(passage, at) is some(sign) {
    // In "in 2027 $500", the sign belongs to the next number.
    is_prefix = passage.is_glued(sign.end) and passage.digits(sign.end) is not none
    return if is_prefix { none } else { sign }
  }

  while passage.is_any(at, passage.pick(english_fillers, french_fillers)) {
    at = number_words.skip_hyphen(passage, at + 1)
  }

  with_country(passage, try (read_qualified_name(passage, at) else read_name(passage, at)))
}
