// Catches a wrong file. Read in the wrong language, "ten days" and "vingt jours" would hold no
// figures, and so would seem to agree.
import unicode
import ./markdown { Display }
import ./passage { Language }
import ./withdrawn

pub type Problem = blank | written_in(Language)

fn language_of(word: Str) -> Language? {
  match word {
    "the" | "and" | "of" | "to" | "is" | "are" | "by" | "you" | "your" | "with" | "within"
      | "must" => :english
    "le" | "la" | "les" | "et" | "de" | "des" | "du" | "est" | "sont" | "vous" | "votre" | "dans" =>
      :french
    else => none
  }
}

// An edition may quote the other language, so only a clear majority of its common words counts.
pub fn problem(expected: Language, written: Str) -> Problem? {
  text = Display(withdrawn.remove(expected, written).text).text
  if unicode.trim(text).is_empty() { return :blank }
  var own = 0, foreign = 0
  for word in text.words() {
    language = language_of(word.lower_ascii()) else continue
    if language == expected { own += 1 } else { foreign += 1 }
  }

  other: Language = if expected == :english { :french } else { :english }
  if foreign >= 2 and foreign > 3 * own { :written_in(other) } else { none }
}

expect problem(:english, " \n") == :blank
expect problem(:english, "Vous payez dans les dix jours.") == :written_in(:french)
expect problem(:english, "Write to the Bureau de la traduction.") is none
expect problem(:french, "5 $") is none
expect problem(:english, "Pay $5. <!-- Vous payez dans les dix jours. -->") is none
expect problem(:english, "~~Pay $5.~~\n") == :blank
