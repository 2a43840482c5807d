// Shuffles the sentences of editions that may or may not agree. That mustn't change the verdict.
import ./reading { agree }

// Each entry has an English sentence and a French one, in versions that `|` parts.
const topics: List<(Text, Text)> = [
  ("It opens on December 1, 2026.|It opens on December 1.", "Il ouvre le 1er décembre 2026."),
  ("It closes on March 3, 2027.", "Il ferme le 3 mars 2027.|Il ferme le 3 mars."),
  ("We reply on April 15.", "Nous répondons le 15 avril 2027.|Nous répondons le 15 avril 2026."),
  ("Pay by April 15.|Pay after April 15, 2027.", "Payez d’ici le 15 avril."),
  ("Go on February 29.", "Partez le 29 février.|Partez le 29 février 2028."),
  ("It runs from December 15 to January 15, 2027.", "Il a lieu du 15 décembre 2026 au 15 janvier."),
  ("Send at least 1 photo.|Send 1 photo.", "Envoyez au moins 1 photo."),
  ("Add a form.|Add at least one form.", "Envoyez au moins une copie."),
  ("Call at 5 pm.", "Appelez à 17 h."),
  ("It ends on June 2 (ET).", "Il finit le 2 juin.|Il finit le 2 juin (HE)."),
  ("It lasts a year.|It never lasts.", "Il dure une année.|Il ne dure pas."),
]

data Version { choice: Bool, ranks: [u8; 6] }
data Entry { topic: u8, english: Version, french: Version }

fn written(sentences: [(Text, Version)], order: Int) -> Text {
  sentences
    .sorted_by(((_, version)) => version.ranks[order])
    .map(((forms, version)) => {
      (first, second) = forms.cut('|')
      "{if version.choice { second else first } else { first }}"
    })
    .join(" ")
}

test "reordering a section's sentences never changes whether it passes" (
  entries: [Entry; 4],
  is_strict: Bool,
) {
  english = entries.map(entry => (topics[Int(entry.topic) % topics.size].0, entry.english))
  french = entries.map(entry => (topics[Int(entry.topic) % topics.size].1, entry.french))
  for count in 2..=4 {
    verdicts = List.filled_by(6, order => {
      agree(written(english[..count], order), written(french[..count], order), is_strict)
    })

    expect verdicts == List.filled(6, verdicts[0])
  }
}
