import unicode
import ./reading { english, french }
import ./spelling

type Capitals = initials | throughout

// Such as "Vingt-Et-Un" or "VINGT-ET-UN".
fn hyphenated(words: Str, capitals: Capitals) -> Text {
  words.replace("-", " ")
    .words()
    .map(word => match capitals {
      :initials => word[..1].upper_ascii() + word[1..]
      :throughout => unicode.upper(word)
    })
    .join("-")
}

// Each has a figure that a number word in place of the @ could join.
const settings: List<Text> = [
  "à @", "vingt @", "deux mille @", "2 @", "le 12 @", "à 17 h @", "5 pour @", "de @ à 10 %",
  "@ mai 2027", "@ mille", "@ (3)", "deux virgule @",
]

test "a name reads like any other, whatever number is in it" (
  number: u16,
  is_small: Bool,
  capitals: Capitals,
) {
  words = hyphenated(spelling.french(if is_small { number % 101 } else { number }), capitals)
  for name in ["{words}-Rivières", "{words}\u{2011}ÎLES", "Pont-{words}"] {
    for setting in settings {
      expect french(setting.replace("@", name)) == french(setting.replace("@", "Gatineau"))
    }
  }
}

test "capitals and hyphens alone don't make a number a name" (number: u32, capitals: Capitals) {
  expect french("{hyphenated(spelling.french(number), capitals)} dollars") == french("{number} $")
}

test "names" {
  name = each(
    "Mille-Îles",
    "Notre-Dame-des-Sept-Douleurs",
    "Vingt-et-Un-Arpents",
    "Premier-Mai",
    "Trois-\nRivières",
    "**Trois**\\-Rivières",
    "Sept&#8209;&Icirc;les",
  )
  expect french("à {name}") == ""
}

test "what isn't a name" {
  expect french("Vingt-Cinq, TRENTE-DEUX, Vingt-et-Unième") == "25; 32; 21"
  expect french("Deux-Tiers, Trois-Quarts") == "2/3; 0.75"
  expect french("Deux-Et-Demi, une Demi-Heure") == french("deux-et-demi, une demi-heure")
  expect french(
    each(
      "Trois Rivières",
      "Trois-mâts",
      "trois-Rivières",
      "Trois–Droits",
      "Trois - Droits",
      "Trois- Droits",
    )
  ) == "3"
  expect french("Sept-Oct 2027, AOÛT-SEPT 2028") == french("sept-oct 2027, août-sept 2028")
  expect english("Three Hills, a Six-Month Delay") == "3; 6 months"
}
