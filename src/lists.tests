// Writes both editions of notices whose sections hold numbered lists. However a list is introduced
// and ordered, each section has to be read with just the amounts that were put in it.
import ./edition
import ./passage { Language }
import ./reading

type Lead = nothing | full_stop | colon | bold | right_above | unfinished

type Layout = compact | spaced | indented | indented_and_spaced

data Style { lead: Lead, layout: Layout, has_parentheses: Bool }

type Wording =
  | plain
  | starts_with_amount
  | like_an_annex
  | ends_in_and
  | wrapped
  | wrapped_to_margin
  | with_one_below
  | with_two_below

data Item { wording: Wording, french_rank: u8 }

data Listing { english: Style, french: Style, items: List<Item> }

data Part { lists: List<Listing>, has_closing_text: Bool }

data Notice { body: List<Part>, annex: List<Part>, is_english_marked: Bool, is_french_marked: Bool }

// A section's name, and its amounts as they're written.
data Contents { name: Text, amounts: List<Text> = [] }

// The text so far, and what should be read from it. Each amount has a number of its own, which is
// the same in both editions.
data Draft { language: Language, text: Text = "", expected: List<Contents> = [], next: Int = 0 }

fn Draft.pick(self, english: Str, french: Str) -> Text {
  if @language == :english { english } else { french }
}

fn Draft.amount(edit self, number: Int) -> Text {
  amount = @pick("${number}", "{number} $")
  @expected[@expected.size - 1].amounts.push(amount)
  amount
}

// The item's amounts are `first` and perhaps the next.
fn Draft.item_text(edit self, wording: Wording, first: Int) -> Text {
  if wording == :with_two_below {
    (top, bottom) = if @language == :english { (first, first + 1) } else { (first + 1, first) }
    (above, below) = (@amount(top), @amount(bottom))
    return @pick(
      "Peru\n    1. Adults: {above}\n    2. Children: {below}",
      "Pérou\n    1. Enfants : {above}\n    2. Adultes : {below}",
    )
  }

  amount = @amount(first)
  match wording {
    :plain => @pick("Germany: {amount}", "Allemagne : {amount}")
    :starts_with_amount => @pick("{amount} for Chile", "{amount} pour le Chili")
    :like_an_annex => @pick("Schedule your visit for {amount}", "Partie payable de {amount}")
    :ends_in_and => @pick("Pay {amount}; and", "Payez {amount}; et")
    :wrapped => @pick(
      "Pay the fee,\n    which is {amount}, and sign in",
      "Payez les droits,\n    soit {amount}; ou",
    )
    :wrapped_to_margin =>
      @pick("Pay the fee,\nwhich is {amount}; and", "Payez les droits,\nsoit {amount}; et")
    :with_one_below | :with_two_below =>
      @pick("Spain\n    1. Adults: {amount}", "Espagne\n    1. Adultes : {amount}")
  }
}

fn Draft.lead_text(self, lead: Lead, item_count: Size) -> Text {
  match lead {
    :nothing => ""
    :full_stop => @pick("The following fees apply.\n\n", "Les droits suivants s’appliquent.\n\n")
    :colon => @pick("The fees are:\n\n", "Les droits sont :\n\n")
    :bold => @pick("**Steps:**\n\n", "**Étapes :**\n\n")
    // With no 2 after it, such a 1 is a wrapped figure, as NOTES.md says.
    :unfinished if item_count >= 2 => @pick("The fees apply to\n", "Les droits s’appliquent à\n")
    :right_above | :unfinished => @pick("Fees by country\n", "Droits par pays\n")
  }
}

fn Draft.add_list(edit self, list: Listing, is_marked: Bool) {
  style = if @language == :english { list.english } else { list.french }
  @text.add(@lead_text(style.lead, list.items.size))

  var order = List.filled_by(list.items.size, index => index)
  if @language == :french { order.sort_by(index => list.items[index].french_rank) }

  // Under an unmarked heading, a spaced list at the margin is a guess, as README.md says.
  margin = if style.layout == :compact or (style.layout == :spaced and is_marked) {
    ""
  } else {
    "  "
  }

  for position, index in order {
    lines = @item_text(list.items[index].wording, @next + 2 * index).replace("\n", "\n{margin}")
    @text.add("{margin}{position + 1}{if style.has_parentheses { ")" } else { "." }} {lines}\n")
    if style.layout is :spaced | :indented_and_spaced { @text.add("\n") }
  }

  @next += 2 * list.items.size
  @text.add("\n")
}

// The numbers up to `used` have been given to sections already.
fn Draft.add_sections(edit self, parts: [Part], mark: Str, used: Size) {
  for index, part in parts {
    @text.add("{mark}{index + 1}. {@pick("Fees", "Droits")}\n\n")
    @expected.push(Contents {
      name: if index < used { "{index + 1} (use 2)" } else { "{index + 1}" },
    })

    for list in part.lists { @add_list(list, is_marked: not mark.is_empty()) }
    if part.has_closing_text {
      amount = @amount(@next)
      @next += 1
      @text.add(@pick("Late payments cost {amount}.\n\n", "Le retard coûte {amount}.\n\n"))
    }
  }
}

fn Notice.draft(self, language: Language) -> Draft {
  is_marked = if language == :english { @is_english_marked } else { @is_french_marked }
  mark = if is_marked { "## " } else { "" }
  var draft = Draft { language, expected: [Contents { name: "" }] }
  draft.add_sections(@body, mark, used: 0)
  draft.text.add(draft.pick("Annex A\n\n", "Annexe A\n\n"))
  draft.add_sections(@annex, mark, used: @body.size)
  draft
}

test "every item is read in its own section" (notice: Notice, language: Language) {
  draft = notice.draft(language)
  found = edition.read(language, draft.text).map(section => Contents {
    name: section.name,
    amounts: section.figures.map(figure => figure.written),
  })

  expect found == draft.expected
}

// Each fault's section, and the figures of each finding.
fn faults(english: Str, french: Str) -> List<Text> {
  var found = List<Text>()
  for section in reading.compare(english, french) {
    if section.fault_count() > 0 { found.push(section.english.name) }
    for finding in section.findings {
      found.push("{finding.english?.written else "-"} / {finding.french?.written else "-"}")
    }
  }

  found
}

test "reordering the items is no fault, and hides no wrong amount" (notice: Notice, choice: u16) {
  (english, french) = (notice.draft(:english), notice.draft(:french))
  expect faults(english.text, french.text).is_empty()

  places = french.expected.flat_map(part => part.amounts.map(amount => (part.name, amount)))
  if places.is_empty() { return }
  (name, amount) = places[Int(choice) % places.size]
  number = amount.trim_suffix(" $")
  expect faults(english.text, french.text.replace(" {amount}", " {number},01 $"))
    == [name, "${number} / {number},01 $"]
}
