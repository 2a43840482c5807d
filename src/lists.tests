// Writes notices whose sections hold numbered lists. However a list is introduced and ordered,
// each section has to be read with just the amounts that were put in it.
import ./edition

type Lead = nothing | full_stop | colon | bold

type Layout = compact | indented | indented_and_spaced

type Item = plain | like_an_annex | ends_in_and | wrapped | with_one_below | with_two_below

data Listing { lead: Lead, layout: Layout, items: List<Item> }

data Part { lists: List<Listing>, has_closing_text: Bool }

// The text so far, and what should be read from it: each section's name, and then its amounts.
data Draft { text: Text = "", expected: List<Text> = [] }

// No two amounts are the same.
fn Draft.amount(edit self) -> Text {
  amount = "${@expected.size}"
  @expected.push(amount)
  amount
}

fn Draft.item_lines(edit self, item: Item) -> List<Text> {
  match item {
    :plain => ["Germany: {@amount()}"]
    :like_an_annex => ["Schedule your visit for {@amount()}"]
    :ends_in_and => ["Pay {@amount()}; and"]
    :wrapped => ["Pay the fee,", "    which is {@amount()}, and sign in"]
    :with_one_below => ["Spain", "    1. Adults: {@amount()}"]
    :with_two_below => ["Peru", "    1. Adults: {@amount()}", "    2. Children: {@amount()}"]
  }
}

fn Draft.add_list(edit self, list: Listing) {
  @text.add(match list.lead {
    :nothing => ""
    :full_stop => "The following fees apply.\n\n"
    :colon => "The fees are:\n\n"
    :bold => "**Steps:**\n\n"
  })

  margin = if list.layout == :compact { "" } else { "  " }
  for index, item in list.items {
    lines = @item_lines(item).join("\n{margin}")
    @text.add("{margin}{index + 1}. {lines}\n")
    if list.layout == :indented_and_spaced { @text.add("\n") }
  }

  @text.add("\n")
}

// The numbers up to `used` have been given to sections already.
fn Draft.add_sections(edit self, parts: [Part], mark: Str, used: Size) {
  for index, part in parts {
    @text.add("{mark}{index + 1}. Fees\n\n")
    @expected.push(if index < used { "{index + 1} (use 2)" } else { "{index + 1}" })
    for list in part.lists { @add_list(list) }
    if part.has_closing_text {
      amount = @amount()
      @text.add("Late payments cost {amount}.\n\n")
    }
  }
}

test "every item is read in its own section" (
  body: List<Part>,
  annex: List<Part>,
  is_marked: Bool,
) {
  mark = if is_marked { "## " } else { "" }
  var draft = Draft {}
  draft.add_sections(body, mark, used: 0)
  draft.text.add("Annex A\n\n")
  draft.add_sections(annex, mark, used: body.size)

  var found = List<Text>()
  for section in edition.read(:english, draft.text) {
    if not section.name.is_empty() { found.push(section.name) }
    found.extend(section.figures.map(figure => figure.written))
  }

  expect found == draft.expected
}
