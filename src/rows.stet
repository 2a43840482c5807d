// Recognizes a table's row, and reads each of its cells by itself. A "|" is a token, which no
// reader steps over. But a tab is only a gap, so readers are never shown what's beyond one.
import ./measures
import ./mentions { Mention }
import ./passage { Passage }
import ./sharing
import ./zone_mentions

// `first` is the first token after the line's label and markers.
pub fn is_row(line: Passage, first: Int) -> Bool {
  any at in first..line.tokens.size { line.key(at) == "|" or (at > first and line.follows_tab(at)) }
}

// The tokens from `start` up to `end`.
data Cell { start: Int, end: Int }

fn cells_of(row: Passage) -> List<Cell> {
  var cells = List<Cell>(), start = 0
  for end in 1..=row.tokens.size {
    if end == row.tokens.size or row.follows_tab(end) {
      cells.push(Cell { start, end })
      start = end
    }
  }

  cells
}

fn is_lone_sign(cell: Passage) -> Bool {
  (measures.read_sign(cell, 0)?.end else cell.skip(0, "¢")) == cell.tokens.size
}

// A spreadsheet may put a currency's sign in a column of its own, on either side of its number.
fn cells_with_signs(row: Passage) -> List<Cell> {
  var joined = List<Cell>(), view = copy row, follows_sign = false
  for cell in cells_of(row) {
    view.tokens = copy row.tokens[cell.start..cell.end]
    is_sign = is_lone_sign(view)
    if edit joined.last() is some(last) and (is_sign or follows_sign) {
      last.end = cell.end
    } else {
      joined.push(cell)
    }

    follows_sign = is_sign
  }

  joined
}

pub fn complete_mentions(row: Passage) -> List<Mention> {
  var found = List<Mention>(), view = copy row
  for cell in cells_with_signs(row) {
    view.tokens = copy row.tokens[cell.start..cell.end]
    for mention in sharing.complete_mentions(view) {
      found.push(Mention {
        ..mention,
        start: cell.start + mention.start,
        end: cell.start + mention.end,
      })
    }

    zone_mentions.propose_across_cells(row, edit found)
  }

  found
}
