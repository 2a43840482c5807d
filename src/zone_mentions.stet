// Decides where a time zone counts. That's only after a time in its own sentence, since AT and PT
// could be anything elsewhere. But sentences can't be found before zones are, or "5 p.m. ET" would
// be two. So a zone is proposed as the text is read, and confirmed once its sentence is known.
import ./mentions { Mention }
import ./passage { Passage }
import ./sentences { Sentences }
import ./zones

// The zone that comes next, if `found` ends in a time and perhaps its weekday and date.
fn after_time(passage: Passage, found: [Mention]) -> Mention? {
  time = try found.last_items(3)
    .last_where(mention => { mention.value().kind() is not :date | :weekday })

  if time.value().kind() != :time { return none }
  start = passage.skip(passage.skip(found[found.size - 1].end, ","), "(")
  zone = try zones.read(passage, start)
  Mention { reading: :other(:zone(zone.value)), start, end: zone.end }
}

pub fn propose(passage: Passage, edit found: List<Mention>) {
  if after_time(passage, found) is some(zone) { found.push(zone) }
}

// A zone is a figure of its own, so it needn't be in its time's cell. But it has to fit in one.
pub fn propose_across_cells(row: Passage, edit found: List<Mention>) {
  zone = after_time(row, found) else return
  if every at in zone.start + 1..zone.end { not row.follows_tab(at) } { found.push(zone) }
}

// Keeps just the zones that have a time before them in their own sentence.
pub fn confirm(edit found: List<Mention>, sentences: Sentences) {
  var sentence_of_time: Size? = none
  found.retain(mention => {
    sentence = sentences.index_of(mention.start)
    if mention.reading is :other(:time(_) | :impossible_time) { sentence_of_time = sentence }
    mention.reading is not :other(:zone(_)) or sentence_of_time == sentence
  })
}
