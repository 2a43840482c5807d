// Finds what a term can be about, and the words around it in which to look for one.
import ./mentions { Mention }
import ./passage { Passage }
import ./ranges
import ./sentences { Sentences }
import ./values { Kind }
import ./years

// It decides which terms a subject can have, and how they're worded.
pub type Role = amount | period | year | date | time | termless

// A figure, or a deadline of several, that covers the tokens from `start` up to `end`.
pub data Subject {
  mention: Size,  // The position of the mention that gets its terms.
  role: Role,
  kinds: List<Kind>,
  is_certain: Bool,
  sentence: Size,
  start: Int,
  end: Int,
  room_start: Int,  // Its room reaches to the subject on either side, or to its sentence's ends.
  room_end: Int,
  opens_range: Bool = false,
  closes_range: Bool = false,
}

// The "un" of "dans un délai de" or "au moins un 5 %" is among the words of the next figure's
// bound.
fn is_only_article(passage: Passage, found: [Mention], index: Size) -> Bool {
  mention = found[index]
  not mention.is_certain()
    and passage.is_any(mention.end - 1, "un une")
    and (passage.is_any(mention.end, "delai maximum minimum")
      or found.get(index + 1)?.start == mention.end)
}

fn role_of(passage: Passage, mention: Mention) -> Role {
  match mention.value().kind() {
    :number => if years.is_year(passage, mention) { :year } else { :amount }
    :money | :percentage => :amount
    :period => :period
    :date => :date
    :time => :time
    :weekday | :zone | :phone => :termless
  }
}

pub fn Subject.is_deadline(self) -> Bool { @kinds[0] is :time | :zone | :weekday | :date }

// Whether the figure that comes next is another part of this deadline.
fn Subject.goes_on_with(self, passage: Passage, next: Subject) -> Bool {
  joiners = passage.pick(", . ( ) - — on at the", ", . ( ) - — le a")
  @is_deadline()
    and next.is_deadline()
    and not @kinds.has(next.kinds[0])
    and every at in @end..next.start { passage.is_any(at, joiners) }
}

// A deadline's terms belong to its time, or else its date.
fn Subject.take_in(edit self, part: Subject) {
  if part.role == :time or @role == :termless {
    @mention = part.mention
    @role = part.role
  }

  @kinds.extend(part.kinds)
  @end = part.end
}

pub fn find_all(passage: Passage, found: [Mention], sentences: Sentences) -> List<Subject> {
  var subjects = List<Subject>()
  for index, mention in found {
    if is_only_article(passage, found, index) { continue }
    sentence = sentences.index_of(mention.start)
    var subject = Subject {
      mention: index,
      role: role_of(passage, mention),
      kinds: [mention.value().kind()],
      is_certain: mention.is_certain(),
      sentence,
      start: mention.start,
      end: mention.end,
      room_start: sentences.start(sentence),
      room_end: sentences.end(sentence),
    }

    if edit subjects.last() is some(previous) and previous.sentence == sentence {
      if previous.goes_on_with(passage, subject) {
        previous.take_in(subject)
        continue
      }

      previous.room_end = subject.start
      subject.room_start = previous.end
    }

    subjects.push(subject)
  }

  for last in 1..subjects.size {
    if ranges.are_ends(passage, subjects[last - 1], subjects[last]) {
      subjects[last - 1].opens_range = true
      subjects[last].closes_range = true
    }
  }

  subjects
}
