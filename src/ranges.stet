// Finds the ranges among a passage's subjects. Unlike those that share a unit or a year, they may
// join whole deadlines, as in "from Monday, May 3, until Friday, June 4".
import ./passage { Passage }
import ./subjects { Subject }

fn is_moment(subject: Subject) -> Bool { subject.role is :year | :date | :time }

fn is_dated(subject: Subject) -> Bool { subject.role == :year or subject.kinds.has(:date) }

// "$50 until March 3" and "March 3 until 5 p.m." are no ranges.
fn are_alike(first: Subject, last: Subject) -> Bool {
  if first.is_deadline() or last.is_deadline() {
    (is_dated(first) and is_dated(last)) or (first.role == :time and last.role == :time)
  } else {
    first.kinds == last.kinds and last.is_certain
  }
}

fn is_after_between(passage: Passage, first: Subject) -> Bool {
  passage.follows(
    first.start,
    passage.pick("between | between the", "entre | entre le | entre les"),
  )
}

fn are_linked(passage: Passage, first: Subject, last: Subject) -> Bool {
  var at = first.end
  while is_moment(first) and passage.is_any(at, ". ) ,") { at += 1 }

  links = if is_after_between(passage, first) {
    passage.pick("and | to | -", "et | a | -")
  } else if is_moment(first) or passage.follows(first.start, passage.pick("from", "de | d '")) {
    passage.pick(
      "- | — | to | through | until | up to",
      "- | — | a | au | jusqu ' au | jusqu ' a | jusqu ' en",
    )
  } else {
    passage.pick("- | to | through | until", "- | a | au | jusqu ' au")
  }

  end = passage.after(at, links) else return false
  last.start == end or last.start == passage.skip(end, "the le")
}

pub fn are_ends(passage: Passage, first: Subject, last: Subject) -> Bool {
  if first.sentence != last.sentence or not are_alike(first, last) { return false }
  if first.end <= last.start { return are_linked(passage, first, last) }

  // They share their words, as the dates of "March 3 to 5" and "March 3 or 5" do.
  is_list = any at in last.start..first.end { passage.is_any(at, passage.pick("and or", "et ou")) }
  not is_list or is_after_between(passage, first)
}
