// Guesses which unconfirmed figures are two versions of one fact. A wrong guess only changes how
// they're shown, since every one of them is reported.
import ./alignment { Alignment }
import ./edition { Figure }
import ./values { Kind, Value }

// The reasons to pair two figures, from the best to the weakest.
type Reason = same_reading | same_sentence_and_kind | amounts_in_same_sentence | same_kind

type Key = reading(Value) | placed(Size?, Kind) | amount_in(Size?) | kind(Kind)

fn readings(value: Value) -> List<Value> {
  :ambiguous_date(dates) = value else return [value]
  dates.map(date => :date(date))
}

// Two figures pair up for a reason if they have one of its keys in common.
fn keys(reason: Reason, value: Value, french_sentence: Size?) -> List<Key> {
  match reason {
    :same_reading => readings(value).map(reading => :reading(reading))
    :same_sentence_and_kind => [:placed(french_sentence, value.kind())]
    :amounts_in_same_sentence => if value is :amount(_, _) {
      [:amount_in(french_sentence)]
    } else {
      []
    }
    :same_kind => [:kind(value.kind())]
  }
}

fn take_first_free(edit queue: Deque<Size>, is_taken: [Bool]) -> Size? {
  while queue.pop_front() is some(index) {
    if not is_taken[index] { return index }
  }

  none
}

// For each English figure, the position of its French partner.
pub fn partners(english: [Figure], french: [Figure], alignment: Alignment) -> List<Size?> {
  var chosen: List<Size?> = List.filled(english.size, none)
  var is_taken = List.filled(french.size, false)
  for reason in Reason.all {
    var waiting = Map<Key, Deque<Size>>()
    for index, figure in french {
      for key in keys(reason, figure.value, figure.sentence) {
        waiting.get_or_insert(key, Deque()).push_back(index)
      }
    }

    for index, figure in english {
      for key in keys(reason, figure.value, alignment.in_french[figure.sentence]) {
        if chosen[index] is not none { break }
        edit queue = waiting.get(key) else continue
        partner = take_first_free(edit queue, is_taken) else continue
        chosen[index] = partner
        is_taken[partner] = true
      }
    }
  }

  chosen
}

// Whether one reading of a date is a reading of the other.
pub fn share_a_reading(first: Value, second: Value) -> Bool {
  others = readings(second)
  readings(first).any(reading => others.has(reading))
}
