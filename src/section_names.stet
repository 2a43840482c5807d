// Names an edition's sections. Sections are matched by name, so no two may have the same one.

// What a heading calls its section, such as 3.1, II or A.
pub type Numeral = Text where it.size > 0 and not it.has(' ')

// The digits and full stops of a section's number, such as 3.1.
pub fn numeral(number: [Size]) -> Text {
  proved require not number.is_empty()

  claim is_numeral(result)

  var text = "{number[0]}"
  for part in number[1..] { text.add(".{part}") }
  text
}

spec fn is_numeral(text: [u8]) -> Bool { text.size > 0 and not text.has(' ') }

spec fn spelled(number: [u8], use: Int) -> [u8] {
  if use == 1 { number } else { number + [' '] + "(use " + signed_decimal(use) + ")" }
}

pub type Namer { times_used: Map<Text, Size> }

pub fn Namer.new() -> Namer { Namer { times_used: Map() } }

// Whether a later call could return this name.
pub spec fn Namer.may_give(self, name: [u8]) -> Bool {
  any number: Text {
    any use: Int {
      is_numeral(number) and use > (@times_used.get(number) else 0) and name == spelled(number, use)
    }
  }
}

// A number that's used again, as in an annex, gets a name such as "1 (use 2)".
pub fn Namer.next(edit self, text: Numeral) -> Text {
  claim (old self).may_give(result) and not @may_give(result)
  claim every name: Text {
    if @may_give(name) { (old self).may_give(name) }
  }

  count = (@times_used.get(text) else 0) + 1
  @times_used[text] = count
  name = if count == 1 { "{text}" } else { "{text} (use {count})" }
  prove name == spelled(text, count)

  name
}
