import ./facts { Form, Seed }

fn sentences_in(language: Language, text: Str) -> Text {
  all = read(language, text).flat_map(section => section.sentences)
  all.map(sentence => "{sentence.line}:{sentence.text}").join("|")
}

test "sentences keep their words and know their lines" {
  expect sentences_in(:english, "1. Fees\nPay **$5** by\nFriday. **Why?**\nAsk Dr. J. Roy.")
    == "1:Fees|2:Pay **$5** by Friday.|3:**Why?**|4:Ask Dr. J. Roy."
  expect sentences_in(:french, "« Payez 5 $. » Merci !") == "1:« Payez 5 $. »|1:Merci !"
  expect sentences_in(:english, "1.\nPay now.") == "2:Pay now."
}

test "a wrapped sentence is quoted without its margins" {
  expect sentences_in(:english, "> Pay by \u{a0}\n>  \u{a0}Friday.  \n> Thanks.\u{a0}")
    == "1:Pay by Friday.|3:Thanks."
}

test "written-out characters are quoted as they are, and add no lines" {
  expect sentences_in(:english, "1&#46;&nbsp;Pay&#10;\\$5\\. \\*Or&nbsp;\nless. &Eacute;t&eacute;")
    == "1:Pay&#10;\\$5\\.|1:\\*Or&nbsp; less.|2:&Eacute;t&eacute;"
  expect sentences_in(:english, "&gt;50 staff") == "1:&gt;50 staff"
}

test "a full stop inside a figure doesn't end a sentence" {
  expect sentences_in(:english, "Due Jan. 5 at 5 p.m. ET. Or 6 p.m. Pay $1.50.")
    == "1:Due Jan. 5 at 5 p.m. ET.|1:Or 6 p.m.|1:Pay $1.50."
}

test "a deadline is one sentence, however its time, weekday and date are written" (
  size: u64,
  time_form: Form,
  day_form: Form,
  date_form: Form,
) {
  time = Seed { kind: :time, size }.fact().written(:english, time_form)
  weekday = Seed { kind: :weekday, size }.fact().written(:english, day_form)
  for kind in [facts.Kind.date, :ambiguous_date] {
    date = Seed { kind, size }.fact().written(:english, date_form)
    for day in [weekday, date, "{weekday}, {date}", "{weekday[..3]}. {date}"] {
      for lead in ["{time} ", "{time}\n", "**{time}** ", "({time}) "] {
        deadline = "Apply by {lead}{day}."
        expect sentences_in(:english, "{deadline} Thanks.")
            .split('|')
            .map(found => found[2..])
            .list()
          == [deadline.replace("\n", " "), "Thanks."]
      }
    }
  }
}

test "other full stops before a weekday or a date still end their sentences" {
  expect sentences_in(
    :english,
    "By 5 p.m. May we go? By 5 pm. Friday is late. Or Monday. May 3 is too.",
  ) == "1:By 5 p.m.|1:May we go?|1:By 5 pm.|1:Friday is late.|1:Or Monday.|1:May 3 is too."
}

expect sentences_in(:english, "1. By 5 p.m.\nFriday.") == "1:By 5 p.m. Friday."
expect sentences_in(:french, "Avant le ven. 5 mars.") == "1:Avant le ven. 5 mars."

test "a scale's letter isn't an initial" {
  expect sentences_in(:english, "Pay $5M.\nOr £5 K. Ask J. Roy.")
    == "1:Pay $5M.|2:Or £5 K.|2:Ask J. Roy."
}

test "a figure knows its words and its sentence" {
  [section] = read(:french, "Bonjour. Payez 1\n500 $ avant le 3 mars.") else panic("one section")
  expect section.figures.map(figure => "{figure.written}@{figure.sentence}").join("|")
    == "1 500 $@1|3 mars@1"
}

test "a raised ending is quoted with both its tags" {
  [section] = read(:french, "Au 2<sup>e</sup> étage.") else panic("one section")
  expect section.figures.map(figure => figure.written) == ["2<sup>e</sup>"]
}

const pieces =
  "1 03 12 31 500 2027 , . - / : $ % ( ) * # | h a à et and of un one half demi million "
    + "cent cents vingt second March mars p.m. midi days heures Sept Îles Sept-Îles US ½ é \u{ad} "
    + "& ; \\ &nbsp; &#10; &#49; &amp; &nvlt; &fjlig; <sup> </sup> <sup>er</sup>"
    + " <sup>1</sup> [^2] ² † <b> </b> <br> [ ](x) ` < >"

// Words and signs of figures, in any order, reach far more of the readers than random text does.
test "any jumble can be read, and each figure is in its sentence" (
  picks: List<(u8, u8)>,
  language: Language,
) {
  words = pieces.words().list()
  var text = ""
  for (word, gap) in picks {
    text.add(words[Int(word) % words.size])
    text.add(["", " ", " ", " ", "\n", "\n\n"][Int(gap) % 6])
  }

  for section in read(language, text) {
    for figure in section.figures {
      expect section.sentences[figure.sentence].text.contains(figure.written)
    }
  }
}

test "a time in another sentence doesn't decide whether a zone is read" {
  (time, date) = ("Call at 5 pm.", "It opens March 3 (ET).")
  expect read(:english, each("{time} {date}", "{date} {time}"))[0].figures.size == 2
}
