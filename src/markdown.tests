import ./reading { english, french }

fn displayed(written: Str) -> Text { Display(written).text }

test "a reference is its character" {
  expect displayed(each("&nbsp;", "&#160;", "&#xA0;", "&#Xa0;", "&#0000000160;")) == "\u{a0}"
  expect displayed("&ensp;&emsp;&thinsp;&numsp;") == "\u{2002}\u{2003}\u{2009}\u{2007}"
  expect displayed("&ndash;&mdash;&minus;&laquo;&rdquo;&quot;&apos;&rsquo;&amp;") == "–—−«”\"'’&"
  expect displayed("&dollar;&cent;&euro;&pound;&Eacute;&ccedil;&oelig;") == "$¢€£Éçœ"

  // Old web copy has the numbers of Windows-1252, which a browser shows as these.
  expect displayed("&#128;&#146;&#150;") == "€’–"
}

test "what's unknown or invalid stays as it is" {
  written = each(
    "&",
    "&;",
    "&#;",
    "&#x;",
    "&nbsp",
    "&#160",
    "&NBSP;",
    "&nbspx;",
    "&#0;",
    "&#12a;",
    "&#xD800;",
    "&#1114112;",
    "&#99999999999999999999;",
    "R&D; \\",
    `\n \5 \é \ `,
  )
  expect displayed(written) == written
}

test "markup is read once" {
  expect displayed(each("&amp;nbsp;", "&#38;nbsp;", `\&nbsp;`)) == "&nbsp;"
  expect displayed(each(`\\$`, "&#92;$", `\\&#36;`)) == `\$`
  expect english("30&amp;nbsp;days") == "30"
}

expect english(`\$1\,500\.50, 5\–10\%`) == "1,500.5 dollars; 5 percent; 10 percent"
expect french(each("1&#10;500 $", "1&nbsp;\n500 $", "&#49; 5&#48;0 $")) == "1,500 dollars"

test "an ordinal's ending may be raised" {
  day = each(
    "1<sup>er</sup> ",
    "1<SUP>ER</SUP> ",
    "**1**<sup>**er**</sup> ",
    "&#49;<sup>er&nbsp;</sup>",
  )
  expect french("le {day}juillet 2027") == "1 July 2027"
  expect french("le 2<sup>{each("e", "ème", "&egrave;me")}</sup> jour de mai") == "2 May"
  expect english("July 3<sup>rd</sup>, 2027") == "3 July 2027"
  expect displayed(each("1&lt;sup>er</sup>", `1\<sup>er</sup>`)) == "1<sup>er</sup>"
}

test "a footnote's digits never join a number" (amount: u16, note: u16) {
  expect english("{amount}<sup>{note}</sup>") == english("{amount}; {note}")
  expect english("${amount}.<sup>{note}</sup>") == english("${amount}; {note}")
  expect french("{amount}<sup>&nbsp;{note}</sup>") == french("{amount}; {note}")
  expect french("{amount} $<sup>{note}</sup>") == french("{amount} $; {note}")
}

test "nor do its letters" {
  expect english("$50<sup>1</sup>, $50<sup>b</sup>") == "50 dollars; 50 dollars; 1"
  expect french("30 jours<sup>e</sup>") == "30 days"
}
