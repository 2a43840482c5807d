// Runs the real command on generated notices, and reads its report back as an editor would. The
// drafts know each fact's sentence and line, and the model knows which facts have to be reported.
import server/scenarios { CommandResult, run_command }
import ./drafts { Draft, Notice, SectionNumber }
import ./facts { Fact }
import ./main

// One edition's side of the report, with the facts that it has quoted so far.
data Side { draft: Draft, quoted: List<(SectionNumber, Fact)> = [] }

// The figure that a headline quotes from an edition.
fn quotation(headline_text: Str, language: Language) -> Text? {
  rest = try headline_text.cut_text("{language.title} \"").1
  rest.cut('"').0
}

// Checks the line that's printed under some headlines. It has to give a sentence of this section
// with its line number, and each figure that they quote has to have been put in that sentence.
fn Side.read_sentence(edit self, section: SectionNumber, headlines: [Text], printed: Str) {
  language = @draft.language
  quotations = headlines.filter_map(headline_text => quotation(headline_text, language))
  if not @draft.sections.has(section) {
    expect quotations.is_empty() and printed == "    {language.title}: no text in this section"
    return
  }

  note = if quotations.is_empty() { " (closest sentence)" } else { "" }
  is_printed = @draft.sentences.map(sentence => {
    sentence.section == section
      and printed == "    {language.title}, line {sentence.line}{note}: {sentence.text}"
  })

  expect is_printed.has(true)
  for written in quotations {
    mention = @draft.mentions.first_where(m => m.written == written and is_printed[m.sentence])
      else panic("{written} isn't in the sentence that's shown")
    @quoted.push((section, mention.fact))
  }
}

fn Side.expect_what_is_owed(self, other: Draft) {
  for mention in @draft.mentions {
    (section, fact) = (mention.section, mention.fact)
    expect @quoted.count(place => place == (section, fact)) == @draft.owed(other, section, fact)
  }
}

fn Side.quotes_an_ambiguous_date(self, headline_text: Str) -> Bool {
  written = quotation(headline_text, @draft.language) else return false
  @draft.mentions.any(
    mention => mention.written == written and mention.fact.kind == :ambiguous_date
  )
}

fn expected_verdict(headline_text: Str, sides: [Side]) -> Text {
  if sides.any(side => side.quotes_an_ambiguous_date(headline_text)) { return "Ambiguous date" }
  silent = Language.all.first_where(language => quotation(headline_text, language) is none)
  silent.map(language => "Missing from the {language.title}") else "Different"
}

// Reads the lines above the summary, and returns how many faults they show.
fn read_findings(printed: Str, edit sides: [Side]) -> Int {
  var section: SectionNumber? = none, faults = 0
  for block in printed.split_text("\n\n") {
    var lines = block.lines().map(line => "{line}")
    if lines.is_empty() { continue }
    if not lines[0].starts_with(" ") {
      titles = ["Before any numbered section", "Section 1", "Section 2", "Section 3"]
      title = lines.remove(0)
      titled = titles.find(title) else panic("there's no such section")
      section = titled
      if sides.first_where(side => not side.draft.sections.has(titled)) is some(side) {
        expect lines == ["  The {side.draft.language.title} edition has no section {titled}."]
        faults += 1
        continue
      }
    }

    current = section else panic("a finding comes before any title")
    expect lines.size >= 3
    headlines = lines[..lines.size - 2]
    for line in headlines {
      expect line.starts_with("  {expected_verdict(line, sides)}: ")
    }

    for index in 0..2 {
      sides[index].read_sentence(current, headlines, lines[headlines.size + index])
    }

    faults += headlines.size
  }

  faults
}

fn expect_true_report(english: Draft, french: Draft, outcome: CommandResult) {
  (body, last_line) = match outcome.stdout.trim_suffix("\n").cut_last('\n') {
    (above, some(last)) => (above, last)
    (only, none) => ("", only)
  }

  var sides = [Side { draft: english }, Side { draft: french }]
  faults = read_findings(body, edit sides)
  sides[0].expect_what_is_owed(french)
  sides[1].expect_what_is_owed(english)

  agrees =
    [0, 1, 2, 3].all(n => english.is_confirmed(french, n) and french.is_confirmed(english, n))
  expect (faults == 0) == agrees
  expect outcome.exit_code == if agrees { 0 } else { 1 }
  expect outcome.stderr == ""

  verdict_text = if agrees { "The figures agree" } else { faults.with_noun("finding", "findings") }
  figures = english.mentions.size.with_noun("figure", "figures")
  sections = max(english.sections.size, french.sections.size) - 1
  expect last_line
    == "{verdict_text}. Read {figures} in English and {french.mentions.size} in French, "
      + "in {sections} numbered sections."
}

fn check_command(notice: Notice) {
  (english, french) = (notice.draft(:english), notice.draft(:french))
  files = [("en", english.text.bytes), ("fr", french.text.bytes)]
  scenarios.run(main.main, autostart: false, files: files, () => {
    expect_true_report(english, french, run_command("en fr"))
  })
}

test "the report shows just what's owed, each with its sentence and line" (notice: Notice)
    with scenarios {
  check_command(notice)
}

test "so it does for one fault among facts that agree" (notice: Notice, odd: drafts.Entry)
    with scenarios {
  var sound = notice.mended()
  sound.entries.push(odd)
  check_command(sound)
}
