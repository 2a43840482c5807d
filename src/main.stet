// figures ENGLISH FRENCH
//
// Exits with 0 if the two editions' figures agree, with 1 if there are findings, and with 2 if the
// check couldn't be made.
import cli
import io
import ./edition { Section }
import ./findings
import ./passage { Language }
import ./report
import ./suitability { Problem }

// Flags the amounts, dates and deadlines that differ between the two editions of a notice.
data Options {
  english: cli.File,  // the English edition, as UTF-8 text or Markdown
  french: cli.File,   // the French edition, with the same section numbers
}

Options is cli.Cli { english as "ENGLISH", french as "FRENCH" }

type WrongFile { expected: Language, problem: Problem }

WrongFile is Shown {
  fn text(self) -> LogLine {
    match @problem {
      :blank => "the {@expected.title} edition is empty"
      :written_in(language) =>
        "the {@expected.title} edition seems to be in {language.title}. Give the English file first"
    }
  }
}

fn load(file: cli.File, language: Language) -> List<Section> {
  claim if succeeds { edition.has_distinct_names(result) }

  text = io.read_text(file.path())
  if suitability.problem(language, text) is some(problem) {
    fail WrongFile { expected: language, problem }
  }

  edition.read(language, text)
}

// Prints the report, and returns whether the editions agree.
fn check(options: Options) -> Bool {
  english = load(options.english, :english)
  french = load(options.french, :french)
  comparisons = findings.compare(english, french)
  io.with_stdout(add => add(report.write(comparisons)))
  comparisons.all(comparison => comparison.fault_count() == 0)
}

fn main() -> u8 {
  options = cli.read<Options>("figures") catch e { return cli.report(e) }
  agrees = check(options) catch e { return io.report(2, "figures: {e}") }
  if agrees { 0 } else { 1 }
}
