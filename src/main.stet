// figures ENGLISH FRENCH
//
// Exits with 0 if the two editions' figures agree, with 1 if there are findings, and with 2 if the
// check couldn't be made.
import cli
import io
import ./edition { Section }
import ./findings
import ./passage { Language }
import ./report
import ./suitability { Problem }

// The checker never changes an edition, or any other file.
claim never uses files except [files.read]

// Flags the amounts, dates and deadlines that differ between the two editions of a notice.
data Options {
  english: cli.File,  // the English edition, as UTF-8 text or Markdown
  french: cli.File,   // the French edition, with the same section numbers
  strict: Bool,       // also flag a bound, direction or rate that only one edition has
}

Options is cli.Cli { english as "ENGLISH", french as "FRENCH" }

type WrongFile { expected: Language, problem: Problem }

WrongFile is Shown {
  fn text(self) -> LogLine {
    match @problem {
      :blank => "the {@expected.title} edition is empty"
      :written_in(language) =>
        "the {@expected.title} edition seems to be in {language.title}. Give the English file first"
    }
  }
}

fn load(file: cli.File, language: Language) -> List<Section> {
  claim if succeeds { edition.has_distinct_names(result) }
  claim if succeeds {
    any io.read_text(path, _) returned text {
      path == file.path() and result == edition.read(language, text)
    }
  }

  text = io.read_text(file.path())
  if suitability.problem(language, text) is some(problem) {
    fail WrongFile { expected: language, problem }
  }

  edition.read(language, text)
}

// Prints the report, and returns whether the editions agree.
fn check(options: Options) -> Bool {
  // Both are about the two files that were named, each read in its own language.
  claim if succeeds {
    any load(english_file, first) returned english {
      any load(french_file, second) returned french {
        (english_file, first) == (options.english, :english)
          and (french_file, second) == (options.french, :french)
          and result == findings.all_agree(findings.compare(english, french, options.strict))
          and io.printed() == report.write(findings.compare(english, french, options.strict)).bytes
      }
    }
  }

  english = load(options.english, :english)
  french = load(options.french, :french)
  comparisons = findings.compare(english, french, options.strict)
  io.with_stdout(add => add(report.write(comparisons)))
  comparisons.all(comparison => comparison.fault_count() == 0)
}

fn main() -> u8 {
  // A valid command line always leads to one check, which alone decides the exit code.
  claim after cli.read<Options>(_, _, _, _, _) returned options { check(options) called }
  claim every check(_) returned agrees {
    result == if agrees { 0 } else { 1 }
  }

  claim cli.read<Options> called
  claim if check failed { result == 2 }
  claim check.calls.size <= 1
  claim never uses Stdout except [check, cli.read, cli.report]

  options = cli.read<Options>("figures") catch e { return cli.report(e) }
  agrees = check(options) catch e { return io.report(2, "figures: {e}") }
  if agrees { 0 } else { 1 }
}
