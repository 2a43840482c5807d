// figures ENGLISH FRENCH
//
// Exits with 0 if the two editions' figures agree, with 1 if there are findings, and with 2 if the
// check couldn't be made.
import cli
import io
import ./edition
import ./findings
import ./report

// Flags the amounts, dates and deadlines that differ between the two editions of a notice.
data Options {
  english: cli.File,  // the English edition, as UTF-8 text or Markdown
  french: cli.File,   // the French edition, with the same section numbers
}

Options is cli.Cli { english as "ENGLISH", french as "FRENCH" }

// Prints the report, and returns whether the editions agree.
fn check(options: Options) -> Bool {
  english = edition.read(:english, io.read_text(options.english.path()))
  french = edition.read(:french, io.read_text(options.french.path()))
  comparisons = findings.compare(english, french)
  io.with_stdout(add => add(report.write(comparisons)))
  comparisons.all(comparison => comparison.fault_count() == 0)
}

fn main() -> u8 {
  options = cli.read<Options>("figures") catch e { return cli.report(e) }
  agrees = check(options) catch e { return io.report(2, "figures: {e}") }
  if agrees { 0 } else { 1 }
}
