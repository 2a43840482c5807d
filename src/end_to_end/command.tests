// Runs the real main on a simulated machine, whose files en and fr hold the two editions.
import server/scenarios { CommandResult, run_command }
import ../main

pub fn with_editions(english: Str, french: Str, scene: fn()) {
  scenarios.run(
    main.main,
    autostart: false,
    files: [("en", "{english}"), ("fr", "{french}")],
    scene,
  )
}

pub fn expect_report(
  english: Str,
  french: Str,
  exit_code: u8,
  report_text: Str,
  options: Str = "",
) {
  with_editions(english, french, () => {
    expect run_command("{options}en fr") == CommandResult { exit_code, stdout: "{report_text}\n" }
  })
}
