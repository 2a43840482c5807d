// The command's report, refusals and exit codes. end_to_end/ has whole notices, by subject.
import server/scenarios { CommandResult, run_command, start_command, write_file }
import ./end_to_end/command { expect_report, with_editions }

test "editions that agree" with scenarios {
  expect_report(
    "1. It reached 1.5 million homes by March 3.",
    "1. Le 3 mars, il touchait 1 500 000 foyers.",
    0,
    "The figures agree. Read 2 figures in English and 2 in French, in 1 numbered section.",
  )
}

test "different and missing figures come with both sentences" with scenarios {
  expect_report(
    "1. Fund\nIt has $2 billion. Apply within\n30 days.",
    "1. Fonds\n\nIl a 2 billions de dollars.\nFaites vite.",
    1,
    """
      Section 1
        Different: English "$2 billion" (2,000,000,000 dollars), French "2 billions de dollars" (2,000,000,000,000 dollars)
          English, line 2: It has $2 billion.
          French, line 3: Il a 2 billions de dollars.

        Missing from the French: English "30 days"
          English, line 2: Apply within 30 days.
          French, line 4 (closest sentence): Faites vite.

      2 findings. Read 2 figures in English and 1 in French, in 1 numbered section.
      """,
  )
}

test "an ambiguous date is flagged though one reading matches" with scenarios {
  expect_report("Due 03/04/2027 at 25:00.", "Avant le 3 avril 2027.", 1, """
    Before any numbered section
      Ambiguous date: English "03/04/2027" (3 April 2027 or 4 March 2027), French "3 avril 2027" (3 April 2027); one reading matches
      Impossible: English "25:00" (no such time)
        English, line 1: Due 03/04/2027 at 25:00.
        French, line 1: Avant le 3 avril 2027.

    2 findings. Read 2 figures in English and 1 in French, in 0 numbered sections.
    """)
}

test "a missing section, whose text can't command the terminal" with scenarios {
  expect_report("1. Hello.", "1. Bonjour.\n2. Payez 5 $.\u{1b}c", 1, """
    Section 2
      The English edition has no section 2.

      Missing from the English: French "5 $" (5 dollars)
        English: no text in this section
        French, line 2: Payez 5 $.\u{fffd}c

    2 findings. Read 0 figures in English and 1 in French, in 2 numbered sections.
    """)
}

test "a shared impossible date and a section that the French lacks are faults" with scenarios {
  expect_report(
    """
      ## 1. Terms

      Pay on April 31, 2027.

      ## 2. Fines

      The fine is $100.
      """,
    """
      ## 1. Modalités

      Payez le 31 avril 2027.
      """,
    1,
    """
      Section 1
        Impossible: English "April 31, 2027" (no such date), French "31 avril 2027" (no such date)
          English, line 3: Pay on April 31, 2027.
          French, line 3: Payez le 31 avril 2027.

      Section 2
        The French edition has no section 2.

        Missing from the French: English "$100" (100 dollars)
          English, line 7: The fine is $100.
          French: no text in this section

      3 findings. Read 2 figures in English and 1 in French, in 2 numbered sections.
      """,
  )
}

test "a check that can't be made exits with 2" with scenarios {
  with_editions("Hello.", "Bonjour.", () => {
    expect run_command("en x")
      == CommandResult { exit_code: 2, stderr: "figures: \"x\": no such file or folder\n" }
    write_file("latin1", [u8('d'), 0xe9, 'c'])
    expect run_command(each("en latin1", "en")).exit_code == 2
    expect run_command("--help").stdout.contains("ENGLISH FRENCH")
  })
}

test "swapped or empty files are refused" with scenarios {
  with_editions("You must pay within ten days.", "Vous payez dans les vingt jours.", () => {
    swapped = "figures: the English edition seems to be in French. Give the English file first\n"
    expect run_command("fr en") == CommandResult { exit_code: 2, stderr: swapped }
    write_file("fr", "\n")
    expect run_command("en fr")
      == CommandResult { exit_code: 2, stderr: "figures: the French edition is empty\n" }
  })
}

test "files that hold each other's language are refused" with scenarios {
  with_editions(
    "Vous payez les frais dans les vingt jours.",
    "You must pay the fee within ten days.",
    () => {
      swapped = "figures: the English edition seems to be in French. Give the English file first\n"
      expect run_command("en fr") == CommandResult { exit_code: 2, stderr: swapped }
    },
  )
}

test "a reader that goes away ends the tool with 141" with scenarios {
  with_editions("Hello.", "Bonjour.", () => {
    process = start_command("en fr")
    process.close_output()
    expect process.wait_for_exit(1m) == 141
  })
}
