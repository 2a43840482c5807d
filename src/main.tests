// The command's report, refusals and exit codes. end_to_end/ has whole notices, by subject.
import server/scenarios { CommandResult, run_command, start_command, write_file }
import ./end_to_end/command { expect_report, with_editions }

test "editions that agree" with scenarios {
  expect_report(
    "1. It reached 1.5 million homes by March 3.",
    "1. Le 3 mars, il touchait 1 500 000 foyers.",
    0,
    "The figures agree. Read 2 figures in English and 2 in French, in 1 numbered section.",
  )
}

test "different and missing figures come with both sentences" with scenarios {
  expect_report(
    "1. Fund\nIt has $2 billion. Apply within\n30 days.",
    "1. Fonds\n\nIl a 2 billions de dollars.\nFaites vite.",
    1,
    """
      Section 1
        Different: English "$2 billion" (2,000,000,000 dollars), French "2 billions de dollars" (2,000,000,000,000 dollars)
          English, line 2: It has $2 billion.
          French, line 3: Il a 2 billions de dollars.

        Missing from the French: English "30 days"
          English, line 2: Apply within 30 days.
          French, line 4 (closest sentence): Faites vite.

      2 findings. Read 2 figures in English and 1 in French, in 1 numbered section.
      """,
  )
}

test "an ambiguous date is flagged though one reading matches" with scenarios {
  expect_report("Due 03/04/2027 at 25:00.", "Avant le 3 avril 2027.", 1, """
    Before any numbered section
      Ambiguous date: English "03/04/2027" (3 April 2027 or 4 March 2027), French "3 avril 2027" (3 April 2027); one reading matches
      Impossible: English "25:00" (no such time)
        English, line 1: Due 03/04/2027 at 25:00.
        French, line 1: Avant le 3 avril 2027.

    2 findings. Read 2 figures in English and 1 in French, in 0 numbered sections.
    """)
}

test "a missing section, whose text can't command the terminal" with scenarios {
  expect_report("1. Hello.", "1. Bonjour.\n2. Payez 5 $.\u{1b}c", 1, """
    Section 2
      The English edition has no section 2.

      Missing from the English: French "5 $" (5 dollars)
        English: no text in this section
        French, line 2: Payez 5 $.\u{fffd}c

    2 findings. Read 0 figures in English and 1 in French, in 2 numbered sections.
    """)
}

test "a check that can't be made exits with 2" with scenarios {
  with_editions("Hello.", "Bonjour.", () => {
    expect run_command("en x")
      == CommandResult { exit_code: 2, stderr: "figures: \"x\": no such file or folder\n" }
    write_file("latin1", [u8('d'), 0xe9, 'c'])
    expect run_command(each("en latin1", "en")).exit_code == 2
    expect run_command("--help").stdout.contains("ENGLISH FRENCH")
  })
}

test "swapped or empty files are refused" with scenarios {
  with_editions("You must pay within ten days.", "Vous payez dans les vingt jours.", () => {
    swapped = "figures: the English edition seems to be in French. Give the English file first\n"
    expect run_command("fr en") == CommandResult { exit_code: 2, stderr: swapped }
    write_file("fr", "\n")
    expect run_command("en fr")
      == CommandResult { exit_code: 2, stderr: "figures: the French edition is empty\n" }
  })
}

test "a reader that goes away ends the tool with 141" with scenarios {
  with_editions("Hello.", "Bonjour.", () => {
    process = start_command("en fr")
    process.close_output()
    expect process.wait_for_exit(1m) == 141
  })
}

test "a wrong deadline is found behind a written-out space" with scenarios {
  expect_report(
    "1. Deadline\n\nReply within 30&nbsp;days.",
    "1. Échéance\n\nRépondez dans les 30&nbsp;mois.",
    1,
    """
      Section 1
        Different: English "30&nbsp;days" (30 days), French "30&nbsp;mois" (30 months)
          English, line 3: Reply within 30&nbsp;days.
          French, line 3: Répondez dans les 30&nbsp;mois.

      1 finding. Read 1 figure in English and 1 in French, in 1 numbered section.
      """,
  )
}

test "references, escapes and raised endings are read as they display" with scenarios {
  expect_report(
    """
      ## Section 1

      The fee is $1,500 from July 1, 2027. A late payment costs \\$50 after August 3, 2027.
      """,
    """
      ## Article&nbsp;1

      Les droits sont de 1&#160;500&#xA0;$ dès le 1<sup>er</sup> juillet 2027. Le retard coûte 50 \\$ après le 3 ao&ucirc;t 2027.
      """,
    0,
    "The figures agree. Read 4 figures in English and 4 in French, in 1 numbered section.",
  )
}

test "a place's name is no figure" with scenarios {
  expect_report(
    """
      1. Offices

      The offices are in Trois-Rivières, Sept-Îles and Deux-Montagnes. They have 32 clerks.
      """,
    """
      1. Bureaux

      Les bureaux sont à Trois-Rivières, à Sept-Îles et à Deux-Montagnes. Ils ont TRENTE-DEUX commis.
      """,
    0,
    "The figures agree. Read 1 figure in English and 1 in French, in 1 numbered section.",
  )
}

test "a place's name confirms no figure" with scenarios {
  expect_report(
    "1. Offices\n\nThree offices open in Trois-Rivières.",
    "1. Bureaux\n\nDes bureaux ouvrent à Trois-Rivières.",
    1,
    """
      Section 1
        Missing from the French: English "Three" (3)
          English, line 3: Three offices open in Trois-Rivières.
          French, line 3 (closest sentence): Des bureaux ouvrent à Trois-Rivières.

      1 finding. Read 1 figure in English and 0 in French, in 1 numbered section.
      """,
  )
}

test "a withdrawn figure confirms none" with scenarios {
  expect_report(
    """
      ## 1. Fees

      The fee is ~~$50~~ waived.

      ## 2. Fines

      The fine is <!-- $200 --> repealed.
      """,
    """
      ## 1. Frais

      Les frais sont de 50 $.

      ## 2. Amendes

      L’amende est de 200 $.
      """,
    1,
    """
      Section 1
        Missing from the English: French "50 $" (50 dollars)
          English, line 3 (closest sentence): The fee is ~~$50~~ waived.
          French, line 3: Les frais sont de 50 $.

      Section 2
        Missing from the English: French "200 $" (200 dollars)
          English, line 7 (closest sentence): The fine is <!-- $200 --> repealed.
          French, line 7: L’amende est de 200 $.

      2 findings. Read 0 figures in English and 2 in French, in 2 numbered sections.
      """,
  )
}

test "a withdrawn figure or section needs no confirming" with scenarios {
  expect_report(
    """
      ## 1. Fees

      The fee is ~~$50~~ $60. Pay by March <del>3</del> <ins>5</ins>, 2027, or within <s>30</s> 45 days.

      <!--

      ## 2. Fines

      The fine is $200.

      -->
      """,
    """
      ## 1. Frais

      Les frais sont de 60 $. Payez d’ici le 5 mars 2027 ou dans les 45 jours.
      """,
    0,
    "The figures agree. Read 3 figures in English and 3 in French, in 1 numbered section.",
  )
}

test "an unclosed mark is ordinary text, and a comment's lines are counted" with scenarios {
  expect_report(
    """
      ## 1. Fees

      <!-- Draft of 4 January
      Fee was $40 -->

      The fee is ~~ $50.

      The fine is ~~$90~~ $100.
      """,
    """
      ## 1. Frais

      Les frais sont de 50 $.

      L’amende est de 90 $.
      """,
    1,
    """
      Section 1
        Different: English "$100" (100 dollars), French "90 $" (90 dollars)
          English, line 8: The fine is ~~$90~~ $100.
          French, line 5: L’amende est de 90 $.

      1 finding. Read 2 figures in English and 2 in French, in 1 numbered section.
      """,
  )
}

test "a date with spaces is compared as a date" with scenarios {
  expect_report(
    """
      ## 1. Dates

      Apply by 2027 04 05.

      ## 2. Hearing

      It is on 03 04 2027.

      ## 3. Decision

      It comes on 15 06 2027.
      """,
    """
      ## 1. Dates

      Faites la demande d’ici le 2027 05 04.

      ## 2. Audience

      Elle a lieu le 3 avril 2027.

      ## 3. Décision

      Elle est rendue le 15 juin 2027.
      """,
    1,
    """
      Section 1
        Different: English "2027 04 05" (5 April 2027), French "2027 05 04" (4 May 2027)
          English, line 3: Apply by 2027 04 05.
          French, line 3: Faites la demande d’ici le 2027 05 04.

      Section 2
        Ambiguous date: English "03 04 2027" (3 April 2027 or 4 March 2027), French "3 avril 2027" (3 April 2027); one reading matches
          English, line 7: It is on 03 04 2027.
          French, line 7: Elle a lieu le 3 avril 2027.

      2 findings. Read 3 figures in English and 3 in French, in 3 numbered sections.
      """,
  )
}

test "a deadline's sentence is shown whole" with scenarios {
  expect_report(
    """
      ## 1. Deadline

      Apply by 5 p.m. Friday, March 5, 2027. Late forms are refused.

      ## 2. Hearing

      Come at 9 a.m. April 6, 2027, to the office.
      """,
    """
      ## 1. Échéance

      Faites la demande d’ici 17 h le vendredi 12 mars 2027. Les formulaires en retard sont refusés.

      ## 2. Audience

      Venez au bureau à 10 h le 6 avril 2027.
      """,
    1,
    """
      Section 1
        Different: English "March 5, 2027" (5 March 2027), French "12 mars 2027" (12 March 2027)
          English, line 3: Apply by 5 p.m. Friday, March 5, 2027.
          French, line 3: Faites la demande d’ici 17 h le vendredi 12 mars 2027.

      Section 2
        Different: English "9 a.m." (09:00), French "10 h" (10:00)
          English, line 7: Come at 9 a.m. April 6, 2027, to the office.
          French, line 7: Venez au bureau à 10 h le 6 avril 2027.

      2 findings. Read 5 figures in English and 5 in French, in 2 numbered sections.
      """,
  )
}

test "different bounds on an amount, a date and an age" with scenarios {
  expect_report(
    """
      ## 1. Terms

      The fine is at least $500.

      ## 2. Terms

      Apply by March 3, 2027.

      ## 3. Terms

      You must be 18 or older.
      """,
    """
      ## 1. Modalités

      L’amende est d’au plus 500 $.

      ## 2. Modalités

      Faites la demande avant le 3 mars 2027.

      ## 3. Modalités

      Vous devez avoir plus de 18 ans.
      """,
    1,
    """
      Section 1
        Different bound: English "$500" (at least), French "500 $" (at most)
          English, line 3: The fine is at least $500.
          French, line 3: L’amende est d’au plus 500 $.

      Section 2
        Different bound: English "March 3, 2027" (no later than), French "3 mars 2027" (before)
          English, line 7: Apply by March 3, 2027.
          French, line 7: Faites la demande avant le 3 mars 2027.

      Section 3
        Different bound: English "18" (at least), French "18 ans" (more than)
          English, line 11: You must be 18 or older.
          French, line 11: Vous devez avoir plus de 18 ans.

      3 findings. Read 3 figures in English and 3 in French, in 3 numbered sections.
      """,
  )
}

test "a different bound, direction and rate" with scenarios {
  expect_report(
    """
      ## 1. Terms

      Give notice at least two weeks before the sale.

      ## 2. Terms

      We pay $250 per child per month.
      """,
    """
      ## 1. Modalités

      Donnez un avis dans les 14 jours suivant la vente.

      ## 2. Modalités

      Nous versons 250 $ par semaine par enfant.
      """,
    1,
    """
      Section 1
        Different bound: English "two weeks" (at least), French "14 jours" (at most)
        Different direction: English "two weeks" (before), French "14 jours" (after)
          English, line 3: Give notice at least two weeks before the sale.
          French, line 3: Donnez un avis dans les 14 jours suivant la vente.

      Section 2
        Different rate: English "$250" (per month), French "250 $" (per week)
          English, line 7: We pay $250 per child per month.
          French, line 7: Nous versons 250 $ par semaine par enfant.

      3 findings. Read 2 figures in English and 2 in French, in 2 numbered sections.
      """,
  )
}

test "a deadline's bound is compared on its time" with scenarios {
  expect_report(
    """
      ## 1. Terms

      Come before 5 p.m. on Friday, March 5, 2027.

      ## 2. Terms

      Pay by 11:59 p.m. on May 28, 2027.
      """,
    """
      ## 1. Modalités

      Venez le vendredi 5 mars 2027 après 17 h.

      ## 2. Modalités

      Payez avant 23 h 59 le 28 mai 2027.
      """,
    1,
    """
      Section 1
        Different bound: English "5 p.m." (no later than), French "17 h" (no earlier than)
          English, line 3: Come before 5 p.m. on Friday, March 5, 2027.
          French, line 3: Venez le vendredi 5 mars 2027 après 17 h.

      1 finding. Read 5 figures in English and 5 in French, in 2 numbered sections.
      """,
  )
}

test "a term that only one edition has is no fault" with scenarios {
  expect_report(
    """
      ## 1. Terms

      The grant is up to $5,000.

      ## 2. Terms

      The monthly fee is $50.

      ## 3. Terms

      Do not send more than $200.
      """,
    """
      ## 1. Modalités

      La subvention est de 5 000 $.

      ## 2. Modalités

      Les frais sont de 50 $ par mois.

      ## 3. Modalités

      N’envoyez pas plus de 200 $.
      """,
    0,
    """
      The figures agree. Read 3 figures in English and 3 in French, in 3 numbered sections.
      """,
  )
}

test "terms are read through Markdown, but aren't compared on an ambiguous date" with scenarios {
  expect_report(
    """
      ## 1. Terms

      Apply ~~before~~ **after** March 3, 2027.

      ## 2. Terms

      Pay before 03/04/2027.
      """,
    """
      ## 1. Modalités

      Faites la demande avant le&nbsp;3 mars 2027.

      ## 2. Modalités

      Payez après le 3 avril 2027.
      """,
    1,
    """
      Section 1
        Different bound: English "March 3, 2027" (after), French "3 mars 2027" (before)
          English, line 3: Apply ~~before~~ **after** March 3, 2027.
          French, line 3: Faites la demande avant le&nbsp;3 mars 2027.

      Section 2
        Ambiguous date: English "03/04/2027" (3 April 2027 or 4 March 2027), French "3 avril 2027" (3 April 2027); one reading matches
          English, line 7: Pay before 03/04/2027.
          French, line 7: Payez après le 3 avril 2027.

      2 findings. Read 2 figures in English and 2 in French, in 2 numbered sections.
      """,
  )
}

test "terms that are worded differently agree, even in a strict check" with scenarios {
  expect_report(
    """
      ## 1. Terms

      We lend up to $1.5 million a year.

      ## 2. Terms

      The wage is no less than $17.75/hour.

      ## 3. Terms

      Apply on or after April 6, 2027.

      ## 4. Terms

      It runs from May 3 until June 4, 2027.

      ## 5. Terms

      Pay by 11:59 p.m. on May 28, 2027.
      """,
    """
      ## 1. Modalités

      Nous prêtons un maximum de 1 500 000 $ par année.

      ## 2. Modalités

      Le salaire est d’au moins 17,75 $ l’heure.

      ## 3. Modalités

      Faites la demande à compter du 6 avril 2027.

      ## 4. Modalités

      Il se tient du 3 mai au 4 juin 2027.

      ## 5. Modalités

      Payez au plus tard le 28 mai 2027 à 23 h 59.
      """,
    0,
    """
      The figures agree. Read 7 figures in English and 7 in French, in 5 numbered sections.
      """,
    options: "--strict ",
  )
}

test "a strict check reports a term that only one edition has" with scenarios {
  expect_report(
    """
      ## 1. Terms

      The grant is up to $5,000.

      ## 2. Terms

      The monthly fee is $50.

      ## 3. Terms

      Do not send more than $200.
      """,
    """
      ## 1. Modalités

      La subvention est de 5 000 $.

      ## 2. Modalités

      Les frais sont de 50 $ par mois.

      ## 3. Modalités

      N’envoyez pas plus de 200 $.
      """,
    1,
    """
      Section 1
        Bound missing from the French: English "$5,000" (at most)
          English, line 3: The grant is up to $5,000.
          French, line 3 (closest sentence): La subvention est de 5 000 $.

      Section 2
        Rate missing from the English: French "50 $" (per month)
          English, line 7 (closest sentence): The monthly fee is $50.
          French, line 7: Les frais sont de 50 $ par mois.

      2 findings. Read 3 figures in English and 3 in French, in 3 numbered sections.
      """,
    options: "--strict ",
  )
}

test "a value's equal terms cancel, and a different value's aren't compared" with scenarios {
  expect_report(
    """
      ## 1. Terms

      Loans of less than $900 are free. Loans of $900 or more bear interest.

      ## 2. Terms

      Parking is $40 a month. Storage is $40 a week.

      ## 3. Terms

      The fine is at least $500.
      """,
    """
      ## 1. Modalités

      Les prêts d’au moins 900 $ portent intérêt. Les prêts de moins de 900 $ sont gratuits.

      ## 2. Modalités

      L’entreposage coûte 40 $ par jour. Le stationnement coûte 40 $ par mois.

      ## 3. Modalités

      L’amende est d’au plus 600 $.
      """,
    1,
    """
      Section 2
        Different rate: English "$40" (per week), French "40 $" (per day)
          English, line 7: Storage is $40 a week.
          French, line 7: L’entreposage coûte 40 $ par jour.

      Section 3
        Different: English "$500" (500 dollars), French "600 $" (600 dollars)
          English, line 11: The fine is at least $500.
          French, line 11: L’amende est d’au plus 600 $.

      2 findings. Read 5 figures in English and 5 in French, in 3 numbered sections.
      """,
    options: "--strict ",
  )
}

test "under the same sentences, findings about terms follow those about values" with scenarios {
  expect_report("Pay at least $5 by May 3.", "Payez au plus 5 $ d’ici le 4 mai.", 1, """
    Before any numbered section
      Different: English "May 3" (3 May), French "4 mai" (4 May)
      Different bound: English "$5" (at least), French "5 $" (at most)
        English, line 1: Pay at least $5 by May 3.
        French, line 1: Payez au plus 5 $ d’ici le 4 mai.

    2 findings. Read 2 figures in English and 2 in French, in 0 numbered sections.
    """)
}

test "both bounds of \"not less than … and not more than\" are compared" with scenarios {
  expect_report(
    """
      ## 1. Terms

      The fine is not less than $500 and not more than $5,000.

      ## 2. Terms

      We pay no less than $5 and no more than $10.

      ## 3. Terms

      Do not send more than $200.
      """,
    """
      ## 1. Modalités

      L’amende est d’au moins 500 $ et de moins de 5 000 $.

      ## 2. Modalités

      Nous versons au plus 10 $ et au moins 5 $.

      ## 3. Modalités

      N’envoyez pas plus de 200 $.
      """,
    1,
    """
      Section 1
        Different bound: English "$5,000" (at most), French "5 000 $" (less than)
          English, line 3: The fine is not less than $500 and not more than $5,000.
          French, line 3: L’amende est d’au moins 500 $ et de moins de 5 000 $.

      1 finding. Read 5 figures in English and 5 in French, in 3 numbered sections.
      """,
    options: "--strict ",
  )
}

test "the year may be on another date in each edition" with scenarios {
  expect_report(
    """
      ## 1. Terms

      It opens on March 3, 2027, and closes on April 16.

      ## 2. Terms

      It runs from May 3 to June 4, 2028. We reply on July 7.
      """,
    """
      ## 1. Modalités

      Il ouvre le 3 mars et ferme le 16 avril 2027.

      ## 2. Modalités

      Il se tient du 3 mai au 4 juin. Nous répondons le 7 juillet 2028.
      """,
    0,
    """
      The figures agree. Read 5 figures in English and 5 in French, in 2 numbered sections.
      """,
  )
}

test "a date is shown and its terms are compared with the year that it took" with scenarios {
  expect_report(
    """
      ## 1. Terms

      It opens on March 3, 2027. It closes on April 16.

      ## 2. Terms

      It opens on 2027-05-03. Apply by June 18.
      """,
    """
      ## 1. Modalités

      Il ouvre le 3 mars 2027. Il ferme le 17 avril 2027.

      ## 2. Modalités

      Il ouvre le 3 mai. Faites la demande avant le 18 juin 2027.
      """,
    1,
    """
      Section 1
        Different: English "April 16" (16 April 2027), French "17 avril 2027" (17 April 2027)
          English, line 3: It closes on April 16.
          French, line 3: Il ferme le 17 avril 2027.

      Section 2
        Different bound: English "June 18" (no later than), French "18 juin 2027" (before)
          English, line 7: Apply by June 18.
          French, line 7: Faites la demande avant le 18 juin 2027.

      2 findings. Read 4 figures in English and 4 in French, in 2 numbered sections.
      """,
  )
}

test "another section's date lends no year, and nor does a month" with scenarios {
  expect_report(
    """
      ## 1. Terms

      It opens on March 3, 2027.

      ## 2. Terms

      It closes on April 16.

      ## 3. Terms

      We decide in May 2027. We pay on June 18.
      """,
    """
      ## 1. Modalités

      Il ouvre le 3 mars 2027.

      ## 2. Modalités

      Il ferme le 16 avril 2027.

      ## 3. Modalités

      Nous décidons en mai 2027. Nous payons le 18 juin 2027.
      """,
    1,
    """
      Section 2
        Different: English "April 16" (16 April), French "16 avril 2027" (16 April 2027)
          English, line 7: It closes on April 16.
          French, line 7: Il ferme le 16 avril 2027.

      Section 3
        Different: English "June 18" (18 June), French "18 juin 2027" (18 June 2027)
          English, line 11: We pay on June 18.
          French, line 11: Nous payons le 18 juin 2027.

      2 findings. Read 4 figures in English and 4 in French, in 3 numbered sections.
      """,
  )
}

test "an ambiguous or withdrawn date lends no year" with scenarios {
  expect_report(
    """
      ## 1. Terms

      It opens on 03/04/2027. It closes on May 16.

      ## 2. Terms

      It opens on March 3, 2027. <!-- Was December 1, 2026. --> It closes on April 16.
      """,
    """
      ## 1. Modalités

      Il ouvre le 3 avril 2027. Il ferme le 16 mai.

      ## 2. Modalités

      Il ouvre le 3 mars 2027. Il ferme le 16 avril 2027.
      """,
    1,
    """
      Section 1
        Ambiguous date: English "03/04/2027" (3 April 2027 or 4 March 2027), French "3 avril 2027" (3 April 2027); one reading matches
          English, line 3: It opens on 03/04/2027.
          French, line 3: Il ouvre le 3 avril 2027.

      1 finding. Read 4 figures in English and 4 in French, in 2 numbered sections.
      """,
  )
}

test "February 29 stays without a year that has no such day" with scenarios {
  expect_report(
    """
      ## 1. Terms

      It opens on January 10, 2028. It closes on February 29.

      ## 2. Terms

      It opens on January 11, 2027. It closes on February 29.
      """,
    """
      ## 1. Modalités

      Il ouvre le 10 janvier. Il ferme le 29 février 2028.

      ## 2. Modalités

      Il ouvre le 11 janvier 2027. Il ferme le 28 février.
      """,
    1,
    """
      Section 2
        Different: English "February 29" (29 February), French "28 février" (28 February 2027)
          English, line 7: It closes on February 29.
          French, line 7: Il ferme le 28 février.

      1 finding. Read 4 figures in English and 4 in French, in 2 numbered sections.
      """,
  )
}

test "\"nor more than\" and \"au plus de\" are upper bounds" with scenarios {
  expect_report(
    """
      ## 1. Terms

      The fine is not less than $500 nor more than $5,000.

      ## 2. Terms

      The sum is not less than $5 or more than $10.

      ## 3. Terms

      It has at least 5 members and at most 9.

      ## 4. Terms

      Report sums of less than $20 or more than $30.
      """,
    """
      ## 1. Modalités

      L’amende est d’au moins 500 $ et de plus de 5 000 $.

      ## 2. Modalités

      La somme est au moins de 5 $ et au plus de 10 $.

      ## 3. Modalités

      Il compte pas moins de 5 membres ni plus de 9.

      ## 4. Modalités

      Déclarez les sommes de plus de 30 $ ou de moins de 20 $.
      """,
    1,
    """
      Section 1
        Different bound: English "$5,000" (at most), French "5 000 $" (more than)
          English, line 3: The fine is not less than $500 nor more than $5,000.
          French, line 3: L’amende est d’au moins 500 $ et de plus de 5 000 $.

      1 finding. Read 8 figures in English and 8 in French, in 4 numbered sections.
      """,
    options: "--strict ",
  )
}

test "\"no later than\" a period before something is at least that period" with scenarios {
  expect_report(
    """
      ## 1. Terms

      File at least 30 days before the hearing.

      ## 2. Terms

      File at most 20 days before the hearing.

      ## 3. Terms

      Pay no later than 10 days after the hearing.

      ## 4. Terms

      Book no later than 5 days in advance.
      """,
    """
      ## 1. Modalités

      Déposez au plus tard 30 jours avant l’audience.

      ## 2. Modalités

      Déposez au plus tard 20 jours avant l’audience.

      ## 3. Modalités

      Payez au plus 10 jours après l’audience.

      ## 4. Modalités

      Réservez au moins 5 jours à l’avance.
      """,
    1,
    """
      Section 2
        Different bound: English "20 days" (at most), French "20 jours" (at least)
          English, line 7: File at most 20 days before the hearing.
          French, line 7: Déposez au plus tard 20 jours avant l’audience.

      1 finding. Read 4 figures in English and 4 in French, in 4 numbered sections.
      """,
    options: "--strict ",
  )
}

test "a period with an article is compared if it has a term or ends its sentence" with scenarios {
  expect_report(
    """
      ## 1. Terms

      Apply a month before the hearing.

      ## 2. Terms

      The permit lasts a week.

      ## 3. Terms

      We reply within a business day.

      ## 4. Terms

      It costs $50 a month. We meet several times a year. We close on holidays.
      """,
    """
      ## 1. Modalités

      Présentez la demande un jour avant l’audience.

      ## 2. Modalités

      Le permis dure une année.

      ## 3. Modalités

      Nous répondons.

      ## 4. Modalités

      Il coûte 50 $ par mois. Nous siégeons plusieurs fois par année. Nous fermons un jour férié.
      """,
    1,
    """
      Section 1
        Different: English "a month" (1 month), French "un jour" (1 day)
          English, line 3: Apply a month before the hearing.
          French, line 3: Présentez la demande un jour avant l’audience.

      Section 2
        Different: English "a week" (7 days), French "une année" (1 year)
          English, line 7: The permit lasts a week.
          French, line 7: Le permis dure une année.

      Section 3
        Missing from the French: English "a business day" (1 business day)
          English, line 11: We reply within a business day.
          French, line 11 (closest sentence): Nous répondons.

      3 findings. Read 4 figures in English and 3 in French, in 4 numbered sections.
      """,
  )
}

test "no figure runs on into the next item, date or cell" with scenarios {
  expect_report(
    """
      ## 1. Terms

      a. Permit: $50
      b. Renewal: $75

      ## 2. Terms

      March 15, 9 a.m.
      March 16, 10 a.m.

      ## 3. Terms

      January\t12
      February\t15

      ## 4. Terms

      Permits\t250\t500\t1,000
      Fee\t$\t40

      ## 5. Terms

      About 3/4
      of the members pay.

      ## 6. Terms

      Month | Permits
      --- | ---
      June | 21
      July | 25
      """,
    """
      ## 1. Modalités

      a. Permis : 50 $
      b. Renouvellement : 75 $

      ## 2. Modalités

      15 mars, 9 h
      16 mars, 10 h

      ## 3. Modalités

      Janvier\t12
      Février\t15

      ## 4. Modalités

      Permis\t250\t500\t1000
      Frais\t40 $

      ## 5. Modalités

      Environ 3/4 des membres paient.

      ## 6. Modalités

      Mois | Permis
      --- | ---
      Juillet | 25
      Juin | 21
      """,
    0,
    """
      The figures agree. Read 19 figures in English and 19 in French, in 6 numbered sections.
      """,
  )
}

test "nor does the next line hide a fault, and a row is quoted by itself" with scenarios {
  expect_report(
    """
      ## 1. Terms

      Deadline: 3/4
      Fee: $5

      ## 2. Terms

      A. Permits are free.
      B. Renew online. The fee is US$75
      C. Copy: $10

      ## 3. Terms

      Permit\t$100
      Renewal\t$75
      Copy\t$10
      """,
    """
      ## 1. Modalités

      Date limite : 3/4
      Frais : 5 $

      ## 2. Modalités

      A. Le permis est gratuit.
      B. Renouvelez en ligne. Les frais sont de 75 $
      C. Copie : 10 $

      ## 3. Modalités

      Permis\t100 $
      Renouvellement\t76 $
      Copie\t10 $
      """,
    1,
    """
      Section 1
        Ambiguous date: English "3/4" (3 April or 4 March), French "3/4" (3 April or 4 March); both are ambiguous
          English, line 3: Deadline: 3/4 Fee: $5
          French, line 3: Date limite : 3/4 Frais : 5 $

      Section 2
        Different: English "US$75" (75 US dollars), French "75 $" (75 dollars)
          English, line 9: The fee is US$75
          French, line 9: Les frais sont de 75 $

      Section 3
        Different: English "$75" (75 dollars), French "76 $" (76 dollars)
          English, line 15: Renewal $75
          French, line 15: Renouvellement 76 $

      3 findings. Read 7 figures in English and 7 in French, in 3 numbered sections.
      """,
  )
}

test "a wrapped clause keeps its bound and its bracketed digits" with scenarios {
  expect_report(
    """
      1. Apply before
      March 31, 2027.

      2. File the appeal within thirty
      (30) days.

      3. Pay within sixty
      (60) days.
      """,
    """
      1. Postulez après le 31 mars 2027.

      2. Déposez l’appel dans les trente
      (30) mois.

      3. Payez dans les soixante (60) jours.
      """,
    1,
    """
      Section 1
        Different bound: English "March 31, 2027" (before), French "31 mars 2027" (after)
          English, line 1: Apply before March 31, 2027.
          French, line 1: Postulez après le 31 mars 2027.

      Section 2
        Different: English "thirty (30) days" (30 days), French "trente (30) mois" (30 months)
          English, line 4: File the appeal within thirty (30) days.
          French, line 3: Déposez l’appel dans les trente (30) mois.

      2 findings. Read 3 figures in English and 3 in French, in 3 numbered sections.
      """,
  )
}

test "no date takes a year in a section that has two" with scenarios {
  expect_report(
    """
      ## 1. Terms

      It opens on December 1, 2026. It closes on March 3, 2027. We reply on April 15.

      ## 2. Terms

      It closes on March 3, 2027. It opens on December 1, 2026. We reply on April 15.

      ## 3. Terms

      It opens on March 3, 2027. The audit is on May 5, 2027. It closes on April 16.

      ## 4. Terms

      It runs from December 15 to January 15, 2027. We reply on March 3.
      """,
    """
      ## 1. Modalités

      Il ferme le 3 mars 2027. Nous répondons le 15 avril 2027. Il ouvre le 1er décembre 2026.

      ## 2. Modalités

      Il ferme le 3 mars 2027. Nous répondons le 15 avril 2027. Il ouvre le 1er décembre 2026.

      ## 3. Modalités

      Il ouvre le 3 mars 2027. La vérification a lieu le 5 mai 2028. Il ferme le 16 avril.

      ## 4. Modalités

      Nous répondons le 3 mars. Il a lieu du 15 décembre 2026 au 15 janvier 2027.
      """,
    1,
    """
      Section 1
        Different: English "April 15" (15 April), French "15 avril 2027" (15 April 2027)
          English, line 3: We reply on April 15.
          French, line 3: Nous répondons le 15 avril 2027.

      Section 2
        Different: English "April 15" (15 April), French "15 avril 2027" (15 April 2027)
          English, line 7: We reply on April 15.
          French, line 7: Nous répondons le 15 avril 2027.

      Section 3
        Different: English "May 5, 2027" (5 May 2027), French "5 mai 2028" (5 May 2028)
          English, line 11: The audit is on May 5, 2027.
          French, line 11: La vérification a lieu le 5 mai 2028.

      3 findings. Read 12 figures in English and 12 in French, in 4 numbered sections.
      """,
  )
}

test "a French billion, percentage points and clear days each differ from their look-alikes"
    with scenarios {
  expect_report(
    """
      The fund has $2 billion.

      ## 1. Terms

      The rate rises by 2 percentage points.

      Reply within 10 clear days.
      """,
    """
      Le fonds a 2 billions de dollars.

      ## 1. Modalités

      Le taux augmente de 2 %.

      Répondez dans les 10 jours.
      """,
    1,
    """
      Before any numbered section
        Different: English "$2 billion" (2,000,000,000 dollars), French "2 billions de dollars" (2,000,000,000,000 dollars)
          English, line 1: The fund has $2 billion.
          French, line 1: Le fonds a 2 billions de dollars.

      Section 1
        Different: English "2 percentage points", French "2 %" (2 percent)
          English, line 5: The rate rises by 2 percentage points.
          French, line 5: Le taux augmente de 2 %.

        Different: English "10 clear days", French "10 jours" (10 days)
          English, line 7: Reply within 10 clear days.
          French, line 7: Répondez dans les 10 jours.

      3 findings. Read 3 figures in English and 3 in French, in 1 numbered section.
      """,
  )
}

test "a zone is compared if its sentence has a time, even in the next cell" with scenarios {
  expect_report(
    """
      ## 1. Terms

      Call 1-800-555-0199 by 5 p.m. on March 3, 2027, Eastern Time.

      ## 2. Terms

      Closing\t4 p.m.\tEST

      ## 3. Terms

      Call at noon. It opens on June 2 (ET).
      """,
    """
      ## 1. Modalités

      Composez le 1 800 555-0199 avant 17 h (HP) le 3 mars 2027.

      ## 2. Modalités

      Clôture\t16 h\tHNE

      ## 3. Modalités

      Appelez à midi. Il ouvre le 2 juin.
      """,
    1,
    """
      Section 1
        Different: English "Eastern Time", French "HP" (Pacific Time)
          English, line 3: Call 1-800-555-0199 by 5 p.m. on March 3, 2027, Eastern Time.
          French, line 3: Composez le 1 800 555-0199 avant 17 h (HP) le 3 mars 2027.

      1 finding. Read 8 figures in English and 8 in French, in 3 numbered sections.
      """,
  )
}

test "a shared impossible date and a section that the French lacks are faults" with scenarios {
  expect_report(
    """
      ## 1. Terms

      Pay on April 31, 2027.

      ## 2. Fines

      The fine is $100.
      """,
    """
      ## 1. Modalités

      Payez le 31 avril 2027.
      """,
    1,
    """
      Section 1
        Impossible: English "April 31, 2027" (no such date), French "31 avril 2027" (no such date)
          English, line 3: Pay on April 31, 2027.
          French, line 3: Payez le 31 avril 2027.

      Section 2
        The French edition has no section 2.

        Missing from the French: English "$100" (100 dollars)
          English, line 7: The fine is $100.
          French: no text in this section

      3 findings. Read 2 figures in English and 1 in French, in 2 numbered sections.
      """,
  )
}

test "files that hold each other's language are refused" with scenarios {
  with_editions(
    "Vous payez les frais dans les vingt jours.",
    "You must pay the fee within ten days.",
    () => {
      swapped = "figures: the English edition seems to be in French. Give the English file first\n"
      expect run_command("en fr") == CommandResult { exit_code: 2, stderr: swapped }
    },
  )
}

test "an item is quoted without its marker, unless that's a rare bullet" with scenarios {
  expect_report(
    """
      ## 1. Terms

      • Permit: $50
      • Copy: $5

      ## 2. Terms

      (1) Pay $60; and
      (2) wait 30 days.

      ## 3. Terms

      A. Permit: US$75
      ~~B. Renewal: $20~~
      C. Copy: $10

      ## 4. Terms

      ◦ Permit: $40
      """,
    """
      ## 1. Modalités

      (a) Copie : 5 $
      (b) Permis : 55 $

      ## 2. Modalités

      (1) Payez 60 $;
      (2) attendez 31 jours.

      ## 3. Modalités

      A. Permis : 75 $ US
      B. Copie : 10 $

      ## 4. Modalités

      – Permis : 45 $
      """,
    1,
    """
      Section 1
        Different: English "$50" (50 dollars), French "55 $" (55 dollars)
          English, line 3: Permit: $50
          French, line 4: Permis : 55 $

      Section 2
        Different: English "30 days", French "31 jours" (31 days)
          English, line 9: wait 30 days.
          French, line 9: attendez 31 jours.

      Section 4
        Different: English "$40" (40 dollars), French "45 $" (45 dollars)
          English, line 19: ◦ Permit: $40
          French, line 18: Permis : 45 $

      3 findings. Read 7 figures in English and 7 in French, in 4 numbered sections.
      """,
  )
}

test "a term that's left over on \"une\" is only reported if that word confirms a figure"
    with scenarios {
  expect_report(
    """
      ## 1. Terms

      Send one copy.

      ## 2. Terms

      Send a yearly report.

      ## 3. Terms

      Send a copy and at least 1 photo.
      """,
    """
      ## 1. Modalités

      Envoyez au moins une copie.

      ## 2. Modalités

      Envoyez un rapport chaque année.

      ## 3. Modalités

      Envoyez au moins une copie. Envoyez au moins 1 photo.
      """,
    1,
    """
      Section 1
        Bound missing from the English: French "une" (at least)
          English, line 3 (closest sentence): Send one copy.
          French, line 3: Envoyez au moins une copie.

      1 finding. Read 2 figures in English and 1 in French, in 3 numbered sections.
      """,
    options: "--strict ",
  )
}

test "footnotes, links, ranges and fractions agree in a file from Windows" with scenarios {
  expect_report(
    """
      ## 1. Terms

      Reply within 30[^2] days on [the form](form-12.html).

      Grants of $5 to $10 million need two thirds of the votes.

      We are open 24/7.
      """.replace("\n", "\r\n"),
    """
      ## 1. Modalités

      Répondez dans les 30 jours² sur [le formulaire](formulaire-13.html).

      Les subventions de 5 à 10 millions de dollars exigent les deux tiers des voix.

      Nous sommes ouverts 24 heures sur 24, 7 jours sur 7.
      """,
    0,
    """
      The figures agree. Read 7 figures in English and 7 in French, in 1 numbered section.
      """,
  )
}
