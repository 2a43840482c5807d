// Whole notices with figures that are easy to misread.
import server/scenarios
import ./command { expect_report }

test "a French billion, percentage points and clear days each differ from their look-alikes"
    with scenarios {
  expect_report(
    """
      The fund has $2 billion.

      ## 1. Terms

      The rate rises by 2 percentage points.

      Reply within 10 clear days.
      """,
    """
      Le fonds a 2 billions de dollars.

      ## 1. Modalités

      Le taux augmente de 2 %.

      Répondez dans les 10 jours.
      """,
    1,
    """
      Before any numbered section
        Different: English "$2 billion" (2,000,000,000 dollars), French "2 billions de dollars" (2,000,000,000,000 dollars)
          English, line 1: The fund has $2 billion.
          French, line 1: Le fonds a 2 billions de dollars.

      Section 1
        Different: English "2 percentage points", French "2 %" (2 percent)
          English, line 5: The rate rises by 2 percentage points.
          French, line 5: Le taux augmente de 2 %.

        Different: English "10 clear days", French "10 jours" (10 days)
          English, line 7: Reply within 10 clear days.
          French, line 7: Répondez dans les 10 jours.

      3 findings. Read 3 figures in English and 3 in French, in 1 numbered section.
      """,
  )
}

test "a place's name is no figure" with scenarios {
  expect_report(
    """
      1. Offices

      The offices are in Trois-Rivières, Sept-Îles and Deux-Montagnes. They have 32 clerks.
      """,
    """
      1. Bureaux

      Les bureaux sont à Trois-Rivières, à Sept-Îles et à Deux-Montagnes. Ils ont TRENTE-DEUX commis.
      """,
    0,
    "The figures agree. Read 1 figure in English and 1 in French, in 1 numbered section.",
  )
}

test "a place's name confirms no figure" with scenarios {
  expect_report(
    "1. Offices\n\nThree offices open in Trois-Rivières.",
    "1. Bureaux\n\nDes bureaux ouvrent à Trois-Rivières.",
    1,
    """
      Section 1
        Missing from the French: English "Three" (3)
          English, line 3: Three offices open in Trois-Rivières.
          French, line 3 (closest sentence): Des bureaux ouvrent à Trois-Rivières.

      1 finding. Read 1 figure in English and 0 in French, in 1 numbered section.
      """,
  )
}

test "a date with spaces is compared as a date" with scenarios {
  expect_report(
    """
      ## 1. Dates

      Apply by 2027 04 05.

      ## 2. Hearing

      It is on 03 04 2027.

      ## 3. Decision

      It comes on 15 06 2027.
      """,
    """
      ## 1. Dates

      Faites la demande d’ici le 2027 05 04.

      ## 2. Audience

      Elle a lieu le 3 avril 2027.

      ## 3. Décision

      Elle est rendue le 15 juin 2027.
      """,
    1,
    """
      Section 1
        Different: English "2027 04 05" (5 April 2027), French "2027 05 04" (4 May 2027)
          English, line 3: Apply by 2027 04 05.
          French, line 3: Faites la demande d’ici le 2027 05 04.

      Section 2
        Ambiguous date: English "03 04 2027" (3 April 2027 or 4 March 2027), French "3 avril 2027" (3 April 2027); one reading matches
          English, line 7: It is on 03 04 2027.
          French, line 7: Elle a lieu le 3 avril 2027.

      2 findings. Read 3 figures in English and 3 in French, in 3 numbered sections.
      """,
  )
}

test "a zone is compared if its sentence has a time, even in the next cell" with scenarios {
  expect_report(
    """
      ## 1. Terms

      Call 1-800-555-0199 by 5 p.m. on March 3, 2027, Eastern Time.

      ## 2. Terms

      Closing\t4 p.m.\tEST

      ## 3. Terms

      Call at noon. It opens on June 2 (ET).
      """,
    """
      ## 1. Modalités

      Composez le 1 800 555-0199 avant 17 h (HP) le 3 mars 2027.

      ## 2. Modalités

      Clôture\t16 h\tHNE

      ## 3. Modalités

      Appelez à midi. Il ouvre le 2 juin.
      """,
    1,
    """
      Section 1
        Different: English "Eastern Time", French "HP" (Pacific Time)
          English, line 3: Call 1-800-555-0199 by 5 p.m. on March 3, 2027, Eastern Time.
          French, line 3: Composez le 1 800 555-0199 avant 17 h (HP) le 3 mars 2027.

      1 finding. Read 8 figures in English and 8 in French, in 3 numbered sections.
      """,
  )
}

test "a period with an article is compared if it has a term or ends its sentence" with scenarios {
  expect_report(
    """
      ## 1. Terms

      Apply a month before the hearing.

      ## 2. Terms

      The permit lasts a week.

      ## 3. Terms

      We reply within a business day.

      ## 4. Terms

      It costs $50 a month. We meet several times a year. We close on holidays.
      """,
    """
      ## 1. Modalités

      Présentez la demande un jour avant l’audience.

      ## 2. Modalités

      Le permis dure une année.

      ## 3. Modalités

      Nous répondons.

      ## 4. Modalités

      Il coûte 50 $ par mois. Nous siégeons plusieurs fois par année. Nous fermons un jour férié.
      """,
    1,
    """
      Section 1
        Different: English "a month" (1 month), French "un jour" (1 day)
          English, line 3: Apply a month before the hearing.
          French, line 3: Présentez la demande un jour avant l’audience.

      Section 2
        Different: English "a week" (7 days), French "une année" (1 year)
          English, line 7: The permit lasts a week.
          French, line 7: Le permis dure une année.

      Section 3
        Missing from the French: English "a business day" (1 business day)
          English, line 11: We reply within a business day.
          French, line 11 (closest sentence): Nous répondons.

      3 findings. Read 4 figures in English and 3 in French, in 4 numbered sections.
      """,
  )
}
