// Whole notices whose bounds, directions and rates are compared, with and without --strict.
import server/scenarios
import ./command { expect_report }

test "a different bound, direction and rate" with scenarios {
  expect_report(
    """
      ## 1. Terms

      Give notice at least two weeks before the sale.

      ## 2. Terms

      We pay $250 per child per month.
      """,
    """
      ## 1. Modalités

      Donnez un avis dans les 14 jours suivant la vente.

      ## 2. Modalités

      Nous versons 250 $ par semaine par enfant.
      """,
    1,
    """
      Section 1
        Different bound: English "two weeks" (at least), French "14 jours" (at most)
        Different direction: English "two weeks" (before), French "14 jours" (after)
          English, line 3: Give notice at least two weeks before the sale.
          French, line 3: Donnez un avis dans les 14 jours suivant la vente.

      Section 2
        Different rate: English "$250" (per month), French "250 $" (per week)
          English, line 7: We pay $250 per child per month.
          French, line 7: Nous versons 250 $ par semaine par enfant.

      3 findings. Read 2 figures in English and 2 in French, in 2 numbered sections.
      """,
  )
}

test "terms that are worded differently agree, even in a strict check" with scenarios {
  expect_report(
    """
      ## 1. Terms

      We lend up to $1.5 million a year.

      ## 2. Terms

      The wage is no less than $17.75/hour.

      ## 3. Terms

      Apply on or after April 6, 2027.

      ## 4. Terms

      It runs from May 3 until June 4, 2027.

      ## 5. Terms

      Pay by 11:59 p.m. on May 28, 2027.
      """,
    """
      ## 1. Modalités

      Nous prêtons un maximum de 1 500 000 $ par année.

      ## 2. Modalités

      Le salaire est d’au moins 17,75 $ l’heure.

      ## 3. Modalités

      Faites la demande à compter du 6 avril 2027.

      ## 4. Modalités

      Il se tient du 3 mai au 4 juin 2027.

      ## 5. Modalités

      Payez au plus tard le 28 mai 2027 à 23 h 59.
      """,
    0,
    """
      The figures agree. Read 7 figures in English and 7 in French, in 5 numbered sections.
      """,
    options: "--strict ",
  )
}

test "a value's equal terms cancel, and a different value's aren't compared" with scenarios {
  expect_report(
    """
      ## 1. Terms

      Loans of less than $900 are free. Loans of $900 or more bear interest.

      ## 2. Terms

      Parking is $40 a month. Storage is $40 a week.

      ## 3. Terms

      The fine is at least $500.
      """,
    """
      ## 1. Modalités

      Les prêts d’au moins 900 $ portent intérêt. Les prêts de moins de 900 $ sont gratuits.

      ## 2. Modalités

      L’entreposage coûte 40 $ par jour. Le stationnement coûte 40 $ par mois.

      ## 3. Modalités

      L’amende est d’au plus 600 $.
      """,
    1,
    """
      Section 2
        Different rate: English "$40" (per week), French "40 $" (per day)
          English, line 7: Storage is $40 a week.
          French, line 7: L’entreposage coûte 40 $ par jour.

      Section 3
        Different: English "$500" (500 dollars), French "600 $" (600 dollars)
          English, line 11: The fine is at least $500.
          French, line 11: L’amende est d’au plus 600 $.

      2 findings. Read 5 figures in English and 5 in French, in 3 numbered sections.
      """,
    options: "--strict ",
  )
}

test "terms are read through Markdown, but aren't compared on an ambiguous date" with scenarios {
  expect_report(
    """
      ## 1. Terms

      Apply ~~before~~ **after** March 3, 2027.

      ## 2. Terms

      Pay before 03/04/2027.
      """,
    """
      ## 1. Modalités

      Faites la demande avant le&nbsp;3 mars 2027.

      ## 2. Modalités

      Payez après le 3 avril 2027.
      """,
    1,
    """
      Section 1
        Different bound: English "March 3, 2027" (after), French "3 mars 2027" (before)
          English, line 3: Apply ~~before~~ **after** March 3, 2027.
          French, line 3: Faites la demande avant le&nbsp;3 mars 2027.

      Section 2
        Ambiguous date: English "03/04/2027" (3 April 2027 or 4 March 2027), French "3 avril 2027" (3 April 2027); one reading matches
          English, line 7: Pay before 03/04/2027.
          French, line 7: Payez après le 3 avril 2027.

      2 findings. Read 2 figures in English and 2 in French, in 2 numbered sections.
      """,
  )
}

test "under the same sentences, findings about terms follow those about values" with scenarios {
  expect_report("Pay at least $5 by May 3.", "Payez au plus 5 $ d’ici le 4 mai.", 1, """
    Before any numbered section
      Different: English "May 3" (3 May), French "4 mai" (4 May)
      Different bound: English "$5" (at least), French "5 $" (at most)
        English, line 1: Pay at least $5 by May 3.
        French, line 1: Payez au plus 5 $ d’ici le 4 mai.

    2 findings. Read 2 figures in English and 2 in French, in 0 numbered sections.
    """)
}

test "a term that only one edition has is no fault" with scenarios {
  expect_report(
    """
      ## 1. Terms

      The grant is up to $5,000.

      ## 2. Terms

      The monthly fee is $50.

      ## 3. Terms

      Do not send more than $200.
      """,
    """
      ## 1. Modalités

      La subvention est de 5 000 $.

      ## 2. Modalités

      Les frais sont de 50 $ par mois.

      ## 3. Modalités

      N’envoyez pas plus de 200 $.
      """,
    0,
    """
      The figures agree. Read 3 figures in English and 3 in French, in 3 numbered sections.
      """,
  )
}

test "a strict check reports a term that only one edition has" with scenarios {
  expect_report(
    """
      ## 1. Terms

      The grant is up to $5,000.

      ## 2. Terms

      The monthly fee is $50.

      ## 3. Terms

      Do not send more than $200.
      """,
    """
      ## 1. Modalités

      La subvention est de 5 000 $.

      ## 2. Modalités

      Les frais sont de 50 $ par mois.

      ## 3. Modalités

      N’envoyez pas plus de 200 $.
      """,
    1,
    """
      Section 1
        Bound missing from the French: English "$5,000" (at most)
          English, line 3: The grant is up to $5,000.
          French, line 3 (closest sentence): La subvention est de 5 000 $.

      Section 2
        Rate missing from the English: French "50 $" (per month)
          English, line 7 (closest sentence): The monthly fee is $50.
          French, line 7: Les frais sont de 50 $ par mois.

      2 findings. Read 3 figures in English and 3 in French, in 3 numbered sections.
      """,
    options: "--strict ",
  )
}

test "a term that's left over on \"une\" is only reported if that word confirms a figure"
    with scenarios {
  expect_report(
    """
      ## 1. Terms

      Send one copy.

      ## 2. Terms

      Send a yearly report.

      ## 3. Terms

      Send a copy and at least 1 photo.
      """,
    """
      ## 1. Modalités

      Envoyez au moins une copie.

      ## 2. Modalités

      Envoyez un rapport chaque année.

      ## 3. Modalités

      Envoyez au moins une copie. Envoyez au moins 1 photo.
      """,
    1,
    """
      Section 1
        Bound missing from the English: French "une" (at least)
          English, line 3 (closest sentence): Send one copy.
          French, line 3: Envoyez au moins une copie.

      1 finding. Read 2 figures in English and 1 in French, in 3 numbered sections.
      """,
    options: "--strict ",
  )
}
