// Whole notices in which the words around a bound decide what it means.
import server/scenarios
import ./command { expect_report }

test "different bounds on an amount, a date and an age" with scenarios {
  expect_report(
    """
      ## 1. Terms

      The fine is at least $500.

      ## 2. Terms

      Apply by March 3, 2027.

      ## 3. Terms

      You must be 18 or older.
      """,
    """
      ## 1. Modalités

      L’amende est d’au plus 500 $.

      ## 2. Modalités

      Faites la demande avant le 3 mars 2027.

      ## 3. Modalités

      Vous devez avoir plus de 18 ans.
      """,
    1,
    """
      Section 1
        Different bound: English "$500" (at least), French "500 $" (at most)
          English, line 3: The fine is at least $500.
          French, line 3: L’amende est d’au plus 500 $.

      Section 2
        Different bound: English "March 3, 2027" (no later than), French "3 mars 2027" (before)
          English, line 7: Apply by March 3, 2027.
          French, line 7: Faites la demande avant le 3 mars 2027.

      Section 3
        Different bound: English "18" (at least), French "18 ans" (more than)
          English, line 11: You must be 18 or older.
          French, line 11: Vous devez avoir plus de 18 ans.

      3 findings. Read 3 figures in English and 3 in French, in 3 numbered sections.
      """,
  )
}

test "a deadline's bound is compared on its time" with scenarios {
  expect_report(
    """
      ## 1. Terms

      Come before 5 p.m. on Friday, March 5, 2027.

      ## 2. Terms

      Pay by 11:59 p.m. on May 28, 2027.
      """,
    """
      ## 1. Modalités

      Venez le vendredi 5 mars 2027 après 17 h.

      ## 2. Modalités

      Payez avant 23 h 59 le 28 mai 2027.
      """,
    1,
    """
      Section 1
        Different bound: English "5 p.m." (no later than), French "17 h" (no earlier than)
          English, line 3: Come before 5 p.m. on Friday, March 5, 2027.
          French, line 3: Venez le vendredi 5 mars 2027 après 17 h.

      1 finding. Read 5 figures in English and 5 in French, in 2 numbered sections.
      """,
  )
}

test "both bounds of \"not less than … and not more than\" are compared" with scenarios {
  expect_report(
    """
      ## 1. Terms

      The fine is not less than $500 and not more than $5,000.

      ## 2. Terms

      We pay no less than $5 and no more than $10.

      ## 3. Terms

      Do not send more than $200.
      """,
    """
      ## 1. Modalités

      L’amende est d’au moins 500 $ et de moins de 5 000 $.

      ## 2. Modalités

      Nous versons au plus 10 $ et au moins 5 $.

      ## 3. Modalités

      N’envoyez pas plus de 200 $.
      """,
    1,
    """
      Section 1
        Different bound: English "$5,000" (at most), French "5 000 $" (less than)
          English, line 3: The fine is not less than $500 and not more than $5,000.
          French, line 3: L’amende est d’au moins 500 $ et de moins de 5 000 $.

      1 finding. Read 5 figures in English and 5 in French, in 3 numbered sections.
      """,
    options: "--strict ",
  )
}

test "\"nor more than\" and \"au plus de\" are upper bounds" with scenarios {
  expect_report(
    """
      ## 1. Terms

      The fine is not less than $500 nor more than $5,000.

      ## 2. Terms

      The sum is not less than $5 or more than $10.

      ## 3. Terms

      It has at least 5 members and at most 9.

      ## 4. Terms

      Report sums of less than $20 or more than $30.
      """,
    """
      ## 1. Modalités

      L’amende est d’au moins 500 $ et de plus de 5 000 $.

      ## 2. Modalités

      La somme est au moins de 5 $ et au plus de 10 $.

      ## 3. Modalités

      Il compte pas moins de 5 membres ni plus de 9.

      ## 4. Modalités

      Déclarez les sommes de plus de 30 $ ou de moins de 20 $.
      """,
    1,
    """
      Section 1
        Different bound: English "$5,000" (at most), French "5 000 $" (more than)
          English, line 3: The fine is not less than $500 nor more than $5,000.
          French, line 3: L’amende est d’au moins 500 $ et de plus de 5 000 $.

      1 finding. Read 8 figures in English and 8 in French, in 4 numbered sections.
      """,
    options: "--strict ",
  )
}

test "\"no later than\" a period before something is at least that period" with scenarios {
  expect_report(
    """
      ## 1. Terms

      File at least 30 days before the hearing.

      ## 2. Terms

      File at most 20 days before the hearing.

      ## 3. Terms

      Pay no later than 10 days after the hearing.

      ## 4. Terms

      Book no later than 5 days in advance.
      """,
    """
      ## 1. Modalités

      Déposez au plus tard 30 jours avant l’audience.

      ## 2. Modalités

      Déposez au plus tard 20 jours avant l’audience.

      ## 3. Modalités

      Payez au plus 10 jours après l’audience.

      ## 4. Modalités

      Réservez au moins 5 jours à l’avance.
      """,
    1,
    """
      Section 2
        Different bound: English "20 days" (at most), French "20 jours" (at least)
          English, line 7: File at most 20 days before the hearing.
          French, line 7: Déposez au plus tard 20 jours avant l’audience.

      1 finding. Read 4 figures in English and 4 in French, in 4 numbered sections.
      """,
    options: "--strict ",
  )
}
