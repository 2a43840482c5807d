// Whole notices with dates that leave out their year.
import server/scenarios
import ./command { expect_report }

test "the year may be on another date in each edition" with scenarios {
  expect_report(
    """
      ## 1. Terms

      It opens on March 3, 2027, and closes on April 16.

      ## 2. Terms

      It runs from May 3 to June 4, 2028. We reply on July 7.
      """,
    """
      ## 1. Modalités

      Il ouvre le 3 mars et ferme le 16 avril 2027.

      ## 2. Modalités

      Il se tient du 3 mai au 4 juin. Nous répondons le 7 juillet 2028.
      """,
    0,
    """
      The figures agree. Read 5 figures in English and 5 in French, in 2 numbered sections.
      """,
  )
}

test "a date is shown and its terms are compared with the year that it took" with scenarios {
  expect_report(
    """
      ## 1. Terms

      It opens on March 3, 2027. It closes on April 16.

      ## 2. Terms

      It opens on 2027-05-03. Apply by June 18.
      """,
    """
      ## 1. Modalités

      Il ouvre le 3 mars 2027. Il ferme le 17 avril 2027.

      ## 2. Modalités

      Il ouvre le 3 mai. Faites la demande avant le 18 juin 2027.
      """,
    1,
    """
      Section 1
        Different: English "April 16" (16 April 2027), French "17 avril 2027" (17 April 2027)
          English, line 3: It closes on April 16.
          French, line 3: Il ferme le 17 avril 2027.

      Section 2
        Different bound: English "June 18" (no later than), French "18 juin 2027" (before)
          English, line 7: Apply by June 18.
          French, line 7: Faites la demande avant le 18 juin 2027.

      2 findings. Read 4 figures in English and 4 in French, in 2 numbered sections.
      """,
  )
}

test "another section's date lends no year, and nor does a month" with scenarios {
  expect_report(
    """
      ## 1. Terms

      It opens on March 3, 2027.

      ## 2. Terms

      It closes on April 16.

      ## 3. Terms

      We decide in May 2027. We pay on June 18.
      """,
    """
      ## 1. Modalités

      Il ouvre le 3 mars 2027.

      ## 2. Modalités

      Il ferme le 16 avril 2027.

      ## 3. Modalités

      Nous décidons en mai 2027. Nous payons le 18 juin 2027.
      """,
    1,
    """
      Section 2
        Different: English "April 16" (16 April), French "16 avril 2027" (16 April 2027)
          English, line 7: It closes on April 16.
          French, line 7: Il ferme le 16 avril 2027.

      Section 3
        Different: English "June 18" (18 June), French "18 juin 2027" (18 June 2027)
          English, line 11: We pay on June 18.
          French, line 11: Nous payons le 18 juin 2027.

      2 findings. Read 4 figures in English and 4 in French, in 3 numbered sections.
      """,
  )
}

test "an ambiguous or withdrawn date lends no year" with scenarios {
  expect_report(
    """
      ## 1. Terms

      It opens on 03/04/2027. It closes on May 16.

      ## 2. Terms

      It opens on March 3, 2027. <!-- Was December 1, 2026. --> It closes on April 16.
      """,
    """
      ## 1. Modalités

      Il ouvre le 3 avril 2027. Il ferme le 16 mai.

      ## 2. Modalités

      Il ouvre le 3 mars 2027. Il ferme le 16 avril 2027.
      """,
    1,
    """
      Section 1
        Ambiguous date: English "03/04/2027" (3 April 2027 or 4 March 2027), French "3 avril 2027" (3 April 2027); one reading matches
          English, line 3: It opens on 03/04/2027.
          French, line 3: Il ouvre le 3 avril 2027.

      1 finding. Read 4 figures in English and 4 in French, in 2 numbered sections.
      """,
  )
}

test "February 29 stays without a year that has no such day" with scenarios {
  expect_report(
    """
      ## 1. Terms

      It opens on January 10, 2028. It closes on February 29.

      ## 2. Terms

      It opens on January 11, 2027. It closes on February 29.
      """,
    """
      ## 1. Modalités

      Il ouvre le 10 janvier. Il ferme le 29 février 2028.

      ## 2. Modalités

      Il ouvre le 11 janvier 2027. Il ferme le 28 février.
      """,
    1,
    """
      Section 2
        Different: English "February 29" (29 February), French "28 février" (28 February 2027)
          English, line 7: It closes on February 29.
          French, line 7: Il ferme le 28 février.

      1 finding. Read 4 figures in English and 4 in French, in 2 numbered sections.
      """,
  )
}

test "no date takes a year in a section that has two" with scenarios {
  expect_report(
    """
      ## 1. Terms

      It opens on December 1, 2026. It closes on March 3, 2027. We reply on April 15.

      ## 2. Terms

      It closes on March 3, 2027. It opens on December 1, 2026. We reply on April 15.

      ## 3. Terms

      It opens on March 3, 2027. The audit is on May 5, 2027. It closes on April 16.

      ## 4. Terms

      It runs from December 15 to January 15, 2027. We reply on March 3.
      """,
    """
      ## 1. Modalités

      Il ferme le 3 mars 2027. Nous répondons le 15 avril 2027. Il ouvre le 1er décembre 2026.

      ## 2. Modalités

      Il ferme le 3 mars 2027. Nous répondons le 15 avril 2027. Il ouvre le 1er décembre 2026.

      ## 3. Modalités

      Il ouvre le 3 mars 2027. La vérification a lieu le 5 mai 2028. Il ferme le 16 avril.

      ## 4. Modalités

      Nous répondons le 3 mars. Il a lieu du 15 décembre 2026 au 15 janvier 2027.
      """,
    1,
    """
      Section 1
        Different: English "April 15" (15 April), French "15 avril 2027" (15 April 2027)
          English, line 3: We reply on April 15.
          French, line 3: Nous répondons le 15 avril 2027.

      Section 2
        Different: English "April 15" (15 April), French "15 avril 2027" (15 April 2027)
          English, line 7: We reply on April 15.
          French, line 7: Nous répondons le 15 avril 2027.

      Section 3
        Different: English "May 5, 2027" (5 May 2027), French "5 mai 2028" (5 May 2028)
          English, line 11: The audit is on May 5, 2027.
          French, line 11: La vérification a lieu le 5 mai 2028.

      3 findings. Read 12 figures in English and 12 in French, in 4 numbered sections.
      """,
  )
}
