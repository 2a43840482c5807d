// Whole notices with written-out characters, formatting and withdrawn text.
import server/scenarios
import ./command { expect_report }

test "a wrong deadline is found behind a written-out space" with scenarios {
  expect_report(
    "1. Deadline\n\nReply within 30&nbsp;days.",
    "1. Échéance\n\nRépondez dans les 30&nbsp;mois.",
    1,
    """
      Section 1
        Different: English "30&nbsp;days" (30 days), French "30&nbsp;mois" (30 months)
          English, line 3: Reply within 30&nbsp;days.
          French, line 3: Répondez dans les 30&nbsp;mois.

      1 finding. Read 1 figure in English and 1 in French, in 1 numbered section.
      """,
  )
}

test "references, escapes and raised endings are read as they display" with scenarios {
  expect_report(
    """
      ## Section 1

      The fee is $1,500 from July 1, 2027. A late payment costs \\$50 after August 3, 2027.
      """,
    """
      ## Article&nbsp;1

      Les droits sont de 1&#160;500&#xA0;$ dès le 1<sup>er</sup> juillet 2027. Le retard coûte 50 \\$ après le 3 ao&ucirc;t 2027.
      """,
    0,
    "The figures agree. Read 4 figures in English and 4 in French, in 1 numbered section.",
  )
}

test "footnotes, links, ranges and fractions agree in a file from Windows" with scenarios {
  expect_report(
    """
      ## 1. Terms

      Reply within 30[^2] days on [the form](form-12.html).

      Grants of $5 to $10 million need two thirds of the votes.

      We are open 24/7.
      """.replace("\n", "\r\n"),
    """
      ## 1. Modalités

      Répondez dans les 30 jours² sur [le formulaire](formulaire-13.html).

      Les subventions de 5 à 10 millions de dollars exigent les deux tiers des voix.

      Nous sommes ouverts 24 heures sur 24, 7 jours sur 7.
      """,
    0,
    """
      The figures agree. Read 7 figures in English and 7 in French, in 1 numbered section.
      """,
  )
}

test "a withdrawn figure confirms none" with scenarios {
  expect_report(
    """
      ## 1. Fees

      The fee is ~~$50~~ waived.

      ## 2. Fines

      The fine is <!-- $200 --> repealed.
      """,
    """
      ## 1. Frais

      Les frais sont de 50 $.

      ## 2. Amendes

      L’amende est de 200 $.
      """,
    1,
    """
      Section 1
        Missing from the English: French "50 $" (50 dollars)
          English, line 3 (closest sentence): The fee is ~~$50~~ waived.
          French, line 3: Les frais sont de 50 $.

      Section 2
        Missing from the English: French "200 $" (200 dollars)
          English, line 7 (closest sentence): The fine is <!-- $200 --> repealed.
          French, line 7: L’amende est de 200 $.

      2 findings. Read 0 figures in English and 2 in French, in 2 numbered sections.
      """,
  )
}

test "a withdrawn figure or section needs no confirming" with scenarios {
  expect_report(
    """
      ## 1. Fees

      The fee is ~~$50~~ $60. Pay by March <del>3</del> <ins>5</ins>, 2027, or within <s>30</s> 45 days.

      <!--

      ## 2. Fines

      The fine is $200.

      -->
      """,
    """
      ## 1. Frais

      Les frais sont de 60 $. Payez d’ici le 5 mars 2027 ou dans les 45 jours.
      """,
    0,
    "The figures agree. Read 3 figures in English and 3 in French, in 1 numbered section.",
  )
}

test "an unclosed mark is ordinary text, and a comment's lines are counted" with scenarios {
  expect_report(
    """
      ## 1. Fees

      <!-- Draft of 4 January
      Fee was $40 -->

      The fee is ~~ $50.

      The fine is ~~$90~~ $100.
      """,
    """
      ## 1. Frais

      Les frais sont de 50 $.

      L’amende est de 90 $.
      """,
    1,
    """
      Section 1
        Different: English "$100" (100 dollars), French "90 $" (90 dollars)
          English, line 8: The fine is ~~$90~~ $100.
          French, line 5: L’amende est de 90 $.

      1 finding. Read 2 figures in English and 2 in French, in 1 numbered section.
      """,
  )
}
