// Whole notices with tables, bullets and wrapped lines.
import server/scenarios
import ./command { expect_report }

test "no figure runs on into the next item, date or cell" with scenarios {
  expect_report(
    """
      ## 1. Terms

      a. Permit: $50
      b. Renewal: $75

      ## 2. Terms

      March 15, 9 a.m.
      March 16, 10 a.m.

      ## 3. Terms

      January\t12
      February\t15

      ## 4. Terms

      Permits\t250\t500\t1,000
      Fee\t$\t40

      ## 5. Terms

      About 3/4
      of the members pay.

      ## 6. Terms

      Month | Permits
      --- | ---
      June | 21
      July | 25
      """,
    """
      ## 1. Modalités

      a. Permis : 50 $
      b. Renouvellement : 75 $

      ## 2. Modalités

      15 mars, 9 h
      16 mars, 10 h

      ## 3. Modalités

      Janvier\t12
      Février\t15

      ## 4. Modalités

      Permis\t250\t500\t1000
      Frais\t40 $

      ## 5. Modalités

      Environ 3/4 des membres paient.

      ## 6. Modalités

      Mois | Permis
      --- | ---
      Juillet | 25
      Juin | 21
      """,
    0,
    """
      The figures agree. Read 19 figures in English and 19 in French, in 6 numbered sections.
      """,
  )
}

test "nor does the next line hide a fault, and a row is quoted by itself" with scenarios {
  expect_report(
    """
      ## 1. Terms

      Deadline: 3/4
      Fee: $5

      ## 2. Terms

      A. Permits are free.
      B. Renew online. The fee is US$75
      C. Copy: $10

      ## 3. Terms

      Permit\t$100
      Renewal\t$75
      Copy\t$10
      """,
    """
      ## 1. Modalités

      Date limite : 3/4
      Frais : 5 $

      ## 2. Modalités

      A. Le permis est gratuit.
      B. Renouvelez en ligne. Les frais sont de 75 $
      C. Copie : 10 $

      ## 3. Modalités

      Permis\t100 $
      Renouvellement\t76 $
      Copie\t10 $
      """,
    1,
    """
      Section 1
        Ambiguous date: English "3/4" (3 April or 4 March), French "3/4" (3 April or 4 March); both are ambiguous
          English, line 3: Deadline: 3/4 Fee: $5
          French, line 3: Date limite : 3/4 Frais : 5 $

      Section 2
        Different: English "US$75" (75 US dollars), French "75 $" (75 dollars)
          English, line 9: The fee is US$75
          French, line 9: Les frais sont de 75 $

      Section 3
        Different: English "$75" (75 dollars), French "76 $" (76 dollars)
          English, line 15: Renewal $75
          French, line 15: Renouvellement 76 $

      3 findings. Read 7 figures in English and 7 in French, in 3 numbered sections.
      """,
  )
}

test "an item is quoted without its marker, unless that's a rare bullet" with scenarios {
  expect_report(
    """
      ## 1. Terms

      • Permit: $50
      • Copy: $5

      ## 2. Terms

      (1) Pay $60; and
      (2) wait 30 days.

      ## 3. Terms

      A. Permit: US$75
      ~~B. Renewal: $20~~
      C. Copy: $10

      ## 4. Terms

      ◦ Permit: $40
      """,
    """
      ## 1. Modalités

      (a) Copie : 5 $
      (b) Permis : 55 $

      ## 2. Modalités

      (1) Payez 60 $;
      (2) attendez 31 jours.

      ## 3. Modalités

      A. Permis : 75 $ US
      B. Copie : 10 $

      ## 4. Modalités

      – Permis : 45 $
      """,
    1,
    """
      Section 1
        Different: English "$50" (50 dollars), French "55 $" (55 dollars)
          English, line 3: Permit: $50
          French, line 4: Permis : 55 $

      Section 2
        Different: English "30 days", French "31 jours" (31 days)
          English, line 9: wait 30 days.
          French, line 9: attendez 31 jours.

      Section 4
        Different: English "$40" (40 dollars), French "45 $" (45 dollars)
          English, line 19: ◦ Permit: $40
          French, line 18: Permis : 45 $

      3 findings. Read 7 figures in English and 7 in French, in 4 numbered sections.
      """,
  )
}

test "a wrapped clause keeps its bound and its bracketed digits" with scenarios {
  expect_report(
    """
      1. Apply before
      March 31, 2027.

      2. File the appeal within thirty
      (30) days.

      3. Pay within sixty
      (60) days.
      """,
    """
      1. Postulez après le 31 mars 2027.

      2. Déposez l’appel dans les trente
      (30) mois.

      3. Payez dans les soixante (60) jours.
      """,
    1,
    """
      Section 1
        Different bound: English "March 31, 2027" (before), French "31 mars 2027" (after)
          English, line 1: Apply before March 31, 2027.
          French, line 1: Postulez après le 31 mars 2027.

      Section 2
        Different: English "thirty (30) days" (30 days), French "trente (30) mois" (30 months)
          English, line 4: File the appeal within thirty (30) days.
          French, line 3: Déposez l’appel dans les trente (30) mois.

      2 findings. Read 3 figures in English and 3 in French, in 3 numbered sections.
      """,
  )
}

test "a deadline's sentence is shown whole" with scenarios {
  expect_report(
    """
      ## 1. Deadline

      Apply by 5 p.m. Friday, March 5, 2027. Late forms are refused.

      ## 2. Hearing

      Come at 9 a.m. April 6, 2027, to the office.
      """,
    """
      ## 1. Échéance

      Faites la demande d’ici 17 h le vendredi 12 mars 2027. Les formulaires en retard sont refusés.

      ## 2. Audience

      Venez au bureau à 10 h le 6 avril 2027.
      """,
    1,
    """
      Section 1
        Different: English "March 5, 2027" (5 March 2027), French "12 mars 2027" (12 March 2027)
          English, line 3: Apply by 5 p.m. Friday, March 5, 2027.
          French, line 3: Faites la demande d’ici 17 h le vendredi 12 mars 2027.

      Section 2
        Different: English "9 a.m." (09:00), French "10 h" (10:00)
          English, line 7: Come at 9 a.m. April 6, 2027, to the office.
          French, line 7: Venez au bureau à 10 h le 6 avril 2027.

      2 findings. Read 5 figures in English and 5 in French, in 2 numbered sections.
      """,
  )
}
