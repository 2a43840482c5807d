// Whole notices with headings, numbered lists and annexes.
import server/scenarios
import ./command { expect_report }

test "amounts that traded sections under Roman numerals are found" with scenarios {
  expect_report(
    """
      ## I. Fees

      The fee is $50.

      ## II. Fines

      The fine is $100.
      """,
    """
      ## I. Frais

      Les frais sont de 100 $.

      ## II. Amendes

      L’amende est de 50 $.
      """,
    1,
    """
      Section I
        Different: English "$50" (50 dollars), French "100 $" (100 dollars)
          English, line 3: The fee is $50.
          French, line 3: Les frais sont de 100 $.

      Section II
        Different: English "$100" (100 dollars), French "50 $" (50 dollars)
          English, line 7: The fine is $100.
          French, line 7: L’amende est de 50 $.

      2 findings. Read 2 figures in English and 2 in French, in 2 numbered sections.
      """,
  )
}

test "lettered headings start sections, and an initial doesn't" with scenarios {
  expect_report(
    """
      ## A. Fees

      1. Germany: $40
      2. South Africa: $60

      ## B. Deadline

      Pay within 30 days.

      Mr. Tremblay, Director
      """,
    """
      ## A. Droits

      1. Afrique du Sud : 60 $
      2. Allemagne : 40 $

      ## B. Échéance

      Payez dans les 30 jours.

      M. Tremblay, directeur
      """,
    0,
    "The figures agree. Read 3 figures in English and 3 in French, in 2 numbered sections.",
  )
}

test "a unit price agrees with its translation, under \"Article premier\"" with scenarios {
  expect_report(
    """
      Section 1

      The price is $5/100 kg.

      Section 2

      The fine is $100.
      """,
    """
      Article premier

      Le prix est de 5 $ les 100 kg.

      Article 2

      L’amende est de 100 $.
      """,
    0,
    "The figures agree. Read 3 figures in English and 3 in French, in 2 numbered sections.",
  )
}

test "a list in each edition's own order agrees" with scenarios {
  expect_report(
    """
      1. Purpose

      Fees change.

      2. Fees

      The following fees apply.

      1. Germany: $40
      2. South Africa: $60
      3. Spain: $50

      3. Deadline

      Pay by March 3, 2027.
      """,
    """
      1. Objet

      Les droits changent.

      2. Droits

      Les droits suivants s’appliquent.

      1. Afrique du Sud : 60 $
      2. Allemagne : 40 $
      3. Espagne : 50 $

      3. Échéance

      Payez au plus tard le 3 mars 2027.
      """,
    0,
    "The figures agree. Read 4 figures in English and 4 in French, in 3 numbered sections.",
  )
}

test "a list needs no colon to stay in its section" with scenarios {
  expect_report(
    """
      1. How to apply

      Follow these steps.

      1. Fill in the form.
      2. Pay $50.

      2. Deadline

      Apply by March 3, 2027.
      """,
    """
      1. Demande

      Suivez ces étapes :

      1. Remplissez le formulaire.
      2. Payez 50 $.

      2. Échéance

      Faites la demande au plus tard le 4 mars 2027.
      """,
    1,
    """
      Section 2
        Different: English "March 3, 2027" (3 March 2027), French "4 mars 2027" (4 March 2027)
          English, line 10: Apply by March 3, 2027.
          French, line 10: Faites la demande au plus tard le 4 mars 2027.

      1 finding. Read 2 figures in English and 2 in French, in 2 numbered sections.
      """,
  )
}

test "an annex restarts the numbering, and a list doesn't" with scenarios {
  expect_report(
    """
      1. Fees

      1. Germany: $40
      2. South Africa: $60

      2. Deadline

      Pay within 30 days.

      Annex A

      1. Refunds

      The refund is $10.
      """,
    """
      1. Droits

      1. Afrique du Sud : 60 $
      2. Allemagne : 40 $

      2. Échéance

      Payez dans les 30 jours.

      Annexe A

      1. Remboursements

      Le remboursement est de 15 $.
      """,
    1,
    """
      Section 1 (use 2)
        Different: English "$10" (10 dollars), French "15 $" (15 dollars)
          English, line 14: The refund is $10.
          French, line 14: Le remboursement est de 15 $.

      1 finding. Read 4 figures in English and 4 in French, in 3 numbered sections.
      """,
  )
}

test "a list's next number is an item under \"by March\", and \"ou\" doesn't stand for \"pas\""
    with scenarios {
  expect_report(
    """
      1. Apply by March
      2. Late forms cost not less than $5 or more than $10.
      """,
    """
      1. Postulez d’ici mars.
      2. Un retard coûte pas moins de 5 $ ou plus de 10 $.
      """,
    1,
    """
      Section 2
        Different bound: English "$10" (at most), French "10 $" (more than)
          English, line 2: Late forms cost not less than $5 or more than $10.
          French, line 2: Un retard coûte pas moins de 5 $ ou plus de 10 $.

      1 finding. Read 3 figures in English and 3 in French, in 2 numbered sections.
      """,
  )
}
