import ./reading { agree }

table Period   | english: Str       | french: Str        | size: Str {
  hour         | "an hour"          | "une heure"        | "1 hour"
  day          | "a day"            | "un jour"          | "1 day"
  full_day     | "a full day"       | "une journée"      | "1 day"
  business_day | "a business day"   | "un jour ouvrable" | "1 business day"
  clear_day    | "a clear day"      | "un jour franc"    | "1 clear day"
  week         | "a week"           | "une semaine"      | "7 days"
  month        | "a calendar month" | "un mois"          | "1 month"
  year         | "a year"           | "une année"        | "1 year"
  fiscal_year  | "a fiscal year"    | "un exercice"      | "1 year"
}

// Sentences in which the period at the @ has a bound or a direction, or comes last.
const settings: List<(Text, Text)> = [
  ("We reply within @ by mail.", "Nous répondons dans un délai d’@ par la poste."),
  ("Allow up to @ for it.", "Comptez au plus @ pour cela."),
  ("Pay $50 within @ online.", "Payez 50 $ au plus tard @ en ligne."),
  ("Wait a minimum of @ there.", "Attendez un minimum d’@ sur place."),
  ("Apply @ before the hearing.", "Postulez @ avant l’audience."),
  ("We post the times @ prior to it.", "Nous affichons l’horaire @ avant."),
  ("Come @ following the sale.", "Venez @ après la vente."),
  ("It lasts @.", "Il dure @."),
  ("Does it last **@**? Ask us.", "Dure-t-il **@** ? Demandez."),
  ("Keep it (it lasts @). (Ask us.)", "Gardez-le (il dure @). (Demandez.)"),
  ("- Term: @\n- Fee", "- Durée : @\n- Frais"),
  ("| Term | @ |", "| Durée | @ |"),
]

test "a period with an article only passes against the same period" {
  for (english, french) in settings {
    for own in Period.all {
      expect not agree(english.replace("@", own.english), french.replace("@", "autant"))
      expect not agree(english.replace("@", "as long"), french.replace("@", own.french))
      for other in Period.all {
        expect agree(english.replace("@", own.english), french.replace("@", other.french))
          == (own.size == other.size)
      }
    }
  }
}

test "a rate, a frequency and a holiday need no confirming" {
  ending = each(".", " before the audit.")
  expect agree(
    "It costs {each("$50", "$50 or more", "$50 per child")} a month{ending}",
    "Soit 50 $.",
  )
  expect agree("We meet {each("several times", "a few days", "once")} a year{ending}", "Souvent.")
  expect agree("We close.", "Nous fermons {each("", "au plus tard ")}un jour férié.")
}

test "nor does a period with no term, in the middle of its sentence" {
  expect agree(each("Buy a day pass.", "It takes a week, or so.", "Pay a min. fee."), "Voilà.")
}
