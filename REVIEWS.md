# Reviews

## 2027-01-08, at 3e8f0d9
I read the code and ran the built program on about 300 handwritten pairs: lent years, ranges, bounds and
negations, scales, times, headings, lists, Markdown and withdrawn text. I also tried 8,000 random pairs, 20
shapes of edition with 20,000 entries each, and files that were linked, piped, swapped, cut short or not in
UTF-8. Nothing panicked, no run took over 2 s, and each bad file was refused with exit code 2.

Unless it has headings of its own, each input below is the whole text under `## 1. Terms` or
`## 1. Modalités`, checked without `--strict`. "Passes" means "The figures agree" and exit code 0.

### Bugs, worst first
1. **"Not less than … nor more than …" gets the opposite of its upper bound.**
   - English: `The fine is not less than $500 nor more than $5,000.`
   - French: `L'amende est d'au moins 500 $ et de plus de 5 000 $.`
   - Right: a finding, since $5,000 is a ceiling in English and a floor in French (NOTES.md, rule 10).
   - Seen: it passes. The correct French, `… et d'au plus 5 000 $`, gets `Different bound: English "$5,000"
     (more than), French "5 000 $" (at most)`.
   - The same misreading comes with `not less than $500 or more than $5,000`, `not less than 30 days nor more
     than 60 days` and `pas moins de 500 $ ni plus de 5 000 $`. It follows the last ticket's words, but these are
     stock legal phrases, and no owner would want the wrong edition to pass and the right one to fail.

2. **A range across New Year gets the wrong year if it has a comma after the year, or weekdays.**
   - English: `It runs from April 1, 2026, to March 31.`
   - French: `Il a lieu du 1er avril 2026 au 31 mars 2026.`
   - Right: a finding. A range shares its year first (README.md), so the English ends in 2027. Without the
     second comma, the program does report that.
   - Seen: it passes. The word-for-word French, `du 1er avril 2026 au 31 mars`, gets `Different: English
     "March 31" (31 March 2026), French "31 mars" (31 March 2027)`.
   - Likewise, `from Monday, December 14 to Friday, January 15, 2027` passes against `du lundi 14 décembre 2027
     au vendredi 15 janvier 2027`, and is "Different" from the correct `14 décembre 2026`.
   - These also start in 2027 where they should in 2026: `from December 14 at 9 a.m. to January 15, 2027`,
     `from December 15 up to January 15, 2027`, `from 15/12 to 15/01/2027` and `between the 15th of December and
     the 15th of January, 2027`.

3. **A French period with an adjective loses its direction.**
   - English: `File 30 consecutive days before the hearing.`
   - French: `Déposez 30 jours consécutifs après l'audience.`
   - Right: "Different direction" (rule 10), as it says for `30 jours consécutifs ouvrables après`.
   - Seen: it passes. So do `30 jours ouvrables consécutifs après`, `30 jours complets après` and `2 années
     civiles après`, against "before" and the same period in English.

4. **A date that's written with its year is read with another,** against rule 13 and the last ticket's "Must hold".
   - English: `The hearing is on April 1, 2028. See the March 3, 2027 minutes.`
   - French: `L'audience a lieu le 1er avril 2028. Voir le procès-verbal du 3 mars 2027.`
   - Right: it passes.
   - Seen: `Different: English "March 3" (3 March 2028), …`, and "2027 minutes" is missing from the French.
   - After `It opens on March 3, 2027.`, the dates `16 Apr., 2028` and `16-Apr-28` are both read as 16 April 2027.
   - `Date: April 1, 2028` also loses its year if the next line is `Hours: 9 a.m.`.

5. **Formatting inside a number cuts it up,** as when a correction marks only the digit that changed.
   - English: `It opens on March 3, 2027. It closes on April 16, 202<del>7</del><ins>8</ins>.`
   - French: `Il ouvre le 3 mars 2027. Il ferme le 16 avril 2028.`
   - Right: it passes, since Markdown is read as it displays (README.md).
   - Seen: three findings, for 16 April 2027, "202" and "8". `202**8**` does the same. `$1**5**` against
     `1**5** $` gets two findings.

6. **Two periods in separate columns are added up.**
   - English: the row `A⇥2 weeks⇥5 days`, where ⇥ is a tab. French, with the columns swapped: `A⇥5 jours⇥2 semaines`.
   - Right: it passes, since reordering is never a fault (rule 3).
   - Seen: two findings, with the English read as one period of 19 days.

7. **Smaller misreadings.** The first two pass and shouldn't. The others should pass, and get findings.

   |English|French|Seen|
   |-|-|-|
   |`Groups of two to three hundred people.`|`Groupes de 2 à 300 personnes.`|Passes, and `200 à 300` doesn't|
   |`<td>5%</td>`|`<td>-5 %</td>`|Passes|
   |`A $5 B&B levy applies.`|`Une taxe de 5 $ vise les gîtes.`|5,000,000,000 dollars|
   |`A $20 K-12 fee applies.`|`Des frais de 20 $ s'appliquent (K-12).`|20,000 dollars|
   |`The fee is $2.05.`|`Les frais sont de deux dollars et cinq cents.`|2 dollars, and 500|
   |`Signed this third day of March, 2027.`|`Signé ce troisième jour de mars 2027.`|3, and March 2027|
   |`## 2 May I apply?`, after `## 1 Fees`|`## 2 Puis-je demander?`|2 May, and no English section 2|

### For the owner to decide
README.md or NOTES.md allows each of these, but it could hurt. I tried them all.

These differ in meaning, and pass:
- **A bound under a negation:** `No application is accepted after March 3` and `Aucune demande n'est acceptée
  avant le 3 mars`.
- **A term that isn't right beside its figure, or isn't listed:** `18 years of age or older` and `18 ans ou
  moins`; `5 or more employees` and `5 employés ou moins`; `$50/hr` and `50 $/jour`; `over $5` and `moins de 5 $`.
- **A guessed year:** `January 15` after `December 1, 2026`, and `15 janvier 2026`. After a date in 2027,
  `March 31 of each year` agrees with `31 mars 2027`, and `In 2028, it closes on April 16` with `En 2028, il ferme
  le 16 avril 2027`. Nothing in a pass says that a year was guessed.
- **Facts that have traded places.** With rounds that open on March 3, 2027 and March 3, 2028, the French may swap
  their closing dates `April 16` and `May 5`, or their terms `by April 16` and `after April 16`. A fee and a
  fine may be swapped too.
- **Headings that start no section:** `## Part A. Fees`, `## Section II`, `## 1A. Fines`, `## Annex A` and
  `<h2>2. Fines</h2>`. An amount can move across one unreported, and a year passes from section 1 into `## Annex A`.
- **Scales and units that aren't read:** `$5MM` and `5 $`; `50K people` and `50 personnes`; `10 yrs` and `10 sem.`;
  `5 km` and `5 milles`; `A$5` and `5 $`; `5 cents US` and `5 cents`; Ottawa time and `heure de Vancouver`.
- **Signs:** `minus 5%` and `5 %`; `($5)` and `5 $`.
- **Others:** the "une" of `une demande` confirms `Submit 1 copy`, which the French lacks; `midnight on March 3`
  agrees with `le 3 mars à 0 h`; `section 4.10` with `article 4.1`; and a figure in `<strike>` confirms one in force.

These mean the same, and get a finding:
- **Reordering, where the editions put the year on different dates.** `It opens on March 3, 2027, and closes on
  April 16. The audit is on May 5, 2028.` differs from `La vérification a lieu le 5 mai 2028. Il ouvre le 3 mars et
  ferme le 16 avril 2027.` SPEC.md says that reordering is never a fault. It's the open question in NOTES.md.
- **Reordering a list that shares a year or a scale:** `March 3, 2026, April 16 and May 5, 2027` against its
  reverse, and `$10 or $25 million` against `25 millions de dollars ou 10 $`.
- **A range from a small amount to a large one:** `$250 to $500K` is read as starting at $250,000.
