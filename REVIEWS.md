# Reviews

## 2027-01-08, at 3e8f0d9
I read the code and ran the built program on about 300 handwritten pairs: lent years, ranges, bounds and
negations, scales, times, headings, lists, Markdown and withdrawn text. I also tried 8,000 random pairs, 20
shapes of edition with 20,000 entries each, and files that were linked, piped, swapped, cut short or not in
UTF-8. Nothing panicked, no run took over 2 s, and each bad file was refused with exit code 2.

Unless it has headings of its own, each input below is the whole text under `## 1. Terms` or
`## 1. Modalités`, checked without `--strict`. "Passes" means "The figures agree" and exit code 0.

### Bugs, worst first
1. **"Not less than … nor more than …" gets the opposite of its upper bound.**
   - English: `The fine is not less than $500 nor more than $5,000.`
   - French: `L'amende est d'au moins 500 $ et de plus de 5 000 $.`
   - Right: a finding, since $5,000 is a ceiling in English and a floor in French (NOTES.md, rule 10).
   - Seen: it passes. The correct French, `… et d'au plus 5 000 $`, gets `Different bound: English "$5,000"
     (more than), French "5 000 $" (at most)`.
   - The same misreading comes with `not less than $500 or more than $5,000`, `not less than 30 days nor more
     than 60 days` and `pas moins de 500 $ ni plus de 5 000 $`. It follows the last ticket's words, but these are
     stock legal phrases, and no owner would want the wrong edition to pass and the right one to fail.

2. **A range across New Year gets the wrong year if it has a comma after the year, or weekdays.**
   - English: `It runs from April 1, 2026, to March 31.`
   - French: `Il a lieu du 1er avril 2026 au 31 mars 2026.`
   - Right: a finding. A range shares its year first (README.md), so the English ends in 2027. Without the
     second comma, the program does report that.
   - Seen: it passes. The word-for-word French, `du 1er avril 2026 au 31 mars`, gets `Different: English
     "March 31" (31 March 2026), French "31 mars" (31 March 2027)`.
   - Likewise, `from Monday, December 14 to Friday, January 15, 2027` passes against `du lundi 14 décembre 2027
     au vendredi 15 janvier 2027`, and is "Different" from the correct `14 décembre 2026`.
   - These also start in 2027 where they should in 2026: `from December 14 at 9 a.m. to January 15, 2027`,
     `from December 15 up to January 15, 2027`, `from 15/12 to 15/01/2027` and `between the 15th of December and
     the 15th of January, 2027`.

3. **A French period with an adjective loses its direction.**
   - English: `File 30 consecutive days before the hearing.`
   - French: `Déposez 30 jours consécutifs après l'audience.`
   - Right: "Different direction" (rule 10), as it says for `30 jours consécutifs ouvrables après`.
   - Seen: it passes. So do `30 jours ouvrables consécutifs après`, `30 jours complets après` and `2 années
     civiles après`, against "before" and the same period in English.

4. **A date that's written with its year is read with another,** against rule 13 and the last ticket's "Must hold".
   - English: `The hearing is on April 1, 2028. See the March 3, 2027 minutes.`
   - French: `L'audience a lieu le 1er avril 2028. Voir le procès-verbal du 3 mars 2027.`
   - Right: it passes.
   - Seen: `Different: English "March 3" (3 March 2028), …`, and "2027 minutes" is missing from the French.
   - After `It opens on March 3, 2027.`, the dates `16 Apr., 2028` and `16-Apr-28` are both read as 16 April 2027.
   - `Date: April 1, 2028` also loses its year if the next line is `Hours: 9 a.m.`.

5. **Formatting inside a number cuts it up,** as when a correction marks only the digit that changed.
   - English: `It opens on March 3, 2027. It closes on April 16, 202<del>7</del><ins>8</ins>.`
   - French: `Il ouvre le 3 mars 2027. Il ferme le 16 avril 2028.`
   - Right: it passes, since Markdown is read as it displays (README.md).
   - Seen: three findings, for 16 April 2027, "202" and "8". `202**8**` does the same. `$1**5**` against
     `1**5** $` gets two findings.

6. **Two periods in separate columns are added up.**
   - English: the row `A⇥2 weeks⇥5 days`, where ⇥ is a tab. French, with the columns swapped: `A⇥5 jours⇥2 semaines`.
   - Right: it passes, since reordering is never a fault (rule 3).
   - Seen: two findings, with the English read as one period of 19 days.

7. **Smaller misreadings.** The first two pass and shouldn't. The others should pass, and get findings.

   |English|French|Seen|
   |-|-|-|
   |`Groups of two to three hundred people.`|`Groupes de 2 à 300 personnes.`|Passes, and `200 à 300` doesn't|
   |`<td>5%</td>`|`<td>-5 %</td>`|Passes|
   |`A $5 B&B levy applies.`|`Une taxe de 5 $ vise les gîtes.`|5,000,000,000 dollars|
   |`A $20 K-12 fee applies.`|`Des frais de 20 $ s'appliquent (K-12).`|20,000 dollars|
   |`The fee is $2.05.`|`Les frais sont de deux dollars et cinq cents.`|2 dollars, and 500|
   |`Signed this third day of March, 2027.`|`Signé ce troisième jour de mars 2027.`|3, and March 2027|
   |`## 2 May I apply?`, after `## 1 Fees`|`## 2 Puis-je demander?`|2 May, and no English section 2|

### For the owner to decide
README.md or NOTES.md allows each of these, but it could hurt. I tried them all.

These differ in meaning, and pass:
- **A bound under a negation:** `No application is accepted after March 3` and `Aucune demande n'est acceptée
  avant le 3 mars`.
- **A term that isn't right beside its figure, or isn't listed:** `18 years of age or older` and `18 ans ou
  moins`; `5 or more employees` and `5 employés ou moins`; `$50/hr` and `50 $/jour`; `over $5` and `moins de 5 $`.
- **A guessed year:** `January 15` after `December 1, 2026`, and `15 janvier 2026`. After a date in 2027,
  `March 31 of each year` agrees with `31 mars 2027`, and `In 2028, it closes on April 16` with `En 2028, il ferme
  le 16 avril 2027`. Nothing in a pass says that a year was guessed.
- **Facts that have traded places.** With rounds that open on March 3, 2027 and March 3, 2028, the French may swap
  their closing dates `April 16` and `May 5`, or their terms `by April 16` and `after April 16`. A fee and a
  fine may be swapped too.
- **Headings that start no section:** `## Part A. Fees`, `## Section II`, `## 1A. Fines`, `## Annex A` and
  `<h2>2. Fines</h2>`. An amount can move across one unreported, and a year passes from section 1 into `## Annex A`.
- **Scales and units that aren't read:** `$5MM` and `5 $`; `50K people` and `50 personnes`; `10 yrs` and `10 sem.`;
  `5 km` and `5 milles`; `A$5` and `5 $`; `5 cents US` and `5 cents`; Ottawa time and `heure de Vancouver`.
- **Signs:** `minus 5%` and `5 %`; `($5)` and `5 $`.
- **Others:** the "une" of `une demande` confirms `Submit 1 copy`, which the French lacks; `midnight on March 3`
  agrees with `le 3 mars à 0 h`; `section 4.10` with `article 4.1`; and a figure in `<strike>` confirms one in force.

These mean the same, and get a finding:
- **Reordering, where the editions put the year on different dates.** `It opens on March 3, 2027, and closes on
  April 16. The audit is on May 5, 2028.` differs from `La vérification a lieu le 5 mai 2028. Il ouvre le 3 mars et
  ferme le 16 avril 2027.` SPEC.md says that reordering is never a fault. It's the open question in NOTES.md.
- **Reordering a list that shares a year or a scale:** `March 3, 2026, April 16 and May 5, 2027` against its
  reverse, and `$10 or $25 million` against `25 millions de dollars ou 10 $`.
- **A range from a small amount to a large one:** `$250 to $500K` is read as starting at $250,000.

## 2027-01-08, second review, at d4f8ac1
I looked where the first review didn't: wrapped lines, plain-text lists and tables, a document inside another,
periods written with "a", and ordinary text that looks like a figure. I ran about 350 handwritten pairs, six
clauses wrapped at every space, 29,000 random pairs of odd Unicode and broken markup, and 23 editions of up to
1 MB. Nothing panicked, and none of the large editions took over 5 s. Nothing below repeats the first review's inputs.

Inputs are given as above, with ⏎ for a line break. A "whole file" has no heading added.

### Bugs, worst first
1. **A numbered clause that wraps before a date loses its bound.** Whole files:
   - English: `1. Apply before⏎March 31, 2027.`
   - French: `1. Postulez après le 31 mars 2027.`
   - Right: "Different bound" (NOTES.md, rule 10), as it says when the English is on one line.
   - Seen: it passes. So does `1. Apply no later than⏎March 31, 2027.` against `… au plus tôt le 31 mars 2027.`

2. **A deadline written with "a", "un" or "une" can go unchecked.**
   - English: `Apply a month before the hearing.`
   - French: `Présentez la demande un jour avant l'audience.`
   - Right: a finding, since a month isn't a day (rules 1 and 2). NOTES.md excuses only "un" by itself and the
     "a month" of a rate.
   - Seen: it passes with 0 figures read, even with `--strict`. So does `The permit lasts a week.` against `Le permis
     dure une année.`, and `We reply within a business day.` against `Nous répondons.`

3. **A numbered clause that wraps inside "thirty (30) days" loses the digits and the unit.** Whole files:
   - English: `1. File the appeal within thirty⏎(30) days.`
   - French: `1. Déposez l'appel dans les trente⏎(60) jours.`
   - Right: a finding for the 60 (rule 1).
   - Seen: it passes, and so does `trente⏎(30) mois`. The correct French on one line gets `Different: English
     "thirty" (30), French "trente (30) jours" (30 days)`.

4. **The start of the next line, or the next column, changes a figure.** The first review saw two cases, in its
   bugs 4 and 6. It also lets a wrong currency and an ambiguous date pass (rules 2 and 4).

   |English|French|Right|Seen|
   |-|-|-|-|
   |`B. Renewal: US$75⏎C. Copy: $10`|`B. Renouvellement : 75 $⏎C. Copie : 10 $`|Different|Passes, and the correct `75 $ US` doesn't|
   |`Deadline: 3/4⏎Fee: $5`|`Date limite : 3/4⏎Frais : 5 $`|Ambiguous, as with the lines swapped|Passes, even with `<br>` for ⏎|
   |`a. Permit: $50⏎b. Renewal: $75`|`a. Permis : 50 $⏎b. Renouvellement : 75 $`|Passes|50,000,000,000 dollars|
   |`March 15, 9 a.m.⏎March 16, 10 a.m.`|`15 mars, 9 h⏎16 mars, 10 h`|Passes|09:16 in French, and no 16 March|
   |`January⇥12⏎February⇥15`|`Janvier⇥12⏎Février⇥15`|Passes|12 January in English, 12 February in French|
   |`A⇥250⇥500⇥1,000`|`A⇥250⇥500⇥1000`|Passes|The phone number 250-500-1000 in French|

5. **A list of times doesn't share its "p.m.".**
   - English: `Sessions are at 2:00 and 4:00 p.m.`
   - French: `Les séances sont à 2 h et 16 h.`
   - Right: a finding. A list shares what it writes once (NOTES.md), and `2:00 or 4:00 p.m.` does.
   - Seen: it passes. The correct `14 h et 16 h` gets `Different: English "2:00" (02:00), French "14 h" (14:00)`.

6. **A heading with an unspaced dash starts no section.** Whole files:
   - English: `## Section 1—Fees⏎⏎The fee is $5.⏎⏎## Section 2—Fines⏎⏎The fine is $10.`
   - French: `## Article 1—Frais⏎⏎Les frais sont de 10 $.⏎⏎## Article 2—Amendes⏎⏎L'amende est de 5 $.`
   - Right: a finding in each section, since `Section 3` and `Article 3` start one (README.md).
   - Seen: it passes, "in 0 numbered sections". A correct French with spaces around its dashes gets eight findings.

7. **Withdrawing a list's item makes a section of the next item.**
   - English: `1. Pay $5.⏎~~2. Pay $7.~~⏎3. Pay $10.`
   - French: `1. Payez 5 $.⏎2. ~~Payez 7 $.~~⏎3. Payez 10 $.`
   - Right: it passes. Both editions withdrew the same item, and a numbered list stays in its section (NOTES.md).
   - Seen: "The French edition has no section 3", and $10 is missing from each edition. So too if the English has
     `<!-- 2. Pay $7. -->` and the French is renumbered.

8. **A finding in a tab-separated table gives the table's first line, and quotes all of it.**
   - English: 5,000 rows, from `Permit⇥$100` to `Permit⇥$5099`. French: `Permis⇥100 $` and so on, with line 4003 changed.
   - Right: line 4003 and its row, so that an editor can judge it (rule 5).
   - Seen: "line 3", and each whole table on one line. Against a Markdown table in which all 5,000 amounts
     differed, the 79 KB English table was quoted for each row, and the report was 396 MB.

9. **Smaller misreadings.** The first three pass and shouldn't. The others should pass, and get findings.

   |English|French|Seen|
   |-|-|-|
   |`The balance is -US$500.`|`Le solde est de 500 $ US.`|Passes, and `-500 $ US` doesn't|
   |`5 p.m. – Eastern Time`|`17 h – heure du Pacifique`|Passes|
   |`The fee is $500 (US dollars).`|`Les frais sont de 500 $ CA.`|Passes|
   |`The fund falls from $10 million to $5 million.`|`Le fonds passe de 10 à 5 millions de dollars.`|10 dollars|
   |`Year 1 – $5 million`|`Année 1 – 5 millions de dollars`|The 1 is 1,000,000, and 1,000,000 dollars|
   |`from Monday, March 1 to Friday, March 5, 2027`|`du lundi 1er au vendredi 5 mars 2027`|The number 1 for 1 March|
   |`the March 3-5 conference`|`la conférence du 3 au 5 mars`|The number 5 for 5 March|
   |`30 or 60 days`|`de 30 ou de 60 jours`|The number 30 for 30 days|
   |`two thousand, five hundred dollars`|`2 500 $`|2,000, and 500 dollars|
   |`5 p.m. two days before`|`17 h deux jours avant`|17:02|
   |`Ottawa ON K1A 0H5`|`Ottawa (Ontario) K1A 0H5`|0 minutes and 5, against 00:05|
   |`2.5 GB per file`|`2,5 Go par fichier`|An English section 2.5|

### For the owner to decide
README.md or NOTES.md allows each of these, or doesn't rule it out, but it could hurt. I tried them all.

These differ in meaning, and pass:
- **Sections that are taken for a list.** After a table of contents `1. Fees⏎2. Fines`, or under `Part 1`, the unmarked
  headings `1. Fees` and `2. Fines` start no sections, so their amounts can be swapped. With the table of contents,
  the summary still says "2 numbered sections". `## Chapter 1: Fees` starts no section either.
- **A zone that isn't right after its time:** `All times are Eastern Time` and `Les heures sont à l'heure du
  Pacifique`; `2 p.m. Eastern Standard Time (EST)` and `14 h, heure normale de l'Est (HAE)`.
- **Numbers in words that aren't read:** `a fortnight` and `huitaine`; `a decade` and `un siècle`; `hundreds of
  millions` and `des dizaines de millions`; `doubled` and `triplée`.
- **Terms that aren't listed:** `≥ $500` and `≤ 500 $`; `at most $50` and `au minimum 50 $`; `30 days preceding` and
  `30 jours suivant`.

These mean the same, and get a finding:
- **A numbered list above `## 1. Fees`** is taken for sections 1 and 2, so reordering it is a fault.
- **An amount in both words and digits:** `five hundred dollars ($500)` counts twice against `500 $`, though
  `thirty (30)` counts once.
- **Digits in markup that doesn't display:** `[the form][1]`, `<h3>`, `<img width="300">`, and an image kept as
  `[image1]: <data:image/png;base64,…>`. A different 100 KB image in each edition made a report of 300 KB.
- **Everyday French:** `de 9 heures à midi` starts with a period of 9 hours, `l'achat de matériel neuf` has a 9, and
  `9-1-1` differs from `911`.
