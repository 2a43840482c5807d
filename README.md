# Bilingual Figures Checker

A Canadian department publishes each notice in English and French, and a late correction sometimes reaches
only one edition. This command reads both, and flags the amounts, dates and deadlines that differ in meaning.
It shows the two sentences, so that an editor can judge them.

It compares what a **figure** means, which is its **value**. So "$1.5 million" agrees with "1 500 000 $", but
"2 billion" doesn't agree with "2 billions". A figure is a number in digits or words, a sum of money, a
percentage, a period, a date, a weekday, a time, a time zone or a phone number. It's **uncertain** if it's a
word such as "un", which may not be a number at all. The checker also compares a figure's **terms**, which are
its bound ("at least"), its direction ("before") and its rate ("a month").

## How to check a notice
Save each edition as UTF-8 text or Markdown, with the same section numbers. Then build the command in this
folder, and give it the English file first:

    $ stet build -o out/figures
    $ out/figures examples/notice.en.md examples/notice.fr.md
    Section 2
      Different: English "April 16, 2027" (16 April 2027), French "9 avril 2027" (9 April 2027)
        English, line 10: Apply from March 3 to April 16, 2027.
        French, line 10: Présentez une demande du 3 mars au 9 avril 2027.

      Ambiguous date: English "05/06/2027" (5 June 2027 or 6 May 2027), French "5 juin 2027" (5 June 2027); one reading matches
        English, line 11: Inspections begin on 05/06/2027.
        French, line 11: Les inspections commencent le 5 juin 2027.

    Section 3
      Missing from the French: English "$25" (25 dollars)
        English, line 15: A late payment costs $25.
        French, line 15 (closest sentence): Un paiement en retard entraîne des frais.

    3 findings. Read 19 figures in English and 18 in French, in 3 numbered sections.

It exits with 0 if the figures agree, with 1 if there are findings, and with 2 if it couldn't make the check.
It refuses an edition that's empty, or that's plainly in the other language. With `--strict`, it also reports a
term that only one edition has. A wrong notice can still pass, so read
[What to check by eye](#what-to-check-by-eye) before you rely on it.

To ship the command, build it with `stet release -o out/figures`, which first runs the proofs and the tests.

## What's proved
The proofs start from the sections, figures and terms as they were read, and end at what's printed and the
exit code. Reading is only tested, so a figure that's misread or missed can still let a wrong notice pass.
It isn't proved that the program never crashes.

A date that leaves out its year may be lent one by the full dates in its section:
- A date that was read with a year keeps it. That a written year is always read is only tested.
- Lending changes nothing else about a figure. It only gives a day and month the year of a full date in the
  same section of the same edition.
- If either edition's section has no full date, or full dates in two years, no date takes a year in either.
- Dates that an edition's section writes alike are read alike, wherever they stand.

The order of a section's figures is covered by these rules:
- If a section's two editions were read with the same values, in any order, no value gets a finding, unless
  it's ambiguous or impossible. If each value also has the same terms, no term does, even with `--strict`.
- Lending years doesn't break that. But reordering a list within a sentence can change the year or unit
  that its items share, and so cause a false alarm.
- Whether or not the editions agree, shuffling the figures that were read in a section never changes how
  often each value is reported. That reordering sentences changes neither how they're read nor whether
  their terms pass is only tested.

Once years have been lent, the editions are compared by these rules:
- A value that one edition's section gives more often than the other's gets a finding for each
  extra mention, and no other value does, unless it's ambiguous or impossible. An uncertain figure can
  confirm another, and needs no confirming.
- If each edition's section gives a value once, and their terms of one kind conflict, as "at least $5" and
  "au plus 5 $" do, the notice never passes. Where a value comes more often, equal terms cancel, and it gets a
  finding if both editions have a term of that kind left.
- A term is only reported if the other edition gives it less often on that value.
- Once figures are read, neither terms nor `--strict` change how many mentions of each value are reported as
  different, missing, ambiguous or impossible.
- A date that was read as ambiguous always gets a finding. Digits such as 03/04/2027 or 03 04 2027, with two
  different numbers from 1 to 12 and a four-digit year, are always ambiguous once they're taken for a date.
  Finding them, and flagging a date with a short year or none, is only tested.
- No two sections of an edition have the same name, even if a number is used again. Each section of
  either edition is compared exactly once, with the other's section of that name if there is one. A
  section that either edition lacks is a fault.
- Two numbers are equal exactly when their values are, and adding or multiplying them never rounds.

The report and the exit code follow from the findings:
- The report quotes each finding's figures, and prints each one's sentence with the line number that
  was read for it. It names each missing section. Its summary starts with "The figures agree" exactly
  when there's no fault, and is then all that's printed.
- A check that succeeds prints just that report, for the two files that were named. It exits with 0 if
  there's no fault and with 1 if there is one. A check that fails exits with 2.
- So when a notice passes, no date was read as ambiguous, and each certain figure that was read is in the
  same section of the other edition. But where an edition leaves out a date's year, only the day and month are
  sure to agree.

The program can't write to any file, and its limits only let it read those on its command line.

## What's only tested
- Reading the text is only tested. That covers Markdown, withdrawn text, sections, lists, sentences, line
  numbers and names, and finding each figure and term and what it means.
- It's only tested that an empty or swapped file is refused.
- It's only tested how many findings a value's terms get, and that `--strict` adds the terms that are left over
  and takes nothing away.
- It's only tested that a date does take a year when it can, and that terms change no finding about a date's
  value by way of its year.
- In the report, it's only tested that a finding comes once, under its own section and right above its
  sentences. So are its verdict and readings, the other edition's closest sentence, the counts, and that a
  quotation changes nothing but line breaks, tabs and control characters.

Besides their examples, the tests generate inputs of these kinds:
- They write facts of 16 kinds in three forms for each language, with an independent speller of numbers, and
  set them against near misses such as a cent or a day.
- They write whole notices whose facts are reordered, moved, repeated, dropped or slightly changed. They then
  read the command's report back, and check each finding, sentence and line number against a model.
- They check bounds, directions and rates, and dates with and without years, against models too.
- They add formatting, footnotes, written-out characters and withdrawn text, which must change no figure.
- They lay facts out under headings, in lists and tables, and in clauses that wrap at each space. They leave
  out the layouts in which a list's next number is a guess.
- They shuffle the sentences of editions that may disagree, which mustn't change the verdict.
- They try ambiguous dates beside other figures, and names, addresses, signs, fractions, scales and times.

Four scripts check editions of 100,000 figures each, which take a few seconds.

## What to check by eye
The checker compares figures and their terms, and no other words. A wrong notice can pass in each of these ways.
- **Facts can trade places within a section.** A fee and a fine may be swapped, and so may two dates or their terms.
- **Some headings start no section,** so a figure can move across one, and a year can be lent across it. They
  include `## Part A`, `## Section II`, `## 1A.`, `## Annex A`, `## Chapter 1`, `## Section 1—Fees` and `<h2>`.
  Unmarked headings are taken for a list under `Part 1`, or after a table of contents with the same numbers.
- **A term may go unread.** Its wording may not be listed, as "over", "≥", "preceding", "au minimum" and "/hr"
  aren't. Or a word may part it from its figure, as in "18 years of age or older" and "30 jours consécutifs
  après". `--strict` catches these only if the other edition's term was read.
- **A bound under a negation isn't read,** so "No application is accepted after March 3" agrees with "Aucune
  demande n'est acceptée avant le 3 mars". A negation also reaches past a full stop that follows an initial, or
  comes before a bracket or a small letter, so the order of such sentences can matter.
- **A term may be misread.** "En plus de 5 $" is read as more than $5, and "not less than 5 members or more than
  9" as more than 9. "Pay $50 a week before the hearing" is read as a rate.
- **A guessed year may be wrong,** and so agree with a wrong year in the other edition. "March 31 of each year"
  and "In 2028, it closes on April 16" both take the section's year. A pass doesn't say that one was guessed.
- **A range across New Year may stay in one year** unless its dates are plainly joined. That happens with a comma,
  as in "April 1, 2026, to March 31", and with weekdays, times, "up to", "the 15th of" or "15/12".
- **A range or a list may not share what it writes once.** "Two to three hundred" starts at 2, and "2:00 and
  4:00 p.m." at 2 in the morning.
- **Some scales, units and currencies aren't read.** "$5MM", "A$5" and "5 $" agree, and so do "50K people" and
  "50 personnes", "10 yrs" and "10 sem.", and kilometres and miles. Only Canadian and US dollars, euros and
  pounds are told apart, and "$500 (US dollars)" and "5 cents US" are read as Canadian.
- **Some minus signs aren't read.** "Minus 5", "moins 5", "($5)", "-US$500" and `<td>-5 %</td>` are read as
  positive.
- **Some numbers in words aren't read,** such as "a fortnight", "a decade", "doubled" and the "hundreds" of
  "hundreds of millions". "A week" may go unchecked in the middle of a sentence, as in "lasts a week in all".
- **A time zone is only read right after its time or deadline.** So it's missed in "All times are Eastern Time"
  and "5 p.m. – Eastern Time", and in brackets after another zone. "Ottawa time" is no zone.
- **The wrong thing may confirm a figure.** The "une" of "une demande" confirms an English 1 anywhere in its
  section, and a figure in `<strike>` confirms one that's in force.
- **Two meanings may have one value.** "Midnight on March 3" agrees with "le 3 mars à 0 h", and "section 4.10"
  with "article 4.1".

### Known false alarms
A correct notice can get a finding, or be refused, in these ways among others:
- "The March 3, 2027 minutes" loses its year, which is read as a period of 2,027 minutes.
- "Ahead of", a bare "prior" and "d’avance" don't make "no later than" or "au plus tard" mean at least. So "no
  later than 30 days ahead of the hearing" differs from "au moins 30 jours avant l'audience".
- An English table with many "ET" and few other words is refused as French.

## How a notice is read
An editor needs these rules only to see why a figure was read as it was. NOTES.md has the finest ones.

### Sections
A section starts at a line such as `3. Fees`, `3.1 Fees`, `## 3 Fees`, `Section 3` or `Article 3`.
`Article premier` and `Article 1er` start section 1. A Markdown heading may also have a capital Roman numeral
or letter and a full stop, as in `## II. Fees` or `## B. Fees`. Such a section is named as it's written, so
II isn't 2.

Inside a section, a line numbered 1 starts a list, unless it's a wrapped figure. It restarts the
sections' numbering only if it's marked as a heading (`## 1`, `Section 1`), or if an annex's title
has come since the last section's heading. That title is a line with no final full stop or colon,
whose first word, Markdown's marks and letter case aside, is Annex, Appendix, Schedule, Part,
Annexe, Appendice or Partie. Even there, an unmarked 1 starts a list if it's indented, follows a
colon, has no blank line above it, or comes under a marked section heading.

Under an unmarked "2. Fees", it's a guess whether the "3." after a list's "2." is an item or section 3.
A wrong guess cuts the list, and reordering it can then raise a false alarm. To avoid that, indent the
list or mark the headings.

### Figures
Two groups of two digits with a year from 1900 to 2099 before or after them, parted by single spaces or line
breaks, are read as they would be with slashes. So "2027 04 05" is a date, and "03 04 2027" an ambiguous one.
If no such date can exist, they stay numbers.

A slash right after a currency's sign and its digits means "per", so "$5/100 kg" is $5 and 100. Before a
scale it makes a fraction, as in "$1/2 million".

In French, a capitalized number word that's hyphenated to a capitalized word, itself no part of a
number, is a name. So Trois-Rivières is no figure and confirms none, while "Vingt-Cinq" is 25. Other
names, such as Three Hills, are still read as numbers.

### Markdown and withdrawn text
Markdown is read as it displays. A character reference (`&nbsp;`, `&#160;`, `&#xA0;`) counts as its
character, and a backslash before punctuation as that punctuation. An ordinal's ending in `<sup>`
counts as that ending, but a footnote's digits there never join the number before them. Links, tags
such as `<b>` and footnotes don't part a number from its unit. The report quotes figures and
sentences as the file has them, with the file's line numbers.

Text that's struck out, by `~~` on each side within a paragraph or by `<del>` or `<s>`, gives no figure
and confirms none. Nor does an HTML comment, which may span paragraphs, and in which no section starts.
The rest is read as if that text weren't there, so `March ~~3~~ 5, 2027` is 5 March 2027. A mark that's
escaped or never closed is ordinary text.

### Lines, lists and tables
A figure may wrap to the next line of its paragraph, with these exceptions:
- A line with "|", or with a tab between cells, is a table's row. It's a sentence of its own, and no figure
  crosses its cells. But a currency's sign or code that's alone between tabs joins its number, and a term is
  read across a tab. A tab in an indent, or after an item's or heading's label, parts nothing.
- A line that starts with a list's next letter, as "b." under "a.", starts a new sentence. No figure runs into
  it. The list keeps to one case and one section, and may skip a single letter, as if it were struck out.
- A day and month that start a line are a date, and give no minutes to a time above.
- "3/4" is no fraction of a capitalized word after a line break or `<br>`, so it's flagged as a date.

An unmarked numbered line may be a title, and so end without a full stop. But it runs on if it ends in a
bound's wording and the next line starts with a figure, or if the break parts a spelled number from its
bracketed digits, as in "thirty (30) days". A list's first or next number is still an item, so the month
in "1. Apply by March" takes no day from "2. Late forms …" under it. A marked heading's bound doesn't run on.

A row whose first cell looks like a section's number, as "2.5" does before a tab, may be taken for a heading
if it opens its table or has the next section's number. To avoid that, start it with "|".

### Dates without a year
A date with a day and a month but no year takes the year of the full dates in its own section and edition,
wherever they stand. It's then compared with that year, terms included, and shown with it:

    Different: English "April 16" (16 April 2027), French "17 avril 2027" (17 April 2027)

**That year is a guess.** After "December 1, 2026", "January 15" is read as 2026.
- A full date has a day, a month and a year. "May 2027" and "2027" lend no year, and a month by itself
  takes none.
- An ambiguous or impossible date neither lends a year nor takes one. Nor does withdrawn text.
- If either edition's section has no full date, or has full dates in more than one year, no date takes a year
  in either. "April 15" then differs from "15 avril 2027", so that the editor sees it.
- A range or a list that writes its year once shares that year first. So "December 15 to January 15, 2027"
  gives its section two years.
- February 29 takes only a leap year, and otherwise stays without one.

### Bounds, directions and rates
Three kinds of term are read beside a figure, through Markdown and withdrawn text. Only the wordings below
are read. Others, such as "over", "monthly" and "per annum", aren't.

A **bound** comes right before its figure, or after it where … shows. The longest wording wins. Articles,
"on" and "à" may come between, and "de" may be "du" or "d'".

|Bound|English|French|
|-|-|-|
|at least|at least, no/not less than, minimum of, … or more/older|au moins (de), pas moins de, minimum de, … ou/et plus|
|more than|more than|plus de|
|at most|at most, up to, no/not more than, maximum of, … or less|au plus (de), jusqu'à (concurrence de), pas plus de, maximum de, … ou moins|
|less than|less/fewer than|moins de|

Before a period, "within", "no later than", "dans les", "dans un délai de" and "au plus tard" also mean at
most, and "after" and "après" more than. Dates, times and years such as 2027 take these instead:

|Bound|English|French|
|-|-|-|
|before|before, prior to|avant|
|no later than|no later than, by, until, on or before|au plus tard, d'ici, jusqu'à/au/en, … ou avant|
|after|after|après|
|no earlier than|no earlier than, from, as of, on or after|au plus tôt, dès, à compter/partir de, … ou après|

- A time, zone, weekday and date that stand together are one deadline, whose bound belongs to the time, or
  else the date. For a time, before reads as no later than, and after as no earlier than.
- A range's ends have no bound.
- No bound is read if not, no, never, cannot, n't, ne or n' precedes its wording in the sentence, with no
  comma or semicolon between. But the "no" or "not" in one figure's bound negates no later bound, so
  "not less than $500 and not more than $5,000" has both.
- After a bound that starts with "no", "not" or "pas", a "nor" or "ni" in that sentence stands for that word,
  where this makes a listed wording. So "not less than $500 nor more than $5,000" ends in at most $5,000. An
  "or" does the same, but only right after the figure. The French "ou" doesn't.
- "No later than" and "au plus tard" mean at least if the period's direction is before, or "in advance" or
  "à l'avance" comes right after it. So "au plus tard 30 jours avant" agrees with "at least 30 days before".

A **direction** comes right after a period. It's before (before, prior to, avant, précédant) or after (after,
following, après, suivant). That word is then no bound of the next figure.

A **rate** comes after a number, money, a percentage or a period, and is per hour, day, week, month or year.
It's written with per, a, an, each, a slash, par or chaque, or as "l'heure". Up to three words may come
between, but no other figure. A range shares its rate and direction. Rates aren't converted.

A period that's written with "a", "an", "un" or "une" is a certain figure whenever it has a bound or a direction,
or ends its sentence. So "a month before" differs from "un jour avant". That leaves out a rate's "a month",
"several times a year" and "un jour férié".

Terms are compared on each value that both editions give in a section, unless it has a finding of its own.
Equal terms cancel, one for one. The rest of each kind pair off in order, and each pair is a finding:

    Different bound: English "$500" (at least), French "500 $" (at most)

A term that's still left over may only be worded differently, so it's reported only with `--strict`:

    Rate missing from the French: English "$50" (per month)
