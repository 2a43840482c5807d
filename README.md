# Bilingual Figures Checker

Reads the English and French editions of a notice, and flags the amounts, dates and deadlines that
differ in meaning. "$1.5 million" agrees with "1 500 000 $", but "2 billion" doesn't agree with
"2 billions". Build it with `stet release -o out/figures`, and give it the English file first:

    $ out/figures examples/notice.en.md examples/notice.fr.md
    Section 2
      Different: English "April 16, 2027" (16 April 2027), French "9 avril 2027" (9 April 2027)
        English, line 10: Apply from March 3 to April 16, 2027.
        French, line 10: Présentez une demande du 3 mars au 9 avril 2027.

      Ambiguous date: English "05/06/2027" (5 June 2027 or 6 May 2027), French "5 juin 2027" (5 June 2027); one reading matches
        English, line 11: Inspections begin on 05/06/2027.
        French, line 11: Les inspections commencent le 5 juin 2027.

    Section 3
      Missing from the French: English "$25" (25 dollars)
        English, line 15: A late payment costs $25.
        French, line 15 (closest sentence): Un paiement en retard entraîne des frais.

    3 findings. Read 19 figures in English and 18 in French, in 3 numbered sections.

It exits with 0 if the figures agree, 1 if there are findings, and 2 if it couldn't make the check.

An edition is UTF-8 text or Markdown. A section starts at a line such as `3. Fees`, `3.1 Fees`,
`## 3 Fees`, `Section 3` or `Article 3`. It reads numbers in digits or words, money, percentages,
periods, dates, weekdays, times with their zones, and phone numbers.

Markdown is read as it displays. A character reference (`&nbsp;`, `&#160;`, `&#xA0;`) counts as its
character, and a backslash before punctuation as that punctuation. An ordinal's ending in `<sup>`
counts as that ending, but a footnote's digits there never join the number before them. The report
quotes figures and sentences as the file has them, with the file's line numbers.

Inside a section, a line numbered 1 starts a list. It restarts the sections' numbering only if it's
marked as a heading (`## 1`, `Section 1`), or if an annex's title has come since the last section's
heading. That title is a line with no final full stop or colon, whose first word, Markdown's marks and
letter case aside, is Annex, Appendix, Schedule, Part, Annexe, Appendice or Partie. Even there, an
unmarked 1 starts a list if it's indented, follows a colon, has no blank line above it, or comes under
a marked section heading.

In French, a capitalized number word that's hyphenated to a capitalized word, itself no part of a
number, is a name. So Trois-Rivières is no figure and confirms none, while "Vingt-Cinq" is 25. Other
names, such as Three Hills, are still read as numbers.

It compares figures, and not the words around them. So it won't notice "before" against "après",
kilometres against miles, or two amounts that have traded places within a section. NOTES.md has the
finer rules.

## What's proved
These start from the sections and figures that were read from the text.
- A value that one edition's section gives more often than the other's is reported once for each
  extra mention, and no other value is, unless it's ambiguous or impossible. A word that may not be a
  number, such as "un", can confirm a figure and needs no confirming.
- The same values in any order give no finding, unless one is ambiguous or impossible.
- A date that was read as ambiguous is always reported. Once digits are taken for a day and a month,
  two different numbers from 1 to 12 always make an ambiguous date.
- Every English section is compared with a French one of its number, if there is one. A section that
  either edition lacks is a fault.
- Two numbers are equal exactly when their values are, and adding or multiplying them never rounds.

The program's limits only let it read the files that are named on its command line.

## What's only tested
Reading the text is only tested: Markdown's written-out characters, finding the sections, lists,
sentences, names and figures, and what each figure means. So are choosing the sentences to show,
quoting them as written, the report's wording and the exit code. The tests have examples, an
independent speller of numbers, generated notices that are checked against a model, generated lists,
names and written-out characters, and editions of 100,000 figures each, which take about two seconds.
