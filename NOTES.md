# Notes

## Rules that must always hold
1. A figure that one edition gives, and the same section of the other doesn't, is always reported, whether the
   headings have numbers, Roman numerals or letters.
2. Values are compared exactly. Two ways to write one value agree, and two values never do, however close.
3. Reordering a section's facts with their terms, or the items of its numbered lists, is never a fault, even
   when a value comes twice. Reordering its sentences never changes whether the notice passes.
4. A numeric date with two possible readings is always flagged, even when one reading matches, and
   whether slashes or spaces part its numbers.
5. A finding shows the sentences as they were written, so that an editor can judge it.
6. The checker never changes an edition.
7. Writing a character of a figure as a reference, or escaping its punctuation, never changes its value.
8. Adding struck-out text or a comment never changes which figures are reported, and never hides one
   that's still in force.
9. When each edition's section gives a value once, with different terms of one kind (bound, direction or
   rate), the notice never passes.
10. Terms never hide or change a finding about values, and `--strict` only adds findings. Whether "a month"
    is a certain figure is settled first, as it's read, and its bound or direction can make it one.
11. A date never takes a year from another section or edition, nor in place of the one that it's written with.
12. No figure runs on into a table's next row or a list's next item. Short of that, a numbered clause that
    wraps inside a figure, or just after its bound's wording, keeps that figure and bound.

## Other rules
Numbers and money
- "1,500" is 1500 in English and 1.5 in French. "1.5", "1,5" and "1 500" mean the same in both.
- One space or line break joins groups of three digits. Two spaces or a tab don't.
- A French billion is 10¹² and a French trillion 10¹⁸. K, M, G, B, Md and T (10¹²) are scales only beside
  a currency's sign or code.
- A scale with no number, as in "in thousands of dollars", "(M$)" or "several million", is a figure of its
  own. It doesn't multiply the amounts under it.
- Like "un", these are uncertain figures: "first", "premier", "both", the "one" of "no one", "a month" in a
  rate, and the "neuf" of "un véhicule neuf", which has no plural after it.
- An ordinal agrees with its number, and "thirty (30)" is one figure.
- Spelled numbers are read as far as they go, so "five hundred and two weeks" is 502 weeks.
- "Two thirds" and "three quarters" are fractions, but "for three quarters" is a period. "Un quart", "un
  tiers" and "one third" need a hyphen or an "of", unless they're added to a number.
- In "$2/100 g" and "$2/100 m", the small letter is a unit and no scale. With a space after its sign, a price
  that could be a date, as in "$ 10/12 kg", is flagged as one.
- Dollars are Canadian unless they're marked as US. An unknown currency's sign is passed over, so "¥5" is 5.
- A dash that touches the number after it, and has a space, "(", "|" or "=" before it, is a minus sign.
- Percent and percentage points differ. A fraction doesn't agree with a percentage.
- A French name's number word may come last, as in Pont-Neuf, and the whole name is passed over, even
  the month of Premier-Mai. "Sept-Oct" is no name, and nor is "Demi-Heure".
- Digits in web and mail addresses are ignored. With no "http" or "www.", a web address needs a path
  after .ca, .com, .org, .net or .gov.

Dates, times and periods
- No order of day and month is assumed in either language. 15/04/27 is ambiguous too, since its year
  may come first.
- A date that starts with a four-digit year is year, month, day. 04/04/2027 has one reading.
- 3/4 is an ambiguous date, unless it's a fraction of the next word, as in "3/4 of them" but not "3/4 at
  noon". 3.4.27 is a clause's number, unless it follows a word such as "on" or "le". 10-11 is a range,
  even after "le", and 03.04 a decimal. A two-digit year is from 1969 to 2068.
- Two spaces, a tab or `<br>` don't join a date's numbers. With a year on both sides, as in
  "2026 03 04 2027", two readings are flagged, unless the second year starts a date of its own.
- With no year, a date can be the end of the figure before it, as in "5 3/4", "9:05/10:05" and "9 h 05-10".
- A line that starts with an ambiguous date, as "10.11.12 Hearing" does, is no heading unless it's marked.
  So "## 03.04.27" is a section's number, and isn't flagged.
- A date or time that can't exist, such as April 31, is flagged even if both editions give it. With
  no four-digit year, 31/04 and "March 32" are only numbers.
- A range that writes no year doesn't run into a new one, so both ends of "December 15 to January 15" take
  the same.
- A numeric date with one reading, such as 15/04, lends or takes a year like any other. So does a date in
  `<sup>`.
- A weekday and a time zone are figures of their own.
  A zone is only read after a time, or after the weekday and date that come next in its sentence.
- With no number, a short month needs its full stop or another month, as in "Jan." or "Jan-Mar". A short
  weekday needs a date or a time after it, or another weekday, as in "Mon-Fri". Otherwise it's a word.
- Midnight, 0 h and 24 h agree. An English time with no a.m. or p.m. is on the 24-hour clock.
- French hours are a time or a period by the words around them: "à 17 heures", but "dans les 17 heures".
  A wrong guess, as in "la limite passe à 20 heures", raises a false alarm.
- Weeks convert to days, years to months, and hours to minutes. A month isn't 30 days, a day isn't
  24 hours, and business days, clear days and business hours aren't calendar ones.
- A range or a list shares what it writes once: "5 to 10%", "$5 to $10 million", "du 3 au 5 mars 2027".
  So "12 or 5%" is two percentages, and "5% or 12" isn't. A number that could be a year shares nothing,
  as in "de 2000 à 3000 $", and takes no %. "April 15 to April 10, 2027" stays in one year.

Terms
- A term is in its figure's sentence. A weekday by itself, a zone and a phone number have none.
- With a wording on each side of a figure, the one with more letters wins, or else the first. But the
  "or more" of "$5 or more than $10" and the "ou après" of "le 3 mars ou après la vente" belong to what follows.
- Accents tell "dès" from "des", "où" from "ou", and "né" from "ne". "Des le" is read as "dès le".
- A comma inside a figure, as in "$1,500" or "March 3, 2027", doesn't end a negation. "No. 5" and
  "not-for-profit" start none. A "no" or "not" whose wording gives no figure a bound is a negation, as in
  "no fewer than 5", "no later than Monday" and "no more than 5 to 10".
- A negated bound lends its "no", "not" or "pas" to a "nor" or "ni" after a comma.
- "Au plus tard 30 jours consécutifs avant" is at least 30 days, though its adjective leaves it no direction.
- A deadline's parts stand together if only commas, brackets, dashes, "on", "at", "the", "le" or "à" part them.
- A range is two figures of one kind, or two deadlines, joined by a dash, "to", "through", "until", "à",
  "au" or "between … and". "Up to" and "jusqu'à" join two amounts only after "from" or "de". In a list
  such as "before March 3 or 5", a term only goes to the figure beside it.
- Four digits from 1800 to 2199 are a year, and have no rate. But they're a count in "up to 2000 homes",
  before a plural, and beside a wording that only an amount has, as in "at least 2000" and "2000 a day".
  After a date's bound, or a word such as "in" or "the", they're always a year.
- Before a rate, "full-time" and "d'aide" are one word each, and "un" or "first" is a word and no figure.
  Brackets and slashes may come between too, but no other punctuation. Only the first rate is read.
- A rate's unit is named as a period's is, so "/h", "per calendar year" and "par jour ouvrable" are read.
  The "a month" of a rate has no terms, so "$50 a month after March 3" has a bound on its date.
- A period after a bound's wording is no rate, so "Pay $50 within a business day" has two figures.
- "A few days a year" is passed over like "several times a year". But the "a year" of "several visits a year."
  ends its sentence, and so is a certain figure.
- A term on a word such as "un" or "once" cancels and pairs off like any other. If it's left over, it's only
  reported where that word is needed to confirm a figure of the other edition. So is a certain figure's, if
  it could as well have cancelled in that word's place.
- Of several equal terms on one value, those that the matching sentence repeats cancel first.

Markdown
- Every reference that HTML has counts, if it ends in its semicolon. It's read once, so `&amp;nbsp;` is
  no space, and one that's unknown or invalid is ordinary text. `&#128;` to `&#159;` are what a browser shows.
- References and escapes count everywhere, even between backticks, so `1\. Fees` can start a section.
  But only plain spaces, tabs and `>` indent a line.
- Emphasis, backticks, a link's brackets and target, and tags such as `<b>`, `<span>` and `<a>` are
  passed over. `<br>` is a wide space. Other tags are read as text.
- A footnote's number, as in `<sup>1</sup>`, `[^1]` or ¹, is a figure of its own, and so is an exponent.
  The ² of m² isn't. A footnote inside a figure is passed over, but it parts two runs of digits.

Lines and tables
- A line that starts with "-", "–", "*", "+", "•", "a)" or "(a)" and a plain space or tab is an item. It starts
  a sentence, which is quoted without that marker. Other bullets, such as "◦", are quoted and start none.
- A full stop in a row ends a negation. A tab at a line's end makes no row.
- Cells share no unit, scale or year. A zone may be a tab away from its time.
- A date that starts a line gives no number to any other figure above either. "16/03",
  "2027-03-16" and "16 et 17 mars" count too. But the 15 of "15 au 20 mars" can still be a wrapped time's minutes,
  and "vingt" above "deux mars" is still 22 March.
- After a bound's wording or half a figure, a first or next number with no text of its own is that figure's.
- A "(1)" under "one", or a list's next "(2)" under "two", is an item if the list goes on from it, or else
  if a capital follows it and that number doesn't come again. So "one" above "(1) month" is one figure.
- A minute of one digit is never read from the next line, so "17 h" above "5" is a time and a number.

Withdrawn text
- Its marks count even between backticks. Three tildes at a line's start are a code fence, and no mark.
- Tildes don't pair across a heading, a list's item or a table's row. Those that touch their text pair
  first, and the rest in order, so `~~ $50 ~~` is struck out too.
- `<del>` and `<s>` may span paragraphs, and no section starts in them. They nest, but comments don't.
- A comment ends at the first `-->`. But a `<!--` in the middle of a line counts as never closed if another
  comes first, in a later paragraph.
- It leaves no second space and no blank line behind, so "1 `~~400~~` 500" is 1500.
- It's quoted with the sentence that it's in, or else the next one on its line, or else the one before
  on its line. A line that's wholly withdrawn is only quoted in the middle of a sentence.
- It doesn't count toward an edition's language, and an edition that has nothing else is empty.

Sections and the report
- The text before the first number is compared as a section. Sections may come in any order.
- A Roman or lettered heading has # in front, or a blank line above it and `==` or `--` under it. "## A.1"
  is section A.1. An abbreviation, as in "## U.S. fees", starts no section, unless it starts with I, V or X.
- A numbered list stays in its section, and its numbers aren't figures. A section number that's used
  again, as in an annex, is matched with its second use in the other edition.
- A number that could be a list's next item or the next section is an item if it lines up with the list
  and no blank line parts them, so long as the section has a blank line in it or above it.
- Otherwise, in section 2, a "3." after a list's "2." is taken for section 3, unless an indent, a marked
  heading or a later "3." tells. If a later list has such a "3." too, the first is taken for the item.
- Under a line that seems unfinished, such as "It applies to", a "1." starts a list only if the list's
  "2." follows. Otherwise it's a wrapped figure. A list's next number is an item even after such a line, if
  that line is the last item's first, or is indented under it. Further down, it's an item unless a blank line
  has come since the last one, or the number ends a figure, as in "March 2.".
- The rest of a figure that a line break cuts, such as the 100 of "5 p. 100", starts no section, unless
  it's the next section's very number with no zero in front.
- A number with a capitalized unit after it, as in "1.1 Business days", is a heading only if it's the
  next section's, or has a word such as "Section" in front. Before a month or a scale, it's a figure.
- A line that ends in "; and" or "; or" is finished, so a section or a "(2)" can start under it.
- A numbered item is never an annex's title, and nor is a line that starts with a word like "Part-time".
- The full stop of a.m. or p.m. ends no sentence before a weekday or a date. Nor does a short weekday's
  before a date or a time, as in "Fri. March 5".
- For a missing figure or term, the other edition's sentence is a guess. It's marked as the closest one,
  unless another finding above it quotes a figure from it.
