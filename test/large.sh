#!/bin/sh
# Checks editions of a few megabytes, far longer than any notice, in which one figure differs. The
# first pair has 20,000 sections, and the second has all the same text in one.
set -eu

# Writes 20,000 paragraphs. Each has its own number as an amount, but the 12,345th has the odd one.
edition() {
  awk -v numbered="$1" -v format="$2" -v odd="$3" 'BEGIN {
    for (n = 1; n <= 20000; n++) {
      if (numbered) printf "%d.%d ", 1 + int(n / 500), n % 500
      printf format "\n\n", (n == 12345 ? odd : n)
    }
  }'
}

for numbered in 1 0; do
  edition $numbered 'Pay $%d by March 3, 2027 at 5 p.m. Interest is 2.5%% after thirty days.' 12345 > en
  edition $numbered 'Taux de 2,5 %% après 30 jours. Payez %d $ le 3 mars 2027 à 17 h.' 54321 > fr
  code=0
  "$PROGRAM" en fr > out || code=$?
  test "$code" = 1
  grep -F 'Different: English "$12345" (12,345 dollars), French "54321 $"' out
  grep -F '1 finding. Read 100,000 figures in English and 100,000 in French' out
done

# One paragraph of 4 MB, full of markup and names. The stars before it mustn't be gone over again
# for each raised ending.
awk 'BEGIN { for (n = 0; n < 50000; n++) printf "Pay \\$1,500 on August&nbsp;1. " }' > en
awk 'BEGIN {
  for (n = 0; n < 50000; n++) printf "**********"
  for (n = 0; n < 50000; n++) printf "Payez 1&#160;500 \\$ le 1<sup>er</sup> ao&ucirc;t à Sept-Îles. "
}' > fr
"$PROGRAM" en fr > out
grep -F 'The figures agree. Read 100,000 figures in English and 100,000 in French' out

# One paragraph of 3 MB in which every figure has been corrected, above marks that are never closed.
awk 'BEGIN {
  for (n = 0; n < 50000; n++) printf "Pay ~~$50~~ $60 by May <del>3</del> 5<!-- or 6 -->. "
  for (n = 0; n < 50000; n++) printf "\n<s> <!--"
}' > en
awk 'BEGIN { for (n = 0; n < 50000; n++) printf "Payez 60 $ le 5 mai. " }' > fr
"$PROGRAM" en fr > out
grep -F 'The figures agree. Read 100,000 figures in English and 100,000 in French' out
