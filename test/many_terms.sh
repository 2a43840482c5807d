#!/bin/sh
# One paragraph that gives one value 100,000 times, with its terms in another order in the French.
set -eu

awk 'BEGIN { for (n = 0; n < 50000; n++) printf "Pay at least $5 a day, or up to $5 a week. " }' > en
awk 'BEGIN {
  for (n = 1; n < 50000; n++) printf "Payez au plus 5 $ par semaine, ou 5 $ ou plus par jour. "
  printf "Payez au plus 5 $ par mois, ou 5 $ par jour."
}' > fr
code=0
"$PROGRAM" --strict en fr > out || code=$?
test "$code" = 1
grep -F 'Different rate: English "$5" (per week), French "5 $" (per month)' out
grep -F 'Bound missing from the French: English "$5" (at least)' out
grep -F '2 findings. Read 100,000 figures in English and 100,000 in French' out
