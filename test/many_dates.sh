#!/bin/sh
# One section of 100,000 dates in 100 years. The English gives the year on each opening date, and
# the French on each closing one.
set -eu

awk 'BEGIN {
  for (n = 0; n < 50000; n++) printf "It opens on March 3, %d, and closes on April 16.\n", 2000 + n % 100
}' > en
awk 'BEGIN {
  for (n = 0; n < 50000; n++)
    printf "Il ferme le %d avril %d et ouvre le 3 mars.\n", (n == 12327 ? 17 : 16), 2000 + n % 100
}' > fr
code=0
"$PROGRAM" en fr > out || code=$?
test "$code" = 1
grep -F 'Different: English "April 16" (16 April 2027), French "17 avril 2027"' out
grep -F '1 finding. Read 100,000 figures in English and 100,000 in French' out
