#!/bin/sh
# One section of 100,000 dates. The English gives the year on each opening date, and the French on
# each closing one.
set -eu

# Checks editions whose dates are spread over this many years.
check() {
  awk -v years="$1" 'BEGIN {
    for (n = 0; n < 50000; n++) printf "It opens on March 3, %d, and closes on April 16.\n", 2027 + n % years
  }' > en
  awk -v years="$1" 'BEGIN {
    for (n = 0; n < 50000; n++)
      printf "Il ferme le %d avril %d et ouvre le 3 mars.\n", (n == 12300 ? 17 : 16), 2027 + n % years
  }' > fr
  code=0
  "$PROGRAM" en fr > out || code=$?
  test "$code" = 1
}

check 1
grep -F 'Different: English "April 16" (16 April 2027), French "17 avril 2027"' out
grep -F '1 finding. Read 100,000 figures in English and 100,000 in French' out

# No date takes a year now, so each is reported.
check 100
grep -F 'French "17 avril 2027"' out
grep -F '100,000 findings. Read 100,000 figures in English and 100,000 in French' out
