#!/bin/sh
# A table of 50,000 rows with tabs between its cells. Its one finding has to quote just its own row.
set -eu

awk 'BEGIN { for (n = 1; n <= 50000; n++) printf "January\t$%d\n", n }' > en
awk 'BEGIN { for (n = 1; n <= 50000; n++) printf "Janvier\t%d $\n", (n == 4003 ? 54321 : n) }' > fr
code=0
"$PROGRAM" en fr > out || code=$?
test "$code" = 1
grep -Fx '    English, line 4003: January $4003' out
grep -F '1 finding. Read 100,000 figures in English and 100,000 in French' out
