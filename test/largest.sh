#!/bin/sh
# Runs the built program on routines that are at its limits, or far larger than a calculator's.
set -eu
. "$(dirname "$0")/helpers.sh"

repeat() { printf "%0${2}d" 0 | sed "s/0/$1/g"; }

# The highest precision.
routine 'precision 1000' 'goal 900 digits' 'input x in [1, 1e10]' 'y = sqrt(x + 1) - sqrt(x)'
expect 0 'Lowest precision  912 digits (12 hidden)'

# Two constants that differ only in their 10,002nd digit.
routine 'precision 14' 'goal absolute 0' "y = 1.$(repeat 0 10000)1 - 1"
expect 1 'within [1e-10001, 1e-10001]'

# A very wide range, and then the widest.
routine 'precision 14' 'goal 10 digits' 'input x in [1e-999999, 1e999999]' 'y = sqrt(x*x + 1) / x'
expect 0 'Lowest precision  12 digits (2 hidden)'
routine 'precision 14' 'goal 10 digits' 'input x in [1, 1e1000000000]' 'y = x * x'
expect 1 'x * x on line 4 may be too large or too small to analyze'

# The widest exponents, and a range that runs far beyond the usual ones.
widest='exponents [-1000000000, 1000000000]'
routine 'precision 1000' 'goal absolute 1e-900' "$widest" 'input x in [-1, 1]' 'y = x * x / 3'
expect 0 'Lowest precision  901 digits'
routine 'precision 14' 'goal 10 digits' "$widest" 'y = 9e1000000000'
expect 0 'Relative error    at most 0'
usual='exponents [-99, 99]'
routine 'precision 14' 'goal 10 digits' "$usual" 'input x in [1e-999999, 1]' 'y = x * x + 1'
expect 0 'Lowest precision  12 digits (2 hidden)'
routine 'precision 14' 'goal 10 digits' "$usual" 'input x in [1, 1e1000000000]' 'y = x'
expect 1 'x on line 4 may overflow for x = 1e1000000000'

# The deepest nesting, and one level more.
routine 'precision 14' 'goal 10 digits' "y = $(repeat '(' 499)1$(repeat ')' 499)"
expect 0 'Relative error    at most 0'
routine 'precision 14' 'goal 10 digits' "y = $(repeat '(' 500)1$(repeat ')' 500)"
expect 2 'this is nested too deeply'

# A series of 150 operations.
routine 'precision 14' 'goal 10 digits' 'input x in [0.01, 0.9] digits 10' 'p50 = 1'
for n in $(seq 50 -1 1); do echo "p$((n - 1)) = 1 - x * p$n / $((n + 1))" >> routine; done
expect 0 'Lowest precision  11 digits (1 hidden)'
expect 0 '  x * p50 / 51' '--rows 1000'

# The same from zero, where its products underflow.
sed "s/^input .*/input x in [0, 0.9] digits 10/" routine > from_zero
routine "$usual" "$(cat from_zero)"
expect 0 'Lowest precision  11 digits (1 hidden)'

# A branch that avoids an overflow, over all the sizes that a calculator holds.
routine 'precision 14' 'goal 10 digits' "$usual" \
  'input a in [1e-99, 1e99] digits 10' 'input b in [1e-99, 1e99] digits 10' 'r = b/a' 's = a/b' \
  'y = if(a >= b, a*sqrt(1 + r*r), b*sqrt(1 + s*s))'
expect 0 'Lowest precision  12 digits (2 hidden)'
grep -q '^Every comparison goes the same way' out

# The deepest nesting of branches.
routine 'precision 14' 'goal 10 digits' 'input x in [498, 500] digits 10' \
  "y = $(for n in $(seq 499); do printf 'if(x < %d, x, ' "$n"; done)x/3$(repeat ')' 499)"
expect 0 'Every comparison goes the same way'

# Branches in a row, which have too many paths to follow one by one.
routine 'precision 14' 'goal 10 digits' 'input x in [1, 30]' 'm0 = x/3'
for n in $(seq 25); do echo "m$n = if(m$((n - 1)) < $n/3, $n/3, m$((n - 1)))" >> routine; done
expect 0 'm24 < 25/3 on line 29'
expect 0 'm24 < 25/3 on line 29' '--rows 1'
[ "$(grep -c ' on line ' out)" = 25 ]
