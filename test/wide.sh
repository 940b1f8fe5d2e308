#!/bin/sh
# Runs the built program on quotients whose ranges are so wide that only the relative error can be
# followed closely.
set -eu

# Checks that formula $2 meets an absolute goal, and needs 12 digits, for typed inputs in range $1.
expect_proved() {
  printf '%s\n' 'precision 14' 'goal absolute 1e-10' > routine
  for name in a b c; do echo "input $name in $1 digits 10" >> routine; done
  echo "y = $2" >> routine
  if ! "$PROGRAM" routine > out || ! grep -qF 'Lowest precision  12 digits' out; then
    cat out
    exit 1
  fi
}

expect_proved '[1e-9, 1e9]' 'a/sqrt(a*a + b*b + c*c)'
expect_proved '[1e-99, 1e99]' 'a/(a + b + c)'
