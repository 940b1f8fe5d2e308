#!/bin/sh
# Runs the built program on quotients whose ranges are so wide that only the relative error can be
# followed closely.
set -eu
. "$(dirname "$0")/helpers.sh"

# Checks that formula $2 meets an absolute goal, and needs 12 digits, for typed inputs in range $1.
expect_proved() {
  routine 'precision 14' 'goal absolute 1e-10' \
    "input a in $1 digits 10" "input b in $1 digits 10" "input c in $1 digits 10" "y = $2"
  expect 0 'Lowest precision  12 digits'
}

expect_proved '[1e-9, 1e9]' 'a/sqrt(a*a + b*b + c*c)'
expect_proved '[1e-99, 1e99]' 'a/(a + b + c)'
