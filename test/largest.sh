#!/bin/sh
# Runs every year that can be written, with the largest figures, through the built program.
set -eu

most=9000000000000

# Prints a history of 9,999 years that are taxed at 100%. $1 is the fields of each filed return.
long_history() {
  echo '{"rules": {"losses": [{}], "credits": {"c": [{"carry_back": 9999}]}},'
  echo '"skip_earlier_years": true, "years": ['
  separator=
  for year in $(seq 9999); do
    echo "$separator{\"year\": $year, \"brackets\": [{\"over\": 0, \"rate\": 1}], \"filed\": {$1}}"
    separator=,
  done
  echo ']}'
}

# The largest balance: no year paid any of its tax.
long_history "\"income\": $most, \"tax\": 0" > unpaid
echo '{"year": 1, "correct_miscalculations": true}' | "$PROGRAM" unpaid - > out
grep -qFx 'Net balance: 89,991,000,000,000,000.00 due' out
seq 9999 | paste -sd, - | sed 's/,/, /g; s/^/Miscalculated as filed: /' > every_year
sed -n 3p out | cmp - every_year

# The longest ripple: the largest loss wipes out three years, and moves every credit three years on.
long_history "\"income\": $most, \"credits_earned\": {\"c\": $most}, \"credits_used\": $most, \"tax\": 0" > credits
echo "{\"year\": 1, \"income\": -$most, \"deductions\": $most}" | "$PROGRAM" credits - > out
grep -qFx 'Years to amend: 1, 2, 3' out
grep -q '^  9996 c credit .* 9999: 9,000,000,000,000.00$' out

# The longest saved history: every year is listed, and none is once it's saved.
echo '{"year": 1, "correct_miscalculations": true}' | "$PROGRAM" --save-history paid unpaid - > out
echo '{"year": 1}' | "$PROGRAM" paid - > out
grep -qFx 'No year needs amendment.' out

# Corrects each of the first $1 years to no income, latest first.
no_income() {
  echo '{"correct_miscalculations": true, "corrections": ['
  seq "$1" -1 1 | sed 's/.*/{"year": &, "income": 0}/' | paste -sd, -
  echo ']}'
}

# The largest share, and then 100 more.
no_income 100 | "$PROGRAM" unpaid - > out
grep -qFx 'Net balance: 89,091,000,000,000,000.00 due' out
grep -qFx '  Miscalculations: +89,991,000,000,000,000.00' out
seq 100 | sed 's/.*/  &: -9,000,000,000,000.00/' > shares
sed -n 7,106p out | cmp - shares

# In whole dollars, each of the 9,999 years has 60 cents of tax to round up.
long_history '"income": 8999999999999.60, "tax": 0' | sed 's/"filed"/"whole_dollars": true, &/' > cents
echo '{"year": 1, "correct_miscalculations": true}' | "$PROGRAM" cents - > out
grep -qFx 'Net balance: 89,991,000,000,000,000.00 due' out

# Far more credit is usable than a figure can hold, and the first year can't round up what it has.
sed 's/"filed"/"whole_dollars": true, &/' credits > rounded_credits
echo '{"year": 1, "credits_earned": {"c": 8999999999999.60}}' | "$PROGRAM" rounded_credits - > out
grep -qFx 'Years to amend: 1' out
grep -qFx 'Net balance: 1.00 due' out
grep -q '^  9999 c credit .* 0.60  9999: 8,999,999,999,999.40$' out

# The longest carryback: each year leaves 60 cents of its own credit, which every earlier year is
# offered, and which end up in the first.
long_history '"income": 9000, "credits_earned": {"c": 100.60}, "tax": 0' \
  | sed 's/"filed"/"whole_dollars": true, &/; s/"carry_back": 9999/&, "expires_after": 0/' > spare_cents
echo '{"year": 1, "correct_miscalculations": true}' | "$PROGRAM" spare_cents - > out
grep -qFx 'Net balance: 88,985,101.00 due' out
grep -q '^  9999 c credit .* 0.40  *0.00  1: 0.20; 9999: 100.00$' out
