#!/bin/sh
# Half a million codes, granted by two batches at once while the gate is in use.
set -eu

"$PROGRAM" yard init
"$PROGRAM" yard grant gate A1 > /dev/null
seq 1 2 500000 | sed 's/.*/grant & U&/' > odd
seq 2 2 500000 | sed 's/.*/grant & U&/' > even
"$PROGRAM" yard batch < odd > odd.out &
odd=$!
"$PROGRAM" yard batch < even > even.out &
even=$!
denials=0
for _ in $(seq 20); do
  "$PROGRAM" yard check gate > /dev/null || denials=$((denials + 1))
done
wait $odd
wait $even
test $denials = 0

# Every hundredth tenant moves out. Some of these checks are denied, so the batch exits with 1.
seq 100 100 500000 | sed 's/.*/revoke &/' | "$PROGRAM" yard batch > /dev/null
seq 500000 | sed 's/.*/check &/' | "$PROGRAM" yard batch > answers || test $? = 1
seq 500000 | sed 's/.*00$/denied: revoked/; s/^[0-9]/admitted U&/' | cmp - answers
"$PROGRAM" yard verify | grep -q '^ok: 500,001 records'

# A tenth of the tenants pick new codes.
seq 1 10 500000 | sed 's/.*/replace & new&/' | "$PROGRAM" yard batch > /dev/null
seq 1 10 500000 | sed 's/.*/check &\ncheck new&/' | "$PROGRAM" yard batch > answers || test $? = 1
seq 1 10 500000 | sed 's/.*/denied: revoked\nadmitted U&/' | cmp - answers
"$PROGRAM" yard verify | grep -q '^ok: 550,001 records'

# The longest code and unit fit, and one byte more is refused.
longest=$(printf '%0255d' 7)
"$PROGRAM" yard grant "$longest" "$longest" > /dev/null
test "$("$PROGRAM" yard check "$longest")" = "admitted $longest"
test "$("$PROGRAM" yard replace "$longest" "$(printf '%0255d' 8)")" = "replaced $longest"
echo "grant ${longest}7 A1" | "$PROGRAM" yard batch | grep -q '^invalid'
