#!/bin/sh
# Limits the output of real jobs, including ones that print flat out.
set -eu
. "$(dirname "$0")/helpers.sh"

has_reached() { later status "$1" | grep -q ', reached$'; }

# Both streams count, the cut may fall inside a line, and later writes still succeed.
later start --max-output 10 a sh -c 'echo one; echo two >&2; echo three; sleep 1; seq 200000 || exit 9; exit 3'
expect_exit 1 later follow a -b me
expect_out 'one\ntwo\nth'
expect_text err 'code 3'
expect_exit 0 later read a --last 2
expect_out 'two\nth'

# A job that passes its limit isn't a success, and its last lines are the last that were kept.
later start --max-output 4 short sh -c 'echo one; echo two'
expect_exit 1 later follow short --last 5 --timeout 30s
expect_out 'one\n'
expect_text err missing

for size in 0 1.5M 10k 5MB ''; do
  expect_exit 2 later start --max-output "$size" b true
  expect_text err max-output
  [ ! -e b ] || fail "a refused start made a folder"
done

# Output that fits exactly has all been saved.
later start --max-output 1K b sh -c "printf '%01019d\n' 7; echo end"
expect_exit 0 later wait b --timeout 30s
expect_out 'finished: succeeded\n'
expect_exit 0 later read b -n 1
expect_out 'end\n'
expect_exit 0 later status b
expect_text out 'limit:   1,024 bytes, reached'

# The beginning of binary output is kept, and a gigabyte more leaves no trace.
head -c 4000000 /dev/urandom > written
later start --max-output 3M random sh -c 'cat written && head -c 1000000000 /dev/zero'
expect_exit 1 later wait random --timeout 50s
expect_text out 'exited with code 0'
head -c 3145728 written | cmp - random/output
[ ! -s random/keeper.log ] || fail "the keeper had trouble: $(cat random/keeper.log)"

# A keeper that's busy throwing output away still hears a cancel.
later start --max-output 5 flood timeout 60 yes
eventually has_reached flood
expect_exit 3 later follow flood --timeout 500ms
expect_out 'y\ny\ny'
expect_exit 0 later cancel flood
expect_text out 'finished: canceled'
printf 'y\ny\ny' | cmp - flood/output

# A run that the job starts has no limit.
later start --max-output 1 outer "$PROGRAM" start inner echo unlimited
expect_exit 0 later wait outer
expect_exit 0 later follow inner
expect_out 'unlimited\n'
expect_exit 0 later status inner
if grep '^limit:' out; then fail "the inner run has a limit"; fi
