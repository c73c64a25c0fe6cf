#!/bin/sh
# Real keepers meet spools that can't grow, or that are cut, rotated or removed.
set -eu
. "$(dirname "$0")/helpers.sh"

# If the spool can't grow, the job still finishes, but the run isn't a success.
head -c 40000000 /dev/urandom > written
(ulimit -f 100; later start limited sh -c 'cat written && touch done')
expect_exit 1 later wait limited
expect_text out 'exited with code 0, and the end of its output may be missing'
[ -e done ] || fail "the job didn't finish"
later read limited > beginning
head -c "$(wc -c < beginning)" written | cmp - beginning

# A spool that's emptied while the job runs isn't filled up with zeros and called complete.
later start emptied sh -c "echo one; $await_file; echo two" resume
eventually test -s emptied/output
: > emptied/output
touch resume
expect_exit 1 later wait emptied
expect_text emptied/keeper.log 'it has changed'
expect_exit 2 later read emptied
[ ! -s out ] || fail "read printed what the job never wrote"

# Nor is one that's cut while the job prints flat out, when a cut often falls just before a write.
for n in $(seq 20); do
  later start flood$n sh -c "yes | head -c 20000000; $await_file" flood$n.end
  timeout 30 sh -c 'until [ -s "$0" ]; do :; done; truncate -s 3 "$0"' flood$n/output
  touch flood$n.end
  expect_exit 1 later wait flood$n
  printf 'y\ny' | cmp - flood$n/output
done

# A spool that's rotated by renaming isn't called complete, and the job runs on.
later start rotated sh -c "echo one; $await_file; echo two; touch rotated.done" rotated.end
eventually test -s rotated/output
mv rotated/output rotated/output.1
: > rotated/output
touch rotated.end
expect_exit 1 later wait rotated
expect_text out 'failed, the job exited with code 0, and the end of its output may be missing'
[ -e rotated.done ] || fail "the job didn't finish"

# Nor is one that's removed after the job's last write, or even after it has closed its output.
for step in true 'exec > /dev/null 2>&1; sleep 0.3'; do
  later start removed sh -c "echo one; $step; touch quiet; $await_file" removed.end
  eventually test -s removed/output -a -e quiet
  rm removed/output
  touch removed.end
  expect_exit 1 later wait removed
  expect_text out 'exited with code 0, and the end of its output may be missing'
  rm -r removed removed.end quiet
done

# Renaming the whole folder is harmless.
later start before sh -c "echo one; $await_file; echo two" renamed.end
eventually test -s before/output
mv before after
touch renamed.end
expect_exit 0 later wait after
[ "$(echo $(later read after))" = 'one two' ] || fail "the renamed run's output wasn't read"
