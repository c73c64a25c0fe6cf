#!/bin/sh
# Reads real output while it's being written, and at size.
set -eu
. "$(dirname "$0")/helpers.sh"

# Pieces of binary output, read while the job writes, add up to exactly what it wrote.
later start random sh -c 'for _ in $(seq 40); do head -c 1000003 /dev/urandom | tee -a written; sleep 0.02; done'
while has_state random running; do later read random --bookmark ann >> collected; done
expect_exit 0 later wait random
later read random --bookmark ann >> collected
cmp written collected
later read random | cmp - written

# A read that's cut off, or whose output can't be stored, leaves its bookmark where it was.
later read random --bookmark bo | head -c 10 > /dev/null
if later read random --bookmark bo > /dev/full 2> err; then fail "lost output was called a success"; fi
later read random --bookmark bo | cmp - written
[ -z "$(later read random --bookmark bo)" ] || fail "a read repeated itself"

# A bookmark's name can't lead out of the run's bookmarks.
expect_exit 2 later read random -b ../a
expect_out ''
expect_text err slash
