#!/bin/sh
# Cancels real processes that only a run's mark leads to.
set -eu
. "$(dirname "$0")/helpers.sh"

# A finished run has a leftover and no lock, and an abandoned run has a worker.
later start finished sh -c 'sleep 60 > /dev/null 2>&1 & echo $! > leftover.pid; echo done'
expect_exit 0 later wait finished
rm finished/keeper.lock
later start abandoned sh -c "$await_file"'; sleep 60 & echo $! > worker.pid; kill -9 $PPID' abandon
touch abandon
expect_exit 5 later wait abandoned
expect_exit 0 later cancel abandoned
expect_text out 'abandoned: the keeper and the job have gone, and no ending was recorded'
expect_gone worker.pid
is_running "$(cat leftover.pid)" || fail "another run's leftover was signaled"
[ "$(later read finished)" = done ] || fail "the output wasn't read"
expect_exit 0 later cancel finished
expect_text out 'finished: succeeded'
expect_gone leftover.pid

# A running job's daemon has left its session and lost its parent.
later start daemon sh -c '(setsid sleep 60 > /dev/null 2>&1 & echo $! > daemon.pid); echo ready; sleep 60'
eventually grep -q ready daemon/output
expect_exit 0 later cancel daemon
expect_gone daemon.pid

# An orphan's cancel is interrupted during the grace period, and repeated.
later start --grace 3s twice sh -c 'sh -c "$0" & wait' 'trap "" TERM; echo $$ > stubborn.pid; exec sleep 60'
eventually test -s stubborn.pid
kill -KILL "$(pid_of twice keeper)"
eventually has_state twice orphaned
"$PROGRAM" cancel twice > /dev/null &
eventually has_state twice abandoned
kill -KILL $! 2> /dev/null || true
expect_exit 0 later cancel twice
expect_gone stubborn.pid
