#!/bin/sh
# Cancels real processes that only a run's mark leads to.
set -eu
. "$(dirname "$0")/helpers.sh"

# A finished run has a leftover and no lock, and an abandoned run has a worker.
later start finished sh -c 'sleep 60 > /dev/null 2>&1 & echo $! > leftover.pid; echo done'
expect_exit 0 later wait finished
rm finished/keeper.lock
later start abandoned sh -c "$await_file"'; sleep 60 & echo $! > worker.pid; kill -9 $PPID' abandon
touch abandon
expect_exit 5 later wait abandoned
expect_exit 0 later cancel abandoned
expect_text out 'abandoned: the keeper and the job have gone, and no ending was recorded'
expect_gone worker.pid
is_running "$(cat leftover.pid)" || fail "another run's leftover was signaled"
[ "$(later read finished)" = done ] || fail "the output wasn't read"
expect_exit 0 later cancel finished
expect_text out 'finished: succeeded'
expect_gone leftover.pid

# A running job's daemon has left its session and lost its parent.
later start daemon sh -c '(setsid sleep 60 > /dev/null 2>&1 & echo $! > daemon.pid); echo ready; sleep 60'
eventually grep -q ready daemon/output
expect_exit 0 later cancel daemon
expect_gone daemon.pid

# An orphan's cancel is interrupted during the grace period, and repeated.
later start --grace 3s twice sh -c 'sh -c "$0" & wait' 'trap "" TERM; echo $$ > stubborn.pid; exec sleep 60'
eventually test -s stubborn.pid
make_orphan twice
"$PROGRAM" cancel twice > /dev/null &
eventually has_state twice abandoned
kill -KILL $! 2> /dev/null || true
expect_exit 0 later cancel twice
expect_gone stubborn.pid

# leave RUN SCRIPT finishes a run that leaves this script running.
leave() {
  later start --grace 200ms "$1" sh -c 'sh -c "$0" > /dev/null 2>&1 &' "$2"
  expect_exit 0 later wait "$1"
}

# A marked process leads to its unmarked child, but not to the rest of its session.
echo 'echo $$ > "$1"; exec sleep 60' > sleeper
leave family '(env -u LATER_RUN sh sleeper neighbor.pid &); env -u LATER_RUN sh sleeper child.pid & wait'
eventually test -s neighbor.pid -a -s child.pid
expect_exit 0 later cancel family
expect_gone child.pid
is_running "$(cat neighbor.pid)" || fail "a process that only shares the session was signaled"
kill "$(cat neighbor.pid)"

# A receipt from another container, or from before there were marks, leads to no leftover.
leave older 'exec sh sleeper older.pid'
eventually test -s older.pid
for change in 's/"init_start_time":[a-z0-9]*/"init_start_time":-1/' 's/,"mark":"[^"]*"//'; do
  rm -rf copy
  cp -r older copy
  sed -i "$change" copy/receipt.json
  expect_exit 0 later cancel copy
  is_running "$(cat older.pid)" || fail "the leftover was signaled after $change"
done
expect_exit 0 later cancel older
expect_gone older.pid

# A leftover cancels its own run. That cancel has the mark too, and still gets as far as SIGKILL.
leave inside '(trap "" TERM; exec sh sleeper inside.pid) & sh -c '"'$await_file'"' go; "$PROGRAM" cancel inside > inside.out'
eventually test -s inside.pid
touch go
eventually grep -q succeeded inside.out
expect_gone inside.pid

# These are hard to see. Each holds a lock for as long as it lives, which is under a minute.
cat > elusive.py <<'PYTHON'
import ctypes, fcntl, os, sys, threading, time
kind = sys.argv[1]
lock = os.open(f"{kind}.lock", os.O_CREAT)
os.set_inheritable(lock, True)
fcntl.flock(lock, fcntl.LOCK_EX)
if kind == "threaded":  # Its first thread ends.
    threading.Thread(target=time.sleep, args=(50,)).start()
    ctypes.CDLL(None).pthread_exit(0)
elif kind == "restless":  # It starts another program without pause.
    line = '[ $1 -lt 20000 ] && exec sh -c "$0" "$0" $(($1 + 1))'
    os.execvp("sh", ["sh", "-c", line, line, "0"])
elif kind == "relayed":  # It keeps handing over to a child.
    for _ in range(2000):
        time.sleep(0.02)
        if os.fork():
            os._exit(0)
elif kind == "padded":  # Its mark comes after 1.5 MB of other variables.
    os.execvpe("sleep", ["sleep", "50"], {f"A{n}": "x" * 100_000 for n in range(15)} | dict(os.environ))
PYTHON

is_locked() { ! flock -n "$1" true; }
for kind in threaded restless relayed padded; do
  leave $kind "exec python3 elusive.py $kind"
  eventually is_locked $kind.lock
  sleep 0.1
  expect_exit 0 later cancel $kind
  flock -w 1 $kind.lock true || fail "the $kind process is still running"
done
