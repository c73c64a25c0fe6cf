#!/bin/sh
# Cancels real jobs that have started runs of their own, or are in the middle of that.
set -eu
. "$(dirname "$0")/helpers.sh"

# A run that a job starts is its own.
later start outer sh -c '"$PROGRAM" start inner sleep 60; echo ready; sleep 60'
eventually grep -q ready outer/output
expect_exit 0 later cancel outer
expect_exit 3 later wait inner --timeout 300ms
expect_exit 0 later cancel inner

# Starts a run, and holds its start up for half a second, as a busy disk would. The inner job waits
# for the file `release`.
cat > slow_start.py <<'PYTHON'
import os, signal, subprocess, sys, time
run, await_file = sys.argv[1:]
start = subprocess.Popen([os.environ["PROGRAM"], "start", run, "sh", "-c", f"{await_file}; echo done", "release"])
while not os.path.exists(f"{run}/keeper.lock") and start.poll() is None: pass
start.send_signal(signal.SIGSTOP)
open(f"{run}.held", "w").close()
time.sleep(0.5)
start.send_signal(signal.SIGCONT)
print(start.wait(), file=open(f"{run}.code", "w"))
PYTHON

# The job `sh trapper RUN` starts that run from its trap.
export await_file
cat > trapper <<'SCRIPT'
trap 'python3 slow_start.py $1 "$await_file"; exit' TERM
sleep 60 &
touch $1.ready
wait
SCRIPT

later start --grace 10s kept sh trapper of_kept
later start --grace 10s orphan sh -c 'exec sh trapper of_orphan > /dev/null 2>&1'
later start --grace 10s leftover sh -c 'sh trapper of_leftover > /dev/null 2>&1 &'
eventually test -e of_kept.ready -a -e of_orphan.ready -a -e of_leftover.ready
make_orphan orphan
expect_exit 0 later wait leftover
for run in kept orphan leftover; do expect_exit 0 later cancel $run; done

# This start is already under way when SIGTERM comes, and ignores it.
later start --grace 10s deaf sh -c 'trap "" TERM; python3 slow_start.py of_deaf "$await_file"'
eventually test -e of_deaf.held
expect_exit 0 later cancel deaf

# A keeper that one of the job's processes has adopted is canceled with it.
later start --grace 1s adopter python3 -c '
import ctypes, os, time
ctypes.CDLL(None).prctl(36, 1, 0, 0, 0)  # PR_SET_CHILD_SUBREAPER
os.system("\"$PROGRAM\" start adopted sleep 60 && touch adopted.ready")
time.sleep(60)'
eventually test -e adopted.ready
expect_exit 0 later cancel adopter
! is_running "$(pid_of adopted job)" || fail "the adopted run was spared"

touch release
for run in of_kept of_orphan of_leftover of_deaf; do
  [ "$(cat $run.code)" = 0 ] || fail "the start of $run failed"
  expect_exit 0 later wait $run
  expect_text $run/output done
done

# A start that the cancel stops doesn't go on to begin its job. Here its keeper is held up until then.
cat > cut_short.py <<'PYTHON'
import os, signal, subprocess, time
for n in range(1000):
    start = subprocess.Popen([os.environ["PROGRAM"], "start", f"cut{n}", "touch", f"began{n}"])
    keeper = ""
    while "keep" not in keeper and start.poll() is None:
        try:
            pid = int(open(f"/proc/{start.pid}/task/{start.pid}/children").read())
            keeper = open(f"/proc/{pid}/cmdline").read()
        except (OSError, ValueError): pass
    if "keep" not in keeper: continue
    try: os.kill(pid, signal.SIGSTOP)
    except ProcessLookupError: continue
    time.sleep(0.2)
    if not os.path.exists(f"cut{n}/receipt.json"): break
    os.kill(pid, signal.SIGCONT)
print(n, pid, flush=True)
start.wait()
PYTHON

later start cutter python3 cut_short.py
eventually test -s cutter/output
read -r n keeper < cutter/output
expect_exit 0 later cancel cutter
kill -CONT "$keeper"
eventually has_state "cut$n" abandoned
[ ! -e "began$n" ] || fail "a canceled job's start began its job"
expect_text "cut$n/keeper.log" "the job didn't begin"
