#!/bin/sh
# A cancel reaches the whole of a real job as if at one moment.
set -eu
. "$(dirname "$0")/helpers.sh"

# expect_canceled RUN OUTPUT cancels a run once it's up, and checks all that it has printed.
expect_canceled() {
  eventually grep -q up "$1/output"
  expect_exit 0 later cancel "$1"
  [ "$(echo $(later read "$1"))" = "$2" ] || fail "$1: expected '$2', but got: $(later read "$1")"
}

# The last stage of a pipeline doesn't take the cancel for the end of its input.
cat > pipeline <<'SCRIPT'
mkfifo "$1.pipe"
sh -c 'echo half; exec sleep 50' > "$1.pipe" &
for i in $(seq 200); do sleep 50 & done
{ cat > /dev/null && echo published; } < "$1.pipe" &
echo up
wait
SCRIPT

later start kept sh pipeline kept
expect_canceled kept up

# Nor does it as an orphan, or as a leftover.
later start orphan sh -c 'exec sh pipeline orphan > orphan.out'
later start leftover sh -c 'sh pipeline leftover > leftover.out 2>&1 &'
eventually test -s orphan.out -a -s leftover.out
make_orphan orphan
expect_exit 0 later wait leftover
for run in orphan leftover; do
  expect_exit 0 later cancel $run
  [ "$(cat $run.out)" = up ] || fail "$run printed: $(cat $run.out)"
done

# Nor when it's killed at the end of the grace period.
later start --grace 200ms stubborn sh -c 'trap "" TERM; . ./pipeline' sh stubborn
expect_canceled stubborn up

# A shell with job control goes on to its next step even if the last one is only paused.
later start controlled bash -c 'set -m; sh -c "for i in \$(seq 64); do sleep 50 & done; echo up; wait"; echo second step began'
expect_canceled controlled up

# Linux hangs up on a group that has a paused process when its last tie to the session is cut. This
# worker has lost its parent, and is in a group of its own. It still gets to clean up.
echo 'trap "echo cleaned up; exit" TERM; sleep 50 & sleep 0.1; echo up; wait' > worker
echo 'import os; os.setpgrp(); os.system("sh worker &"); os.execvp("sleep", ["sleep", "50"])' > group.py
later start grouped sh -c 'for i in $(seq 200); do sleep 50 & done; (python3 group.py; :) & wait'
expect_canceled grouped 'up cleaned up'

# A step that starts just as the cancel lands is told to stop too. Each says in its file whether
# it's at work. The job's own cleanup command is left to finish, and then it counts them.
cat > steps <<'SCRIPT'
mkdir "$1.steps" && cd "$1.steps"
step='trap "echo idle > step.$$; exit" TERM; echo working > step.$$; sleep 4 & wait; echo idle > step.$$'
for i in $(seq 200); do sleep 20 & done
for i in $(seq 1500); do sh -c "$step" & sleep 0.002; done &
trap 'sh -c "sleep 2 && echo cleaned up"; echo "$(grep -l working step.* | wc -l) at work"; exit 3' TERM
sleep 0.1
echo up
wait
SCRIPT

for n in 1 2 3; do
  later start --grace 20s steps$n sh steps steps$n
  expect_canceled steps$n 'up cleaned up 0 at work'
done

# A cancel that's interrupted while it has the processes paused doesn't leave them so.
cat > interrupt.py <<'PYTHON'
import os, signal, subprocess, sys, time
run, name = sys.argv[1:]
pids = open(f"{run}.pids").read().split()
def is_paused(pid):
    try: return open(f"/proc/{pid}/stat").read().rsplit(")")[-1].split()[0] == "T"
    except OSError: return False
number = getattr(signal, name)
signal.signal(number, signal.SIG_DFL)
cancel = subprocess.Popen([os.environ["PROGRAM"], "cancel", run])
deadline = time.time() + 10
while not is_paused(pids[0]) and time.time() < deadline: pass
cancel.send_signal(number)
assert cancel.wait(10) == -number, cancel.returncode
assert not any(map(is_paused, pids)), "some were left paused"
for pid in pids: os.kill(int(pid), signal.SIGKILL)
PYTHON

echo 'trap "" TERM; { echo $$; for i in $(seq 200); do sleep 50 & echo $!; done; } > $1.pids; wait' > crowd
for signal in SIGINT SIGTERM SIGHUP; do
  later start --grace 40s $signal sh -c 'sh crowd $0 > /dev/null 2>&1 &' $signal
  expect_exit 0 later wait $signal
  eventually has_lines $signal.pids 201
  python3 interrupt.py $signal $signal
done

# An orphan that becomes its own cancel doesn't pause itself.
later start own sh -c "$await_file"'; sleep 50 & echo $! > child.pid; exec "$PROGRAM" cancel own' go
make_orphan own
touch go
expect_exit 5 later wait own --timeout 20s
expect_exit 0 later cancel own
expect_gone child.pid
