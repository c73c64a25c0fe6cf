#!/bin/sh
# Starts real jobs, and takes away their terminal or their keeper.
set -eu
. "$(dirname "$0")/helpers.sh"

# The job outlives a real hangup of the terminal that started it.
python3 - "$await_file" <<'PYTHON'
import os, pty, sys
pid, terminal = pty.fork()
if pid == 0:
    line = '"$PROGRAM" start hangup sh -c "$0; echo survived" resume; echo ready; sleep 60'
    os.execvp("sh", ["sh", "-c", line, sys.argv[1]])
seen = b""
while b"ready" not in seen:
    seen += os.read(terminal, 100)
os.close(terminal)
assert os.WTERMSIG(os.waitpid(pid, 0)[1]) == 1
PYTHON
expect_exit 3 later status hangup
touch resume
expect_exit 0 later wait hangup
expect_text hangup/output survived

# The job gets its arguments exactly, and the caller's folder and variables. It has no input.
odd=$(printf '\377 "\nx')
GREETING=hi later start exact -- sh -c 'printf "[%s]" "$@" "$GREETING" "$PWD"; cat' sh --help '' "$odd"
expect_exit 0 later wait exact
printf '[%s]' --help '' "$odd" hi "$PWD" | cmp - exact/output
[ "$(stat -c %a exact)" = 700 ] || fail "the run folder isn't private"

# The job's one mark is the receipt's, whatever it would inherit, and no other run has it.
for _ in 1 2; do
  LATER_RUN=inherited later start marked env
  expect_exit 0 later wait marked
  [ "$(grep '^LATER_RUN=' marked/output)" = "LATER_RUN=$(mark_of marked)" ] || fail "wrong mark"
  mark_of marked >> marks
  rm -r marked
done
[ "$(sort -u marks | wc -l)" = 2 ] || fail "two runs had the same mark"

# Both streams are spooled in order, and reopening one doesn't truncate the spool.
later start streams sh -c 'echo one; echo two > /dev/stderr; echo three > /dev/stdout'
expect_exit 0 later wait streams
printf 'one\ntwo\nthree\n' | cmp - streams/output

# The ending waits for a background process that still has the output open.
later start background sh -c '(sleep 1; echo late) & exit 4'
expect_exit 1 later wait background
expect_text out 'exited with code 4'
expect_text background/output late

# A mistyped program is refused at once, and doesn't use up the folder's name.
expect_exit 2 later start typo ./no-such-program
expect_text err "can't run"
expect_text err no-such-program
expect_out ''
expect_exit 2 later start typo
[ ! -e typo ] || fail "a refused start made a folder"

# A file that turns out not to be a program fails as it would in a shell.
echo 'no interpreter line' > not-a-program
chmod +x not-a-program
later start unrunnable ./not-a-program
expect_exit 1 later wait unrunnable
expect_text out 'exited with code 126'
expect_text unrunnable/output 'has no #! line'

# A gate whose keeper has gone doesn't start the job.
expect_exit 126 later gate nowhere touch slipped-through < /dev/null
[ ! -e slipped-through ] || fail "the job ran without a receipt"

# Whenever a starting keeper is killed, its gate goes too, and a job that began has a receipt.
python3 - <<'PYTHON'
import os, subprocess, time
for n in range(100):
    os.mkdir(f"killed{n}")
    command = [os.environ["PROGRAM"], "keep", f"killed{n}", "touch", f"began{n}"]
    keeper = subprocess.Popen(command, stdout=subprocess.DEVNULL)
    time.sleep(n / 10_000)
    keeper.kill()
    keeper.wait()
PYTHON
has_no_gates() { ! grep -aqs 'gate.killed[0-9]' /proc/[0-9]*/cmdline; }
eventually has_no_gates
for n in $(seq 0 99); do
  [ ! -e "began$n" ] || [ -e "killed$n/receipt.json" ] || fail "job $n ran without a receipt"
done

# Of several starts at once, exactly one runs its job.
for n in 1 2 3 4 5 6; do (later start race sh -c "echo $n >> ran" 2> /dev/null && echo $n >> won) & done
wait
expect_exit 0 later wait race
[ "$(wc -l < ran)" = 1 ] && cmp ran won || fail "ran: $(cat ran), won: $(cat won)"

# A job that outlives its keeper is orphaned, and its exit with 0 is never called a success.
later start orphan sh -c "$await_file" release
make_orphan orphan
touch release
expect_exit 5 later wait orphan

# An old run can't leave its ending in a new folder of the same name.
later start reused sh -c "$await_file" end-old
mv reused moved
later start reused sh -c "$await_file; exit 9" end-new
touch end-old
expect_exit 0 later wait moved
expect_exit 3 later status reused
touch end-new
expect_exit 1 later wait reused

# While a folder has the ending's name, the run is running. The failed tries leave nothing behind.
later start blocked sh -c "$await_file" end-blocked
mkdir blocked/ending.json
touch end-blocked
expect_exit 3 later wait blocked --timeout 2s
rmdir blocked/ending.json
expect_exit 0 later wait blocked

# A finished run can do without its empty files.
find blocked -empty -delete
[ "$(echo $(ls -A blocked))" = 'ending.json receipt.json' ] || fail "left: $(ls -A blocked)"
for command in status wait read cancel; do expect_exit 0 later $command blocked; done
