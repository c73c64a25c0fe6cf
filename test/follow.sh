#!/bin/sh
# Follows real jobs, through real pipes and terminals, and at size.
set -eu
. "$(dirname "$0")/helpers.sh"

offset_of() { cat "$1/bookmarks/$2/offset" 2> /dev/null || echo 0; }

# Reads one byte, makes the file $1.stalled, and reads the rest once the file $1 exists.
stall_until() { dd bs=1 count=1 2> /dev/null; touch "$1.stalled"; sh -c "$await_file" "$1"; cat; }

# A follower sees the final lines of a job that fails, and shares its bookmark with read.
later start j sh -c "echo one; sleep 1; echo two >&2; sleep 1; printf 'three\n\nfive'; exit 3"
expect_exit 1 later follow j --bookmark me
expect_out 'one\ntwo\nthree\n\nfive'
expect_text err failed
expect_exit 0 later read j -b me
expect_out ''
expect_exit 0 later read j --last 3
expect_out 'three\n\nfive'
expect_exit 2 later follow j -n 1 -b other
expect_out ''
expect_text err bookmark

# It doesn't wait for a newline, and the next one goes on where it timed out.
later start k sh -c "printf 'a\nb'; $await_file; echo c; echo d" k.end
eventually test -s k/output
expect_exit 3 later follow k -b me --timeout 1s
expect_out 'a\nb'
expect_text err running

# Ctrl-C or a hangup ends the follower alone.
python3 - <<'PYTHON'
import os, pty, signal
for ending in signal.SIGINT, signal.SIGHUP:
    pid, terminal = pty.fork()
    if pid == 0:
        signal.signal(ending, signal.SIG_DFL)
        os.execv(os.environ["PROGRAM"], ["later", "follow", "k"])
    assert os.read(terminal, 1) == b"a"
    os.write(terminal, b"\x03") if ending == signal.SIGINT else os.close(terminal)
    assert os.WTERMSIG(os.waitpid(pid, 0)[1]) == ending
PYTHON
touch k.end
expect_exit 0 later follow k -b me
expect_out 'c\nd\n'
expect_text err succeeded

# Several followers each get all of a job's binary output, and a stalled one doesn't hold it back.
later start random sh -c "printf x | tee written; $await_file"'
  for _ in $(seq 40); do head -c 1000003 /dev/urandom | tee -a written; sleep 0.02; done' resume.stalled
later follow random -b ann 2> /dev/null | stall_until resume > stalled &
later follow random -b bo > prompt 2> /dev/null &
expect_exit 0 later follow random --timeout 50s
touch resume
wait
for copy in out prompt stalled; do cmp written $copy; done

# A failed write ends it as it does a read.
{ later follow random || echo $? > code; } | head -c 10 > /dev/null
expect_text code 141
expect_exit 2 sh -c '"$PROGRAM" follow random -b full > /dev/full'
[ "$(offset_of random full)" = 0 ] || fail "the bookmark passed bytes that weren't printed"

# The bookmark moves through a backlog that's read slowly, and a kill leaves no gap.
python3 - <<'PYTHON'
import os, subprocess, time
command = [os.environ["PROGRAM"], "follow", "random", "-b", "slow"]
follower = subprocess.Popen(command, stdout=subprocess.PIPE)
seen = b""
while not os.path.exists("random/bookmarks/slow/offset"):
    seen += follower.stdout.read(4096)
    assert follower.poll() is None and len(seen) < 4_000_000, "the bookmark didn't move"
    time.sleep(0.02)
follower.kill()
seen += follower.communicate()[0]
rest = subprocess.run(command, capture_output=True, check=True).stdout
written = open("written", "rb").read()
assert written.startswith(seen) and written.endswith(rest)
assert len(rest) < len(written) <= len(seen) + len(rest)
PYTHON

# A finished run that's removed under its follower is still printed to the end.
later follow random -b last 2> err | stall_until removed > out &
eventually test -e removed.stalled
eventually rm -r random
touch removed
wait
cmp written out
expect_text err succeeded

# An unfinished one ends its follower, even if a new run has taken its name.
later start reused sh -c "echo old; $await_file" reused.end
{ later follow reused > out 2> err || echo $? > code; } &
eventually grep -qx old out
eventually rm -r reused
later start reused echo new and longer
wait
touch reused.end
expect_text code 2
expect_out 'old\n'
expect_text err 'has been removed'

# A reader that's stalled at the deadline gets what had been spooled by then, and no more.
later start late sh -c "head -c 1000000 written; $await_file; echo more" late.end
eventually sh -c 'head -c 1000000 written | cmp - late/output'
later follow late --timeout 500ms 2> err | stall_until overdue > out &
eventually test -e overdue.stalled
sleep 3
touch late.end
later wait late > /dev/null
touch overdue
wait
head -c 1000000 written | cmp - out
expect_text err running

# A job that writes without pause can't keep a follower going.
later start flood timeout 50 sh -c 'while :; do echo y; done'
expect_exit 3 later follow flood --timeout 500ms
later cancel flood > /dev/null

# Sparse files stand in for huge spools. Memory doesn't grow with them, nor the time for --last.
later start huge true
later wait huge > /dev/null
grow_to() {
  truncate -s "$1" huge/output
  printf '\nlast\n' >> huge/output
  sed -i "s/\"output_bytes\":[0-9]*/\"output_bytes\":$(stat -c %s huge/output)/" huge/ending.json
}
grow_to 1G
python3 - <<'PYTHON'
import os, resource, subprocess
command = [os.environ["PROGRAM"], "follow", "huge", "-n", "2"]
subprocess.run(command, stdout=subprocess.DEVNULL, stderr=subprocess.DEVNULL, check=True)
assert resource.getrusage(resource.RUSAGE_CHILDREN).ru_maxrss < 100_000, "it took over 100 MB"
PYTHON
grow_to 1T
for command in read follow; do
  expect_exit 0 timeout 20 "$PROGRAM" $command huge --last 1
  expect_out 'last\n'
done
rm -r huge
