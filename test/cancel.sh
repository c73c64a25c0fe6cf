#!/bin/sh
# Cancels real process trees.
set -eu
. "$(dirname "$0")/helpers.sh"

# Starts a plain child, one in another group, one in another session and one that ignores SIGTERM.
cat > tree <<'SCRIPT'
sleeper='echo $$ >> "$0"; exec sleep 60'
sh -c "$sleeper" "$1" &
timeout 60 sh -c "$sleeper" "$1" &
setsid sh -c "$sleeper" "$1" &
sh -c "trap '' TERM; $sleeper" "$1" &
wait
SCRIPT

later start --grace 500ms kept sh tree kept.pids
eventually has_lines kept.pids 4
expect_exit 0 later cancel kept
expect_text out 'finished: canceled, the job was killed by signal 15'
expect_gone kept.pids

later start --grace 500ms orphan sh tree orphan.pids
eventually has_lines orphan.pids 4
make_orphan orphan
expect_exit 0 later cancel orphan
expect_text out 'abandoned:'
expect_gone orphan.pids

# Each of twelve generations has a session of its own.
cat > nest <<'SCRIPT'
echo $$ >> nested.pids
if [ "$1" = 0 ]; then exec sleep 60; fi
setsid sh nest $(($1 - 1)) > /dev/null 2>&1 &
wait
SCRIPT

later start nested sh nest 12
eventually has_lines nested.pids 13
expect_exit 0 later cancel nested
expect_gone nested.pids

# A job that cleans up and exits with 0 has its last words spooled, and still isn't a success.
later start polite sh -c 'trap "sleep 0.3; echo cleaned up; exit 0" TERM; echo ready; sleep 60 & wait'
eventually grep -q ready polite/output
kill -STOP "$(pid_of polite job)"
expect_exit 0 later cancel polite
expect_exit 1 later wait polite
expect_text out 'finished: canceled, the job exited with code 0'
expect_text polite/output 'cleaned up'

# A job that ignores SIGTERM keeps its name while it runs, and is killed after the grace period.
expect_exit 0 later start --grace 200ms stubborn sh -c "trap '' TERM; echo up; exec sleep 60"
expect_out ''
expect_exit 2 later start stubborn true
expect_text err exists
eventually grep -q up stubborn/output
expect_exit 3 later wait stubborn --timeout 2s
expect_out 'running: its keeper is alive, and has recorded no ending yet\n'
expect_exit 0 later cancel stubborn
expect_out 'finished: canceled, the job was killed by signal 9 (SIGKILL)\n'

# What a job has left behind can be canceled after the job itself has exited.
later start leftover sh -c 'sleep 60 & echo $! > leftover.pids'
eventually grep -q '^State:.Z' "/proc/$(pid_of leftover job)/status"
expect_exit 3 later status leftover
expect_text out 'the job has exited, but something holds its output open'
expect_exit 0 later cancel leftover
expect_gone leftover.pids

# A daemon that has dropped its mark and escaped with the output open doesn't hold up the ending for ever.
later start escaped sh -c '(env -u LATER_RUN setsid sh -c "$0" release &); echo ready' "$await_file"
eventually grep -q '^State:.Z' "/proc/$(pid_of escaped job)/status"
sleep 1
expect_exit 0 later cancel escaped
touch release
expect_text out 'the end of its output may be missing'

# A job that prints without pause, or forks without pause, can't keep its keeper from noticing.
later start --grace 200ms busy timeout 60 sh -c 'trap "" TERM; head -c 300000000 /dev/zero & for _ in $(seq 50000); do /bin/true; done'
eventually test -s busy/output
expect_exit 0 later cancel busy
expect_text out 'finished: canceled'

# A bystander has the pids of the job and the keeper, but started at another time.
setsid sleep 60 &
bystander=$!
cp -r orphan reused
sed -i "s/\"pid\":[0-9]*/\"pid\":$bystander/g" reused/receipt.json
expect_exit 5 later status reused
expect_exit 0 later cancel reused

# It has their start time as well, but in another boot.
start_time=$(cut -d ' ' -f 22 "/proc/$bystander/stat")
sed -i "s/\"start_time\":[0-9]*/\"start_time\":$start_time/g" reused/receipt.json
expect_exit 4 later status reused
sed -i 's/"boot_id":"[^"]*"/"boot_id":"an-earlier-boot"/' reused/receipt.json
expect_exit 6 later status reused
expect_exit 0 later cancel reused
is_running "$bystander" || fail "the bystander was signaled"
kill "$bystander"
