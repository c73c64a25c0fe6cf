# Shared by the scripts here. Each runs in an empty folder, with the built program in $PROGRAM.
# Every job that they start ends by itself within a minute, even if a test fails.

later() { "$PROGRAM" "$@"; }

fail() { echo "$*"; exit 1; }

# Runs a command, saves what it prints in the files out and err, and checks its exit code.
expect_exit() {
  expected_code=$1
  shift
  code=0
  "$@" > out 2> err || code=$?
  [ "$code" = "$expected_code" ] || fail "$*: expected exit code $expected_code, but got $code: $(cat out err)"
}

expect_text() { grep -qF -- "$2" "$1" || fail "expected '$2' in $1, but got: $(cat "$1")"; }

# Checks the whole of the file out, against a format for printf.
expect_out() { printf "$1" | cmp - out || fail "expected '$1', but got: $(cat out)"; }

# Repeats a command until it succeeds, for up to 30 seconds.
eventually() {
  for _ in $(seq 600); do
    if "$@" > /dev/null 2>&1; then return; fi
    sleep 0.05
  done
  fail "never came true: $*"
}

has_state() { later status "$1" | grep -q "^$2:"; }

# pid_of RUN keeper, or pid_of RUN job
pid_of() { sed "s/.*\"$2\":{\"pid\":\([0-9]*\).*/\1/" "$1/receipt.json"; }

mark_of() { sed 's/.*"mark":"\([^"]*\)".*/\1/' "$1/receipt.json"; }

# Kills a run's keeper, and waits until the run is orphaned.
make_orphan() {
  kill -KILL "$(pid_of "$1" keeper)"
  eventually has_state "$1" orphaned
}

# A job for `sh -c` that waits until the file named by its first argument exists.
await_file='for _ in $(seq 1200); do [ -e "$0" ] && break; sleep 0.05; done'

is_running() { [ -e "/proc/$1" ] && ! grep -q '^State:.Z' "/proc/$1/status"; }
has_lines() { [ "$(wc -l < "$1")" = "$2" ]; }
expect_gone() { for pid in $(cat "$1"); do ! is_running "$pid" || fail "$1: $pid is still running"; done; }
