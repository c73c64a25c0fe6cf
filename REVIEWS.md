# Reviews

## 2027-01-07, at d5f9fde
Two bugs, both in `cancel`. None was found in `--max-output`, `read` or `follow`.

**Tried,** on the built program with real processes:
- `--max-output` and `--last` against a model, on 60 random outputs around the limit and 64K. Odd and huge sizes and times, and a limit on running, orphaned, lost and flooding runs.
- Odd names, arguments and variables, a command of 1.8 MB, and callers with closed streams, ignored or blocked signals, or low ulimits.
- Four readers on one bookmark, closed, full and non-blocking output, and a run read into itself. Spools that were cut, removed, replaced or linked, and folders that were renamed, copied or made anew.
- Canceling twice at once, with a stopped keeper, on a busy machine, with 3,000 children (2 s), and with 500 nested sessions (19 s).

A real reboot, a container, another user and a full disk weren't tried.

### Bug 1: a cancel can make a script go on to its next step
It needs a job whose children's pids have wrapped around, or gained a digit, since the job began. That can well happen in six hours. Here, run other commands until new pids are near 9700, and then `later start w sh job.sh`:

    while [ $(sh -c 'echo $$') -lt 10000 ]; do :; done
    sh -c 'for i in $(seq 64); do sleep 50 & done; echo up; wait'
    echo second step began

Once it has printed `up`, run `later cancel w` and `later read w`.

- **Right:** the output is just `up`. A cancel stops the job, so it mustn't set off a step that was 50 seconds away. That step could publish half a result, or remove the inputs.
- **Seen:** `up`, `Terminated` and `second step began`, in 8 of 8 runs. With the job's own pid above 10000 it was 0 of 8. With the job near pid 32000 and its children wrapped around to 1000, a script like it ran to its end ("canceled, the job exited with code 0") in 5 of 5 runs with 64 workers, 3 of 5 with 16, and none with 4 or 1.

### Bug 2: a run that a job starts while it's being canceled can be killed with it
Keep the disk busy by repeating `dd if=/dev/zero of=load bs=1M count=500 conv=fsync`, so that a start sometimes takes 0.15 s. Then run `later start --grace 2s outer sh job.sh` and `later cancel outer`, with this job:

    trap 'later start inner sh -c "sleep 4; echo done"; echo start=$?; exit' TERM
    sleep 60 & wait

- **Right:** `inner` prints `done` and succeeds. README.md says that a run which the job started "is its own, and is spared", and NOTES.md says that this holds once that start has returned.
- **Seen:** in 5 of 20 tries the start returned 0, and yet `inner` was killed when the outer grace period ran out. It's "abandoned", with no output and an empty keeper.log, and `cancel` exits with 0 and doesn't mention it. On an idle disk it was spared in 80 of 80 tries.

### Named gaps that could hurt, for the owner to decide
Each was seen, and README.md or NOTES.md allows it.
1. **A good job that passes its limit is called failed** (the open question in NOTES.md). After `later start --max-output 1K a seq 100000`, `wait` exits with 1, so `later wait a && next-step` stops. The ticket says "as usual". The line is also the same as after a failed write, so `wait` can't tell the two apart.
2. **A run can succeed with its spool gone.** Two seconds into `echo one; sleep 4; echo two`, do `mv output output.1; : > output`, as logrotate does unless it's told to truncate. `read` prints nothing and exits with 0 while the job runs. Then `wait` says "succeeded", and `read` says that the spool is damaged. `rm output` also ends in "succeeded" if the job prints no more. NOTES.md names logrotate as noticed, but only its truncating kind is.
3. **With no ending, a cut spool is read without warning.** An abandoned run had 10 bytes, as its `output.synced` said. Cut to 4, `read` printed those and exited with 0. It's the same while a run is running.
4. **A signal meant for the job can destroy the run.** The keeper's command line includes the job's, so `pkill -USR1 -f job.py` would match both. With SIGUSR1 sent to both, a job that handles it never finished, and the run was abandoned.
5. **`later read a -b me | head -2` marks as read all that fits in the pipe.** Of 1,000 lines it showed 2, and the next read showed none.
6. **`cancel` exits with 0 while an ordinary leftover runs on.** A finished job's `perl -e '$0 = "worker"; sleep 15' >/dev/null 2>&1 &` survived, and so did one under `env -i`.
7. **A live run can't be canceled once its empty keeper.lock is removed,** as by a cleanup of empty files. `cancel`, `status` and `wait` all exit with 2.
8. **A copy of a live run's folder is called orphaned, and canceling it kills the real job.** The original then says "failed", and not "canceled".
