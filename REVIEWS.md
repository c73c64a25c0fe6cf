# Reviews

## 2027-01-07, at d5f9fde
Two bugs, both in `cancel`. None was found in `--max-output`, `read` or `follow`.

**Tried,** on the built program with real processes:
- `--max-output` and `--last` against a model, on 60 random outputs around the limit and 64K. Odd and huge sizes and times, and a limit on running, orphaned, lost and flooding runs.
- Odd names, arguments and variables, a command of 1.8 MB, and callers with closed streams, ignored or blocked signals, or low ulimits.
- Four readers on one bookmark, closed, full and non-blocking output, and a run read into itself. Spools that were cut, removed, replaced or linked, and folders that were renamed, copied or made anew.
- Canceling twice at once, with a stopped keeper, on a busy machine, with 3,000 children (2 s), and with 500 nested sessions (19 s).

A real reboot, a container, another user and a full disk weren't tried.

### Bug 1: a cancel can make a script go on to its next step
It needs a job whose children's pids have wrapped around, or gained a digit, since the job began. That can well happen in six hours. Here, run other commands until new pids are near 9700, and then `later start w sh job.sh`:

    while [ $(sh -c 'echo $$') -lt 10000 ]; do :; done
    sh -c 'for i in $(seq 64); do sleep 50 & done; echo up; wait'
    echo second step began

Once it has printed `up`, run `later cancel w` and `later read w`.

- **Right:** the output is just `up`. A cancel stops the job, so it mustn't set off a step that was 50 seconds away. That step could publish half a result, or remove the inputs.
- **Seen:** `up`, `Terminated` and `second step began`, in 8 of 8 runs. With the job's own pid above 10000 it was 0 of 8. With the job near pid 32000 and its children wrapped around to 1000, a script like it ran to its end ("canceled, the job exited with code 0") in 5 of 5 runs with 64 workers, 3 of 5 with 16, and none with 4 or 1.

### Bug 2: a run that a job starts while it's being canceled can be killed with it
Keep the disk busy by repeating `dd if=/dev/zero of=load bs=1M count=500 conv=fsync`, so that a start sometimes takes 0.15 s. Then run `later start --grace 2s outer sh job.sh` and `later cancel outer`, with this job:

    trap 'later start inner sh -c "sleep 4; echo done"; echo start=$?; exit' TERM
    sleep 60 & wait

- **Right:** `inner` prints `done` and succeeds. README.md says that a run which the job started "is its own, and is spared", and NOTES.md says that this holds once that start has returned.
- **Seen:** in 5 of 20 tries the start returned 0, and yet `inner` was killed when the outer grace period ran out. It's "abandoned", with no output and an empty keeper.log, and `cancel` exits with 0 and doesn't mention it. On an idle disk it was spared in 80 of 80 tries.

### Named gaps that could hurt, for the owner to decide
Each was seen, and README.md or NOTES.md allows it.
1. **A good job that passes its limit is called failed** (the open question in NOTES.md). After `later start --max-output 1K a seq 100000`, `wait` exits with 1, so `later wait a && next-step` stops. The ticket says "as usual". The line is also the same as after a failed write, so `wait` can't tell the two apart.
2. **A run can succeed with its spool gone.** Two seconds into `echo one; sleep 4; echo two`, do `mv output output.1; : > output`, as logrotate does unless it's told to truncate. `read` prints nothing and exits with 0 while the job runs. Then `wait` says "succeeded", and `read` says that the spool is damaged. `rm output` also ends in "succeeded" if the job prints no more. NOTES.md names logrotate as noticed, but only its truncating kind is.
3. **With no ending, a cut spool is read without warning.** An abandoned run had 10 bytes, as its `output.synced` said. Cut to 4, `read` printed those and exited with 0. It's the same while a run is running.
4. **A signal meant for the job can destroy the run.** The keeper's command line includes the job's, so `pkill -USR1 -f job.py` would match both. With SIGUSR1 sent to both, a job that handles it never finished, and the run was abandoned.
5. **`later read a -b me | head -2` marks as read all that fits in the pipe.** Of 1,000 lines it showed 2, and the next read showed none.
6. **`cancel` exits with 0 while an ordinary leftover runs on.** A finished job's `perl -e '$0 = "worker"; sleep 15' >/dev/null 2>&1 &` survived, and so did one under `env -i`.
7. **A live run can't be canceled once its empty keeper.lock is removed,** as by a cleanup of empty files. `cancel`, `status` and `wait` all exit with 2.
8. **A copy of a live run's folder is called orphaned, and canceling it kills the real job.** The original then says "failed", and not "canceled".

## 2027-01-07, a second look, at b13c1d2
The code is the same as above, so bugs 1 and 2 are still open. There are two more, both in `cancel`, and both happen with ordinary pids. None was found in the other commands.

**Tried,** on the built program, where the first review hadn't looked:
- Canceling pipelines, jobs that keep starting steps, and jobs that had only just begun. The two bugs were compared with one SIGTERM to the same job's process group.
- A real reuse of a job's pid and of its keeper's. The strangers were neither mistaken for them nor signaled.
- Errors injected by strace: a full disk, a quota, failed syncs and locks, and calls that older kernels lack. Also a read-only run, a run on tmpfs, a hard-linked copy, and the program removed during a run.
- Followers on a stalled pipe, socket and terminal, with Ctrl-S, stopped, signaled, and with the run removed under them. The memory and open files of a keeper, a follower and `wait` stayed flat over a minute of tiny writes.
- What a job inherits, odd folder paths and PATHs, 140,000 arguments, a command of 5.5 MB, and jobs that stop themselves or change their pipe's mode.

A real reboot, a container, another user and a disk that's really full still weren't tried.

### Bug 3: a cancel can make a pipeline publish half a result
It needs a busy machine. On 4 cores, keep 8 copies of `while :; do :; done` running. Then run `later start r sh job.sh`, wait 0.1 s, and run `later cancel r`, with this job:

    sh -c "echo half; exec sleep 20" | { cat > tmp && mv tmp result; }

- **Right:** there's no `result`. The input had 20 seconds to go, and a cancel stops the whole job, so its last stage mustn't take the cancel for the end of its input. That could replace a good result with a part of one.
- **Seen:** `result` was there, holding just `half`, in 8 of 280 tries. `cancel` reports an ordinary "canceled, the job was killed by signal 15". With `| sort -o result` as the last stage, the part was written in 12 of 200 tries. SIGTERM to the process group did it in 0 of 400 for each, under the same load. On an idle machine it was 0 of 60.

Unlike bug 1, this takes only a handful of processes, whose pids are in the order that they started.

### Bug 4: a cancel can kill a step without ever sending it SIGTERM
Run `later start --grace 500ms r sh job.sh; sleep 3; later cancel r`, with this job, whose steps clean up at once on SIGTERM:

    step='$SIG{TERM} = sub { unlink "scratch.$$"; exit }; open F, ">scratch.$$";
      select undef, undef, undef, 1 + rand; unlink "scratch.$$"'
    for w in $(seq 256); do (for i in $(seq 10); do perl -e "$step"; done) & done; wait

- **Right:** no scratch file is left. README.md says "SIGTERM, and SIGKILL after the grace period", and these steps are ordinary marked children of the job.
- **Seen:** scratch files were left in 17 of 37 tries, not counting those in which pids wrapped around or gained a digit. A step that starts just as the cancel lands works on through the grace period, and is then killed with no chance to clean up. The ending is an ordinary "canceled". SIGTERM to the process group left none in 30 tries. It's rarer with fewer steps: 1 of 30 for a job like it with 64 workers.

### More that could hurt, for the owner to decide
Each was seen. README.md or NOTES.md allows 9 to 13, and neither mentions 14 or 15.

9. **Canceling a run that has succeeded can close the user's own tmux sessions.** A job ran `tmux new -d`, and so started the server. A session that was opened later from outside the run went with it at `later cancel`, which only printed "finished: succeeded". Any shared daemon that a job happens to start is at the same risk.
10. **On a crowded machine, a cancel is slow and usually fails.** With 3,000 idle strangers and three loops of `/bin/true`, canceling a plain `sleep 100` took 21 to 47 s. Of 7 tries, 4 exited with 2 ("couldn't keep up with the machine"), and one recorded for good that some processes may still be running. With 1,000 strangers it took up to 9 s, and worked.
11. **A script with no `#!` line is accepted, and never runs.** `later start r ./job.sh` exits with 0, and the run fails with 126, which the user may only see six hours later. `nohup ./job.sh` runs it.
12. **A good job that leaves a helper behind doesn't finish while that lives.** After `sleep 20 & echo done`, the run is still running, and ending it by `cancel` makes it "canceled" for good.
13. **Losing the keeper kills a job that prints progress.** With its keeper killed, `sleep 1; echo progress; touch result` never made its result.
14. **A job that searches its working folder can feed on its own spool.** Beside a 229 KB log of `ERROR` lines, `later start r grep -r ERROR .` spooled 2 GB in 6 s, and only `--max-output` stopped it. It depends on the order of the folder's entries: 2 of 4 run names did it. `| tee` has the same trap, but `> out` doesn't, and README.md's examples put the run in the working folder.
15. **The job leads a session, which changes what some commands do.** `later start r setsid false` is "succeeded", where `setsid false` in a script exits with 1. Python's `os.setpgrp()` fails with a PermissionError.
