# later

Starts a long command away from your terminal, on Linux, and keeps its output and its true ending in a folder, for you to collect in a later session.

Build it with `stet build -o later`, and put `later` on your PATH.

    later start q3 sh -c 'echo begun; sleep 2; echo done'   # makes the folder q3, and returns at once
    later status q3                # running: …
    later read q3 --bookmark me    # begun
    later wait q3 --timeout 1m     # finished: succeeded
    later read q3 --bookmark me    # done
    later read q3                  # all of it, and no bookmark moves

    later start --grace 30s q4 sleep 600
    later cancel q4                # SIGTERM, and SIGKILL after the grace period (10s by default)

The folder must not exist yet, and options go before it. To forget a run that's over, remove its folder.

`status` and `wait` print the state as their first word, and exit with its code. An error is 2. If the report can't be written, a 0 becomes 101.

| State | Code | Meaning |
|-|-|-|
| finished | 0 | The job exited with 0, wasn't canceled, and all of its output was saved in the run's folder |
| finished | 1 | Any other recorded ending. The line gives the exit code or the signal |
| running | 3 | The keeper is alive |
| orphaned | 4 | The keeper has died, and the job is alive. It can still be canceled |
| abandoned | 5 | Both have gone, and nobody saw how the job ended |
| lost | 6 | The machine has restarted, and there's no ending |
| unreachable | 7 | The keeper has died, and the job was started in another container, or /proc hides the process that has its pid |

Each job gets the variable `LATER_RUN`, whose value is the run's *mark*. `cancel` stops the job, its session and its descendants, and also each process that was started with the mark, and that one's descendants. So it reaches daemons, and what a finished or abandoned run has left behind. A run that the job started with `later start` is its own, and is spared, even if it's started during the cancel.

A cancel reaches all of those as if at one moment, by pausing them while it signals them. So the last stage of a pipeline doesn't take it for the end of its input, and a script doesn't go on to its next step. Each process gets one SIGTERM. One that catches or ignores it may do as it likes until the grace period ends, and a cleanup command that it then starts gets no SIGTERM.

`cancel` exits with 0 once the run is finished, abandoned or lost, and no marked process is left. That doesn't mean that the job succeeded. It only looks for the mark in the run's own boot and container. If the keeper gave up on some of the job's processes, the first line says so from then on, and `cancel` exits with 1. Otherwise it exits with 2 if a process can't be stopped, or the search fails.

Where systemd kills a user's processes at logout, it kills keepers too. There, use `loginctl enable-linger` and start runs under `systemd-run --user --scope`. NOTES.md has the finer rules.

## Coming back to a running job
    later follow q3 -b me             # what you haven't seen yet, then the rest as it comes
    later follow q3 --last 20         # the same from the last 20 lines, and no bookmark moves
    later follow q3 --timeout 1m      # stops with what had been spooled after a minute
    later read q3 -n 20               # just the last 20 lines

`follow` lasts as long as `wait` would. Standard output gets only the job's bytes. Once they're all printed, it writes `wait`'s line to standard error, and exits with the code in the table above. Ctrl-C ends the follower, and the job goes on.

`follow` and `read` share their bookmarks, so after you reconnect, run the same command again. It may repeat the last two seconds or so. But bytes that were written to a terminal whose connection had died count as read, though you never saw them. `--last` shows them again.

A follower keeps its bookmark's turn until it exits. So if yours is refused, the one in your old session is probably still there. End it, or use `--last`.

## Keeping only the beginning of the output
    later start --max-output 1K q5 seq 100000
    later status q5                   # … limit:   1,024 bytes, reached

The spool keeps exactly the first SIZE bytes of the job's two streams together, even if that ends in the middle of a line. The rest is thrown away, and the job runs on to its own end. `read`, `follow`, bookmarks and `--last` work on what was kept. SIZE is a whole number from 1 up, with an optional `K`, `M` or `G` for 1024, 1024² or 1024³ bytes. A run that the job starts doesn't inherit it.

**A job that prints more than its limit isn't called a success,** even if it exits with 0, since some of its output wasn't saved. The first line still gives its exit code, and adds that the end of its output may be missing.

## Limits
- A follower with a bookmark waits for the disk each time it moves that. If a sync takes seconds, its output and its bookmark are that much later.
- A process escapes a cancel if it has dropped or hidden `LATER_RUN`, and nothing else leads to it. `env -i` drops it. A program hides it by writing over its variables, as some do to set their title, or by keeping you from reading them, as under `sudo`.
- A cancel waits 5 seconds at most for the processes to pause. One that it may not signal isn't paused, and can see the others go.
- If a cancel is killed outright just as it has the processes paused, as by SIGKILL, they stay paused. Cancel the run again.
- An orphan's next write gets SIGPIPE, which ends most jobs.
- Containers are told apart by when their process 1 started. If two hide that, or started in the same hundredth of a second, an orphan in one looks abandoned from the other.
- A copy of a run's folder speaks for the same processes, so canceling the copy stops them.
- If one of a job's processes adopts orphans, as `tini -s` does, the keeper of a run that's started below it becomes its child, and is canceled with it.

## How it works
`start` leaves a *keeper* in a session of its own. The keeper locks `keeper.lock`, and writes `receipt.json`, with the mark, any limit on output, the boot's identifier and the pid and start time of itself and of the job. Only then does it let the job begin. It copies the job's output to `output`, and finally writes `ending.json`. Its own troubles go to `keeper.log`.

## What's proved
Each proof is about what one process does with the answers that the system gives it. None shows that a file survives a crash, that a lock keeps others out, or that nobody edits the run's folder. The proofs rule out wrong answers, but allow giving up. So it's only tested that a healthy run succeeds, and that commands do answer, and promptly. Parsing the command line and /proc is only tested too.

- **Starting.** The keeper starts in a session of its own, once the folder is made. The job doesn't begin until the keeper has taken the lock and saved a receipt, which can't replace another. That the keeper holds the lock to the end is only tested.
- **Success.** `status` and `wait` exit with 0 only if the recorded ending says that the job exited with 0, wasn't canceled and had all of its output saved. The first line of `status`, `wait` or `cancel` has the word "succeeded" in just that case. The other lines and exit codes are only tested.
- **The ending** has the exit that the system reported. It says "canceled" exactly if the keeper received SIGTERM, which it checks for once more after the job. It calls the output complete only if all of it was read, written and synced, and, unless it's empty, the folder's `output` was seen to be that same file after the job had ended. It never counts more bytes than the job printed. Every try at saving it writes the same ending.
- **The state** follows the table above. A run is called abandoned only if its job was seen to have gone, and lost only if another boot's identifier was read. A failed read counts as neither. That a finished run doesn't need its keeper.lock is only tested.
- **The limit on output.** The keeper never writes past the limit in the receipt, and what it writes is the beginning of the job's output, in order. It keeps every byte up to the limit and reads the job's output to its end, unless it gives up on the spool, as after a disk error. That reaching the limit doesn't make it give up, hold the job back or hinder a cancel is only tested. So are turning SIZE into bytes, handing that to the keeper, and the line in `status`.
- **Reading.** A `read` that succeeds has printed each byte once and in order, from its bookmark, from the last N lines or from the beginning. It goes as far as the ending says, or for a lost run as far as was synced, or else to the spool's size at that moment. The bookmark moves past just those bytes, after they're printed, and the next read of that name starts there. That readers take turns is only tested.
- **Following.** `follow` exits with 0 only if the run succeeded, and it has printed each byte from its starting point to the end, once and in order. It shares its bookmark with `read`, and never moves it past what it has printed. It sends no signal, and saves no other file. That its bookmark does move, its report and other exit codes, and that a stalled follower doesn't hold the job back, are only tested.
- **Whom a cancel signals.** Nobody outside the run's boot and container. There, only the keeper, the job, processes that showed the run's mark, and their descendants. The job and its descendants also bring in the others in their sessions, and so on from those. Each signal names a start time as well as a pid, so it can't reach a stranger who has been given that pid. Each process that a cancel sends SIGSTOP is sent SIGCONT afterwards, unless the program is ended first. Otherwise, which signals are sent, in what order and when, isn't proved. So it's only tested that a cancel reaches the job as if at one moment, and that a run which the job starts is spared.
- **When a cancel is done.** `cancel` exits with 0 only if the run is abandoned, lost, or finished with no warning of survivors. In the run's own boot and container, each process that its last search found with the run's mark must also have been seen gone. A canceled run's ending has that warning unless the keeper saw the job go, and every process that it found, apart from any that it took for another run's keeper. That the searches find them all is only tested, and NOTES.md says what they can miss.

## What's only tested
- On a simulated machine: kills, power failures, full or failing disks, failed reads of /proc and refused signals at the steps of a start, a read, a follow and a cancel. Also failed reads during `status` and `wait`, and readers who share a bookmark.
- On that machine too: marked processes at each stage of a run, passing troubles while the ending is saved, and a finished run without its empty files.
- On a simulated disk, and with real processes: a spool that's cut while the job runs is noticed, and isn't filled up with zeros.
- A spool that's removed, renamed, replaced or put back, in every order on the simulated machine, and a renamed run folder with real processes.
- Against a model of the process table, in which pids are reused between any two calls: a cancel signals no stranger, and stops every marked process, and the job's relatives however deep they are. And once it has begun, a failed read doesn't make it leave a child behind.
- Against that model too, for jobs of any shape: no process sees another being stopped, just those that were started in time get SIGTERM, an interrupted cancel leaves nothing paused, and a nested start of any speed is spared.
- With real processes: canceled pipelines, shells with job control, jobs that keep starting steps, interrupted cancels, and starts that are made or cut short during a cancel.
- With real processes, in test/: a terminal's hangup, racing starts, killed keepers, process trees, the mark that a job gets, daemons, leftovers, nested runs, and binary output that's read as it's written.
- With real processes too: followers that are stalled, slow, killed or hung up on, a job that writes without pause, removed runs, a follower's memory, and `--last` on a sparse spool of a terabyte.
- With a limit on output: faults at each step of a simulated run, a full disk and a cut spool. With real processes, binary output, a job that prints flat out, and a nested run.
- A reboot, a container, a reused pid and a /proc that hides processes or their variables are played by editing the run's files or a fake /proc, and have never been tried for real.
