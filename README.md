# later

`later` runs a long command away from your terminal, on Linux, so that it goes on when you log out or lose your connection. It keeps the command's output and its true ending in a folder, for you to collect in a later session. It never calls a job a success unless it saw that job succeed.

Build it with `stet build -o later`, and put `later` on your PATH.

## Starting a job, and collecting it
Give `later start` the name of a new folder, and then your command. The command is the *job*, and the folder holds its *run*. This returns at once, and prints nothing:

    $ later start q3 sh -c 'echo begun; sleep 5; echo done'

You can close the terminal now. When you come back, go to the same working folder, wait for the ending, and read the output:

    $ later wait q3
    finished: succeeded
    $ later read q3
    begun
    done

`later status q3` says how the run is doing without waiting, and `later wait q3 --timeout 1m` waits a minute at most. The options of `start` go before the folder's name. To forget a run that's over, remove its folder.

`status` and `wait` print the run's state as their first word, and exit with its code. An error is 2. If the report can't be written, a 0 becomes 101. The *keeper* is the process that `start` leaves behind to look after the job.

| State | Code | Meaning |
|-|-|-|
| finished | 0 | The job exited with 0, wasn't canceled, and all of its output was saved in the run's folder |
| finished | 1 | Any other recorded ending. The line gives the exit code or the signal |
| running | 3 | The keeper is alive |
| orphaned | 4 | The keeper has died, and the job is alive. It can still be canceled |
| abandoned | 5 | Both have gone, and nobody saw how the job ended |
| lost | 6 | The machine has restarted, and there's no ending |
| unreachable | 7 | The keeper has died, and the job was started in another container, or /proc hides the process that has its pid |

## Reading and following the output
The job's output is saved in a file, its *spool*, which you can read while the job runs. A *bookmark* is a name of your choice, which remembers how far you've read.

    later read q3 --bookmark me       # what you haven't seen yet
    later read q3 --last 20           # just the last 20 lines, and no bookmark moves
    later follow q3 -b me             # what you haven't seen yet, then the rest as it comes
    later follow q3 -n 20             # the same from the last 20 lines
    later follow q3 --timeout 1m      # stops with what had been spooled after a minute

`follow` lasts as long as `wait` would. Standard output gets only the job's bytes. Once they're all printed, it writes `wait`'s line to standard error, and exits with the code in the table above. Ctrl-C ends the follower, and the job goes on.

`follow` and `read` share their bookmarks, so after you reconnect, run the same command again. It may repeat the last two seconds or so. But bytes that were written to a terminal whose connection had died count as read, though you never saw them. `--last` shows them again.

A follower keeps its bookmark's turn until it exits. So if yours is refused, the one in your old session is probably still there. End it, or use `--last`.

## Keeping only the beginning of the output
    later start --max-output 1K q5 seq 100000
    later wait q5                     # finished: failed, the job exited with code 0, and …
    later status q5                   # … limit:   1,024 bytes, reached

The spool keeps exactly the first SIZE bytes of the job's two streams together, even if that ends in the middle of a line. The rest is thrown away, and the job runs on to its own end. `read`, `follow`, bookmarks and `--last` work on what was kept. SIZE is a whole number from 1 up, with an optional `K`, `M` or `G` for 1024, 1024² or 1024³ bytes. A run that the job starts doesn't inherit it.

**A job that prints more than its limit isn't called a success,** even if it exits with 0, since some of its output wasn't saved. The first line still gives its exit code, and adds that the end of its output may be missing.

## Canceling a job
    $ later start --grace 30s q4 sleep 600
    $ later cancel q4
    finished: canceled, the job was killed by signal 15 (SIGTERM)

`cancel` sends SIGTERM, and then SIGKILL to whatever is left after the grace period, which is 10 seconds by default.

Each job gets the variable `LATER_RUN`, whose value is the run's *mark*. `cancel` stops the job, its session and its descendants, and also each process that was started with the mark, and that one's descendants. So it reaches daemons, and what a finished or abandoned run has left behind. A run that the job started with `later start` is its own, and is spared, even if it's started during the cancel.

A cancel reaches all of those as if at one moment, by pausing them while it signals them. So the last stage of a pipeline doesn't take it for the end of its input, and a script doesn't go on to its next step. Each process gets one SIGTERM. One that catches or ignores it may do as it likes until the grace period ends, and a command that it then starts, as to clean up, gets no SIGTERM and has the rest of that period.

`cancel` exits with 0 once the run is finished, abandoned or lost, and no marked process is left. That doesn't mean that the job succeeded. It only looks for the mark in the run's own boot and container. If the keeper gave up on some of the job's processes, the first line says so from then on, and `cancel` exits with 1. Otherwise it exits with 2 if a process can't be stopped, or the search fails.

## Limits
These can catch you out when you start a job:
- A job's output is a pipe, so many programs hold it back. A Python job's prints come late, and a cancel can lose them, unless it's run with `python3 -u`.
- A script needs a `#!` line, and `start` doesn't check for one. Without it, the run fails with code 126.
- The job leads a session, so `setsid COMMAND` as a job exits with 0 whatever COMMAND does.
- A job that searches its working folder, like `grep -r ERROR .`, can feed on its own spool. Put the run's folder somewhere else.
- Where systemd kills a user's processes at logout, it kills keepers too. There, use `loginctl enable-linger` and start runs under `systemd-run --user --scope`.

These apply while it runs:
- The keeper's command line includes the job's, so `pkill -f` matches both, and SIGUSR1 kills the keeper. To signal just the job, use the pid that `status` shows.
- An orphan's next write gets SIGPIPE, which ends most jobs.
- A follower with a bookmark waits for the disk each time it moves that. If a sync takes seconds, its output and its bookmark are that much later.
- Containers are told apart by when their process 1 started. If two hide that, or started in the same hundredth of a second, an orphan in one looks abandoned from the other.

These apply to a cancel:
- A cancel, even of a succeeded run, stops a shared daemon that its job started, such as a tmux server.
- A copy of a run's folder speaks for the same processes, so canceling the copy stops them.
- If one of a job's processes adopts orphans, as `tini -s` does, the keeper of a run that's started below it becomes its child, and is canceled with it.
- A process escapes a cancel if it has dropped or hidden `LATER_RUN`, and nothing else leads to it. `env -i` drops it. A program hides it by writing over its variables, as some do to set their title, or by keeping you from reading them, as under `sudo`.
- Among thousands of processes, with many coming and going, a cancel can take 20 seconds or more, and may fail.
- A cancel waits 5 seconds at most for the processes to pause. One that it may not signal isn't paused, and can see the others go.
- If a cancel, or the keeper that carries it out, is killed outright just as it has the processes paused, as by SIGKILL, they stay paused. Cancel the run again.

NOTES.md has the finer rules.

## How it works
`start` leaves a *keeper* in a session of its own. The keeper locks `keeper.lock`, and writes `receipt.json`, with the mark, any limit on output, the boot's identifier and the pid and start time of itself and of the job. Only then does it let the job begin. It copies the job's output to `output`, and finally writes `ending.json`. Its own troubles go to `keeper.log`.

To read the code, begin with src/main.stet, which has the commands. keeper.stet starts a run and keeps it, runs.stet works out its state, and reading.stet and following.stet print its output. canceling.stet decides what a cancel does in each state, surveys.stet finds the processes, and stopping.stet stops them. `stet prove` checks the claims, and `stet test --scripts` runs the tests.

## What's proved
Each proof is about what one process does with the answers that the system gives it. None shows that a file survives a crash, that a lock keeps others out, or that nobody edits the run's folder. The proofs rule out wrong answers, but allow giving up. So it's only tested that a healthy run succeeds, and that commands do answer, and promptly. Parsing the command line and /proc is only tested too.

- **Starting.** The keeper starts in a session of its own, once the folder is made. The job doesn't begin until the keeper has taken the lock and saved a receipt, which can't replace another. That the keeper holds the lock to the end is only tested.
- **Success.** `status` and `wait` exit with 0 only if the recorded ending says that the job exited with 0, wasn't canceled and had all of its output saved. The first line of `status`, `wait` or `cancel` has the word "succeeded" in just that case. The other lines and exit codes are only tested.
- **The ending** has the exit that the system reported. It says "canceled" exactly if the keeper received SIGTERM, which it checks for once more after the job. It calls the output complete only if all of it was read, written and synced, and, unless it's empty, the folder's `output` was seen to be that same file after the job had ended. It never counts more bytes than the job printed. Every try at saving it writes the same ending.
- **The state** follows the table above. A run is called abandoned only if its job was seen to have gone, and lost only if another boot's identifier was read. A failed read counts as neither. That a finished run doesn't need its keeper.lock is only tested.
- **The limit on output.** The keeper never writes past the limit in the receipt, and what it writes is the beginning of the job's output, in order. It keeps every byte up to the limit and reads the job's output to its end, unless it gives up on the spool, as after a disk error. That reaching the limit doesn't make it give up, hold the job back or hinder a cancel is only tested. So are turning SIZE into bytes, handing that to the keeper, and the line in `status`.
- **Reading.** A `read` that succeeds has printed each byte once and in order, from its bookmark, from the last N lines or from the beginning. It goes as far as the ending says, or for a lost run as far as was synced, or else to the spool's size at that moment. The bookmark moves past just those bytes, after they're printed, and the next read of that name starts there. That readers take turns is only tested.
- **Following.** `follow` exits with 0 only if the run succeeded, and it has printed each byte from its starting point to the end, once and in order. It shares its bookmark with `read`, and never moves it past what it has printed. It sends no signal, and saves no other file. That its bookmark does move, its report and other exit codes, and that a stalled follower doesn't hold the job back, are only tested.
- **Whom a cancel signals.** Nobody outside the run's boot and container. There, only the keeper, the job, processes that showed the run's mark, and their descendants. The job and its descendants also bring in the others in their sessions, and so on from those. Each signal names a start time as well as a pid, so it can't reach a stranger who has been given that pid. Each process that a cancel sends SIGSTOP is sent SIGCONT afterwards, unless the program is ended first. Otherwise, which signals are sent, in what order and when, isn't proved. So it's only tested that a cancel reaches the job as if at one moment, and that a run which the job starts is spared.
- **When a cancel is done.** `cancel` exits with 0 only if the run is abandoned, lost, or finished with no warning of survivors. In the run's own boot and container, each process that its last search found with the run's mark must also have been seen gone. A canceled run's ending has that warning unless the keeper saw the job go, and every process that it found, apart from any that it took for another run's keeper. That the searches find them all is only tested, and NOTES.md says what they can miss.

## What's only tested
The tests in src/ run the program on a simulated machine, or against a model of the process table. The scripts in test/ run the built program with real processes.

- **Starting.** On the simulated machine, a start meets kills, power failures, full or failing disks and failed reads of /proc at each of its steps. Real jobs outlive a terminal's hangup, and get their arguments and their mark. Real starts race each other, and have their keepers killed.
- **The state and the ending.** On the simulated machine, reads fail during `status` and `wait`, passing troubles meet the ending as it's saved, and a finished run loses its empty files.
- **The spool.** A spool that's cut while the job runs is noticed, and isn't filled up with zeros, both on a simulated disk and on a real one. A simulated spool is removed, renamed, replaced and put back in every order, and a real run's folder is renamed.
- **The limit on output.** A simulated run that has a limit meets faults at each step, a full disk and a cut spool. Real jobs with a limit print binary output, print flat out, and start runs of their own.
- **Reading and following.** Simulated reads and follows meet faults at each step, and share a bookmark. Real ones get binary output as it's written, and take the last lines of a sparse spool of a terabyte. Real followers are stalled, slowed, killed and hung up on, follow a job that writes without pause, lose their run's folder, and have their memory measured.
- **Whom a cancel stops.** In the model, pids are reused between any two calls. A cancel still signals no stranger, and stops every marked process, and the job's relatives however deep they are. Once it has begun, a failed read doesn't make it leave a child behind. Simulated cancels meet marked processes at each stage of a run, and faults and refused signals at each step. Real ones stop process trees, daemons and leftovers.
- **A cancel at one moment.** For jobs of any shape in the model, no process sees another being stopped, and just those that were started in time get SIGTERM. An interrupted cancel leaves nothing paused, and a nested start of any speed is spared. The scripts cancel real pipelines, shells with job control and jobs that keep starting steps. They also interrupt cancels, and make starts or cut them short during one.

A reboot, a container, a reused pid and a /proc that hides processes or their variables are played by editing the run's files or a fake /proc. No test tries them for real.
