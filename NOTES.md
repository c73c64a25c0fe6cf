# Notes

## Rules that must always hold
1. My job keeps running, and its output keeps being saved, when my terminal goes away.
2. A run is never called successful unless its keeper recorded that the job exited with 0, wasn't canceled, and had all of its output saved and still in the run's folder when it ended.
3. Successive reads and follows from a bookmark give me the spooled bytes in order, without gaps, whatever is killed in between.
4. A stranger is never taken for my job or its keeper, and is never signaled, even if it has the old number of either, or takes a marked process's number in the middle of a search.
5. No job runs without a receipt, and a new run never overwrites an earlier one.
6. A failure to read /proc never has my live job called abandoned or lost, or lets `cancel` exit with 0 while it runs. The one exception is README.md's limit on telling containers apart.
7. When `cancel` exits with 0 in my run's boot and container, no process that visibly carries its mark is still running.
8. A recorded ending never changes.
9. `follow` exits with 0 only if my run succeeded, and it has printed every byte from its starting point to the end, once and in order.
10. No follower, even a stalled one, stops or holds back my job.
11. My run's spool never grows past its limit, and holds the very beginning of what the job printed.
12. Reaching the limit never stops my job or holds it back.
13. My cancel reaches the whole job as if at one moment: no part of it misses its SIGTERM, or is set off by another part's being canceled.
14. Unless its keeper is adopted, a run whose start has returned 0 survives the cancel of the run that started it.

## Other rules

### Starting
- The run folder is private to its user, and the folder above it has to exist.
- A program that's missing or isn't executable is refused before the folder is made. One that fails to load later ends the run with code 126 or 127, and the reason is in the spool.
- The job gets the caller's working folder and variables, apart from those that begin with `STET_`. It has no input and no terminal, and none of the caller's other open files, so a shell's `<(…)` doesn't reach it.
- A run's mark is random, and no other run has it, even under the same folder name. It replaces any `LATER_RUN` that the job would inherit. A keeper has no mark.
- If a start that has a run's mark is killed before its keeper has saved the receipt, as by that run's cancel, its job never begins. The new run is abandoned, and its keeper.log says why. If it's killed in the instant after that, the new run goes on.

### The spool
- The job's standard output and standard error go to one spool, in the order that they were written.
- Output is synced within about a second of a pause, or every second while it flows. A lost run is read only as far as `output.synced` says, with a warning if `output` has more.
- While the disk is full, the keeper waits for room, which holds the job back, unless the spool has reached its limit. After any other disk error the job runs on, and the rest of its output is dropped. If the disk has lost its latest bytes, a read or a follower may print zeros in their place while it runs.
- A run isn't a success if `output` is cut while the keeper is at work, or if the job has printed anything and `output` is found removed, renamed or replaced when the run ends. The job runs on. After a cut, the rest of its output is dropped, and once the run has ended, `read` refuses it as damaged. After a move, the keeper goes on writing to the same file, so one that's renamed back in time is whole. Renaming the run's folder is harmless, and other edits of `output` aren't looked for.
- A job that prints exactly its `--max-output` limit can succeed, and `status` still says "reached". That word goes by the size on the `output:` line.
- `--max-output` takes leading zeros and any number of digits, and `status` shows the exact number of bytes, however large.

### States and endings
- A run lasts until its job has exited and its output is closed, as with `job | tee log`. So an ending always covers all of the output.
- An orphan's output is no longer spooled, and `wait` lasts until it has gone. Only the job's own process counts for that, and not its children.
- Where /proc hides other users' processes (`hidepid`), a job that has changed its user, as under `sudo`, can't be told from a stranger who has its old pid. So it can't be canceled, and without a keeper the run is unreachable until that pid is free.
- A run whose folder is seen from another machine, with no keeper holding the lock, is called lost.
- If the ending can't be saved, the keeper tries the same one again each second for a minute, even if the run is canceled meanwhile. The run is running until then, even while a folder has the name ending.json. After that it's abandoned, and keeper.log says why. A full disk is waited for without limit, and the minute starts afresh after it.
- A run with a recorded ending doesn't need its empty files: keeper.lock, keeper.log, or the `output` of a job that printed nothing. With no ending, a missing keeper.lock is an error.
- SIGTERM to the keeper, as at a shutdown, is a cancel, even if the job exits before the keeper can act on it. It ignores SIGHUP and SIGINT. Other fatal signals, such as SIGQUIT, kill it and leave an orphan.

### Reading and following
- A bookmark begins at the first byte, and its name is any file name.
- Bytes count as read once they've been written to standard output, even if a pipe's reader then drops them. A read that fails or is cut off leaves the bookmark where it was, and a follower leaves it where it had got to, so the next one may repeat bytes.
- Reads and follows of one bookmark take turns, and one that has waited 5 seconds is refused. The wait for a turn counts toward `--timeout`, but isn't cut short by it.
- A follower prints each new byte within a second. Unless a write is blocked, its bookmark is at most two seconds behind.
- A follower's end is fixed when `wait` would return, even if a write is blocked just then. It prints up to there, however long its reader takes, and reports the state of that moment. If that report can't be written, the exit code stays the same.
- A follower exits with 2 if the spool is cut short of what it has printed, or if the run's folder is removed before it has seen the run end. After that, it prints the rest. It follows a renamed folder, and carries on without a bookmark that has been removed.
- A closed pipe ends a read or a follower with 141 at its next write, and any other failed write ends it with 2.
- For `--last N`, a line ends with a newline byte, and an unfinished last line counts as one. N is written in digits alone, so `+5` is refused, and it may be of any size.

### Canceling
- The job's descendants, however deep, bring in the rest of their sessions, but sharing a session with a marked process isn't enough. A mark has to match exactly, and is looked for whether the run is running, orphaned, abandoned or finished. A cancel misses a process that /proc hides, and an unmarked one that was forked just as its parent died. If a process that it has missed holds the output open, the keeper gives up on that after 5 seconds.
- For SIGKILL as well as for SIGTERM, a cancel pauses the processes with SIGSTOP, parents first, and searches until there are no more. Then it signals all that it has found, and resumes them, children first. It waits only a tenth of a second for one that's blocked, as on a disk, and one that has SIGTERM masked gets as long to unmask it first. It leaves nothing paused, even if SIGINT, SIGTERM, SIGHUP or SIGQUIT ends the command. If whoever is pausing them is suspended just then, they stay paused until it goes on, or until the next cancel.
- Once a cancel has begun to pause the processes, it keeps trying until 10 seconds after the grace period, through failed reads of /proc, and while processes come and go too fast for it to read them all. Then it gives up, and says so. If a keeper gives up, but the job has exited and its output is closed, the run still ends as canceled, and keeper.log says what went wrong. While the run lasts, another cancel searches afresh, and the ending goes by the last one.
- If the run is still running 30 seconds after the grace period, `cancel` exits with 2 if some of its processes are left, and with 3 if none is, as when the ending can't be saved.
- Cancels that stop a run's processes themselves, with no keeper, take turns, by a lock on the run's folder. One that can't get its turn within the grace period and 10 seconds goes ahead anyway.
- A `cancel` that one of the run's own processes starts leaves itself out of its search. A live keeper stops it like any other.

### Older builds
- An older build can't open a run that has a limit.
- An older receipt has no mark. So a cancel stops nothing once that run is abandoned or finished, and always exits with 3 if it's still running 30 seconds after the grace period.
- If a job starts a run with an older build, that run is only spared if its start returned before the cancel began.
