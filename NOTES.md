# Notes

## Rules that must always hold
1. My job keeps running, and its output keeps being saved, when my terminal goes away.
2. A run is never called successful unless its keeper recorded that the job exited with 0, wasn't canceled, and had all of its output saved.
3. Successive reads and follows from a bookmark give me the spooled bytes in order, without gaps, whatever is killed in between.
4. A process that only has my job's old number, or its keeper's, is never taken for either, and is never signaled.
5. No job runs without a receipt, and a new run never overwrites an earlier one.
6. A failure to read /proc never has my live job called abandoned or lost, or lets `cancel` exit with 0 while it runs.
7. When `cancel` exits with 0 in my run's boot and container, no process that visibly carries its mark is still running.
8. A cancel never signals a stranger, even one who takes a marked process's number in the middle of the search.
9. A recorded ending never changes.
10. `follow` exits with 0 only if my run succeeded, and it has printed every byte from its starting point to the end, once and in order.
11. No follower, even a stalled one, stops or holds back my job.
12. My run's spool never grows past its limit, and holds the very beginning of what the job printed.
13. Reaching the limit never stops my job or holds it back.
14. My run isn't called a success unless its output was in its folder when it ended.
15. My cancel reaches the whole job as if at one moment: no part of it misses its SIGTERM, or is set off by another part's being canceled.
16. Unless its keeper is adopted, a run whose start has returned 0 survives the cancel of the run that started it.

## Other rules
- A run lasts until its job has exited and its output is closed, as with `job | tee log`. So an ending always covers all of the output.
- With no ending and no keeper, a run is "orphaned" while its job's own process is alive, and "abandoned" once that has gone too. It's "unreachable" if the job was started in another container, or /proc hides it.
- Containers are told apart by when their process 1 started. Two of one boot are taken for the same one if both hide it, or if both started in the same hundredth of a second. That's an exception to rule 6.
- The job gets the caller's working folder and variables, apart from those that begin with `STET_`. It has no input and no terminal, and none of the caller's other open files, so a shell's `<(…)` doesn't reach it.
- It also gets `LATER_RUN`, in place of any that it would inherit. That's the run's *mark*: a random value that the receipt records, and that no other run has, even under the same folder name. A keeper has no mark.
- Its standard output and standard error go to one spool, in the order that they were written.
- The run folder is private to its user, and the folder above it has to exist.
- A run with a recorded ending doesn't need its empty files: keeper.lock, keeper.log, or the `output` of a job that printed nothing. With no ending, a missing keeper.lock is an error.
- A program that's missing or isn't executable is refused before the folder is made. One that fails to load later ends the run with code 126 or 127, and the reason is in the spool.
- A job that exits with 0 after passing its `--max-output` limit isn't a success, by rule 2.
- A job that prints exactly its limit has had all of its output saved, so it can succeed, and `status` still says "reached". That word goes by the size on the `output:` line.
- `--max-output` takes leading zeros and any number of digits, and `status` shows the exact number of bytes, however large. An older build can't open a run that has a limit.
- While the disk is full, the keeper waits for room, which holds the job back, unless the spool has reached its limit. After any other disk error the job runs on, the rest of its output is dropped, and the run isn't a success.
- If the ending can't be saved, the keeper tries the same one again each second for a minute, and the run is running meanwhile, even while a folder has the name ending.json. After that the run is abandoned, and keeper.log says why. A full disk is waited for without limit, and the minute starts afresh after it.
- If `output` is cut while the keeper is at work, as by `: > output`, the job runs on, the rest of its output is dropped, and the run isn't a success. Once it has ended, `read` refuses it as damaged.
- If the job has printed anything, and `output` is found removed, renamed or replaced when the run ends, that's reported as after a cut. Until then the keeper goes on writing to the same file, so one that's renamed back in time is whole. Renaming the run's folder is harmless. Other edits of `output` aren't looked for.
- Output is synced within about a second of a pause, or every second while it flows. A lost run is read only as far as `output.synced` says, with a warning if `output` has more.
- An orphan's output is no longer spooled, and its next write gets SIGPIPE. `wait` lasts until the orphan has gone. Only the job's own process counts for that, and not its children.
- Where /proc hides other users' processes (`hidepid`), a job that has changed its user, as under `sudo`, can't be told from a stranger who has its old pid. So it can't be canceled, and without a keeper the run is unreachable until that pid is free.
- A run whose folder is seen from another machine, with no keeper holding the lock, is called lost.
- A cancel reaches the job's session and its descendants, however deep, and their sessions. It also reaches each process that was started with exactly the run's mark, and that process's descendants. Sharing a session with a marked process isn't enough. A process whose variables the user may not read counts as unmarked.
- Each process that the job had started before it was told to stop gets one SIGTERM. One that it starts afterwards, as from a trap, gets none, and has the rest of the grace period.
- A cancel pauses the processes with SIGSTOP, parents first, and searches until there are no more. Then it signals them all, and then resumes them, children first. It does so for SIGKILL as well as for SIGTERM. It waits 5 seconds in all for them to pause, but only a tenth of a second for one that's blocked, as on a disk. One that has SIGTERM masked gets as long to unmask it first. Then it goes on with those that it has found.
- A cancel leaves nothing paused, even if SIGINT, SIGTERM, SIGHUP or SIGQUIT ends the command. If whoever is pausing the processes is suspended or killed outright just then, they stay paused until it goes on, or until the next cancel.
- Cancels that stop a run's processes themselves, with no keeper, take turns, by a lock on the run's folder. One that can't get its turn within the grace period and 10 seconds goes ahead anyway.
- Marked processes are stopped whether the run is running, orphaned, abandoned or finished, but only in the receipt's boot and container. A succeeded run whose leftovers are canceled has still succeeded. A run with an older receipt has no mark, so once it's abandoned or finished, a cancel stops nothing.
- A cancel misses a process that /proc hides, and an unmarked one that nothing leads to, even if that's because it was forked just as its parent died. If such a process holds the output open, the keeper gives up on it after 5 seconds.
- If a process can't be stopped, or the search fails, `cancel` says so. It exits with 1 where the ending warns of survivors, and otherwise with 2. A search also fails if processes come and go too fast for it to read them all, until 10 seconds after the grace period.
- If the run is still running 30 seconds after the grace period, `cancel` exits with 2 if some of its processes are left, and with 3 if none is, as when the ending can't be saved. With an older receipt it's always 3. A cancel doesn't change an ending that's waiting to be saved.
- A `cancel` that one of the run's own processes starts leaves itself out of its search. A live keeper stops it like any other.
- A run that a job starts with `later start` is its own. Canceling the outer run spares the inner keeper and job, even if the cancel was already under way, unless one of the outer run's processes has adopted that keeper as its child. If an older build made that start, it's only spared if it returned before the cancel began.
- If a start that has a run's mark is killed before its keeper has saved the receipt, as by that run's cancel, its job never begins. The new run is abandoned, and its keeper.log says why. If it's killed in the instant after that, the new run goes on.
- Once a cancel has begun to pause the processes, it carries on through failed reads of /proc, until 10 seconds after the grace period. If it then gives up on a child, but the job has exited and its output is closed, the run still ends as canceled, with a warning that some of its processes may still be running, and keeper.log says what went wrong. While the run lasts, another cancel searches afresh, and the ending goes by the last one.
- SIGTERM to the keeper, as at a shutdown, is a cancel, even if the job exits before the keeper can act on it. It ignores SIGHUP and SIGINT. Other fatal signals, such as SIGQUIT, kill it and leave an orphan.
- A bookmark begins at the first byte, and its name is any file name. A read that fails or is cut off leaves it where it was. Bytes count as read once they've been written to standard output, even if a pipe's reader then drops them.
- An interrupted read or follow may repeat bytes, since the bookmark moves only after they're printed.
- Reads and follows of one bookmark take turns, and one that has waited 5 seconds is refused. A follower keeps its turn until it exits. The wait for a turn counts toward `--timeout`, but isn't cut short by it.
- A follower prints each new byte within a second. Unless a write is blocked, its bookmark is at most two seconds behind. One that fails or is killed leaves the bookmark where it had got to.
- A follower's end is fixed when `wait` would return, even if a write is blocked just then. It prints up to there, however long its reader takes, and reports the state of that moment. If that report can't be written, the exit code stays the same.
- A follower exits with 2 if the spool is cut short of what it has printed, or if the run's folder is removed before it has seen the run end. After that, it prints the rest. It follows a renamed folder, and carries on without a bookmark that has been removed.
- If a failing disk loses a running job's latest bytes, a read or a follower may print zeros in their place. That run isn't a success.
- A closed pipe ends a read or a follower with 141 at its next write, and any other failed write ends it with 2.
- For `--last N`, a line ends with a newline byte, and an unfinished last line counts as one. N is written in digits alone, so `+5` is refused, and it may be of any size.
