# Notes

## Open questions about the spec
- **What if a read is interrupted?** Printing bytes and moving a bookmark can't be one step. The spec forbids gaps, so the bookmark moves last, and the next read may repeat bytes.
- **What if the job leaves background processes?** As with `job | tee log`, the run lasts until the job has exited and its output has been closed. So an ending always covers all of the output.
- **Is "orphaned" a job that has outlived its keeper?** It's taken to be. Once that job has gone too, the run is called "abandoned", since nobody saw how it ended.
- **What if /proc hides process 1?** A container is told by when its process 1 started. Two containers of one boot that both hide it are taken for the same one, so an orphan in one looks abandoned from the other. That's the one known exception to rule 6. The alternative is never to cancel anything under `hidepid`.

## Rules that must always hold
1. My job keeps running, and its output keeps being saved, when my terminal goes away.
2. A run is never called successful unless its keeper recorded that the job exited with 0, wasn't canceled, and had all of its output saved.
3. Successive reads from a bookmark give me the spooled bytes in order, without gaps, whatever is killed in between.
4. A process that only has my job's old number, or its keeper's, is never taken for either, and is never signaled.
5. No job runs without a receipt, and a new run never overwrites an earlier one.
6. A failure to read /proc never has my live job called abandoned or lost, or lets `cancel` exit with 0 while it runs.

## Other rules
- The job gets the caller's working folder and variables, apart from those that begin with `STET_`. It has no input and no terminal.
- Its standard output and standard error go to one spool, in the order that they were written.
- The run folder is private to its user, and the folder above it has to exist.
- A program that's missing or isn't executable is refused before the folder is made. One that fails to load later ends the run with code 126 or 127, and the reason is in the spool.
- While the disk is full, the keeper waits for room, which holds the job back. After any other disk error the job runs on, the rest of its output is dropped, and the run isn't a success.
- If `output` is cut while the keeper is at work, as by `: > output` or logrotate, the job runs on, the rest of its output is dropped, and the run isn't a success. Once it has ended, `read` refuses it as damaged. Other edits of `output` aren't looked for.
- Output is synced within about a second of a pause, or every second while it flows. A lost run is read only as far as `output.synced` says, with a warning if `output` has more.
- An orphan's output is no longer spooled, and its next write gets SIGPIPE. `wait` lasts until the orphan has gone. Only the job's own process counts for that, and not its children.
- Where /proc hides other users' processes (`hidepid`), a job that has changed its user, as under `sudo`, can't be told from a stranger who has its old pid. So it can't be canceled, and without a keeper the run is unreachable until that pid is free.
- A run whose folder is seen from another machine, with no keeper holding the lock, is called lost.
- A cancel reaches the job's session and its descendants, however deep. It misses a daemon that has left both, a process that /proc hides, and one that's forked during the cancel just as the last process that leads to it dies. If such a process holds the output open, the keeper gives up on it after 5 seconds.
- Once a cancel has sent SIGTERM, it carries on through failed reads of /proc, until 10 seconds after the grace period. If it then gives up on a child, but the job has exited and its output is closed, the run still ends as canceled, with a warning that some of its processes may still be running, and keeper.log says what went wrong. While the run lasts, another cancel searches afresh, and the ending goes by the last one.
- SIGTERM to the keeper, as at a shutdown, is a cancel, even if the job exits before the keeper can act on it. It ignores SIGHUP and SIGINT.
- A bookmark begins at the first byte, and its name is any file name. A read that fails or is cut off leaves it where it was. Bytes count as read once they've been written to standard output, even if a pipe's reader then drops them.
- Reads of one bookmark take turns, and one that has waited 5 seconds is refused.
