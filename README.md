# later

Starts a long command away from your terminal, on Linux, and keeps its output and its true ending in a folder, for you to collect in a later session.

Build it with `stet build -o later`, and put `later` on your PATH.

    later start q3 sh -c 'echo begun; sleep 2; echo done'   # makes the folder q3, and returns at once
    later status q3                # running: …
    later read q3 --bookmark me    # begun
    later wait q3 --timeout 1m     # finished: succeeded
    later read q3 --bookmark me    # done
    later read q3                  # all of it, and no bookmark moves

    later start --grace 30s q4 sleep 600
    later cancel q4                # SIGTERM, and SIGKILL after the grace period (10s by default)

The folder must not exist yet, and options go before it. To forget a run that's over, remove its folder.

`status` and `wait` print the state as their first word, and exit with its code. An error is 2.

| State | Code | Meaning |
|-|-|-|
| finished | 0 | The job exited with 0, wasn't canceled, and all of its output was saved |
| finished | 1 | Any other recorded ending. The line gives the exit code or the signal |
| running | 3 | The keeper is alive |
| orphaned | 4 | The keeper has died, and the job is alive. It can still be canceled |
| abandoned | 5 | Both have gone, and nobody saw how the job ended |
| lost | 6 | The machine has restarted, and there's no ending |
| unreachable | 7 | The keeper has died, and the job was started in another container, or /proc hides the process that has its pid |

`cancel` exits with 0 once the run is finished, abandoned or lost. That doesn't mean that the job succeeded.

Where systemd kills a user's processes at logout, it kills keepers too. There, use `loginctl enable-linger` and start runs under `systemd-run --user --scope`. NOTES.md has the finer rules.

## How it works
`start` leaves a *keeper* in a session of its own. The keeper locks `keeper.lock`, and writes `receipt.json`, with the boot's identifier and the pid and start time of itself and of the job. Only then does it let the job begin. It copies the job's output to `output`, and finally writes `ending.json`. Its own troubles go to `keeper.log`.

## What's proved
- `status` and `wait` return 0 only if they've read an ending that says that the job exited with 0, wasn't canceled and had all of its output saved. The exit in an ending is the one that the system reported. That the keeper notices a cancel or lost output is only tested.
- The state follows from the ending, the lock, the boot and the job's process as the table says. Gathering those facts is only tested.
- A read starts at its bookmark, and moves it only past bytes that it has printed, each once and in order, as long as nobody rewrites the spool. Saving and loading a bookmark, and choosing where a read stops, are only tested.
- A cancel signals nothing unless the boot and the container match the receipt's. It signals the job's processes only after finding one with the job's pid and start time. Finding the others is only tested, and Linux checks each one's pid and start time as it's signaled.
- The keeper tells the job to begin only after it has saved the receipt.

## What's only tested
- On a simulated machine: kills, power failures and full or failing disks at the steps of a start, a read and a cancel, and readers who share a bookmark.
- Against a model of the process table, in which pids are reused between any two calls: a cancel signals no stranger.
- With real processes, in test/: a terminal's hangup, racing starts, killed keepers, process trees, and binary output that's read as it's written. A reboot, a container and a reused pid are played by editing the run's files or /proc, and have never been tried for real.
