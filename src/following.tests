import server/scenarios {
  CommandResult, HostProcess, main_host, power_loss, read_file, run_command, start_command, wait,
  write_file,
}
import ./machine { SceneProcesses, job_process, keeper_process, on_machine, start_job }
import ./processes { Processes }

with scenarios, Processes = SceneProcesses {}

// The follower ends within a second, and reports what `wait` does.
fn expect_ending(follower: HostProcess, exit_code: Int, stdout: Str) {
  expect follower.wait_for_exit(1s) == exit_code and follower.stdout() == stdout
  expect run_command("wait q3 --timeout 0s")
    == CommandResult { exit_code, stdout: follower.stderr() }
}

// Returns a second into a job that prints a line at once, and another as it ends after a minute.
fn start_following(options: Str = "", job_code: Int = 0) -> HostProcess {
  start_job("say=one sleep=60 say=two exit={job_code}")
  follower = start_command("follow q3 {options}")
  wait(1s)
  expect follower.stdout() == "one\n"
  follower
}

test "followers print the final lines, and report as wait does" {
  on_machine(() => {
    (job_code, exit_code) = each((0, 0), (3, 1))
    first = start_following(job_code: job_code)
    second = start_command("follow q3")
    wait(59s)
    expect_ending(first, exit_code, "one\ntwo\n")
    expect_ending(second, exit_code, "one\ntwo\n")
    expect_ending(start_command("follow q3"), exit_code, "one\ntwo\n")
  })
}

test "a follower goes on from the last lines" {
  on_machine(() => {
    (count, backlog) = each((0, ""), (1, "two\n"), (3, "one\ntwo\n"))
    start_job("say=one say=two sleep=5 say=three")
    wait(1s)
    expect run_command("follow q3 -n {count}")
      == CommandResult { stdout: "{backlog}three\n", stderr: "finished: succeeded\n" }
  })
}

test "a follower stops when its time is up, and 0s is one look" {
  on_machine(() => {
    follower = start_following("--timeout 10s")
    expect follower.wait_for_exit(8.5s) is none
    expect_ending(follower, 3, "one\n")
    expect_ending(start_command("follow q3 --timeout 0s"), 3, "one\n")
  })
}

test "an orphan is followed until it has gone" {
  on_machine(() => {
    follower = start_following()
    keeper_process().signal(:kill)
    expect follower.wait_for_exit(10s) is none
    expect_ending(start_command("follow q3 --timeout 0s"), 4, "one\n")
    job_process().signal(:kill)
    expect_ending(follower, 5, "one\n")
  })
}

test "a signal or a closed pipe ends the follower alone" {
  on_machine(() => {
    follower = start_following()
    exit_code = each(129, 130, 137, 141)
    match exit_code {
      129 => follower.signal(:hup)
      130 => follower.signal(:int)
      137 => follower.signal(:kill)
      else => follower.close_output()
    }

    expect run_command("wait q3").exit_code == 0
    expect follower.wait_for_exit(1s) == exit_code and follower.stderr() == ""
  })
}

test "a spool that's cut short of what was printed ends the follower" {
  on_machine(() => {
    follower = start_following(each("", "-b ann"))
    write_file("q3/output", "one")
    expect follower.wait_for_exit(1s) == 2 and follower.stderr().contains("cut short")
  })
}

test "a follower doesn't carry on into a new run of the same name" {
  on_machine(() => {
    follower = start_following(each("", "-b ann"))
    main_host().run_function(() => io.remove_tree("q3") catch e { panic("{e}") })
    start_job("say=another")
    expect follower.wait_for_exit(1s) == 2 and follower.stdout() == "one\n"
    expect follower.stderr().contains("has been removed")
  })
}

test "whatever fails, a follower prints nothing out of place, and all of it if it exits with 0" {
  on_machine(() => {
    start_job("say=one sleep=1 say=two")
    wait(700ms)

    // A run lasts as long as its disk stays full.
    followed = simulate(() => run_command("follow q3 --timeout 2s"))
    if followed.exit_code == 0 {
      expect followed.stdout == "one\ntwo\n" and run_command("status q3").exit_code == 0
    } else if not "one\ntwo\n".starts_with(followed.stdout) {
      // What a failed sync has lost may read as zeros, which pass for a running job's own.
      expect followed.stdout.bytes == concat(["one\n", [0, 0, 0, 0]])
      expect followed.exit_code == 1 and followed.stderr.contains("output may be missing")
    }
  })
}

test "a follower keeps its bookmark's turn until it exits" {
  on_machine(() => {
    follower = start_following("-b ann")
    other = start_command(each("read q3 -b ann", "follow q3 -b ann --timeout 0s"))
    expect other.wait_for_exit(4.5s) is none and other.wait_for_exit(1s) == 2
    expect other.stdout() == "" and other.stderr().contains("using the bookmark")
    expect run_command("read q3 -b bo") == CommandResult { stdout: "one\n" }

    follower.signal(:kill)
    expect run_command("follow q3 -b ann").stdout == "two\n"
    expect run_command("read q3 -b ann") == CommandResult {}
  })
}

test "a follower of a silent job changes nothing on the disk" {
  on_machine(() => {
    _ = start_following(each("", "-b ann"))
    wait(2s)
    changes = main_host().edit_disk(disk => disk.changes_tried)
    wait(30s)
    expect main_host().edit_disk(disk => disk.changes_tried) == changes
  })
}

test "what a follower's bookmark has passed survives a power failure" {
  on_machine(() => {
    start_job("say=one sleep=60")
    _ = start_command("follow q3 -b ann")
    wait(800ms)  // The keeper syncs after a second.
    power_loss()
    expect read_file("q3/bookmarks/ann/offset") == "4\n" and read_file("q3/output") == "one\n"
  })
}

test "whichever call fails as a live job is followed, the next read leaves no gap" {
  on_machine(() => {
    start_job("say=one sleep=3 say=two sleep=86400")
    expect run_command("follow q3 -b ann --timeout 1s").stdout == "one\n"
    wait(5s)
    first = simulate(only: [:error], () => run_command("follow q3 -b ann --timeout 700ms"))
    second = run_command("read q3 -b ann").stdout
    expect second == "two\n" or (second == "" and first.stdout == "two\n")
    if first.exit_code == 3 { expect second == "" }
  })
}
