// Runs that are started with `--max-output`, on the simulated machine.
import server/scenarios {
  CommandResult, power_loss, read_file, read_file_bytes, run_command, start_command, wait,
}
import ./machine { SceneProcesses, headline, keeper_process, on_machine, start_job }
import ./processes { Processes }

with scenarios, Processes = SceneProcesses {}

fn start_limited(size: Str, steps: Str) {
  expect run_command("start --max-output {size} q3 job {steps}") == CommandResult {}
}

test "a job runs on past its limit, and readers get the bytes that were kept" {
  on_machine(() => {
    start_limited("10", "say=one say=two say=three sleep=60 say=four touch=ended exit=3")
    follower = start_command("follow q3 -b me")
    expect follower.wait_for_exit(59s) is none and follower.stdout() == "one\ntwo\nth"
    expect follower.wait_for_exit(2s) == 1 and follower.stdout() == "one\ntwo\nth"
    expect follower.stderr().contains("code 3") and read_file("ended") is not none

    expect run_command("read q3") == CommandResult { stdout: "one\ntwo\nth" }
    expect run_command("read q3 --last 2") == CommandResult { stdout: "two\nth" }
    expect run_command("read q3 -b me") == CommandResult {}
  })
}

test "a job that prints no more than its limit succeeds" {
  on_machine(() => {
    start_limited(each("8", "9", "1K", "99999999999999999999G"), "say=one say=two")
    expect run_command("follow q3")
      == CommandResult { stdout: "one\ntwo\n", stderr: "finished: succeeded\n" }
  })
}

// NOTES.md's rule 2.
test "a job that prints more than its limit isn't a success, since some of its output wasn't saved" {
  on_machine(() => {
    start_limited(each("4", "7"), "say=one sleep=5 say=two")
    line =
      "finished: failed, the job exited with code 0, and the end of its output may be missing\n"
    expect run_command("wait q3") == CommandResult { exit_code: 1, stdout: line }
    expect run_command(each("status q3", "follow q3")).exit_code == 1
  })
}

test "a job that has passed its limit can be canceled" {
  on_machine(() => {
    start_limited("2", "say=one sleep=3600")
    wait(1s)
    expect run_command("cancel q3").exit_code == 0
    expect headline().starts_with("finished: canceled, the job was killed by signal 15")
    expect run_command("read q3") == CommandResult { stdout: "on" }
  })
}

fn expect_status_ends(exit_code: Int, last_lines: Str) {
  status = run_command("status q3")
  expect status.exit_code == exit_code and status.stdout.ends_with(last_lines)
}

test "status says that the limit is reached once the spool has that many bytes" {
  on_machine(() => {
    start_limited("8", "say=one sleep=10 say=two sleep=10")
    wait(5s)
    expect_status_ends(3, "output:  4 bytes\nlimit:   8 bytes\n")
    wait(10s)
    expect_status_ends(3, "output:  8 bytes\nlimit:   8 bytes, reached\n")
    wait(10s)
    expect_status_ends(0, "output:  8 bytes\nlimit:   8 bytes, reached\n")
  })
}

test "status shows the limit of a run that's orphaned, abandoned or lost" {
  on_machine(() => {
    last_lines = "output:  1 byte\nlimit:   1 byte, reached\n"
    start_limited("1", "say=one sleep=60")
    wait(5s)
    keeper_process().signal(:kill)
    wait(1s)
    expect_status_ends(4, last_lines)
    wait(1m)
    expect_status_ends(5, last_lines)
    power_loss()
    Processes.boot_count += 1
    expect_status_ends(6, last_lines)
  })
}

test "a wrong size is refused before the folder is made" {
  on_machine(() => {
    refusal = run_command("start --max-output {each("0", "1.5M", "10k", "5MB", "-1")} q3 job")
    expect refusal.exit_code == 2 and refusal.stderr.contains("--max-output")
    start_job("say=one")
  })
}

test "a receipt with no limit has just the fields that older builds know" {
  on_machine(() => {
    start_job("say=one")
    expect read_file("q3/receipt.json") is some(receipt) and not receipt.contains("max_output")
  })
}

test "the help for start shows the option" {
  on_machine(() => {
    expect run_command("start --help").stdout.contains("--max-output SIZE")
  })
}

test "whatever fails, the spool stays within its limit, and the run isn't a success" {
  on_machine(() => {
    simulate(() => {
      _ = run_command("start --max-output 6 q3 job say=one sleep=1 say=two sleep=1 say=three")
      wait(5s)
    })

    wait(3h)  // One of the faults makes a child hang for two hours.
    expect (read_file_bytes("q3/output") else []).size <= 6
    expect run_command("status q3").exit_code != 0

    // A simulated power failure doesn't change the boot's identifier, as a real one would.
    Processes.boot_count += 1
    expect "one\ntw".starts_with(run_command("read q3").stdout)
  })
}
