// Runs the real main on run folders that are written by hand, which also pins down their format.
import unix { FakeProcess }
import server/scenarios { CommandResult, remove_file, run_command, start_command, write_file }
import ./linux
import ./proc_files { stat_line }
import ./processes

with scenarios, Process, ProcessControl = FakeProcess.new(), processes.Processes = linux.Linux {}

const receipt = """
  \{"command":["sh","-c","make all"],"started":"2027-01-05T10:00:00Z",
  "grace":10000,"scope":\{"boot_id":"boot-1"},"keeper":\{"pid":76,"start_time":499},"job":\{"pid":77,"start_time":500}}
  """

fn write_ending(exit: Str, was_canceled: Bool = false, is_output_complete: Bool = true) {
  write_file(
    "q3/ending.json",
    """
      \{"exit":{exit},"ended":"2027-01-05T16:00:00Z","was_canceled":{was_canceled},
      "output_bytes":6,"is_output_complete":{is_output_complete}}
      """,
  )
}

fn write_process(start_time: Int) {
  write_file("/proc/77/stat", stat_line(parent: 1, group: 77, session: 77, start_time: start_time))
}

// The run q3 has no keeper and no ending.
fn with_old_run(scene: fn()) {
  files: [(Str, [u8])] = [
    ("/proc/sys/kernel/random/boot_id", "boot-1\n"),
    ("q3/receipt.json", receipt),
    ("q3/keeper.lock", ""),
    ("q3/output", "hello\n"),
  ]

  scenarios.run(main, autostart: false, files: files, scene)
}

fn expect_status_begins(exit_code: Int, beginning: Str) {
  status = run_command("status q3")
  expect status.exit_code == exit_code and status.stdout.starts_with(beginning)
}

test "status describes a finished run" {
  with_old_run(() => {
    write_ending(`{"code":0}`)
    expect run_command("status q3") == CommandResult {
      stdout: """
        finished: succeeded
        command: sh -c 'make all'
        pids:    job 77, keeper 76
        started: 2027-01-05T10:00:00.000Z
        ended:   2027-01-05T16:00:00.000Z
        output:  6 bytes

        """,
    }
  })
}

test "status shows a receipt's limit after the output" {
  with_old_run(() => {
    (bytes, shown) = each(
      ("6", "6 bytes, reached"),
      ("7", "7 bytes"),
      ("1024", "1,024 bytes"),
      ("100000000000000000006", "100,000,000,000,000,000,006 bytes"),
    )

    write_file(
      "q3/receipt.json",
      receipt.replace(`"grace"`, "\"max_output\":\"{bytes}\",\"grace\""),
    )
    expect run_command("status q3").stdout.ends_with("output:  6 bytes\nlimit:   {shown}\n")
  })
}

test "status gives the true ending of a run that didn't succeed" {
  with_old_run(() => {
    write_ending(`{"code":137}`)
    expect_status_begins(1, "finished: failed, the job exited with code 137\n")
    write_ending(`{"signal":9}`)
    expect_status_begins(1, "finished: failed, the job was killed by signal 9 (SIGKILL)\n")
    write_ending(`{"code":0}`, was_canceled: true)
    expect_status_begins(1, "finished: canceled, the job exited with code 0\n")
    write_ending(`{"code":0}`, is_output_complete: false)
    expect_status_begins(
      1,
      "finished: failed, the job exited with code 0, and the end of its output may",
    )
  })
}

test "with no ending, the start time and the boot decide" {
  with_old_run(() => {
    expect_status_begins(5, "abandoned:")
    write_process(start_time: 500)
    expect_status_begins(4, "orphaned:")
    write_process(start_time: 501)
    expect_status_begins(5, "abandoned:")

    write_process(start_time: 500)
    write_file("/proc/1/stat", stat_line(pid: 1, name: "init"))
    expect_status_begins(7, "unreachable:")
    write_file("/proc/sys/kernel/random/boot_id", "boot-2\n")
    expect_status_begins(6, "lost:")
  })
}

test "a damaged ending is an error, and not a success" {
  with_old_run(() => {
    write_file("q3/ending.json", each("", `{}`, `{"exit":{"code":0}}`))
    status = run_command("status q3")
    expect status.exit_code == 2 and status.stdout == "" and status.stderr.contains("is damaged")
  })
}

test "a folder without a receipt isn't a run" {
  with_old_run(() => {
    remove_file("q3/receipt.json")
    expect run_command("status q3") == CommandResult {
      exit_code: 2,
      stderr: "later: \"q3\" has no receipt, so no job has been started there\n",
    }

    expect run_command("status q4")
      == CommandResult { exit_code: 2, stderr: "later: \"q4\": no such file or folder\n" }
  })
}

test "whichever file operation fails, a live orphan isn't given up for gone" {
  set_time_limit(120s)
  with_old_run(() => {
    write_process(start_time: 500)
    Process.live_pids = [77]

    // This orphan never dies, so `wait` and `cancel` can only fail, or still be waiting.
    command = each("status q3", "wait q3", "cancel q3")
    patience = if command == "status q3" { 1m } else { 300ms }
    code = simulate(only: [:error], () => start_command(command).wait_for_exit(patience))
    expect code == 2 or if command == "status q3" { code == 4 } else { code is none }
  })
}

test "an orphan that /proc hides is unreachable, and its output and ending can still be read" {
  with_old_run(() => {
    Process.live_pids = [77]
    expect_status_begins(7, "unreachable:")
    expect run_command("cancel q3").exit_code == 7
    expect run_command("follow q3") is CommandResult { exit_code: 7, stdout: "hello\n", .. }
    expect run_command("read q3") == CommandResult { stdout: "hello\n" }
    write_ending(`{"code":0}`)
    expect_status_begins(0, "finished: succeeded")
  })
}

test "a finished run is collected without its lock, and one with no ending isn't" {
  with_old_run(() => {
    command = each("status q3", "wait q3", "read q3", "cancel q3")
    remove_file("q3/keeper.lock")
    unended = run_command(command)
    expect unended.exit_code == 2 and unended.stderr.contains("keeper.lock")

    write_ending(`{"code":0}`)
    finished = run_command(command)
    first_line = if command == "read q3" { "hello\n" } else { "finished: succeeded\n" }
    expect finished.exit_code == 0 and finished.stdout.starts_with(first_line)
  })
}

test "a missing spool is an error, unless an ending says that it was empty" {
  with_old_run(() => {
    if each(false, true) { write_ending(`{"code":0}`) }
    remove_file("q3/output")
    expect run_command(each("read q3", "read q3 -b me", "follow q3")).exit_code == 2
  })
}
