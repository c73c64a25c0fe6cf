// Tries a kill of each process, a power failure, a full or failing disk and a failed read of /proc
// at each step of a run.
import server/scenarios { read_file, run_command, wait }
import ./machine { SceneProcesses, job_process, keeper_process, on_machine, start_job }
import ./processes { Processes }

with scenarios, Processes = SceneProcesses {}

test "whatever fails, no job runs without a receipt, and only a whole run is a success" {
  on_machine(() => {
    launch = simulate(() => {
      started = run_command("start q3 job touch=began say=one sleep=2 say=two touch=ended")
      wait(5s)
      started
    })

    wait(3h)  // One of the faults makes a child hang for two hours.
    code = run_command("status q3").exit_code
    if read_file("q3/receipt.json") is none {
      // Status may have seen a receipt that was never synced, before a power failure took it away.
      expect code is 2 | 5
      expect launch.exit_code != 0 and read_file("began") is none
      return
    }

    expect code is 0 | 1 | 5  // It's never left running, or damaged.

    // A simulated power failure doesn't change the boot's identifier, as a real one would.
    Processes.boot_count += 1
    expect run_command("status q3").exit_code == if code == 5 { 6 } else { code }
    output = run_command("read q3").stdout
    if code == 0 {
      expect read_file("ended") is not none and output == "one\ntwo\n"
    }

    expect "one\ntwo\n".starts_with(output)
  })
}

test "whatever fails during a cancel, the run isn't a success, and a second cancel ends it" {
  on_machine(() => {
    start_job("say=one sleep=86400")
    _ = simulate(() => run_command("cancel q3"))
    second = run_command("cancel q3")
    expect job_process().exit_code() is not none
    if second.stdout.contains("may still be running") {
      // The job has gone, but the keeper's last try at stopping it couldn't read /proc.
      expect second.exit_code == 1
      log = read_file("q3/keeper.log") else ""
      expect log.contains("the job wasn't stopped") and log.contains("/proc")
    } else {
      expect second.exit_code == 0
    }

    expect run_command("status q3").exit_code is 1 | 5
  })
}

test "a keeper that loses /proc once it has sent SIGTERM warns of survivors" {
  on_machine(() => {
    start_job("say=one sleep=86400")
    first = simulate(replay: "outage(Processes.pids, 6, 300s)", () => run_command("cancel q3"))
    expect first.exit_code == 2
    second = run_command("cancel q3")
    expect second.exit_code == 1 and second.stdout.contains("may still be running")
  })
}

test "so does one whose only try fails just as the job exits by itself" {
  on_machine(() => {
    start_job("say=one sleep=86400")
    faults = "error(Stdout.write_unbuffered, 1, failed(other)), error(boot_id, 5)"
    report = simulate(replay: faults, () => run_command("cancel q3"))
    expect report.exit_code == 1 and report.stdout.contains("may still be running")
  })
}

fn start_long_job(is_orphan: Bool) {
  start_job("say=one sleep=86400")
  wait(5s)
  if is_orphan { keeper_process().signal(:kill) }
  wait(1s)
}

test "whichever read fails, a live job is reported as alive, or not at all" {
  on_machine(() => {
    is_orphan = each(false, true)
    command = each("status q3", "wait q3 --timeout 300ms")
    start_long_job(is_orphan)
    report = simulate(only: [:error], () => run_command(command))
    if report.exit_code == 2 {
      expect report.stdout == "" and report.stderr != ""
    } else if is_orphan {
      expect report.exit_code == 4 and report.stdout.starts_with("orphaned:")
    } else {
      expect report.exit_code == 3 and report.stdout.starts_with("running:")
    }
  })
}

test "whichever read or signal fails, a cancel exits with 0 only once the job has gone" {
  on_machine(() => {
    is_orphan = each(false, true)
    start_long_job(is_orphan)
    first = simulate(only: [:error], () => run_command("cancel q3"))
    if first.exit_code == 0 { expect job_process().exit_code() is not none }

    expect run_command("cancel q3").exit_code == 0 and job_process().exit_code() is not none
  })
}
