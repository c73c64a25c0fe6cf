// Cancels runs at each stage, on the simulated machine.
import tasks
import unix
import server/scenarios { CommandResult, read_file, run_command, start_command, wait }
import ./machine {
  SceneProcesses, Stage, Stopper, Stray, block_ending, first_stray_pid, headline, job_child,
  job_process, keeper_process, on_machine, receipt, start_job, start_run, unblock_ending,
}
import ./processes { Processes }

with scenarios, Processes = SceneProcesses {}

test "a cancel stops the job, and the keeper records it" {
  on_machine(() => {
    start_job("say=begun sleep=3600 touch=late")
    wait(1s)
    stdout = "finished: canceled, the job was killed by signal 15 (SIGTERM)\n"
    results = tasks.map_index(2, _ => run_command("cancel q3"))
    expect results.all(result => result == CommandResult { stdout })
    wait(2h)
    expect run_command("wait q3").exit_code == 1
    expect read_file("q3/output") == "begun\n" and read_file("late") is none
  })
}

test "a cancel doesn't change the ending of a run that has finished" {
  on_machine(() => {
    start_job("say=done")
    wait(1s)
    expect run_command("cancel q3") == CommandResult { stdout: "finished: succeeded\n" }
  })
}

test "a cancel doesn't change an ending that's waiting to be saved" {
  on_machine(() => {
    start_job("sleep=1")
    block_ending()
    wait(5s)
    canceler = start_command("cancel q3")
    wait(5s)
    unblock_ending()
    expect canceler.wait_for_exit(5s) == 0 and canceler.stdout() == "finished: succeeded\n"
  })
}

test "an ending with no survivors has just the fields that older builds know" {
  on_machine(() => {
    start_job("sleep=3600")
    expect run_command("cancel q3").exit_code == 0
    expect read_file("q3/ending.json") is some(ending) and not ending.contains("survivors")
  })
}

// At a shutdown both get SIGTERM at once, and a job that cleans up may exit with 0.
test "a SIGTERM that the keeper hasn't read when the job exits still counts as a cancel" {
  on_machine(() => {
    start_job("sleep=10")
    keeper_process().signal(:stop)
    wait(1s)
    for signal in [unix.SignalKind.hup, :int, :term] { keeper_process().signal(signal) }
    wait(20s)
    simulate(only: [], () => {
      keeper_process().signal(:cont)
      wait(1m)
    })

    expect headline() == "finished: canceled, the job exited with code 0"
  })
}

test "a cancel stops an orphan, but invents no ending" {
  on_machine(() => {
    start_job("sleep=3600")
    keeper_process().signal(:kill)
    wait(1s)
    expect run_command("cancel q3").exit_code == 0
    expect job_process().exit_code() is not none and headline().starts_with("abandoned")
  })
}

test "a cancel signals nothing that belongs to another boot" {
  on_machine(() => {
    start_job("sleep=3600")
    Processes.boot_count += 1
    expect run_command("cancel q3").exit_code == 2  // The lock is held, as if over a network.
    keeper_process().signal(:kill)
    wait(1s)
    expect run_command("cancel q3").stdout.starts_with("lost")
    expect job_process().exit_code() is none
  })
}

type Owner = this_run | another_run | nobody

fn add_stray(owner: Owner, stopped_by: Stopper) {
  mark: Text? = match owner {
    :this_run => receipt().mark
    :another_run => "another"
    :nobody => none
  }

  pid = first_stray_pid + Processes.strays.size
  Processes.strays[pid] = Stray { mark, stopped_by }
}

type Strays = List<(Owner, Stopper)> where it.size <= 5

test "a cancel stops just the run's own strays, and exits with 0 exactly if none is left" (
  strays: Strays,
) {
  set_time_limit(120s)
  on_machine(() => {
    stage = each(Stage.all)
    start_run(stage)
    for (owner, stopper) in strays { add_stray(owner, stopper) }
    ending = read_file("q3/ending.json")

    report = run_command("cancel q3")
    for at, (owner, stopper) in strays {
      expect Processes.strays.has(first_stray_pid + at)
        == (owner is not :this_run or stopper is :nothing)
    }

    if strays.has((:this_run, :nothing)) {
      expect report.exit_code == if stage is :running { 1 } else { 2 }
      expect report.stderr.contains("later: some of the job's processes couldn't be killed\n")
    } else {
      expect report.exit_code == 0
    }

    if stage is not :running { expect read_file("q3/ending.json") == ending }
  })
}

test "several cancels at once all succeed, and a process gets one SIGTERM between them" {
  on_machine(() => {
    start_run(each(Stage.all))
    add_stray(:this_run, :kill)
    expect tasks.map_index(3, _ => run_command("cancel q3").exit_code) == [0, 0, 0]
    expect Processes.strays.is_empty()
    expect Processes.terminated.count(pid => pid == first_stray_pid) == 1
  })
}

test "a cancel that's suspended doesn't keep another from stopping the leftovers" {
  on_machine(() => {
    start_run(:finished)
    add_stray(:this_run, :kill)
    first = start_command("cancel q3")
    wait(1s)
    first.signal(:stop)
    expect run_command("cancel q3").exit_code == 0 and Processes.strays.is_empty()
    first.signal(:cont)
    expect first.wait_for_exit(1s) == 0
  })
}

test "a mark isn't looked for in another boot" {
  on_machine(() => {
    start_run(each(Stage.abandoned, :finished))
    add_stray(:this_run, :term)
    Processes.boot_count += 1
    expect run_command("cancel q3").exit_code == 0 and Processes.strays.size == 1
  })
}

test "leftovers are stopped at once, even while the keeper can't save the ending" {
  on_machine(() => {
    start_job("sleep=1")
    block_ending()
    add_stray(:this_run, :term)
    wait(2s)
    canceler = start_command("cancel q3")
    wait(1s)
    expect Processes.strays.is_empty()
    expect canceler.wait_for_exit(45s) == 3
    unblock_ending()
    expect run_command("wait q3").exit_code == 0
  })
}

test "a cancel fails if the keeper can't be signaled" {
  on_machine(() => {
    start_job("sleep=3600")
    Processes.signal.answer_next(:refused)
    expect run_command("cancel q3").exit_code == 2 and headline().starts_with("running")
  })
}

test "a cancel that the keeper can't carry out is reported, and can be repeated" {
  on_machine(() => {
    start_job("sleep=3600")
    Processes.pids.answer_next(:failed(io.Error { path: "/proc", reason: :too_many }))
    first = run_command("cancel q3")
    expect first.exit_code == 2 and first.stderr.contains("keeper.log")
    expect (read_file("q3/keeper.log") else "").contains("the job wasn't stopped")
    expect run_command("cancel q3").stdout.starts_with("finished: canceled")
  })
}

test "a cancel that leaves a child running says so, now and later" {
  on_machine(() => {
    start_job("sleep=3600")
    Processes.unkillable = job_child()
    line = "finished: canceled, the job was killed by signal 15 (SIGTERM), but some of its processes may still be running"
    for _ in 0..2 {
      expect run_command("cancel q3") == CommandResult { exit_code: 1, stdout: "{line}\n" }
    }

    expect headline() == line
  })
}

test "whichever read or signal fails, a cancel exits with 0 only once the job has gone" {
  on_machine(() => {
    start_run(each(Stage.running, :orphaned))
    first = simulate(only: [:error], () => run_command("cancel q3"))
    if first.exit_code == 0 { expect job_process().exit_code() is not none }

    expect run_command("cancel q3").exit_code == 0 and job_process().exit_code() is not none
  })
}

test "whatever fails during a cancel, the run isn't a success, and a second cancel ends it" {
  on_machine(() => {
    start_job("say=one sleep=86400")
    _ = simulate(() => run_command("cancel q3"))
    second = run_command("cancel q3")
    expect job_process().exit_code() is not none
    if second.stdout.contains("may still be running") {
      // The job has gone, but the keeper's last try at stopping it couldn't read /proc.
      expect second.exit_code == 1
      log = read_file("q3/keeper.log") else ""
      expect log.contains("the job wasn't stopped") and log.contains("/proc")
    } else {
      expect second.exit_code == 0
    }

    expect run_command("status q3").exit_code is 1 | 5
  })
}

test "a keeper that loses /proc once it has sent SIGTERM warns of survivors" {
  on_machine(() => {
    start_job("say=one sleep=86400")

    // The keeper lists /proc three times to gather the job, and twice more while it's paused. So
    // the sixth listing is the first after SIGTERM. The outage outlasts the keeper's tries.
    first = simulate(replay: "outage(Processes.pids, 6, 300s)", () => run_command("cancel q3"))
    expect first.exit_code == 2 and Processes.terminated.has(receipt().job.pid)
    second = run_command("cancel q3")
    expect second.exit_code == 1 and second.stdout.contains("may still be running")
  })
}

test "a keeper whose only try fails, just as the job exits by itself, warns of survivors" {
  on_machine(() => {
    start_job("say=one sleep=86400")

    // The first write is the job's, which exits with 141 when that fails. The command reads the
    // boot's identifier four times before the keeper does, so the fifth read begins the keeper's
    // try.
    faults = "error(Stdout.write_unbuffered, 1, failed(other)), error(boot_id, 5)"
    report = simulate(replay: faults, () => run_command("cancel q3"))
    expect report.exit_code == 1 and report.stdout.contains("may still be running")
    expect report.stdout.contains("code 141")
    expect (read_file("q3/keeper.log") else "").contains("the job wasn't stopped")
  })
}
