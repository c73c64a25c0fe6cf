// Cancels runs that have left processes behind, on the simulated machine.
import tasks
import server/scenarios { read_file, run_command, start_command, wait }
import ./machine {
  SceneProcesses, Stopper, Stray, block_ending, first_stray_pid, headline, job_process,
  keeper_process, on_machine, receipt, start_job, unblock_ending,
}
import ./processes { Processes }

with scenarios, Processes = SceneProcesses {}

type Stage = running | orphaned | abandoned | finished

fn start_run(stage: Stage) {
  start_job(if stage is :finished { "say=done" } else { "sleep=3600" })
  if stage is :orphaned | :abandoned { keeper_process().signal(:kill) }
  wait(1s)
  if stage is :abandoned { job_process().signal(:kill) }
  wait(1s)
  expect headline().starts_with(stage.name)
}

type Owner = this_run | another_run | nobody

fn add_stray(owner: Owner, stopped_by: Stopper) {
  mark: Text? = match owner {
    :this_run => receipt().mark
    :another_run => "another"
    :nobody => none
  }

  pid = first_stray_pid + Processes.strays.size
  Processes.strays[pid] = Stray { mark, stopped_by }
}

type Strays = List<(Owner, Stopper)> where it.size <= 5

test "a cancel stops just the run's own strays, and exits with 0 exactly if none is left" (
  strays: Strays,
) {
  set_time_limit(120s)
  on_machine(() => {
    stage = each(Stage.all)
    start_run(stage)
    for (owner, stopper) in strays { add_stray(owner, stopper) }
    ending = read_file("q3/ending.json")

    report = run_command("cancel q3")
    for at, (owner, stopper) in strays {
      expect Processes.strays.has(first_stray_pid + at)
        == (owner is not :this_run or stopper is :nothing)
    }

    if strays.has((:this_run, :nothing)) {
      expect report.exit_code == if stage is :running { 1 } else { 2 }
      expect report.stderr.contains("later: some of the job's processes couldn't be killed\n")
    } else {
      expect report.exit_code == 0
    }

    if stage is not :running { expect read_file("q3/ending.json") == ending }
  })
}

test "several cancels at once all succeed, and a process gets one SIGTERM between them" {
  on_machine(() => {
    start_run(each(Stage.all))
    add_stray(:this_run, :kill)
    expect tasks.map_index(3, _ => run_command("cancel q3").exit_code) == [0, 0, 0]
    expect Processes.strays.is_empty()
    expect Processes.terminated.count(pid => pid == first_stray_pid) == 1
  })
}

test "a cancel that's suspended doesn't keep another from stopping the leftovers" {
  on_machine(() => {
    start_run(:finished)
    add_stray(:this_run, :kill)
    first = start_command("cancel q3")
    wait(1s)
    first.signal(:stop)
    expect run_command("cancel q3").exit_code == 0 and Processes.strays.is_empty()
    first.signal(:cont)
    expect first.wait_for_exit(1s) == 0
  })
}

test "a mark isn't looked for in another boot" {
  on_machine(() => {
    start_run(each(Stage.abandoned, :finished))
    add_stray(:this_run, :term)
    Processes.boot_count += 1
    expect run_command("cancel q3").exit_code == 0 and Processes.strays.size == 1
  })
}

test "leftovers are stopped at once, even while the keeper can't save the ending" {
  on_machine(() => {
    start_job("sleep=1")
    block_ending()
    add_stray(:this_run, :term)
    wait(2s)
    canceler = start_command("cancel q3")
    wait(1s)
    expect Processes.strays.is_empty()
    expect canceler.wait_for_exit(45s) == 3
    unblock_ending()
    expect run_command("wait q3").exit_code == 0
  })
}
