// What later sessions make of a run's state, on the simulated machine.
import server/scenarios {
  CommandResult, main_host, power_loss, read_file, remove_file, run_command, start_command, wait,
}
import ./machine {
  SceneProcesses, Stage, headline, keeper_process, on_machine, start_job, start_run,
}

with scenarios, Processes = SceneProcesses {}

test "a job that outlives its keeper is orphaned, and isn't successful when it exits with 0" {
  on_machine(() => {
    start_job("sleep=60")
    keeper_process().signal(:kill)
    wait(1s)
    expect headline().starts_with("orphaned")
    wait(2m)
    expect headline().starts_with("abandoned")
  })
}

test "a run that a reboot interrupts is lost, but its output isn't" {
  on_machine(() => {
    start_job("say=begun sleep=60")
    wait(5s)
    power_loss()
    Processes.boot_count += 1
    expect headline().starts_with("lost")
    expect read_file("q3/output") == "begun\n"
  })
}

test "wait gives up at its timeout, and otherwise gives every waiter the ending" {
  on_machine(() => {
    start_job("sleep=30")
    expect run_command("wait q3 --timeout 0s").exit_code == 3
    expect run_command("wait q3 --timeout 20s").exit_code == 3
    results = tasks.map_index(3, _ => run_command("wait q3"))
    expect results.all(result => result == CommandResult { stdout: "finished: succeeded\n" })
  })
}

test "wait doesn't hang when the keeper dies, and lasts as long as the orphan" {
  on_machine(() => {
    start_job("sleep=30")
    waiter = start_command("wait q3")
    wait(5s)
    keeper_process().signal(:kill)
    expect waiter.wait_for_exit(20s) is none
    expect waiter.wait_for_exit(20s) == 5
  })
}

test "whichever read fails, a live job is reported as alive, or not at all" {
  on_machine(() => {
    stage = each(Stage.running, :orphaned)
    command = each("status q3", "wait q3 --timeout 300ms")
    start_run(stage)
    report = simulate(only: [:error], () => run_command(command))
    if report.exit_code == 2 {
      expect report.stdout == "" and report.stderr != ""
    } else if stage is :orphaned {
      expect report.exit_code == 4 and report.stdout.starts_with("orphaned:")
    } else {
      expect report.exit_code == 3 and report.stdout.starts_with("running:")
    }
  })
}

fn collect_every_way(bookmark: Str) -> List<CommandResult> {
  commands: List<Text> = [
    "status q3",
    "wait q3",
    "read q3",
    "read q3 -b {bookmark}",
    "read q3 -n 1",
    "follow q3",
    "follow q3 -b {bookmark}-following",
    "cancel q3",
  ]
  commands.map(command => run_command(command))
}

test "no answer about a finished run depends on its empty files" {
  on_machine(() => {
    start_job("{each("say=hi", "touch=quiet")} {each("exit=0", "exit=3", "sleep=60")}")
    wait(5s)
    expect run_command("cancel q3").exit_code == 0
    answers = collect_every_way("ann")

    files = main_host().edit_disk(disk => disk.files.keys())
    empty = files.filter(path => path.contains("q3/") and read_file(path) == "")
    expect empty.size >= 2
    for path in empty {
      if each(false, true) { remove_file(path) }
    }

    expect collect_every_way("bo") == answers
  })
}
