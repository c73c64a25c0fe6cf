import io
import tasks
import server/scenarios {
  CommandResult, main_host, power_loss, read_file, remove_file, run_command, set_disk_fault,
  start_command, wait,
}
import ./machine {
  SceneProcesses, block_ending, headline, job_child, job_process, keeper_process, on_machine,
  start_job, unblock_ending,
}
import ./processes { Processes }

with scenarios, Processes = SceneProcesses {}

test "a six-hour job outlives its launcher, and its ending outlives a reboot" {
  on_machine(() => {
    start_job("say=begun sleep=21600 say=done exit=3")
    wait(5h)
    expect headline().starts_with("running")
    wait(2h)
    power_loss()
    Processes.boot_count += 1
    expect headline() == "finished: failed, the job exited with code 3"
    expect read_file("q3/output") == "begun\ndone\n"
  })
}

test "a job that's killed has that as its ending" {
  on_machine(() => {
    start_job("sleep=60")
    job_process().signal(:kill)
    wait(1s)
    expect headline() == "finished: failed, the job was killed by signal 9 (SIGKILL)"
  })
}

test "a job that outlives its keeper is orphaned, and isn't successful when it exits with 0" {
  on_machine(() => {
    start_job("sleep=60")
    keeper_process().signal(:kill)
    wait(1s)
    expect headline().starts_with("orphaned")
    wait(2m)
    expect headline().starts_with("abandoned")
  })
}

test "a run that a reboot interrupts is lost, but its output isn't" {
  on_machine(() => {
    start_job("say=begun sleep=60")
    wait(5s)
    power_loss()
    Processes.boot_count += 1
    expect headline().starts_with("lost")
    expect read_file("q3/output") == "begun\n"
  })
}

test "a run folder is never used twice" {
  on_machine(() => {
    start_job("say=first")
    wait(1s)
    expect run_command("{each("start", "keep")} q3 job say=second").exit_code == 2
    expect read_file("q3/output") == "first\n" and headline() == "finished: succeeded"
  })
}

test "wait gives up at its timeout, and otherwise gives every waiter the ending" {
  on_machine(() => {
    start_job("sleep=30")
    expect run_command("wait q3 --timeout 0s").exit_code == 3
    expect run_command("wait q3 --timeout 20s").exit_code == 3
    results = tasks.map_index(3, _ => run_command("wait q3"))
    expect results.all(result => result == CommandResult { stdout: "finished: succeeded\n" })
  })
}

test "wait doesn't hang when the keeper dies, and lasts as long as the orphan" {
  on_machine(() => {
    start_job("sleep=30")
    waiter = start_command("wait q3")
    wait(5s)
    keeper_process().signal(:kill)
    expect waiter.wait_for_exit(20s) is none
    expect waiter.wait_for_exit(20s) == 5
  })
}

test "a cancel stops the job, and the keeper records it" {
  on_machine(() => {
    start_job("say=begun sleep=3600 touch=late")
    wait(1s)
    stdout = "finished: canceled, the job was killed by signal 15 (SIGTERM)\n"
    results = tasks.map_index(2, _ => run_command("cancel q3"))
    expect results.all(result => result == CommandResult { stdout })
    wait(2h)
    expect run_command("wait q3").exit_code == 1
    expect read_file("q3/output") == "begun\n" and read_file("late") is none
  })
}

test "a cancel doesn't change the ending of a run that has finished" {
  on_machine(() => {
    start_job("say=done")
    wait(1s)
    expect run_command("cancel q3") == CommandResult { stdout: "finished: succeeded\n" }
  })
}

test "a cancel stops an orphan, but invents no ending" {
  on_machine(() => {
    start_job("sleep=3600")
    keeper_process().signal(:kill)
    wait(1s)
    expect run_command("cancel q3").exit_code == 0
    expect job_process().exit_code() is not none and headline().starts_with("abandoned")
  })
}

test "a cancel signals nothing that belongs to another boot" {
  on_machine(() => {
    start_job("sleep=3600")
    Processes.boot_count += 1
    expect run_command("cancel q3").exit_code == 2  // The lock is held, as if over a network.
    keeper_process().signal(:kill)
    wait(1s)
    expect run_command("cancel q3").stdout.starts_with("lost")
    expect job_process().exit_code() is none
  })
}

test "a keeper shrugs off a hangup and Ctrl-C" {
  on_machine(() => {
    start_job("sleep=10")
    keeper_process().signal(each(:hup, :int))
    expect run_command("wait q3").exit_code == 0
  })
}

test "a cancel that the keeper can't carry out is reported, and can be repeated" {
  on_machine(() => {
    start_job("sleep=3600")
    Processes.pids.answer_next(:failed(io.Error { path: "/proc", reason: :too_many }))
    first = run_command("cancel q3")
    expect first.exit_code == 2 and first.stderr.contains("keeper.log")
    expect (read_file("q3/keeper.log") else "").contains("the job wasn't stopped")
    expect run_command("cancel q3").stdout.starts_with("finished: canceled")
  })
}

test "a cancel that leaves a child running says so, now and later" {
  on_machine(() => {
    start_job("sleep=3600")
    Processes.unkillable = job_child()
    line = "finished: canceled, the job was killed by signal 15 (SIGTERM), but some of its processes may still be running"
    for _ in 0..2 {
      expect run_command("cancel q3") == CommandResult { exit_code: 1, stdout: "{line}\n" }
    }

    expect headline() == line
  })
}

test "an ending with no survivors has just the fields that older builds know" {
  on_machine(() => {
    start_job("sleep=3600")
    expect run_command("cancel q3").exit_code == 0
    expect read_file("q3/ending.json") is some(ending) and not ending.contains("survivors")
  })
}

test "a cancel fails if the keeper can't be signaled" {
  on_machine(() => {
    start_job("sleep=3600")
    Processes.signal.answer_next(:refused)
    expect run_command("cancel q3").exit_code == 2 and headline().starts_with("running")
  })
}

// At a shutdown both get SIGTERM at once, and a job that cleans up may exit with 0.
test "a SIGTERM that the keeper hasn't read when the job exits still counts as a cancel" {
  on_machine(() => {
    start_job("sleep=10")
    keeper_process().signal(:stop)
    wait(1s)
    for signal in [unix.SignalKind.hup, :int, :term] { keeper_process().signal(signal) }
    wait(20s)
    simulate(only: [], () => {
      keeper_process().signal(:cont)
      wait(1m)
    })

    expect headline() == "finished: canceled, the job exited with code 0"
  })
}

fn collect_every_way(bookmark: Str) -> List<CommandResult> {
  commands: List<Text> = [
    "status q3",
    "wait q3",
    "read q3",
    "read q3 -b {bookmark}",
    "read q3 -n 1",
    "follow q3",
    "follow q3 -b {bookmark}-following",
    "cancel q3",
  ]
  commands.map(command => run_command(command))
}

test "no answer about a finished run depends on its empty files" {
  on_machine(() => {
    start_job("{each("say=hi", "touch=quiet")} {each("exit=0", "exit=3", "sleep=60")}")
    wait(5s)
    expect run_command("cancel q3").exit_code == 0
    answers = collect_every_way("ann")

    files = main_host().edit_disk(disk => disk.files.keys())
    empty = files.filter(path => path.contains("q3/") and read_file(path) == "")
    expect empty.size >= 2
    for path in empty {
      if each(false, true) { remove_file(path) }
    }

    expect collect_every_way("bo") == answers
  })
}

test "an ending is saved once the folder that had its name has gone" {
  on_machine(() => {
    start_job("sleep=1")
    block_ending()
    wait(2s)
    unblock_ending()
    expect run_command("wait q3 --timeout 2s") == CommandResult { stdout: "finished: succeeded\n" }
  })
}

type Obstacle = folder_in_the_way | failing_disk | full_disk
type Seconds = Int where 3 <= it <= 19

// Together they last under a minute, apart from a full disk, which lasts ten times as long.
type Troubles = List<(Obstacle, Seconds)> where it.size <= 3

test "whatever passing troubles meet the ending, it's saved as it was, within a second" (
  troubles: Troubles,
) {
  on_machine(() => {
    start_job("sleep=1 exit=3")
    for (obstacle, seconds) in troubles {
      // The folder bridges each change, or the keeper might get through between two troubles.
      block_ending()
      set_disk_fault(match obstacle {
        :folder_in_the_way => :ok
        :failing_disk => :error
        :full_disk => :full
      })

      wait(100ms)
      if obstacle is not :folder_in_the_way { unblock_ending() }
      wait(Duration.from_seconds(seconds) * if obstacle is :full_disk { 10 } else { 1 })
      expect run_command("status q3").exit_code == 3
    }

    unblock_ending()
    set_disk_fault(:ok)
    wait(1.1s)
    report = run_command("status q3").stdout
    expect report.starts_with("finished: failed, the job exited with code 3\n")
    expect report.contains("ended:   2027-03-01T09:00:01.")
  })
}

test "the keeper tries to save the ending for a minute, and then gives up" {
  on_machine(() => {
    start_job("sleep=1")
    block_ending()
    (delay, code) = each((60.5s, 0), (62s, 5))
    wait(delay)
    unblock_ending()
    expect run_command("wait q3").exit_code == code
    expect (read_file("q3/keeper.log") else "").contains("ending.json") == (code == 5)
  })
}

test "a cancel doesn't change an ending that's waiting to be saved" {
  on_machine(() => {
    start_job("sleep=1")
    block_ending()
    wait(5s)
    canceler = start_command("cancel q3")
    wait(5s)
    unblock_ending()
    expect canceler.wait_for_exit(5s) == 0 and canceler.stdout() == "finished: succeeded\n"
  })
}
