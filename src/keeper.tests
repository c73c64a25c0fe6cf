// Starts runs, and sees what their keepers record, on the simulated machine.
import server/scenarios { CommandResult, power_loss, read_file, run_command, set_disk_fault, wait }
import ./machine {
  SceneProcesses, block_ending, headline, job_process, keeper_process, on_machine, start_job,
  unblock_ending,
}
import ./processes { Processes }

with scenarios, Processes = SceneProcesses {}

test "a six-hour job outlives its launcher, and its ending outlives a reboot" {
  on_machine(() => {
    start_job("say=begun sleep=21600 say=done exit=3")
    wait(5h)
    expect headline().starts_with("running")
    wait(2h)
    power_loss()
    Processes.boot_count += 1
    expect headline() == "finished: failed, the job exited with code 3"
    expect read_file("q3/output") == "begun\ndone\n"
  })
}

test "a job that's killed has that as its ending" {
  on_machine(() => {
    start_job("sleep=60")
    job_process().signal(:kill)
    wait(1s)
    expect headline() == "finished: failed, the job was killed by signal 9 (SIGKILL)"
  })
}

test "a run folder is never used twice" {
  on_machine(() => {
    start_job("say=first")
    wait(1s)
    expect run_command("{each("start", "keep")} q3 job say=second").exit_code == 2
    expect read_file("q3/output") == "first\n" and headline() == "finished: succeeded"
  })
}

test "a keeper shrugs off a hangup and Ctrl-C" {
  on_machine(() => {
    start_job("sleep=10")
    keeper_process().signal(each(:hup, :int))
    expect run_command("wait q3").exit_code == 0
  })
}

// Tries a kill of each process, a power failure, a full or failing disk and a failed read of /proc
// at each step of a run.
test "whatever fails, no job runs without a receipt, and only a whole run is a success" {
  on_machine(() => {
    launch = simulate(() => {
      started = run_command("start q3 job touch=began say=one sleep=2 say=two touch=ended")
      wait(5s)
      started
    })

    wait(3h)  // One of the faults makes a child hang for two hours.
    code = run_command("status q3").exit_code
    if read_file("q3/receipt.json") is none {
      // Status may have seen a receipt that was never synced, before a power failure took it away.
      expect code is 2 | 5
      expect launch.exit_code != 0 and read_file("began") is none
      return
    }

    expect code is 0 | 1 | 5  // It's never left running, or damaged.

    // A simulated power failure doesn't change the boot's identifier, as a real one would.
    Processes.boot_count += 1
    expect run_command("status q3").exit_code == if code == 5 { 6 } else { code }
    output = run_command("read q3").stdout
    if code == 0 {
      expect read_file("ended") is not none and output == "one\ntwo\n"
    }

    expect "one\ntwo\n".starts_with(output)
  })
}

table Step    | word: Str {
  say         | "say=one"
  remove      | "remove=output"
  replace     | "replace=output"
  rename      | "rename=output:output.1"
  rename_back | "rename=output.1:output"
}

test "whatever is done to the spool and when, a run succeeds just if its output can be read" {
  on_machine(() => {
    steps = List.filled_by(3, _ => each(Step.all))
    start_job("{steps.map(step => "{step.word} sleep=1").join(" ")} touch=ended")
    report = run_command("wait q3")
    expect read_file("ended") is not none

    printed = "one\n".repeat(steps.count(step => step is :say))
    expect report
      == if run_command("read q3") == CommandResult { stdout: printed } {
        CommandResult { stdout: "finished: succeeded\n" }
      } else {
        CommandResult {
          exit_code: 1,
          stdout: "finished: failed, the job exited with code 0, and the end of its output may be missing\n",
        }
      }
  })
}

test "an ending is saved once the folder that had its name has gone" {
  on_machine(() => {
    start_job("sleep=1")
    block_ending()
    wait(2s)
    unblock_ending()
    expect run_command("wait q3 --timeout 2s") == CommandResult { stdout: "finished: succeeded\n" }
  })
}

type Obstacle = folder_in_the_way | failing_disk | full_disk
type Seconds = Int where 3 <= it <= 19

// Together they last under a minute, apart from a full disk, which lasts ten times as long.
type Troubles = List<(Obstacle, Seconds)> where it.size <= 3

test "whatever passing troubles meet the ending, it's saved as it was, within a second" (
  troubles: Troubles,
) {
  on_machine(() => {
    start_job("sleep=1 exit=3")
    for (obstacle, seconds) in troubles {
      // The folder bridges each change, or the keeper might get through between two troubles.
      block_ending()
      set_disk_fault(match obstacle {
        :folder_in_the_way => :ok
        :failing_disk => :error
        :full_disk => :full
      })

      wait(100ms)
      if obstacle is not :folder_in_the_way { unblock_ending() }
      wait(Duration.from_seconds(seconds) * if obstacle is :full_disk { 10 } else { 1 })
      expect run_command("status q3").exit_code == 3
    }

    unblock_ending()
    set_disk_fault(:ok)
    wait(1.1s)
    report = run_command("status q3").stdout
    expect report.starts_with("finished: failed, the job exited with code 3\n")
    expect report.contains("ended:   2027-03-01T09:00:01.")
  })
}

test "the keeper tries to save the ending for a minute, and then gives up" {
  on_machine(() => {
    start_job("sleep=1")
    block_ending()
    (delay, code) = each((60.5s, 0), (62s, 5))
    wait(delay)
    unblock_ending()
    expect run_command("wait q3").exit_code == code
    expect (read_file("q3/keeper.log") else "").contains("ending.json") == (code == 5)
  })
}
