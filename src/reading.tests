import tasks
import server/scenarios {
  CommandResult, check_concurrent, main_host, power_loss, read_file, run_command, start_command,
  wait, write_file,
}
import ./machine { SceneProcesses, on_machine, start_job }
import ./processes { Processes }

with scenarios, Processes = SceneProcesses {}

fn read_from(bookmark: Str) -> Text {
  reading = run_command("read q3 --bookmark {bookmark}")
  expect reading.exit_code == 0 and reading.stderr == ""
  reading.stdout
}

fn with_finished_run(scene: fn()) {
  on_machine(() => {
    start_job("say=one say=two")
    expect run_command("wait q3").exit_code == 0
    scene()
  })
}

type Step = pass_a_minute | read_as_ann | follow_as_ann | read_as_bo | read_everything | reboot
type Steps = List<Step> where it.size <= 12

test "each bookmark gives every line once, in order" (steps: Steps) {
  on_machine(() => {
    // The job prints a numbered line each minute, and the steps come halfway between.
    start_job(List.filled_by(13, line => "say={line} sleep=60").join(" "))
    wait(30s)
    var printed = "0\n", minutes = 0, is_alive = true, seen_by_ann = "", seen_by_bo = ""
    for step in steps {
      match step {
        :pass_a_minute => {
          wait(1m)
          minutes += 1
          if is_alive { printed += "{minutes}\n" }
        }
        :read_as_ann => {
          seen_by_ann += read_from("ann")
          expect seen_by_ann == printed
        }
        :follow_as_ann => {
          seen_by_ann += run_command("follow q3 -b ann --timeout 1s").stdout
          expect seen_by_ann == printed
        }
        :read_as_bo => {
          seen_by_bo += read_from("bo")
          expect seen_by_bo == printed
        }
        :read_everything => expect run_command("read q3") == CommandResult { stdout: printed }
        :reboot => {
          power_loss()
          Processes.boot_count += 1
          is_alive = false
        }
      }
    }
  })
}

test "what a bookmark has passed survives a power failure, though the keeper hadn't synced it" {
  on_machine(() => {
    start_job("say=one sleep=60")
    wait(100ms)
    expect read_from("ann") == "one\n"
    power_loss()
    expect read_file("q3/output") == "one\n" and read_from("ann") == ""
  })
}

test "zeros that a power failure has left in the spool aren't passed off as output" {
  on_machine(() => {
    start_job("say=one sleep=60")
    wait(5s)
    power_loss()
    Processes.boot_count += 1
    write_file("q3/output", concat(["one\n", [0, 0, 0, 0]]))
    reading =
      run_command(each("read q3", "read q3 --bookmark ann", "read q3 --last 1", "follow q3"))
    expect reading.stdout == "one\n" and reading.stderr.contains("left out")
  })
}

test "whatever interrupts a read, the next one leaves no gap" {
  with_finished_run(() => {
    command = each("read", "follow")
    first = simulate(() => run_command("{command} q3 --bookmark ann"))
    second = read_from("ann")
    expect second == "one\ntwo\n" or (second == "" and first.stdout == "one\ntwo\n")
    if first.exit_code == 0 { expect second == "" }
  })
}

test "whichever call fails as a live job's output is read, the next read leaves no gap" {
  on_machine(() => {
    start_job("say=one sleep=10 say=two sleep=86400")
    wait(5s)
    expect read_from("ann") == "one\n"
    wait(10s)
    first = simulate(only: [:error], () => run_command("read q3 --bookmark ann"))
    second = read_from("ann")
    expect second == "two\n" or (second == "" and first.stdout == "two\n")
    if first.exit_code == 0 { expect second == "" }
  })
}

test "readers that share a bookmark take turns" {
  with_finished_run(() => {
    check_concurrent("read q3 -b ann", "read q3 -b {each("ann", "bo")}", busy: ["another read"])
  })
}

test "a reader that goes away doesn't move the bookmark" {
  with_finished_run(() => {
    reader = start_command("{each("read", "follow")} q3 --bookmark ann")
    reader.close_output()
    expect reader.wait_for_exit(1m) == 141
    expect read_from("ann") == "one\ntwo\n"
  })
}

test "a bookmark that's damaged or past the end is an error" {
  with_finished_run(() => {
    _ = read_from("ann")
    write_file("q3/bookmarks/ann/offset", each("", "4", "-1\n", "four\n", "9\n"))
    reading = run_command("{each("read", "follow")} q3 --bookmark ann")
    expect reading.exit_code == 2 and reading.stdout == ""
  })
}

test "a spool that has been cut isn't passed off as the whole output" {
  with_finished_run(() => {
    write_file("q3/output", "one\n")
    reading =
      run_command(each("read q3", "read q3 --bookmark ann", "read q3 --last 1", "follow q3"))
    expect reading.exit_code == 2 and reading.stderr.contains("is damaged")
  })
}

test "a bookmark's name can't be a path" {
  with_finished_run(() => {
    reading = run_command("read q3 --bookmark {each("''", ".", "..", "../x", "a/b")}")
    expect reading.exit_code == 2 and reading.stderr.contains("has to be a name")
  })
}

test "a read can start at the last lines" {
  with_finished_run(() => {
    expect run_command("read q3 --last 0") == CommandResult {}
    expect run_command("read q3 -n 1") == CommandResult { stdout: "two\n" }
    expect run_command("read q3 -n 99999999999999999999") == CommandResult { stdout: "one\ntwo\n" }
  })
}

test "--last takes a whole number, and no bookmark" {
  with_finished_run(() => {
    command = each("read", "follow")
    for count in ["-1", "+1", "1.5", "1e3", "1_0", "ten", "''"] {
      expect run_command("{command} q3 --last {count}") == CommandResult {
        exit_code: 2,
        stderr: "later: --last has to be a whole number from 0 up (see --help)\n",
      }
    }

    both = run_command("{command} q3 -n 1 -b ann")
    expect both.exit_code == 2 and both.stdout == "" and both.stderr.contains("bookmark")
    expect not main_host().edit_disk(disk => disk.is_folder("q3/bookmarks"))
  })
}
