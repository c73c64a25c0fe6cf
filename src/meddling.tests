// Runs whose spools are moved about while their jobs run, on the simulated machine.
import server/scenarios { CommandResult, read_file, run_command }
import ./machine { SceneProcesses, on_machine, start_job }
import ./processes { Processes }

with scenarios, Processes = SceneProcesses {}

table Step    | word: Str {
  say         | "say=one"
  remove      | "remove=output"
  replace     | "replace=output"
  rename      | "rename=output:output.1"
  rename_back | "rename=output.1:output"
}

test "whatever is done to the spool and when, a run succeeds just if its output can be read" {
  on_machine(() => {
    steps = List.filled_by(3, _ => each(Step.all))
    start_job("{steps.map(step => "{step.word} sleep=1").join(" ")} touch=ended")
    report = run_command("wait q3")
    expect read_file("ended") is not none

    printed = "one\n".repeat(steps.count(step => step is :say))
    expect report
      == if run_command("read q3") == CommandResult { stdout: printed } {
        CommandResult { stdout: "finished: succeeded\n" }
      } else {
        CommandResult {
          exit_code: 1,
          stdout: "finished: failed, the job exited with code 0, and the end of its output may be missing\n",
        }
      }
  })
}
