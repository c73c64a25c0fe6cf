// A simulated machine on which the real launcher and keeper run. It can't replace one program with
// another, so a gate that's let through acts out its command instead.
import io
import json
import sim
import tasks
import unix
import server/scenarios { HostProcess, main_host, process_with_pid, read_file, run_command, wait }
import ./keeper
import ./main
import ./processes { Processes, Sighting }
import ./records { Pid, ProcessId, Receipt }

pub type Stopper = term | kill | nothing

// A process that's only in the table, and has no tie to a job by its parent or its session.
pub data Stray { mark: Text?, stopped_by: Stopper }

// Shows the scene's processes. Each started at the tick that equals its pid. In a simulation, any
// operation may fail.
pub shared type SceneProcesses {
  pub boot_count: Int = 1,
  pub unkillable: Sighting? = none,  // one that has changed its user, say
  pub strays: Map<Int, Stray> = Map(),
  pub paused: Set<Int> = Set(),
  pub terminated: List<Int> = [],  // an entry for each SIGTERM
}

pub SceneProcesses is Processes {
  fn boot_id(self) -> Text fails io.Error {
    if sim.should_fail("boot_id") { fail io.error("/proc", :too_many) }
    "boot-{@boot_count}"
  }

  fn pids(self) -> Processes.pids {
    if sim.should_fail("pids") { return :failed(io.error("/proc", :too_many)) }
    possible = List.filled_by(100, n => unix.first_child_pid + n).filter_map(pid => Pid.of(pid))
    :listed(
      possible.filter(
        pid => Process.is_alive(pid) or @strays.has(pid) or @unkillable?.id.pid == pid
      )
    )
  }

  fn marking(self, pid: Pid, mark: Str) -> Processes.marking {
    if sim.should_fail("marking") { return :failed(io.error("/proc", :too_many)) }
    if @strays.get(pid) is some(stray) and stray.mark == mark { :marked } else { :unmarked }
  }

  fn launcher(self, _pid: Pid) -> Int? fails io.Error {
    if sim.should_fail("launcher") { fail io.error("/proc", :too_many) }
    none
  }

  fn activity(self, id: ProcessId) -> Processes.activity {
    if sim.should_fail("activity") { return :failed(io.error("/proc", :too_many)) }
    if @paused.has(id.pid) { :paused } else { :running }
  }

  fn masks_term(self, _pid: Pid) -> Bool fails io.Error {
    if sim.should_fail("masks_term") { fail io.error("/proc", :too_many) }
    false
  }

  fn signal(edit self, id: ProcessId, kind: unix.SignalKind) -> Processes.signal {
    if @unkillable?.id == id or sim.should_fail("signal") { return :refused }
    if @strays.get(id.pid)?.stopped_by is some(:nothing) { return :refused }
    if kind is :term { @terminated.push(id.pid) }
    if kind is :stop { @paused.add(id.pid) }
    if kind is :cont { @paused.swap_remove(id.pid) }
    if @strays.get(id.pid)?.stopped_by is some(stopper) {
      if kind is :kill or (kind is :term and stopper is :term) { @strays.swap_remove(id.pid) }
      return :sent
    }

    if id.start_time == id.pid and ProcessControl.signal(id.pid, kind) is :done {
      :sent
    } else {
      :gone
    }
  }

  fn look(self, pid: Pid) -> Sighting? fails io.Error {
    if @unkillable?.id.pid == pid { return @unkillable }
    if not Process.is_alive(pid) and not @strays.has(pid) { return none }
    if sim.should_fail("look") { fail io.error("/proc", :too_many) }
    Sighting {
      id: ProcessId { pid, start_time: pid },
      parent: 1,
      group: pid,
      session: pid,
      has_exited: false,
    }
  }
}

// The program is always `job`, and its arguments are steps, as in `job say=hi sleep=60 exit=3`.
// Those that remove, replace or rename a file do it in the folder q3, if they can.
fn act_out(steps: [Text]) -> u8 {
  for step in steps {
    (verb, some(value)) = step.cut('=') else panic("a step has a value")
    number = value.to_int()
    match verb {
      "say" => io.write_stdout("{value}\n") catch _ { return 141 }
      "touch" => io.save("./{value}", "") catch _ { return 1 }
      "remove" => io.remove("./q3/{value}") catch _ {}
      "replace" => io.save("./q3/{value}", "somebody else's words\n") catch _ {}
      "rename" => {
        (from, some(to)) = value.cut(':') else panic("it takes two names")
        io.rename("./q3/{from}", "./q3/{to}") catch _ {}
      }
      "sleep" => {
        _ = tasks.sleep(Duration.from_seconds(number else panic("it takes seconds")))
      }
      "exit" => return u8(number else panic("it takes a code"))
      else => panic("there's no such step")
    }
  }

  0
}

fn copy_of_later() -> u8 {
  words = Env.args().map(word => "{word}")
  if words[0] != "gate" { return main.main() }

  // A simulated pipe doesn't wake its reader when the writer is killed, so this stands in for the
  // end of the input. test/start.sh kills real keepers.
  is_let_through = tasks.limit_waits(1m, () => keeper.is_let_through()) catch _ { false }
  if is_let_through { act_out(words[3..]) } else { 126 }
}

pub fn on_machine(scene: fn()) {
  scenarios.run(main.main, autostart: false, other_programs: _ => copy_of_later(), scene)
}

// Starts the run q3.
pub fn start_job(steps: Str) { expect run_command("start q3 job {steps}").exit_code == 0 }

pub fn receipt() -> Receipt {
  json.try_decode<Receipt>(read_file("q3/receipt.json") else "") else panic("q3 has a receipt")
}

pub fn keeper_process() -> HostProcess { process_with_pid(receipt().keeper.pid) }
pub fn job_process() -> HostProcess { process_with_pid(receipt().job.pid) }

// The first line of q3's status.
pub fn headline() -> Text { copy run_command("status q3").stdout.cut('\n').0 }

pub type Stage = running | orphaned | abandoned | finished

// Brings q3 to this stage. Left alone, an unfinished job would outlast any test.
pub fn start_run(stage: Stage) {
  start_job(if stage is :finished { "say=done" } else { "say=one sleep=86400" })
  wait(5s)
  if stage is :orphaned | :abandoned { keeper_process().signal(:kill) }
  wait(1s)
  if stage is :abandoned { job_process().signal(:kill) }
  wait(1s)
  expect headline().starts_with(stage.name)
}

// A child of q3's job that doesn't have its output open. The scene never gets as far as its pid.
pub fn job_child() -> Sighting {
  pid = unix.first_child_pid + 99
  parent = receipt().job.pid
  Sighting {
    id: ProcessId { pid, start_time: pid },
    parent,
    group: parent,
    session: parent,
    has_exited: false,
  }
}

// The scene never gets as far as this pid, or the next few.
pub const first_stray_pid = unix.first_child_pid + 90

pub fn block_ending() {
  main_host().edit_disk(disk => { disk.folders["q3/ending.json"] = true })
}

pub fn unblock_ending() {
  main_host().edit_disk(disk => { _ = disk.folders.swap_remove("q3/ending.json") })
}
