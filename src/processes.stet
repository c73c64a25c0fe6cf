// The port to the machine's processes, and what a look through it shows. linux.stet provides it.
import error
import io
import unix
import ./linux
import ./records { Pid, ProcessId, Scope }

// A process as it was at one moment. One that has exited is seen until its parent collects it.
pub data Sighting { id: ProcessId, parent: Int, group: Int, session: Int, has_exited: Bool }

// Whether a process is still at work. If /proc hides the one that has its pid, there's no telling.
pub type Presence = alive | gone | hidden

pub port Processes {
  boot_id() -> Text fails io.Error

  // Leaves out this process, so that a cancel which has the run's mark doesn't stop itself halfway.
  pids() within forever -> listed(List<Pid>) | failed(io.Error)

  // Returns none only if no process has this pid. Fails with :denied if /proc hides it, as it may
  // if it's another user's, or is setuid.
  look(pid: Pid) -> Sighting? fails io.Error
    claim if succeeds and result is some(seen) { seen.id.pid == pid }

  // Whether the process with this pid was started with this mark. It's unmarked if this user may
  // not read its variables, and changing if it's on its way from one program to another.
  marking(pid: Pid, mark: Str) within forever
    -> marked | unmarked | gone | changing | failed(io.Error)

  // If the process with this pid is a run's keeper, returns the pid of the launcher that started
  // it.
  launcher(pid: Pid) -> Int? fails io.Error

  // It's paused if none of its threads can run, as when it has gone. It's blocked if one is in a
  // wait that SIGSTOP can't interrupt, as for a disk.
  activity(id: ProcessId) within forever -> paused | running | blocked | failed(io.Error)

  // Whether the process with this pid has SIGTERM masked, so that it wouldn't act on one yet.
  masks_term(pid: Pid) -> Bool fails io.Error

  // Reaches only the process that has both this pid and this start time.
  signal(id: ProcessId, kind: unix.SignalKind) -> sent | gone | refused
}

default Processes = linux.Linux {}

pub fn current_scope() -> Scope {
  claim if succeeds {
    last Processes.boot_id returned boot_id and boot_id == result.boot_id
  }

  claim if succeeds {
    (last Processes.look(pid) returned init
        and pid == 1
        and result.init_start_time == init?.id.start_time)
      or (result.init_start_time is none and Processes.look failed io.Error { reason: :denied, .. })
  }

  Scope { boot_id: Processes.boot_id(), init_start_time: look_unless_hidden(1)?.id.start_time }
}

// Leaves out the processes that /proc hides.
pub fn scan() -> List<Sighting> {
  claim if succeeds {
    every process in result { was_seen(process) }
  }

  list_pids().filter_map(pid => look_unless_hidden(pid))
}

pub fn list_pids() -> List<Pid> {
  match Processes.pids() {
    :listed(pids) => pids
    :failed(e) => fail e
    :timed_out | :canceled | :malformed => fail error.other("the listing of /proc was interrupted")
  }
}

fn look_unless_hidden(pid: Pid) -> Sighting? {
  Processes.look(pid) catch io.Error { reason: :denied, .. } { none }
}

// Only for this process, or a child that it hasn't collected, whose pid can't have been reused.
pub fn identify(pid: Int) -> ProcessId {
  seen = Processes.look(pid) else fail error.other("/proc doesn't show process {pid}")
  seen.id
}

// Returns none once that process has gone, even if another has its pid now.
pub fn find(id: ProcessId) -> Sighting? {
  claim if succeeds and result is some(found) { found.id == id and was_seen(found) }

  seen = try Processes.look(id.pid)
  if seen.id == id { seen } else { none }
}

pub spec fn was_seen(process: Sighting) -> Bool {
  any Processes.look(pid) returned some(seen) { pid == process.id.pid and seen == process }
}

// A look at its pid found nobody, somebody else, or only its remains. A failed look doesn't count.
pub spec fn was_seen_gone(id: ProcessId) -> Bool {
  any Processes.look(pid) returned found { pid == id.pid and not shows_alive(found, id) }
}

spec fn shows_alive(found: Sighting?, id: ProcessId) -> Bool {
  found is some(seen) and seen.id == id and not seen.has_exited
}

pub fn presence(id: ProcessId) -> Presence {
  claim if succeeds {
    match result {
      :alive => last Processes.look returned seen and shows_alive(seen, id)
      :gone => was_seen_gone(id)
      :hidden => Processes.look(id.pid) failed io.Error { reason: :denied, .. }
    }
  }

  found = find(id) catch io.Error { reason: :denied, .. } { return :hidden }
  if found is some(seen) and not seen.has_exited { :alive } else { :gone }
}
