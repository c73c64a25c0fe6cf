// The machine's processes, as /proc shows them.
import error
import io
import unix
import ./records { Pid, ProcessId, Scope }

// A process as it was at one moment. One that has exited is seen until its parent collects it.
pub data Sighting { id: ProcessId, parent: Int, session: Int, has_exited: Bool }

// Whether a process is still at work. If /proc hides the one that has its pid, there's no telling.
pub type Presence = alive | gone | hidden

pub port Processes {
  boot_id() -> Text fails io.Error

  pids() within forever -> listed(List<Pid>) | failed(io.Error)

  // Returns none only if no process has this pid. Fails with :denied if /proc hides it, as it may
  // if it's another user's, or is setuid.
  look(pid: Pid) -> Sighting? fails io.Error
    claim if succeeds and result is some(seen) { seen.id.pid == pid }

  // Reaches only the process that has both this pid and this start time.
  signal(id: ProcessId, kind: unix.SignalKind) -> sent | gone | refused
}

default Processes = Linux {}

pub fn current_scope() -> Scope {
  claim if succeeds {
    last Processes.boot_id returned boot_id and boot_id == result.boot_id
  }

  claim if succeeds {
    (last Processes.look(pid) returned init
        and pid == 1
        and result.init_start_time == init?.id.start_time)
      or (result.init_start_time is none and Processes.look failed io.Error { reason: :denied, .. })
  }

  Scope { boot_id: Processes.boot_id(), init_start_time: look_unless_hidden(1)?.id.start_time }
}

// Leaves out the processes that /proc hides.
pub fn scan() -> List<Sighting> {
  claim if succeeds {
    every process in result { was_seen(process) }
  }

  match Processes.pids() {
    :listed(pids) => pids.filter_map(pid => look_unless_hidden(pid))
    :failed(e) => fail e
    :timed_out | :canceled | :malformed => fail error.other("the listing of /proc was interrupted")
  }
}

fn look_unless_hidden(pid: Pid) -> Sighting? {
  Processes.look(pid) catch io.Error { reason: :denied, .. } { none }
}

// Only for this process, or a child that it hasn't collected, whose pid can't have been reused.
pub fn identify(pid: Int) -> ProcessId {
  seen = Processes.look(pid) else fail error.other("/proc doesn't show process {pid}")
  seen.id
}

// Returns none once that process has gone, even if another has its pid now.
pub fn find(id: ProcessId) -> Sighting? {
  claim if succeeds and result is some(found) { found.id == id and was_seen(found) }

  seen = try Processes.look(id.pid)
  if seen.id == id { seen } else { none }
}

pub spec fn was_seen(process: Sighting) -> Bool {
  any Processes.look(pid) returned some(seen) { pid == process.id.pid and seen == process }
}

// A look at its pid found nobody, somebody else, or only its remains. A failed look doesn't count.
pub spec fn was_seen_gone(id: ProcessId) -> Bool {
  any Processes.look(pid) returned found { pid == id.pid and not shows_alive(found, id) }
}

spec fn shows_alive(found: Sighting?, id: ProcessId) -> Bool {
  found is some(seen) and seen.id == id and not seen.has_exited
}

pub fn presence(id: ProcessId) -> Presence {
  claim if succeeds {
    match result {
      :alive => last Processes.look returned seen and shows_alive(seen, id)
      :gone => was_seen_gone(id)
      :hidden => Processes.look(id.pid) failed io.Error { reason: :denied, .. }
    }
  }

  found = find(id) catch io.Error { reason: :denied, .. } { return :hidden }
  if found is some(seen) and not seen.has_exited { :alive } else { :gone }
}

pub data Linux {}

pub Linux is Processes {
  fn boot_id(self) -> Text fails io.Error {
    read_proc_file("/proc/sys/kernel/random/boot_id").trim().utf8_lossy()
  }

  fn pids(self) -> Processes.pids {
    names = io.list_names("/proc") catch e { return :failed(e) }
    :listed(names.filter_map(name => Pid.of(try name.to_int())))
  }

  fn look(self, pid: Pid) -> Sighting? fails io.Error {
    claim if succeeds and result is none { Process.is_alive(pid) returned false }

    path: Path = "/proc/{pid}/stat"
    stat = read_proc_file(path) catch e {
      // No error proves that the process has gone, so ask the system without going through /proc.
      if not Process.is_alive(pid) { return none }
      if e.reason is :missing { fail io.error(path, :denied) }  // as under hidepid=2
      fail e
    }

    seen = parse_stat(stat) else fail io.error(path, :invalid)
    if seen.id.pid != pid { fail io.error(path, :invalid) }
    seen
  }

  // The system checks the start time and sends the signal through one handle to the process.
  fn signal(self, id: ProcessId, kind: unix.SignalKind) -> Processes.signal {
    claim before ProcessControl.signal_exact(pid, start_time, sent) {
      pid == id.pid and start_time == id.start_time and sent == kind
    }

    claim never uses ProcessControl except [ProcessControl.signal_exact]

    if id.pid == 1 { return :refused }
    match ProcessControl.signal_exact(id.pid, id.start_time, kind) {
      :done => :sent
      :failed(:missing) => :gone
      :failed(_) => :refused
    }
  }
}

// These files are one short line. Unlike `io.read`, this isn't a wait, so a cancel can't fail it.
fn read_proc_file(path: Path) -> List<u8> {
  file = io.open(path)
  var line = List.filled(4096, u8(0))
  match Disk.read_at(file.handle, 0, edit line) {
    :ok(size) => line.truncate(size)
    :failed(reason) => fail file.error(reason)
  }

  // Part of a boot's identifier or of a start time would pass for another one.
  if not line.ends_with("\n") { fail file.error(:invalid) }
  line
}

// Reads a line of /proc/PID/stat. The name in it is the process's own choice, and may hold spaces
// and parentheses, so fields are counted from the last parenthesis.
fn parse_stat(stat: [u8]) -> Sighting? {
  (before, after_name) = stat.cut_last(')')
  fields = (try after_name).words().list()
  [state, parent, _, session, ..] = fields else return none
  thread_count = try (try fields.get(17)).to_int()
  start_time = try (try fields.get(19)).to_int()
  pid = try Pid.of(try before.cut(' ').0.to_int())

  Sighting {
    id: ProcessId { pid, start_time },
    parent: try parent.to_int(),
    session: try session.to_int(),
    // A process whose first thread has ended shows as a zombie while its other threads work on.
    has_exited: (state == "Z" or state == "X") and thread_count <= 1,
  }
}
