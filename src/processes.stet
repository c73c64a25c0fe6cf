// The machine's processes, as /proc shows them.
import error
import io
import unix
import ./orders
import ./records { Pid, ProcessId, Scope, mark_variable }
import ./stat_lines { Image, StatLine }

// A process as it was at one moment. One that has exited is seen until its parent collects it.
pub data Sighting { id: ProcessId, parent: Int, group: Int, session: Int, has_exited: Bool }

// Whether a process is still at work. If /proc hides the one that has its pid, there's no telling.
pub type Presence = alive | gone | hidden

// The processes that carry a mark. It isn't complete if others came and went too fast to be read.
pub data Search { found: List<Sighting>, is_complete: Bool }

// A search gives up on a machine that's still changing after this many listings.
const max_listings = 32

pub port Processes {
  boot_id() -> Text fails io.Error

  // Leaves out this process, so that a cancel which has the run's mark doesn't stop itself halfway.
  pids() within forever -> listed(List<Pid>) | failed(io.Error)

  // Returns none only if no process has this pid. Fails with :denied if /proc hides it, as it may
  // if it's another user's, or is setuid.
  look(pid: Pid) -> Sighting? fails io.Error
    claim if succeeds and result is some(seen) { seen.id.pid == pid }

  // Whether the process with this pid was started with this mark. It's unmarked if this user may
  // not read its variables, and changing if it's on its way from one program to another.
  marking(pid: Pid, mark: Str) within forever
    -> marked | unmarked | gone | changing | failed(io.Error)

  // If the process with this pid is a run's keeper, returns the pid of the launcher that started
  // it.
  launcher(pid: Pid) -> Int? fails io.Error

  // It's paused if none of its threads can run, as when it has gone. It's blocked if one is in a
  // wait that SIGSTOP can't interrupt, as for a disk.
  activity(id: ProcessId) within forever -> paused | running | blocked | failed(io.Error)

  // Whether the process with this pid has SIGTERM masked, so that it wouldn't act on one yet.
  masks_term(pid: Pid) -> Bool fails io.Error

  // Reaches only the process that has both this pid and this start time.
  signal(id: ProcessId, kind: unix.SignalKind) -> sent | gone | refused
}

default Processes = Linux {}

pub fn current_scope() -> Scope {
  claim if succeeds {
    last Processes.boot_id returned boot_id and boot_id == result.boot_id
  }

  claim if succeeds {
    (last Processes.look(pid) returned init
        and pid == 1
        and result.init_start_time == init?.id.start_time)
      or (result.init_start_time is none and Processes.look failed io.Error { reason: :denied, .. })
  }

  Scope { boot_id: Processes.boot_id(), init_start_time: look_unless_hidden(1)?.id.start_time }
}

// Leaves out the processes that /proc hides.
pub fn scan() -> List<Sighting> {
  claim if succeeds {
    every process in result { was_seen(process) }
  }

  list_pids().filter_map(pid => look_unless_hidden(pid))
}

// A process that goes before it's read may have passed the mark to a child that wasn't listed. So
// this lists /proc again, until it has been able to read every newcomer.
pub fn find_marked(mark: Str) -> Search {
  claim if succeeds {
    every process in result.found { was_seen(process) and was_marked(process, mark) }
  }

  var found = List<Sighting>(), settled = Set<Pid>()
  for _ in 0..max_listings {
    var is_complete = true
    for pid in list_pids() {
      if settled.has(pid) { continue }
      verdict = examine(pid, mark)
      if verdict is :marked(process) { found.push(process) }
      if verdict is :gone | :changing { is_complete = false }
      if verdict is not :changing { settled.add(pid) }
    }

    if is_complete { return Search { found, is_complete } }
  }

  Search { found, is_complete: false }
}

// The last search read everyone, and any process that it found has been seen gone.
pub spec fn was_mark_seen_gone(mark: Str) -> Bool {
  last find_marked(asked) returned search
    and asked == mark
    and search.is_complete
    and every process in search.found { was_seen_gone(process.id) }
}

type Verdict = marked(Sighting) | unmarked | gone | changing

spec fn was_marked(process: Sighting, mark: Str) -> Bool {
  any examine(_, asked) returned :marked(seen) { asked == mark and seen == process }
}

fn examine(pid: Pid, mark: Str) -> Verdict {
  // The start time is read first. If the pid then changes hands, what's found has already gone, and
  // can't be signaled. In the other order, a stranger would be found.
  claim before Processes.look(_) { not Processes.marking called }
  claim if succeeds and result is :marked(process) { process.id.pid == pid and was_seen(process) }
  claim if succeeds {
    (result is :marked(_)) == (Processes.marking(pid, mark) returned :marked)
  }

  // Only a refusal passes for having no mark, and no other failure does.
  claim if succeeds and result is :unmarked {
    Processes.marking(pid, mark) returned :unmarked
      or Processes.look(pid) failed io.Error { reason: :denied, .. }
  }

  seen = Processes.look(pid) catch io.Error { reason: :denied, .. } { return :unmarked }
  sighting = seen else return :gone
  match Processes.marking(pid, mark) {
    :marked => :marked(sighting)
    :unmarked => :unmarked
    :gone => :gone
    :changing => :changing
    :failed(e) => fail e
    :timed_out | :canceled | :malformed => fail error.other("a read of /proc was interrupted")
  }
}

fn list_pids() -> List<Pid> {
  match Processes.pids() {
    :listed(pids) => pids
    :failed(e) => fail e
    :timed_out | :canceled | :malformed => fail error.other("the listing of /proc was interrupted")
  }
}

fn look_unless_hidden(pid: Pid) -> Sighting? {
  Processes.look(pid) catch io.Error { reason: :denied, .. } { none }
}

// Only for this process, or a child that it hasn't collected, whose pid can't have been reused.
pub fn identify(pid: Int) -> ProcessId {
  seen = Processes.look(pid) else fail error.other("/proc doesn't show process {pid}")
  seen.id
}

// Returns none once that process has gone, even if another has its pid now.
pub fn find(id: ProcessId) -> Sighting? {
  claim if succeeds and result is some(found) { found.id == id and was_seen(found) }

  seen = try Processes.look(id.pid)
  if seen.id == id { seen } else { none }
}

pub spec fn was_seen(process: Sighting) -> Bool {
  any Processes.look(pid) returned some(seen) { pid == process.id.pid and seen == process }
}

// A look at its pid found nobody, somebody else, or only its remains. A failed look doesn't count.
pub spec fn was_seen_gone(id: ProcessId) -> Bool {
  any Processes.look(pid) returned found { pid == id.pid and not shows_alive(found, id) }
}

spec fn shows_alive(found: Sighting?, id: ProcessId) -> Bool {
  found is some(seen) and seen.id == id and not seen.has_exited
}

pub fn presence(id: ProcessId) -> Presence {
  claim if succeeds {
    match result {
      :alive => last Processes.look returned seen and shows_alive(seen, id)
      :gone => was_seen_gone(id)
      :hidden => Processes.look(id.pid) failed io.Error { reason: :denied, .. }
    }
  }

  found = find(id) catch io.Error { reason: :denied, .. } { return :hidden }
  if found is some(seen) and not seen.has_exited { :alive } else { :gone }
}

pub data Linux {}

pub Linux is Processes {
  fn boot_id(self) -> Text fails io.Error {
    read_proc_file("/proc/sys/kernel/random/boot_id").trim().utf8_lossy()
  }

  fn pids(self) -> Processes.pids {
    names = io.list_names("/proc") catch e { return :failed(e) }
    own_pid = Process.pid()
    :listed(names.filter_map(name => Pid.of(try name.to_int())).filter(pid => pid != own_pid))
  }

  fn look(self, pid: Pid) -> Sighting? fails io.Error {
    claim if succeeds and result is none { Process.is_alive(pid) returned false }

    path: Path = "/proc/{pid}/stat"
    stat = read_proc_file(path) catch e {
      // No error proves that the process has gone, so ask the system without going through /proc.
      if not Process.is_alive(pid) { return none }
      if e.reason is :missing { fail io.error(path, :denied) }  // as under hidepid=2
      fail e
    }

    seen = StatLine(stat).sighting() else fail io.error(path, :invalid)
    if seen.id.pid != pid { fail io.error(path, :invalid) }
    seen
  }

  fn marking(self, pid: Pid, mark: Str) -> Processes.marking {
    read_marking(pid, "{mark_variable}={mark}") catch e {
      if not Process.is_alive(pid) { return :gone }
      if e.reason is :denied | :missing { :unmarked } else { :failed(e) }
    }
  }

  fn launcher(self, pid: Pid) -> Int? fails io.Error {
    command_line = read_beginning("/proc/{pid}/cmdline") catch e {
      if e.reason is :denied | :missing or not Process.is_alive(pid) { return none }
      fail e
    }

    orders.launcher_in(command_line)
  }

  fn activity(self, id: ProcessId) -> Processes.activity {
    {
      if @look(id.pid)?.id != id { return :paused }
      read_activity(id.pid)
    } catch e {
      if Process.is_alive(id.pid) { :failed(e) } else { :paused }
    }
  }

  fn masks_term(self, pid: Pid) -> Bool fails io.Error {
    read_stat("/proc/{pid}/stat", line => line.masks_term())
  }

  // The system checks the start time and sends the signal through one handle to the process.
  fn signal(self, id: ProcessId, kind: unix.SignalKind) -> Processes.signal {
    claim before ProcessControl.signal_exact(pid, start_time, sent) {
      pid == id.pid and start_time == id.start_time and sent == kind
    }

    claim never uses ProcessControl except [ProcessControl.signal_exact]

    // A job may become its own cancel, which nobody would resume.
    if id.pid == 1 or (kind is :stop and id.pid == Process.pid()) { return :refused }
    match ProcessControl.signal_exact(id.pid, id.start_time, kind) {
      :done => :sent
      :failed(:missing) => :gone
      :failed(_) => :refused
    }
  }
}

fn read_activity(pid: Pid) -> Processes.activity fails io.Error {
  var is_running = false
  for thread in io.list_names("/proc/{pid}/task") {
    match read_stat("/proc/{pid}/task/{thread}/stat", line => line.thread_state()) {
      :blocked => return :blocked
      :running => is_running = true
      :paused | :exited => {}
    }
  }

  if is_running { :running } else { :paused }
}

fn read_marking(pid: Pid, entry: Str) -> Processes.marking fails io.Error {
  first = read_thread_marking("/proc/{pid}", entry)
  if first is not :gone { return first }

  // A process whose first thread has ended only shows its variables through the others.
  for thread in io.list_names("/proc/{pid}/task") {
    if thread == "{pid}" { continue }
    other = read_thread_marking(
      "/proc/{pid}/task/{thread}",
      entry,
    ) catch io.Error { reason: :missing, .. } {
      continue
    }

    if other is not :gone { return other }
  }

  :gone
}

// If a thread exits or starts another program, a read of its variables fails, or stops early
// without saying so. So a read that lacks the entry only counts if the image stayed the same.
fn read_thread_marking(thread: Path, entry: Str) -> Processes.marking fails io.Error {
  image = read_image(thread)
  if not image.has_memory { return :gone }
  variables = io.read("{thread}/environ") catch e {
    if read_image(thread) != image { return :changing }
    fail e
  }

  if variables.split(0).any(variable => variable == entry) { return :marked }
  if image.code_start != 0 and read_image(thread) == image { :unmarked } else { :changing }
}

fn read_image(thread: Path) -> Image { read_stat("{thread}/stat", line => line.image()) }

fn read_stat<T: Plain>(path: Path, pick: fn(StatLine) -> T?) -> T {
  line = read_proc_file(path)
  pick(StatLine(line)) else fail io.error(path, :invalid)
}

// These files are one short line.
fn read_proc_file(path: Path) -> List<u8> {
  line = read_beginning(path)

  // Part of a boot's identifier or of a start time would pass for another one.
  if not line.ends_with("\n") { fail io.error(path, :invalid) }
  line
}

// Unlike `io.read`, this isn't a wait, so a cancel can't fail it.
fn read_beginning(path: Path) -> List<u8> {
  file = io.open(path)
  var contents = List.filled(4096, u8(0))
  match Disk.read_at(file.handle, 0, edit contents) {
    :ok(size) => contents.truncate(size)
    :failed(reason) => fail file.error(reason)
  }

  contents
}
