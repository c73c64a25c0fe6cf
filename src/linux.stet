// Answers for the machine's processes from Linux's /proc, and signals them.
import io
import unix
import ./orders
import ./processes { Processes, Sighting }
import ./records { Pid, ProcessId, mark_variable }
import ./stat_lines { Image, StatLine }

pub data Linux {}

pub Linux is Processes {
  fn boot_id(self) -> Text fails io.Error {
    read_proc_file("/proc/sys/kernel/random/boot_id").trim().utf8_lossy()
  }

  fn pids(self) -> Processes.pids {
    names = io.list_names("/proc") catch e { return :failed(e) }
    own_pid = Process.pid()
    :listed(names.filter_map(name => Pid.of(try name.to_int())).filter(pid => pid != own_pid))
  }

  fn look(self, pid: Pid) -> Sighting? fails io.Error {
    claim if succeeds and result is none { Process.is_alive(pid) returned false }

    path: Path = "/proc/{pid}/stat"
    stat = read_proc_file(path) catch e {
      // No error proves that the process has gone, so ask the system without going through /proc.
      if not Process.is_alive(pid) { return none }
      if e.reason is :missing { fail io.error(path, :denied) }  // as under hidepid=2
      fail e
    }

    seen = StatLine(stat).sighting() else fail io.error(path, :invalid)
    if seen.id.pid != pid { fail io.error(path, :invalid) }
    seen
  }

  fn marking(self, pid: Pid, mark: Str) -> Processes.marking {
    read_marking(pid, "{mark_variable}={mark}") catch e {
      if not Process.is_alive(pid) { return :gone }
      if e.reason is :denied | :missing { :unmarked } else { :failed(e) }
    }
  }

  fn launcher(self, pid: Pid) -> Int? fails io.Error {
    command_line = read_beginning("/proc/{pid}/cmdline") catch e {
      if e.reason is :denied | :missing or not Process.is_alive(pid) { return none }
      fail e
    }

    orders.launcher_in(command_line)
  }

  fn activity(self, id: ProcessId) -> Processes.activity {
    {
      if @look(id.pid)?.id != id { return :paused }
      read_activity(id.pid)
    } catch e {
      if Process.is_alive(id.pid) { :failed(e) } else { :paused }
    }
  }

  fn masks_term(self, pid: Pid) -> Bool fails io.Error {
    read_stat("/proc/{pid}/stat", line => line.masks_term())
  }

  // The system checks the start time and sends the signal through one handle to the process.
  fn signal(self, id: ProcessId, kind: unix.SignalKind) -> Processes.signal {
    claim before ProcessControl.signal_exact(pid, start_time, sent) {
      pid == id.pid and start_time == id.start_time and sent == kind
    }

    claim never uses ProcessControl except [ProcessControl.signal_exact]

    // A job may become its own cancel, which nobody would resume.
    if id.pid == 1 or (kind is :stop and id.pid == Process.pid()) { return :refused }
    match ProcessControl.signal_exact(id.pid, id.start_time, kind) {
      :done => :sent
      :failed(:missing) => :gone
      :failed(_) => :refused
    }
  }
}

fn read_activity(pid: Pid) -> Processes.activity fails io.Error {
  var is_running = false
  for thread in io.list_names("/proc/{pid}/task") {
    match read_stat("/proc/{pid}/task/{thread}/stat", line => line.thread_state()) {
      :blocked => return :blocked
      :running => is_running = true
      :paused | :exited => {}
    }
  }

  if is_running { :running } else { :paused }
}

fn read_marking(pid: Pid, entry: Str) -> Processes.marking fails io.Error {
  first = read_thread_marking("/proc/{pid}", entry)
  if first is not :gone { return first }

  // A process whose first thread has ended only shows its variables through the others.
  for thread in io.list_names("/proc/{pid}/task") {
    if thread == "{pid}" { continue }
    other = read_thread_marking(
      "/proc/{pid}/task/{thread}",
      entry,
    ) catch io.Error { reason: :missing, .. } {
      continue
    }

    if other is not :gone { return other }
  }

  :gone
}

// If a thread exits or starts another program, a read of its variables fails, or stops early
// without saying so. So a read that lacks the entry only counts if the image stayed the same.
fn read_thread_marking(thread: Path, entry: Str) -> Processes.marking fails io.Error {
  image = read_image(thread)
  if not image.has_memory { return :gone }
  variables = io.read("{thread}/environ") catch e {
    if read_image(thread) != image { return :changing }
    fail e
  }

  if variables.split(0).any(variable => variable == entry) { return :marked }
  if image.code_start != 0 and read_image(thread) == image { :unmarked } else { :changing }
}

fn read_image(thread: Path) -> Image { read_stat("{thread}/stat", line => line.image()) }

fn read_stat<T: Plain>(path: Path, pick: fn(StatLine) -> T?) -> T {
  line = read_proc_file(path)
  pick(StatLine(line)) else fail io.error(path, :invalid)
}

// These files are one short line.
fn read_proc_file(path: Path) -> List<u8> {
  line = read_beginning(path)

  // Part of a boot's identifier or of a start time would pass for another one.
  if not line.ends_with("\n") { fail io.error(path, :invalid) }
  line
}

// Unlike `io.read`, this isn't a wait, so a cancel can't fail it.
fn read_beginning(path: Path) -> List<u8> {
  file = io.open(path)
  var contents = List.filled(4096, u8(0))
  match Disk.read_at(file.handle, 0, edit contents) {
    :ok(size) => contents.truncate(size)
    :failed(reason) => fail file.error(reason)
  }

  contents
}
