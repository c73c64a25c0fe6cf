// The line in /proc/PID/stat, which each thread also has. A method returns none if a field that it
// needs is missing or malformed, and ignores the others.
import unix
import ./processes { Sighting }
import ./records { Pid, ProcessId }

// They're numbered as in `man 5 proc`, where the pid is 1 and the name is 2.
table Field       | number: Int {
  state           | 3
  parent          | 4
  group           | 5
  session         | 6
  thread_count    | 20
  start_time      | 22
  memory_size     | 23
  code_start      | 26
  signal_mask     | 32
  variables_start | 50
  variables_end   | 51
}

pub type StatLine { pid: [u8], after_name: List<[u8]> }

// What a thread is doing. It's blocked in a wait that SIGSTOP can't interrupt, as for a disk.
pub type ThreadState = running | blocked | paused | exited

// What the line says of the program in a thread's memory.
pub data Image {
  has_memory: Bool,  // The kernel's own threads have none, and nor has one that's exiting.
  code_start: u64,   // This is 0 until the program has been loaded, along with its variables.
  variables_start: u64,
  variables_end: u64,
}

// The name is the process's own choice, and may hold spaces and parentheses, so fields are counted
// from the last parenthesis.
pub fn StatLine.new(line: [u8]) -> StatLine {
  (before, after) = line.cut_last(')')
  StatLine { pid: before.cut(' ').0, after_name: (after else []).words().list() }
}

fn StatLine.get(self, field: Field) -> [u8]? {
  try @after_name.get(field.number - Field.state.number)
}

fn StatLine.int(self, field: Field) -> Int? { (try @get(field)).to_int() }
fn StatLine.unsigned(self, field: Field) -> u64? { (try @get(field)).to_u64() }

pub fn StatLine.thread_state(self) -> ThreadState? {
  match try @get(:state) {
    "D" => :blocked
    "T" | "t" => :paused
    "Z" | "X" => :exited
    else => :running
  }
}

pub fn StatLine.sighting(self) -> Sighting? {
  thread_count = try @int(:thread_count)
  Sighting {
    id: ProcessId { pid: try Pid.of(try @pid.to_int()), start_time: try @int(:start_time) },
    parent: try @int(:parent),
    group: try @int(:group),
    session: try @int(:session),
    // A process whose first thread has ended shows as a zombie while its other threads work on.
    has_exited: (try @thread_state()) is :exited and thread_count <= 1,
  }
}

pub fn StatLine.image(self) -> Image? {
  Image {
    has_memory: (try @get(:memory_size)) != "0",
    code_start: try @unsigned(:code_start),
    variables_start: try @unsigned(:variables_start),
    variables_end: try @unsigned(:variables_end),
  }
}

pub fn StatLine.masks_term(self) -> Bool? {
  ((try @unsigned(:signal_mask)) & (1 << (unix.SignalKind.term.number - 1))) != 0
}
