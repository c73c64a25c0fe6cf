import system { FakeDisk }
import unix { FakeProcess }
import ./marks { Search, find_marked }
import ./proc_files { stat_line, zero_separated }
import ./processes { current_scope, presence, scan }
import ./records { Scope }

const job = ProcessId { pid: 77, start_time: 23115 }

fn proc_files() -> FakeDisk {
  var disk = FakeDisk.new()
  disk.files["/proc/77/stat"] = stat_line()
  disk.files["/proc/sys/kernel/random/boot_id"] = copy "boot-1\n".bytes
  disk
}

with Fs, Disk, FileInfo, FileControl = proc_files(),
  Process, ProcessControl = FakeProcess { live_pids: [77] },
  Processes = Linux {}

test "a process with the same pid and another start time isn't the job" {
  expect presence(job) is :alive
  expect presence(ProcessId { ..job, start_time: 23114 }) is :gone
  expect presence(ProcessId { ..job, pid: 78 }) is :gone
}

test "a zombie isn't alive, unless it still has threads" {
  Fs.files["/proc/77/stat"] = stat_line(state: "Z")
  expect presence(job) is :gone
  Fs.files["/proc/77/stat"] = stat_line(state: "Z", thread_count: 3)
  expect presence(job) is :alive
}

test "the scope has the boot, and the start of process 1 if that can be seen" {
  expect current_scope() == Scope { boot_id: "boot-1", init_start_time: none }
  Fs.files["/proc/1/stat"] = stat_line(pid: 1, name: "init")
  expect current_scope() == Scope { boot_id: "boot-1", init_start_time: 23115 }
}

test "a process that /proc hides hasn't gone, and doesn't spoil a scan" {
  reason = each(system.FsError.denied, :missing)
  Disk.read_at.answer_next(:failed(reason))
  expect presence(job) is :hidden
  Disk.read_at.answer_next(:failed(reason))
  expect scan().is_empty()
}

test "a failed read is an error, unless the process ended just then" {
  Disk.read_at.answer_next(:failed(each(:other, :too_many, :busy)))
  expect presence(job) fails _

  Process.live_pids = []
  Disk.read_at.answer_next(:failed(:other))
  expect presence(job) is :gone
}

test "a read that stops early isn't taken for another process" {
  line = stat_line()
  Fs.files["/proc/77/stat"] = copy line[..each(0..line.size)]
  expect presence(job) fails _
}

test "a read that stops early isn't taken for another boot" {
  Fs.files["/proc/sys/kernel/random/boot_id"] = copy each("", "boot").bytes
  expect current_scope() fails _
}

fn write_thread(folder: Str, variables: Str) {
  Fs.files["{folder}/stat"] = stat_line()
  Fs.files["{folder}/environ"] = zero_separated(variables)
}

fn marking_of(variables: Str) -> Processes.marking {
  write_thread("/proc/77", variables)
  Processes.marking(77, "m1")
}

test "only the exact variable and value are a mark" {
  expect marking_of(each("LATER_RUN=m1|", "A=1|LATER_RUN=m1|B=2|")) is :marked
  expect marking_of("A={"x".repeat(100_000)}|LATER_RUN=m1|") is :marked
  expect marking_of(each("", "LATER_RUN=m|", "LATER_RUN=m12|", "MY_LATER_RUN=m1|")) is :unmarked
  expect marking_of(each("A=LATER_RUN=m1|", "A=\nLATER_RUN=m1|", "LATER_RUN=m1 |")) is :unmarked
}

test "variables that may not be read are unmarked, and any other failure fails the search" {
  write_thread("/proc/77", "LATER_RUN=m1|")
  Fs.read.answer_next(:failed(:denied))
  expect find_marked("m1") == Search { found: [], is_complete: true }
  Fs.read.answer_next(:failed(each(:other, :too_many)))
  expect find_marked("m1") fails _
}

test "a process that ends as its variables are read has gone" {
  write_thread("/proc/77", "LATER_RUN=m1|")
  Process.live_pids = []
  Fs.read.answer_next(:failed(:other))
  expect Processes.marking(77, "m1") is :gone
}

test "a process that's loading a program isn't taken for unmarked" {
  write_thread("/proc/77", "")
  Fs.files["/proc/77/stat"] = stat_line(code_start: 0)
  expect find_marked("m1") == Search { found: [], is_complete: false }
}

test "a process whose first thread has ended shows its mark through another" {
  Fs.files["/proc/77/stat"] = stat_line(memory: 0, code_start: 0)
  Fs.files["/proc/77/task/77/stat"] = stat_line(memory: 0, code_start: 0)
  expect Processes.marking(77, "m1") is :gone
  write_thread("/proc/77/task/78", "LATER_RUN=m1|")
  expect Processes.marking(77, "m1") is :marked
}

test "the child of a process that went before it was read is found" {
  write_thread("/proc/77", "LATER_RUN=m1|")
  Processes.pids.answer_next(:listed([76]))
  search = find_marked("m1")
  expect search.is_complete and search.found.map(process => process.id) == [job]
}

fn activity_of(states: Str) -> Processes.activity {
  for at, state in states.words().list() {
    Fs.files["/proc/77/task/{77 + at}/stat"] = stat_line(name: "a) T (b", state: state)
  }

  Processes.activity(job)
}

test "a process is paused only once none of its threads can run" {
  (states, expected) = each<(Str, Processes.activity)>(
    ("T", :paused),
    ("Z t T", :paused),
    ("S", :running),
    ("T R", :running),
    ("Z S", :running),
    ("R D T", :blocked),
  )

  expect activity_of(states) == expected
  expect Processes.activity(ProcessId { ..job, start_time: 23114 }) is :paused
}

test "SIGTERM is told from the other signals in a mask" {
  (mask, expected) = each((0, false), (16384, true), (2147483647, true), (2147467263, false))
  Fs.files["/proc/77/stat"] = stat_line(signal_mask: mask)
  expect Processes.masks_term(77) == expected
}

fn launcher_of(command_line: Str) -> Int? {
  Fs.files["/proc/77/cmdline"] = zero_separated(command_line)
  Processes.launcher(77)
}

test "only a keeper's command line names a launcher" {
  expect launcher_of("later|keep|--launcher=70|--grace=1ms|q3|echo|{"x".repeat(9000)}|") == 70
  expect launcher_of(each("", "later|keep|", "later|gate|--launcher=70|", "sh|keep|--launcher=70|"))
    is none
  expect Processes.launcher(78) is none
  Disk.read_at.answer_next(:failed(:other))
  expect Processes.launcher(77) fails _
}
