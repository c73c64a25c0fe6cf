import system { FakeDisk }

fn stat_line(name: Str, state: Str = "S", thread_count: Int = 1) -> Text {
  "77 ({name}) {state} 70 71 72 0 -1 4194304 98 0 1 0 0 0 0 0 20 0 {thread_count} 0 23115 3133440 381\n"
}

const job = ProcessId { pid: 77, start_time: 23115 }

fn proc_files() -> FakeDisk {
  var disk = FakeDisk.new()
  disk.files["/proc/77/stat"] = copy stat_line("sleep").bytes
  disk.files["/proc/sys/kernel/random/boot_id"] = copy "boot-1\n".bytes
  disk
}

with Fs, Disk, FileInfo, FileControl = proc_files(), Processes = Linux {}

test "a process can't disguise itself by its name" (name: Text) {
  expected = Sighting { id: job, parent: 70, session: 72, has_exited: false }
  expect parse_stat(stat_line(name)) == expected
  expect parse_stat(stat_line("{name}) Z 1 1 (")) == expected
}

test "a line that's cut short isn't read" {
  expect parse_stat(each("", "77 (sleep", "77 (sleep) S 70 71 72 0")) is none
}

test "a process with the same pid and another start time isn't the job" {
  expect is_alive(job)
  expect not is_alive(ProcessId { ..job, start_time: 23114 })
  expect not is_alive(ProcessId { ..job, pid: 78 })
}

test "a zombie isn't alive, unless it still has threads" {
  Fs.files["/proc/77/stat"] = copy stat_line("sleep", "Z").bytes
  expect not is_alive(job)
  Fs.files["/proc/77/stat"] = copy stat_line("sleep", "Z", 3).bytes
  expect is_alive(job)
}

test "the scope has the boot, and the start of process 1 if that can be seen" {
  expect current_scope() == Scope { boot_id: "boot-1", init_start_time: none }
  Fs.files["/proc/1/stat"] = copy stat_line("init").replace("77", "1").bytes
  expect current_scope() == Scope { boot_id: "boot-1", init_start_time: 23115 }
}
