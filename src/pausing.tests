// A stop reaches the whole job as if at one moment, against the model in process_table.tests.
import ./process_table { Table, here, job, our_mark }

with Processes = Table.new()

test "a script doesn't go on to its next step when /proc lists its worker before it" {
  Processes.add(10000, parent: 9700, session: 10000, is_ours: true)
  Processes.add(9700, parent: 1, session: 9700, is_ours: true)
  Processes.entries[9700].awaits = 10000
  stop_job(Processes.entries[9700].seen.id, here, 1s)
  expect Processes.set_off == [] and Processes.entries.is_empty()
}

// One of the job's processes. Its parent is an earlier one, and it may await any.
data Worker {
  parent: u8,
  awaits: u8,
  has_job_control: Bool,
  lag: u8,
  starts_step_at: u8,
  rank: u8,  // This decides where /proc lists it.
}

type Workers = List<Worker> where 1 <= it.size <= 8

// The first is the job, and the others' pids follow its own.
fn add_workers(workers: Workers, ignores_term: Bool) -> ProcessId {
  for at, worker in workers {
    parent = if at == 0 { 1 } else { 10 + Int(worker.parent) % at }
    Processes.add(
      10 + at,
      parent,
      session: 10,
      is_ours: true,
      ignores_term: ignores_term,
      mark: our_mark,
    )
    edit entry = Processes.entries[10 + at]
    entry.awaits = 10 + Int(worker.awaits) % workers.size
    entry.has_job_control = worker.has_job_control
    entry.lag = worker.lag
  }

  listed = Processes.entries.keys().sorted_by(pid => workers[pid - 10].rank)
  Processes.entries = Map.of(listed, pid => (pid, Processes.entries[pid]))
  Processes.entries[10].seen.id
}

test "whoever awaits whom, and in whatever order they're listed, nobody sees another stopped" (
  workers: Workers,
  ignores_term: Bool,
  is_leftover: Bool,
) {
  leader = add_workers(workers, ignores_term)
  stop_job(if is_leftover { none } else { leader }, here, 100ms, our_mark)
  expect Processes.set_off == [] and Processes.entries.is_empty()
}

test "a process that can't pause hardly delays the cancel" {
  Processes.add_job()
  Processes.fork(parent: 2, child: 3)
  Processes.entries[2].is_blocked = true
  began = Clock.monotonic()
  stop_job(job, here, 30s)
  expect Processes.pids_sent(:term).sorted() == [2, 3] and Clock.monotonic() - began < 300ms
}

test "each process that was started before the job was told to stop gets one SIGTERM, and no other" (
  workers: Workers,
  ignores_term: Bool,
  is_leftover: Bool,
) {
  leader = add_workers(workers, ignores_term)
  first_pids = Processes.entries.keys()
  for at, worker in workers {
    Processes.entries[10 + at].starts_step_at = Int(worker.starts_step_at)
  }

  stop_job(if is_leftover { none } else { leader }, here, 1s, our_mark)
  expect Processes.pids_sent(:term).sorted() == (first_pids + Processes.early_steps).sorted()
  expect Processes.set_off == [] and Processes.entries.is_empty()
}

test "a shell that's about to start a step either doesn't, or the step gets SIGTERM" {
  Processes.add_job()
  Processes.entries[2].is_shell = true
  moment = each(0..40)
  Processes.entries[2].starts_step_at = moment
  stop_job(job, here, 1s)
  expect Processes.pids_sent(:kill) == [] and Processes.entries.is_empty()
}

test "a process that always masks SIGTERM hardly delays the cancel" {
  Processes.add_job()
  Processes.fork(parent: 2, child: 3)
  Processes.entries[2].masks_term = true
  began = Clock.monotonic()
  stop_job(job, here, 0s)
  expect Processes.pids_sent(:term).sorted() == [2, 3] and Clock.monotonic() - began < 500ms
}

test "whenever a stop is interrupted, it leaves nothing paused, and tells all to stop or none" {
  Processes.add_job(ignores_term: true)
  for pid in 3..=5 { Processes.fork(parent: pid - 1, child: pid) }
  delay = Duration.from_ms(each(0..90))
  tasks.cancel_when(() => stop_job(job, here, 50ms), () => { _ = tasks.sleep(delay) }) catch _ {}
  expect Processes.entries.all((_, entry) => not entry.is_paused and entry.pauses_in is none)
  expect Processes.pids_sent(:term).size is 0 | 4
}
