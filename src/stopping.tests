// When a stop kills, tries again and gives up, against the model in process_table.tests.
import ./process_table { Table, here, job, our_mark }

with Processes = Table.new()

test "the job's session and its descendants in other sessions are stopped, and nothing else" {
  Processes.add_job()
  Processes.add(3, parent: 1, session: 2, is_ours: true)
  Processes.add(4, parent: 3, session: 4, is_ours: true)
  Processes.add(5, parent: 1, session: 4, is_ours: true, ignores_term: true)
  Processes.add(6, parent: 1, session: 6, is_ours: false)
  began = Clock.monotonic()
  stop_job(job, here, 30s)
  expect Processes.pids_sent(:term).sorted() == [2, 3, 4, 5] and Processes.pids_sent(:kill) == [5]
  expect 30s <= Clock.monotonic() - began < 31s
}

test "a matching process in another boot or container isn't signaled" {
  Processes.add_job()
  elsewhere = each(Scope { ..here, boot_id: "boot-0" }, Scope { ..here, init_start_time: 7 })
  expect stop_job(job, elsewhere, 0s) fails _
  expect Processes.received.is_empty()
}

test "a job that can't be killed is reported" {
  Processes.add_job()
  Processes.is_unkillable = true
  expect stop_job(job, here, 1s) fails _
}

fn add_stubborn_child() {
  Processes.add(3, parent: 2, session: 2, is_ours: true, ignores_term: true)
}

fn try_to_stop(grace: Duration) -> Bool {
  stop_job(job, here, grace) catch _ { return false }
  true
}

// Once the job's own process has gone, nothing would lead a second cancel to its child.
test "whichever read of /proc fails, a stop that has begun goes on to kill the job's child" {
  Processes.add_job()
  add_stubborn_child()
  is_stopped = simulate(only: [:error], () => try_to_stop(grace: 100ms))
  if is_stopped or not Processes.received.is_empty() { expect Processes.entries.is_empty() }
}

test "a known child that /proc comes to hide is killed, or else reported" {
  Processes.add_job()
  add_stubborn_child()
  is_unkillable = each(false, true)
  (is_stopped, _) = tasks.all(
    () => try_to_stop(grace: 10s),
    () => {
      _ = tasks.sleep(1s)
      Processes.hidden_pid = 3
      Processes.is_unkillable = is_unkillable
    },
  )

  expect is_stopped == not is_unkillable and Processes.entries.has(3) == is_unkillable
}

test "a job that /proc hides isn't reported as stopped" {
  Processes.add_job()
  Processes.hidden_pid = 2
  expect stop_job(job, here, 1s) fails _
}

test "whichever read or signal fails, a stop succeeds only once the marked process has gone" {
  Processes.add(3, parent: 1, session: 3, is_ours: true, ignores_term: true, mark: our_mark)
  is_stopped = simulate(only: [:error], () => {
    stop_job(none, here, 100ms, our_mark) catch _ { return false }
    true
  })

  if is_stopped or not Processes.received.is_empty() { expect Processes.entries.is_empty() }
}

test "a process that can never be read fails the search, but doesn't save the job" {
  Processes.add_job()
  Processes.add(6, parent: 1, session: 6, is_ours: false)
  Processes.changing_pid = 6
  expect stop_job(job, here, 0s, our_mark) fails _
  expect Processes.entries.keys() == [6]
}
