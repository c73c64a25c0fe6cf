// Stops jobs that start runs of their own, against the model in process_table.tests.
import ./process_table {
  StartStep, Table, here, inner_job_pid, inner_keeper_pid, job, launcher_pid, our_mark,
}
import ./stopping { stop_job }

with Processes = Table.new()

type Delay = Int where 0 <= it <= 30

test "whenever a start returns 0, and however slowly, its run is left running" (
  delays: [Delay; 6],
  is_leftover: Bool,
) {
  head_start = each(0, 30, 60, 90)
  Processes.add(2, parent: 1, session: 2, is_ours: true, ignores_term: true, mark: our_mark)
  Processes.start_steps = List.filled_by(6, at => (StartStep.all[at], Int(delays[at])))
  Processes.start_steps[0].1 += head_start
  stop_job(if is_leftover { none } else { job }, here, 200ms, our_mark)
  expect Processes.entries.all((_, entry) => entry.mark != our_mark and not entry.is_paused)
  if Processes.has_started {
    expect Processes.entries.keys().sorted() == [inner_keeper_pid, inner_job_pid]
    expect not Processes.received.any(
      ((entry, kind)) => entry.launcher is not none and kind is :term
    )
  }
}

test "a keeper that one of the job's processes has adopted is stopped, and so is its job" {
  Processes.add_job()
  Processes.add(
    inner_keeper_pid,
    parent: 2,
    session: inner_keeper_pid,
    is_ours: true,
    ignores_term: true,
  )
  Processes.entries[inner_keeper_pid].launcher = launcher_pid
  Processes.add(inner_job_pid, parent: inner_keeper_pid, session: inner_job_pid, is_ours: true)
  stop_job(job, here, 1s, our_mark)
  expect Processes.pids_sent(:term).size == 3 and Processes.pids_sent(:kill) == [inner_keeper_pid]
}

test "a job that passes for another run's keeper isn't reported as stopped" {
  Processes.add_job()
  Processes.entries[2].launcher = 1
  mark = each<Text?>(none, our_mark)
  expect stop_job(job, here, 1s, mark) fails _
}
